// The keys that move the acrobats.
import ./trampoline { Performer }

pub data Keys { push: Char, step: Char, rest: Char }

// Each performer has one hand's home row.
pub table keys_of(who: Performer) -> Keys {
  :fay => Keys { push: 'F', step: 'D', rest: 'S' }
  :jun => Keys { push: 'J', step: 'K', rest: 'L' }
}
