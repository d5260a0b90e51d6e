// The best finish of each routine and each show.
import bytes { Bytes }
import ./encore { Show }
import ./routine { Routine }
import ./units { clock_tenths, ticks_per_second }

// Something that can be played, and has a record of its own.
pub type Act = routine(Routine) | show(Show)

// How a run has gone so far, and whether its clock has ever advanced at half speed.
pub data Outcome { ticks: Int, windows: Size = 0, flying: Size = 0, is_half_speed: Bool }

pub type Records { pub readonly best: Map<Act, Outcome> = Map() }
  // No record is ever lost, or replaced by a worse one.
  claim every method { keeps_all(old self, self) }

pub Records is Bytes { is_saved = true }

pub spec fn keeps_all(was: Records, now: Records) -> Bool {
  every act, outcome in was.best { has_as_good(now, act, outcome) }
}

pub spec fn has_as_good(records: Records, act: Act, outcome: Outcome) -> Bool {
  records.best.get(act) is some(best) and is_as_good(act, best, outcome)
}

// At different speeds, it's the one at full speed. Otherwise a routine's clock reads no more, and a
// show has more windows, or as many and no fewer flying.
pub spec fn is_as_good(act: Act, one: Outcome, other: Outcome) -> Bool {
  if one.is_half_speed != other.is_half_speed { return other.is_half_speed }
  tenth = ticks_per_second / 10
  match act {
    :routine(_) => one.ticks.ceil_div(tenth) <= other.ticks.ceil_div(tenth)
    :show(_) =>
      one.windows > other.windows or one.windows == other.windows and one.flying >= other.flying
  }
}

pub fn Records.new() -> Records {
  claim result.best.is_empty()

  Records {}
}

// Whether this finish would set a record. A tie doesn't.
pub fn Records.is_beaten_by(self, act: Act, outcome: Outcome) -> Bool {
  claim result == not has_as_good(self, act, outcome)

  not (@best.get(act) is some(best) and rank(act, best) <= rank(act, outcome))
}

// Returns whether the finish set a record.
pub fn Records.credit(edit self, act: Act, outcome: Outcome) -> Bool {
  claim result == not has_as_good(old self, act, outcome)
  claim every other: Act {
    @best.get(other) == if result and other == act { some(outcome) } else { (old @best).get(other) }
  }

  if not @is_beaten_by(act, outcome) { return false }
  @best[act] = outcome
  true
}

// Takes in the other's records, the better one winning.
pub fn Records.merge(edit self, other: Records) {
  claim keeps_all(other, self)
  claim every act, outcome in @best {
    (old @best).get(act) == outcome or other.best.get(act) == outcome
  }

  for act, outcome in other.best { _ = @credit(act, outcome) }
}

// Lower is better. Any full-speed finish is better than any half-speed one.
fn rank(act: Act, outcome: Outcome) -> (Bool, Int, Int) {
  match act {
    :routine(_) => (outcome.is_half_speed, clock_tenths(outcome.ticks), 0)
    :show(_) => (outcome.is_half_speed, -outcome.windows, -outcome.flying)
  }
}
