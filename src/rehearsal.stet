// Tries a steal out on copies of the trampoline, with a push at each ●.
//
// A ● meets the line as its acrobat turns, but the key can't come until the end of that frame.
// Those few ticks can decide a steal, so each push is tried at every one of them.
import ./trampoline { Performer, Trampoline }
import ./units { ticks_per_frame }

type Rehearsal {
  trampoline: Trampoline,
  ticks_left: Int,
  // How long each performer's ● has been on the line. After a frame, they've let it go by.
  waits: [Int; 2],
}

// Whether there's a transfer within this time, and the first is the taker's.
pub fn gains_with_pushes(now: Trampoline, taker: Performer, within_ticks: Int) -> Bool {
  for fays in possible_waits(now, :fay) {
    for juns in possible_waits(now, :jun) {
      rehearsal = Rehearsal { trampoline: now, ticks_left: within_ticks, waits: [fays, juns] }
      if not rehearsal.ends_in_steal(taker) { return false }
    }
  }

  true
}

// The player may yet push for a ● that's on the line already, or may have given up on it.
fn possible_waits(now: Trampoline, who: Performer) -> List<Int> {
  if is_on_line(now, who) { [0, ticks_per_frame] } else { [0] }
}

fn is_on_line(trampoline: Trampoline, who: Performer) -> Bool {
  trampoline.acrobat(who).pose is :on_bed(:unused) and trampoline.acrobat(who).is_rising
}

fn Rehearsal.ends_in_steal(take self, taker: Performer) -> Bool {
  while @ticks_left > 0 {
    // A copy pushes now, and this one goes on to try the next tick, unless the frame is over.
    for who in Performer.all {
      if not is_on_line(@trampoline, who) or @waits[Int(who)] >= ticks_per_frame { continue }
      var pushed = self
      _ = pushed.trampoline.push(who)
      if not pushed.ends_in_steal(taker) { return false }
      if @waits[Int(who)] == ticks_per_frame - 1 { return true }
    }

    @ticks_left -= 1
    for who in Performer.all {
      @waits[Int(who)] = if is_on_line(@trampoline, who) { @waits[Int(who)] + 1 } else { 0 }
      if @trampoline.move(who) is some(transfer) { return transfer.to == taker }
    }
  }

  false
}
