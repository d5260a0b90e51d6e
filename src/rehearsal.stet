// Tries a steal out on copies of the trampoline, with a push at each ●.
//
// The bottom can come at any tick of a frame, but the key can't come until that frame's end.
// Those few ticks can decide a steal, so each push is tried at every one of them.
import ./trampoline { Performer, Trampoline }
import ./units { ticks_per_frame }

type Rehearsal {
  trampoline: Trampoline,
  ticks_left: Int,
  // How long ago each performer passed the bottom. After a frame, they've let it go by.
  waits: [Int; 2],
}

// Whether there's a transfer within this time, and the first is the taker's.
pub fn gains_with_pushes(now: Trampoline, taker: Performer, within_ticks: Int) -> Bool {
  for fays in possible_waits(now, :fay) {
    for juns in possible_waits(now, :jun) {
      rehearsal = Rehearsal { trampoline: now, ticks_left: within_ticks, waits: [fays, juns] }
      if not rehearsal.ends_in_steal(taker) { return false }
    }
  }

  true
}

// The player may yet push for a bottom that has just passed, or may have given up on it.
fn possible_waits(now: Trampoline, who: Performer) -> List<Int> {
  if is_push_due(now, who) { [0, ticks_per_frame] } else { [0] }
}

fn is_push_due(trampoline: Trampoline, who: Performer) -> Bool {
  trampoline.acrobat(who).pose is :on_bed(:unused) and trampoline.acrobat(who).is_rising
}

fn Rehearsal.ends_in_steal(take self, taker: Performer) -> Bool {
  while @ticks_left > 0 {
    // A copy pushes now, and this one goes on to try the next tick, unless the frame is over.
    for who in Performer.all {
      if not is_push_due(@trampoline, who) or @waits[Int(who)] >= ticks_per_frame { continue }
      var pushed = self
      _ = pushed.trampoline.push(who)
      if not pushed.ends_in_steal(taker) { return false }
      if @waits[Int(who)] == ticks_per_frame - 1 { return true }
    }

    @ticks_left -= 1
    for who in Performer.all {
      @waits[Int(who)] = if is_push_due(@trampoline, who) { @waits[Int(who)] + 1 } else { 0 }
    }

    if @trampoline.tick() is some(transfer) { return transfer.to == taker }
  }

  false
}
