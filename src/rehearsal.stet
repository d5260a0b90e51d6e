// Tries a steal out on copies of the trampoline, with a push at each ●.
//
// The bottom can come at any tick of a frame, but the key can't come until that frame's end.
// Those few ticks can decide a steal, so each push is tried at every one of them.
import ./trampoline { Performer, Trampoline, Transfer }
import ./units { ticks_per_frame }

// Where the player is with one performer's push.
type Cue =
  // The performer isn't rising from the bottom with a push to use.
  | not_due
  // The push will come before this frame is over.
  | due(ticks_since_bottom: Int)
  // The player has let this bottom go by.
  | given_up

// One way that the pushes could be timed.
type Rehearsal { trampoline: Trampoline, ticks_left: Int, cues: [Cue; 2] }

// Whether there's a transfer within this time, and the first is the taker's, however the pushes
// fall in their frames.
pub fn gains_with_pushes(now: Trampoline, taker: Performer, within_ticks: Int) -> Bool {
  var untried = List<Rehearsal>()
  for fays in possible_cues(now, :fay) {
    for juns in possible_cues(now, :jun) {
      untried.push(Rehearsal { trampoline: now, ticks_left: within_ticks, cues: [fays, juns] })
    }
  }

  while untried.pop() is some(rehearsal) {
    if rehearsal.first_taker(edit untried) != taker { return false }
  }

  true
}

// The player may yet push for a bottom that has just passed, or may have given up on it.
fn possible_cues(now: Trampoline, who: Performer) -> List<Cue> {
  if is_past_bottom(now, who) { [:due(0), :given_up] } else { [:not_due] }
}

// Whether the performer is rising on the bed, and hasn't pushed.
fn is_past_bottom(trampoline: Trampoline, who: Performer) -> Bool {
  trampoline.acrobat(who).pose is :on_bed(:unused) and trampoline.acrobat(who).is_rising
}

// Who gains from the first transfer, if there's one in time. This pushes at the last tick of each
// frame, and at each earlier tick it adds a copy that pushes then to `untried`.
fn Rehearsal.first_taker(take self, edit untried: List<Rehearsal>) -> Performer? {
  while @ticks_left > 0 {
    for who in Performer.all {
      :due(ticks_since_bottom) = @cues[Int(who)] else continue
      if ticks_since_bottom == ticks_per_frame - 1 {
        @push(who)
      } else {
        var sooner = self
        sooner.push(who)
        untried.push(sooner)
      }
    }

    if @tick() is some(transfer) { return transfer.to }
  }

  none
}

fn Rehearsal.push(edit self, who: Performer) {
  _ = @trampoline.push(who)
  @cues[Int(who)] = :not_due
}

fn Rehearsal.tick(edit self) -> Transfer? {
  transfer = @trampoline.tick()
  @ticks_left -= 1
  for who in Performer.all {
    @cues[Int(who)] = match @cues[Int(who)] {
      _ if not is_past_bottom(@trampoline, who) => :not_due
      :not_due => :due(0)
      :due(ticks_since_bottom) => :due(ticks_since_bottom + 1)
      :given_up => :given_up
    }
  }

  transfer
}
