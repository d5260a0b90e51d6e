// Plays out a shared landing, with each acrobat pushing to a plan.
import ./acrobat { about_to_fall }
import ./forecast { Forecast }
import ./trampoline { Performer, Trampoline, Transfer, is_at_bottom, trampoline_with }
import ./units { ticks_per_frame, ticks_per_second }

// Both are falling, and the taker will land `lag` ticks after the partner.
pub fn falling(taker: Performer, takers_peak: Int, partners_peak: Int, lag: Int) -> Trampoline {
  var trampoline = trampoline_with(taker, about_to_fall(takers_peak), about_to_fall(partners_peak))
  contacts = Forecast.new(trampoline).contacts
  spare = contacts[taker].landing - contacts[taker.partner()].landing - lag
  for _ in 0..spare.abs() {
    _ = trampoline.move(if spare > 0 { taker } else { taker.partner() })
  }

  trampoline
}

// When an acrobat pushes, in each time on the bed.
pub type PushPlan =
  | skipped
  | at_bottom
  // This long after the landing.
  | after_ticks(u8)
  // This many ticks after the ● that the lanes show, or before it if that's negative.
  | aimed(Int)
  // At the end of the frame that brings the ● to the line, as a player's key comes.
  | at_end_of_frame

// Each array has Fay's item and then Jun's.
pub type Duet {
  pub readonly trampoline: Trampoline,
  plans: [PushPlan; 2],
  // For the first `lag` ticks, only the leader moves.
  leader: Performer = :fay,
  lag: Int = 0,
  ticks: Int = 0,
  pub readonly ticks_on_bed: [Int; 2] = [0, 0],
  pub readonly transfers: List<Transfer> = [],
  // For an aimed push, the tick of each ● when the lanes were last read.
  bottoms: Map<Performer, Int> = Map(),
  // For a push at the end of a frame, whose ● was already on the line as that frame began.
  began_at_bottom: [Bool; 2] = [true, true],
}

pub fn Duet.new(
  trampoline: Trampoline,
  plans: [PushPlan; 2],
  leader: Performer = :fay,
  lag: Int = 0,
) -> Duet {
  var duet = Duet { trampoline, plans, leader, lag }
  if plans.any(plan => plan is :aimed(_)) { duet.read_lanes() }
  duet
}

// What this performer gains, in all, before they next take off. A loss is negative.
pub fn Duet.gain(take self, who: Performer) -> Int {
  while @ticks_on_bed[Int(who)] == 0 { @tick() }
  while @ticks_on_bed[Int(who)] > 0 { @tick() }
  @transfers.sum(transfer => if transfer.to == who { transfer.amount } else { -transfer.amount })
}

// Who gains from the next transfer, if there's one within six seconds.
pub fn Duet.next_taker(take self) -> Performer? {
  while @transfers.is_empty() and @ticks < 6 * ticks_per_second { @tick() }
  @transfers.first()?.to
}

pub fn Duet.tick(edit self) {
  for who in Performer.all {
    if @is_push_due(who) { @push(who) }
  }

  if @ticks % ticks_per_frame == 0 {
    @began_at_bottom = [is_at_bottom(@trampoline.fay), is_at_bottom(@trampoline.jun)]
  }

  transfer = if @ticks < @lag { @trampoline.move(@leader) } else { @trampoline.tick() }
  if transfer is some(made) { @transfers.push(made) }
  @ticks += 1
  for who in Performer.all {
    is_on_bed = @trampoline.acrobat(who).pose is :on_bed(_)
    @ticks_on_bed[Int(who)] = if is_on_bed { @ticks_on_bed[Int(who)] + 1 } else { 0 }
  }
}

fn Duet.is_push_due(self, who: Performer) -> Bool {
  match @plans[Int(who)] {
    :skipped => false
    :at_bottom => is_at_bottom(@trampoline.acrobat(who))
    :after_ticks(ticks) => @ticks_on_bed[Int(who)] == ticks
    :aimed(offset) => @bottoms.get(who) is some(bottom) and @ticks >= bottom + offset
    :at_end_of_frame => @ticks % ticks_per_frame == 0
      and is_at_bottom(@trampoline.acrobat(who))
      and not @began_at_bottom[Int(who)]
  }
}

fn Duet.push(edit self, who: Performer) {
  if @trampoline.push(who) is none { return }

  // A push can move the partner's ●, unless that has already met the line.
  partner = who.partner()
  if @plans[Int(partner)] is :aimed(_) and not @trampoline.acrobat(partner).is_rising {
    @read_lanes()
  }
}

fn Duet.read_lanes(edit self) {
  contacts = Forecast.new(@trampoline).contacts
  @bottoms = Map.of_pairs(contacts.map((who, contact) => (who, @ticks + contact.bottom)))
}
