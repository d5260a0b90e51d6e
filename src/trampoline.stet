// The two acrobats on their shared bed.
import ./acrobat {
  Acrobat, Strength, bounce_due, floor_just_passed, full_push, held_energy, makes_headway,
}
import ./bed
import ./units { one_floor, ticks_per_second }

// A push that's pressed up to this long before the bottom counts as one at the bottom.
const early_margin = ticks_per_second / 10

pub table Performer | title: Str {
  fay               | "Fay"
  jun               | "Jun"
}

pub fn Performer.partner(self) -> Performer {
  claim result != self

  if self is :fay { :jun } else { :fay }
}

// Bounce that passed through the bed to one performer from the other, and what it left them with.
pub data Transfer { to: Performer, amount: Int, bounce: Int }

// The claims come in four groups, on height, pushes, wall steps and rests. Their spec functions
// follow in the same order.
pub type Trampoline { pub readonly fay: Acrobat, pub readonly jun: Acrobat }
  // Height
  //
  // The two shares account for all the energy that there is.
  claim @fay.bounce + @jun.bounce == physical_energy(@fay, @jun)
  // There's no free height. A push that's held counts from when its key was pressed.
  claim every method except [push] {
    physical_energy(@fay, @jun) + held_energy(@fay) + held_energy(@jun)
      <= physical_energy(old @fay, old @jun) + held_energy(old @fay) + held_energy(old @jun)
  }
  // No key borrows anything.
  claim every method except [tick, move] {
    @fay.borrowed == old @fay.borrowed and @jun.borrowed == old @jun.borrowed
  }
  // Borrowing needs both of them on the bed.
  claim every method {
    (old @fay.pose) is :on_bed(_) and (old @jun.pose) is :on_bed(_)
      or @fay.borrowed == old @fay.borrowed and @jun.borrowed == old @jun.borrowed
  }
  // A landing costs a third of the bounce above half a floor, and comes with a push.
  claim every method {
    pays_for_landing(old @fay, @fay) and pays_for_landing(old @jun, @jun)
  }
  // Bounce that pushes can't keep up comes only by borrowing, and each landing takes a third of it.
  claim every method {
    excess_wears_off(old @fay, @fay) and excess_wears_off(old @jun, @jun)
  }
  // Whoever is below the fifth floor stays below it until they borrow, whatever they took before.
  claim every method {
    stays_below_fifth(old @fay, @fay) and stays_below_fifth(old @jun, @jun)
  }
  // Pushes
  //
  // A push that has been spent comes back only with the next landing.
  claim every method {
    never_regains_push(old @fay, @fay) and never_regains_push(old @jun, @jun)
  }
  // A push that's held stays as it is while the acrobat sinks, and is spent as soon as they rise.
  claim every method {
    holds_push_until_bottom(old @fay, @fay) and holds_push_until_bottom(old @jun, @jun)
  }
  // Only the push key uses up a push.
  claim every method except [push] {
    leaves_push_unused(old @fay, @fay) and leaves_push_unused(old @jun, @jun)
  }
  // Wall steps
  //
  // A flight starts with three wall steps and no reach, and nothing gives a step back.
  claim every method {
    has_three_steps(old @fay, @fay) and has_three_steps(old @jun, @jun)
  }
  // Only the step key uses up a wall step.
  claim every method except [step_on_wall] {
    leaves_steps_unused(old @fay, @fay) and leaves_steps_unused(old @jun, @jun)
  }
  // Rests
  //
  // The window that an acrobat dropped out of is known for that whole fall, and for no other.
  claim every method {
    remembers_drop(old @fay, @fay) and remembers_drop(old @jun, @jun)
  }
  // No rest is above the flight's peak. One without a reach comes only on the way down, and from no
  // more than a quarter of a floor below the sill.
  claim every method {
    rests_fairly(old @fay, @fay) and rests_fairly(old @jun, @jun)
  }
  // Only the rest key leaves a window, starts a reach, calls one off, or rests without one.
  claim every method except [toggle_rest] {
    leaves_rest_alone(old @fay, @fay) and leaves_rest_alone(old @jun, @jun)
  }

// The energy of height, of motion and of the stretched bed.
spec fn physical_energy(one: Acrobat, other: Acrobat) -> Int {
  max(one.height, 0)
    + one.motion
    + max(other.height, 0)
    + other.motion
    + bed.stored_energy(one.depth(), other.depth())
}

spec fn pays_for_landing(was: Acrobat, now: Acrobat) -> Bool {
  cost = max(was.bounce - one_floor / 2, 0) / 3
  not lands(was, now) or now.bounce == was.bounce - cost and now.pose is :on_bed(:unused)
}

spec fn lands(was: Acrobat, now: Acrobat) -> Bool {
  was.pose is not :on_bed(_) and now.pose is :on_bed(_)
}

spec fn excess_wears_off(was: Acrobat, now: Acrobat) -> Bool {
  worn_off = if lands(was, now) { excess(was) / 3 } else { 0 }
  excess(now) <= excess(was) - worn_off + (now.borrowed - was.borrowed)
}

// How far the ceiling is above 4.85 floors, which is all that pushes can keep up.
spec fn excess(acrobat: Acrobat) -> Int { max(ceiling(acrobat) - one_floor * 485 / 100, 0) }

// The highest that an acrobat can get without borrowing or landing again.
spec fn ceiling(acrobat: Acrobat) -> Int {
  bounce_due(acrobat) + if acrobat.pose is :on_bed(:unused) { full_push } else { 0 }
}

spec fn stays_below_fifth(was: Acrobat, now: Acrobat) -> Bool {
  ceiling(was) >= 5 * one_floor
    or now.borrowed > was.borrowed
    or ceiling(now) < 5 * one_floor and now.height < 5 * one_floor
}

spec fn never_regains_push(was: Acrobat, now: Acrobat) -> Bool {
  if was.pose is :on_bed(:spent) { now.pose is not :on_bed(:unused | :held(_)) } else { true }
}

spec fn holds_push_until_bottom(was: Acrobat, now: Acrobat) -> Bool {
  if was.pose is not :on_bed(:held(_)) { return true }
  if now.is_rising { now.pose is :on_bed(:spent) | :in_air(_) } else { now.pose == was.pose }
}

spec fn leaves_push_unused(was: Acrobat, now: Acrobat) -> Bool {
  if was.pose is :on_bed(:unused) { now.pose is not :on_bed(:held(_) | :spent) } else { true }
}

spec fn has_three_steps(was: Acrobat, now: Acrobat) -> Bool {
  match (was.pose, now.pose) {
    (:in_air(before), :in_air(after)) => after.steps_left <= before.steps_left
    (_, :in_air(flight)) => flight.steps_left == 3 and not flight.is_reaching
    else => true
  }
}

spec fn leaves_steps_unused(was: Acrobat, now: Acrobat) -> Bool {
  match (was.pose, now.pose) {
    (:in_air(before), :in_air(after)) => after.steps_left == before.steps_left
    else => true
  }
}

spec fn remembers_drop(was: Acrobat, now: Acrobat) -> Bool {
  :in_air(flight) = now.pose else return true
  match was.pose {
    :resting(floor) => flight.dropped_from == floor
    :in_air(before) => flight.dropped_from == before.dropped_from
    :on_bed(_) => flight.dropped_from is none
  }
}

spec fn rests_fairly(was: Acrobat, now: Acrobat) -> Bool {
  (:in_air(flight), :resting(_)) = (was.pose, now.pose) else return true
  now.height <= was.bounce
    and (flight.is_reaching
      or not was.is_rising and 0 <= 4 * (now.height - was.height) <= one_floor)
}

spec fn leaves_rest_alone(was: Acrobat, now: Acrobat) -> Bool {
  match (was.pose, now.pose) {
    (:resting(_), _) => now.pose == was.pose
    (:in_air(before), :in_air(after)) => after.is_reaching == before.is_reaching
    (:in_air(before), :resting(_)) => before.is_reaching
    else => now.pose is not :resting(_)
  }
}

pub fn Trampoline.new() -> Trampoline {
  claim result.fay.borrowed == 0 and result.jun.borrowed == 0
  claim result.fay.pose == :resting(1) and result.jun.pose == :resting(1)

  Trampoline { fay: Acrobat.new(), jun: Acrobat.new() }
}

pub fn Trampoline.acrobat(self, who: Performer) -> Acrobat {
  if who is :fay { @fay } else { @jun }
}

// Returns none, and does nothing, unless the performer is on the bed and hasn't pushed since
// landing. A push just before the bottom is held for it, since an instant one would drive the
// acrobat further down, and that can reverse a steal.
pub fn Trampoline.push(edit self, who: Performer) -> Strength? {
  claim (result is not none) == ((old self).acrobat(who).pose is :on_bed(:unused))
  claim if result is none {
    self == old self
  } else {
    @acrobat(who).pose is :on_bed(:held(_) | :spent)
  }

  claim 0 <= @acrobat(who).bounce - (old self).acrobat(who).bounce <= full_push

  // Its strength is a percentage of 1.45 floors.
  claim if result is some(strength) {
    25 <= strength <= 100
      and bounce_due(@acrobat(who)) - (old self).acrobat(who).bounce
        == one_floor * 145 * strength / 10_000
  }

  claim @acrobat(who.partner()) == (old self).acrobat(who.partner())

  early_strength = @strength_at_near_bottom(who)
  edit pusher = if who is :fay { @fay } else { @jun }
  strength = early_strength else return pusher.push()
  pusher.hold_push(strength)
  strength
}

// The strength of a push at the bottom, if the performer has one left and will get there within
// the margin.
fn Trampoline.strength_at_near_bottom(self, who: Performer) -> Strength? {
  if @acrobat(who).pose is not :on_bed(:unused) or @acrobat(who).is_rising { return none }
  var future = self
  for _ in 0..early_margin {
    _ = future.tick()
    if future.acrobat(who).is_rising { return future.acrobat(who).push_strength() }
  }

  none
}

pub fn Trampoline.step_on_wall(edit self, who: Performer) -> Bool {
  claim @fay.bounce == old @fay.bounce and @jun.bounce == old @jun.bounce
  claim result == (steps_left((old self).acrobat(who)) > 0)
  claim if result {
    steps_left(@acrobat(who)) == steps_left((old self).acrobat(who)) - 1
  } else {
    self == old self
  }

  claim @acrobat(who.partner()) == (old self).acrobat(who.partner())

  if who is :fay { @fay.step_on_wall() } else { @jun.step_on_wall() }
}

spec fn steps_left(acrobat: Acrobat) -> Int {
  if acrobat.pose is :in_air(flight) { flight.steps_left } else { 0 }
}

pub fn Trampoline.toggle_rest(edit self, who: Performer) {
  claim @acrobat(who).bounce == (old self).acrobat(who).bounce or @acrobat(who).is_resting()
  claim @acrobat(who.partner()) == (old self).acrobat(who.partner())
  claim match (old self).acrobat(who).pose {
    :resting(_) => @acrobat(who).pose is :in_air(_)
    :in_air(_) if floor_just_passed((old self).acrobat(who)) > 0 =>
      @acrobat(who).pose is :resting(floor) and floor == floor_just_passed((old self).acrobat(who))
    :in_air(was) => @acrobat(who).pose is :in_air(now) and now.is_reaching != was.is_reaching
    :on_bed(_) => self == old self
  }

  // A first press catches the window that's in reach, or starts a reach for that same one.
  claim if (old self).acrobat(who).pose is :in_air(was)
      and not was.is_reaching
      and (old self).acrobat(who).window_in_reach() is some(floor) {
    @acrobat(who).pose == :resting(floor) or @acrobat(who).window_in_reach() == floor
  }

  if who is :fay { @fay.toggle_rest() } else { @jun.toggle_rest() }
}

// Moves both on by a tick. Who moves first affects a steal, so the game and all that looks ahead
// go through this, and Fay is always first.
pub fn Trampoline.tick(edit self) -> Transfer? {
  claim keeps_moving(old self, self)
  claim if result is some(transfer) { tells_of_tick(transfer, old self, self) }

  // No transfer goes unreported. A tick can't have two, since the first ends in a takeoff.
  claim @fay.borrowed == old @fay.borrowed + amount_to(:fay, result)
  claim @jun.borrowed == old @jun.borrowed + amount_to(:jun, result)

  at_fays_takeoff = @move(:fay)
  at_juns_takeoff = @move(:jun)
  at_fays_takeoff else at_juns_takeoff
}

// Everyone in the air makes headway, and so does somebody on the bed, even if they're sharing it.
pub spec fn keeps_moving(was: Trampoline, now: Trampoline) -> Bool {
  fay_moves = makes_headway(was.fay, now.fay)
  jun_moves = makes_headway(was.jun, now.jun)
  if was.fay.pose is :on_bed(_) and was.jun.pose is :on_bed(_) {
    fay_moves or jun_moves
  } else {
    (fay_moves or was.fay.pose is :resting(_)) and (jun_moves or was.jun.pose is :resting(_))
  }
}

// A transfer says who gained in a tick, and from what bounce to what.
pub spec fn tells_of_tick(transfer: Transfer, was: Trampoline, now: Trampoline) -> Bool {
  (before, after) = (was.acrobat(transfer.to), now.acrobat(transfer.to))

  // If Fay's takeoff settled it, Jun has moved since, and that may have spent a push that he held.
  has_moved_since = transfer.to is :jun and now.fay.pose is :in_air(_)
  transfer.amount > 0
    and bounce_due(after) == bounce_due(before) + transfer.amount
    and transfer.bounce
      == if has_moved_since { before.bounce + transfer.amount } else { after.bounce }
}

// One performer's half of a tick. A transfer is settled when the first of the two leaves the bed.
pub fn Trampoline.move(edit self, who: Performer) -> Transfer? {
  // Nobody gains any bounce except by a push that they held, or the transfer that's reported.
  claim if result is none {
    bounce_due(@fay) <= bounce_due(old @fay) and bounce_due(@jun) <= bounce_due(old @jun)
  }

  // Nobody loses any either, except by landing or by coming to rest.
  claim if result is none {
    keeps_bounce(old @fay, @fay) and keeps_bounce(old @jun, @jun)
  }

  // A transfer needs both of them on the bed, and costs one just what it gives the other.
  claim if result is some(transfer) {
    (old @fay.pose) is :on_bed(_)
      and (old @jun.pose) is :on_bed(_)
      and @acrobat(who).pose is :in_air(_)
      and transfer.amount > 0
      and transfer.bounce == @acrobat(transfer.to).bounce
      and bounce_due(@acrobat(transfer.to))
        == bounce_due((old self).acrobat(transfer.to)) + transfer.amount
      and bounce_due(@fay) + bounce_due(@jun) == bounce_due(old @fay) + bounce_due(old @jun)
  }

  // Only that transfer counts as borrowed.
  claim @fay.borrowed == old @fay.borrowed + amount_to(:fay, result)
  claim @jun.borrowed == old @jun.borrowed + amount_to(:jun, result)

  // Nobody stalls, unless they're on the bed and their partner is more than half as deep again.
  claim makes_headway((old self).acrobat(who), @acrobat(who)) or not is_free_to_move(old self, who)

  gain = if who is :fay { move_one(edit @fay, edit @jun) } else { move_one(edit @jun, edit @fay) }
  if gain == 0 { return none }
  to = if gain > 0 { who } else { who.partner() }
  Transfer { to, amount: gain.abs(), bounce: @acrobat(to).bounce }
}

spec fn keeps_bounce(was: Acrobat, now: Acrobat) -> Bool {
  bounce_due(now) == bounce_due(was) or was.pose is :in_air(_) and now.pose is not :in_air(_)
}

spec fn is_free_to_move(trampoline: Trampoline, who: Performer) -> Bool {
  mover = trampoline.acrobat(who)
  mover.pose is :in_air(_)
    or mover.pose is :on_bed(_)
      and 2 * trampoline.acrobat(who.partner()).depth() <= 3 * mover.depth()
}

spec fn amount_to(who: Performer, transfer: Transfer?) -> Int {
  if transfer is some(made) and made.to == who { made.amount } else { 0 }
}

fn move_one(edit mover: Acrobat, edit partner: Acrobat) -> Int {
  match mover.pose {
    :resting(_) => 0
    :in_air(_) => {
      mover.fly()
      0
    }
    :on_bed(_) => {
      gain = mover.ride_bed(partner.depth())
      partner.settle(gain)
      gain
    }
  }
}
