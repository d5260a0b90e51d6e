// One acrobat, in the air, on the bed or resting in a window.
//
// A flight rises to its peak, and a landing sinks to its bottom, which the lanes draw as ●.
//
// An acrobat's speed isn't stored. It's worked out from `motion`, and each move is paid for out of
// `motion` at its exact price, so rounding can't make or lose any energy.
import ./bed
import ./units { Floor, gravity, one_floor, ticks_per_second, top_floor }

// A landing costs a third of the bounce above this, so an acrobat who is left alone keeps hopping.
const idle_hop = one_floor / 2

pub const full_push = 1_450_000

// The bounce at which a landing costs as much as a full push gives back.
pub const solo_limit = idle_hop + 3 * full_push

// How well a push was timed, as a percentage of `full_push`.
pub type Strength = Int where 25 <= it <= 100

pub const steps_per_flight = 3

// A wall step runs the flight at half speed for this long, so the landing comes 0.2 seconds later.
const step_ticks = ticks_per_second * 2 / 5

// A rest that's pressed this far below a sill, on the way down, still catches that window.
const late_margin = one_floor / 4

pub data Flight {
  steps_left: Size = steps_per_flight,
  // How much longer the acrobat's feet are on the wall.
  wall_ticks: Size = 0,
  // Whether they'll catch the next sill that they come down past.
  is_reaching: Bool = false,
  // The window that they dropped out of, or none if they took off from the bed.
  dropped_from: Floor? = none,
}

// A landing's one push. If its key comes just before the bottom, it's held until then.
pub type PushState = unused | held(Strength) | spent

pub type Pose = in_air(Flight) | on_bed(PushState) | resting(Floor)

pub type Acrobat {
  pub readonly pose: Pose,
  pub readonly height: Int,
  // Kinetic energy.
  pub readonly motion: Int = 0,
  pub readonly is_rising: Bool = false,
  // This acrobat's share of all the energy, which in the air is the height of the flight's peak.
  pub readonly bounce: Int,
  // All that has ever been taken from the partner.
  pub readonly borrowed: Int = 0,
  // How long ago the landing was, or 0 off the bed. It makes no difference to how they move.
  pub readonly ticks_on_bed: Int = 0,
}
  claim @motion >= 0 and @borrowed >= 0
  // Off the bed, the bounce is all height and motion.
  claim if @pose is :on_bed(_) {
    @height <= 0
  } else {
    @height >= 0 and @bounce == @height + @motion
  }
  claim @pose is :on_bed(_) or @ticks_on_bed == 0
  claim if @pose is :resting(floor) { @height == floor * one_floor and @motion == 0 }
  // No push is held past the bottom.
  claim if @pose is :on_bed(:held(_)) { not @is_rising }
  // Whatever is above the solo limit was borrowed, even after a push that's still to come.
  claim @bounce + (if @pose is :on_bed(:unused | :held(_)) { full_push } else { 0 })
    <= solo_limit + @borrowed

// The energy of a push that has been pressed, and is waiting for the bottom.
pub spec fn held_energy(acrobat: Acrobat) -> Int {
  if acrobat.pose is :on_bed(:held(strength)) { one_floor * 145 * strength / 10_000 } else { 0 }
}

// An acrobat's bounce, counting that push.
pub spec fn bounce_due(acrobat: Acrobat) -> Int { acrobat.bounce + held_energy(acrobat) }

// Whether a tick took an acrobat nearer to the end of their flight, or of their time on the bed.
pub spec fn makes_headway(was: Acrobat, now: Acrobat) -> Bool {
  match (was.pose, now.pose) {
    // They rise to the peak, and then fall. A wall step only holds them while it runs out.
    (:in_air(before), :in_air(after)) => after.wall_ticks < before.wall_ticks
      or after.wall_ticks == 0
        and if was.is_rising {
          now.height > was.height or not now.is_rising
        } else {
          now.height < was.height and not now.is_rising
        }
    // They sink to the bottom, and then rise.
    (:on_bed(_), :on_bed(_)) => if was.is_rising {
      now.height > was.height and now.is_rising
    } else {
      now.height < was.height or now.is_rising
    }
    (:in_air(_), _) => true
    (:on_bed(_), :in_air(_)) => now.is_rising
    else => false
  }
}

// The next window on the way down, or 0 if there's none. On the way up, that's the highest one that
// the peak gets to, even if only just. After the peak, it's the highest that's still below.
spec fn floor_due(acrobat: Acrobat) -> Int {
  highest = if acrobat.is_rising { acrobat.bounce } else { max(acrobat.height - 1, 0) }
  min(highest / one_floor, top_floor)
}

// The window whose sill a falling acrobat is below by a quarter of a floor or less, if they can
// still catch it, or else 0. They have to have come down past it, and not dropped out of it.
pub spec fn floor_just_passed(acrobat: Acrobat) -> Int {
  :in_air(flight) = acrobat.pose else return 0
  floor = (acrobat.height + one_floor / 4) / one_floor
  is_catchable = not acrobat.is_rising
    and not flight.is_reaching
    and floor <= top_floor
    and acrobat.height <= floor * one_floor <= acrobat.bounce
    and floor != (flight.dropped_from else 0)
  if is_catchable { floor } else { 0 }
}

pub fn Acrobat.new() -> Acrobat {
  Acrobat { pose: :resting(1), height: one_floor, bounce: one_floor }
}

pub fn Acrobat.depth(self) -> Int {
  claim if @height < 0 { result == -@height } else { result == 0 }

  max(-@height, 0)
}

pub fn Acrobat.is_resting(self) -> Bool { @pose is :resting(_) }

pub fn Acrobat.is_reaching(self) -> Bool { @pose is :in_air(flight) and flight.is_reaching }

// The window that a press would catch at once, because its sill has only just gone by.
fn Acrobat.late_catch(self) -> Floor? {
  :in_air(flight) = @pose else return none
  if @is_rising or flight.is_reaching { return none }
  floor = try Floor.of(@height.ceil_div(one_floor))
  sill = floor * one_floor

  // A sill above the flight's peak would be free height.
  if sill - @height > late_margin or sill > @bounce or flight.dropped_from == floor { return none }
  floor
}

// The window in which an acrobat in the air would come to rest, by the reach that's under way or
// else by a press now.
pub fn Acrobat.window_in_reach(self) -> Floor? {
  claim (result else 0) == match @pose {
    :in_air(_) if floor_just_passed(self) > 0 => floor_just_passed(self)
    :in_air(_) => floor_due(self)
    else => 0
  }

  if @pose is not :in_air(_) { return none }
  if @late_catch() is some(floor) { return floor }

  // The peak only has to get to a sill, but whoever is falling has left the one that's level.
  highest = if @is_rising { @bounce } else { @height - 1 }
  Floor.of(min(highest / one_floor, top_floor))
}

// A push is strongest at the bottom of the bed, where all of the motion has gone into the stretch.
// Returns none if the acrobat may not push.
pub fn Acrobat.push_strength(self) -> Strength? {
  if @pose is not :on_bed(:unused) { return none }
  if @motion == 0 { return 100 }
  100 - 75 * @motion / (@motion + bed.stored_energy(@depth(), 0))
}

pub fn Acrobat.push(edit self) -> Strength? {
  strength = try @push_strength()
  @spend_push(strength)
  strength
}

// Has a sinking acrobat push with this strength at the bottom.
pub fn Acrobat.hold_push(edit self, strength: Strength) {
  proved require @pose is :on_bed(:unused) and not @is_rising

  @pose = :on_bed(:held(strength))
}

fn Acrobat.spend_push(edit self, strength: Strength) {
  proved require @pose is :on_bed(:unused | :held(_))

  energy = full_push * strength / 100
  @pose = :on_bed(:spent)
  @motion += energy
  @bounce += energy
}

// Returns false if the acrobat isn't in the air, or has no steps left on this flight.
pub fn Acrobat.step_on_wall(edit self) -> Bool {
  :in_air(flight) = @pose else return false
  if flight.steps_left == 0 { return false }
  @pose = :in_air(Flight {
    ..flight,
    steps_left: flight.steps_left - 1,
    wall_ticks: flight.wall_ticks + step_ticks,
  })

  true
}

// Drops out of a window. In the air, catches one late, or else starts or stops reaching for one.
pub fn Acrobat.toggle_rest(edit self) {
  if @late_catch() is some(floor) { return @come_to_rest(floor) }
  match @pose {
    :resting(floor) => @pose = :in_air(Flight { dropped_from: floor })
    :in_air(flight) => @pose = :in_air(Flight { ..flight, is_reaching: not flight.is_reaching })
    :on_bed(_) => {}
  }
}

fn Acrobat.come_to_rest(edit self, floor: Floor) {
  proved require @pose is :in_air(_) and floor * one_floor <= @bounce

  sill = floor * one_floor
  self = Acrobat { ..self, pose: :resting(floor), height: sill, motion: 0, bounce: sill }
}

// Moves one tick through the air, which may end in a window or on the bed.
pub fn Acrobat.fly(edit self) {
  claim makes_headway(old self, self)

  // A reach ends in the window that was due when it began, and nobody rests without one.
  claim if (old @pose) is :in_air(flight) and flight.is_reaching and floor_due(old self) >= 1 {
    floor_due(self) == floor_due(old self) and @pose is :in_air(now) and now.is_reaching
      or @pose is :resting(floor) and floor == floor_due(old self)
  } else {
    @pose is not :resting(_)
  }

  :in_air(flight) = @pose else panic("only an acrobat in the air can fly")
  if flight.wall_ticks > 0 {
    @pose = :in_air(Flight { ..flight, wall_ticks: flight.wall_ticks - 1 })
    if flight.wall_ticks % 2 == 0 { return }
  }

  // Ticks can stop just short of the peak, so the window is chosen while they're still rising.
  window = @window_in_reach()
  speed = @speed()
  rise = min(speed - gravity / 2, @motion)
  @is_rising = speed > gravity
  if flight.is_reaching
      and not @is_rising
      and window is some(floor)
      and @height + rise <= floor * one_floor {
    @come_to_rest(floor)
  } else if @height + rise > 0 {
    @height += rise
    @motion -= rise
  } else if flight.wall_ticks > 1 {
    // There's no flight left to slow down, so they wait out the step. Standing still for a tick
    // loses as much time as two ticks at half speed.
    @pose = :in_air(Flight { ..flight, wall_ticks: flight.wall_ticks - 2 })
  } else {
    kept = @bounce - max(@bounce - idle_hop, 0) / 3
    self = Acrobat { ..self, pose: :on_bed(:unused), height: 0, motion: kept, bounce: kept }
  }
}

// Moves one tick on the bed, and takes off if that reaches its rim. Returns what the acrobat
// carried off beyond their own share, which is negative if they left some behind, and 0 until they
// take off.
pub fn Acrobat.ride_bed(edit self, partner_depth: Int) -> Int {
  require @pose is :on_bed(_)

  // What the bed gains, the acrobat's motion loses, and a push that was held gives just its energy.
  claim @motion + held_energy(self) + bed.stored_energy(@depth(), partner_depth)
    == old @motion + held_energy(old self) + bed.stored_energy((old self).depth(), partner_depth)

  // Only a partner who is more than half as deep again can hold an acrobat up, or send them back.
  claim if 0 <= 2 * partner_depth <= 3 * (old self).depth() { makes_headway(old self, self) }

  claim if @pose is :on_bed(_) { @ticks_on_bed == old @ticks_on_bed + 1 }

  @ticks_on_bed += 1
  depth = @depth()
  speed = @speed()
  lift = bed.lift(depth, partner_depth)
  rise = min(speed + lift / 2, depth)
  cost = bed.stored_energy(depth - rise, partner_depth) - bed.stored_energy(depth, partner_depth)

  // Near the bottom, rounding can ask for more stretch than there's motion to pay for.
  if cost > @motion {
    @set_course(is_rising: rise < 0)
    return 0
  }

  @motion -= cost
  @height += rise
  @set_course(is_rising: speed + lift > 0)
  if @height < 0 or not @is_rising { return 0 }

  gain = @motion - @bounce
  self = Acrobat {
    ..self,
    pose: :in_air(Flight {}),
    bounce: @motion,
    borrowed: @borrowed + max(gain, 0),
    ticks_on_bed: 0,
  }

  gain
}

// A push that was held comes as the acrobat starts to rise.
fn Acrobat.set_course(edit self, is_rising: Bool) {
  if is_rising and @pose is :on_bed(:held(strength)) { @spend_push(strength) }
  @is_rising = is_rising
}

// Gives up what the partner has just carried off, or takes what they left behind.
pub fn Acrobat.settle(edit self, partners_gain: Int) {
  require partners_gain == 0 or @pose is :on_bed(_)

  @bounce -= partners_gain
  @borrowed += max(-partners_gain, 0)
}

// Upward speed, as the distance covered in a tick.
fn Acrobat.speed(self) -> Int {
  magnitude = (2 * gravity * @motion).isqrt()
  if @is_rising { magnitude } else { -magnitude }
}
