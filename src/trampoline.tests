import ./acrobat { about_to_land }
import ./duet { Duet, PushPlan }
import ./units { one_floor, ticks_per_second, top_floor }

// Neither acrobat may be on the bed.
pub fn trampoline_with(who: Performer, acrobat: Acrobat, partner: Acrobat) -> Trampoline {
  (fay, jun) = if who is :fay { (acrobat, partner) } else { (partner, acrobat) }
  Trampoline { fay, jun }
}

fn both_dropped() -> Trampoline {
  var trampoline = Trampoline.new()
  for who in Performer.all { trampoline.toggle_rest(who) }
  trampoline
}

// Moves both on by this many ticks, and returns the transfers that were made.
pub fn run(edit trampoline: Trampoline, ticks: Int) -> List<Transfer> {
  var transfers = List<Transfer>()
  for _ in 0..ticks {
    if trampoline.tick() is some(transfer) { transfers.push(transfer) }
  }

  transfers
}

// Moves one performer, and leaves the other where they are, until `is_done`.
fn Trampoline.move_until(edit self, who: Performer, is_done: fn(Acrobat) -> Bool) -> Int {
  var ticks = 0
  while not is_done(@acrobat(who)) {
    expect @move(who) is none
    ticks += 1
  }

  ticks
}

pub fn is_at_bottom(acrobat: Acrobat) -> Bool {
  acrobat.pose is :on_bed(:unused) and acrobat.is_rising
}

// Bounces alone with the best pushes, and stops just before the next landing.
fn Trampoline.pump(edit self, who: Performer, pushes: Int) {
  for _ in 0..pushes {
    _ = @move_until(who, is_at_bottom)
    _ = @push(who)
  }

  _ = @move_until(who, now => now.pose is :in_air(_) and not now.is_rising and now.height < 40_000)
}

// Both have built up a bounce of about four floors. `leader` then lands `lag_ms` ahead.
fn after_shared_landing(leader: Performer, lag_ms: Int) -> Duet {
  var trampoline = both_dropped()
  for who in Performer.all { trampoline.pump(who, 4) }
  var duet =
    Duet.new(trampoline, [:at_bottom, :at_bottom], leader, lag_ms * ticks_per_second / 1000)
  for _ in 0..ticks_per_second * 3 / 2 { duet.tick() }
  duet
}

test "a fall of one floor takes 0.7 seconds, and the bed returns it in 0.8" {
  var trampoline = both_dropped()
  expect 140 <= trampoline.move_until(:fay, now => now.pose is :on_bed(_)) <= 143
  expect 150 <= trampoline.move_until(:fay, now => now.pose is :in_air(_)) <= 160
  expect trampoline.fay.bounce == 833_334
}

test "a push is weak at first touch and full at the bottom" {
  var early = both_dropped(), timely = both_dropped()
  _ = early.move_until(:fay, now => now.pose is :on_bed(_))
  _ = timely.move_until(:fay, is_at_bottom)
  expect early.push(:fay) == 25 and timely.push(:fay) == 100
}

test "a push's strength rises by small steps to the bottom, and then falls by small steps" {
  var trampoline = Trampoline { fay: about_to_land(each(1, 4, 7) * one_floor), jun: Acrobat.new() }
  _ = trampoline.move(:fay)
  var strengths = List<Int>()
  while trampoline.fay.push_strength() is some(strength) {
    strengths.push(strength)
    _ = trampoline.move(:fay)
  }

  best = strengths.find(100) else panic("no push was full")
  expect strengths[..best].is_sorted() and strengths[best..].reversed().is_sorted()
  expect every at in 1..strengths.size { (strengths[at] - strengths[at - 1]).abs() <= 3 }
  expect strengths[0] == 25 and strengths[strengths.size - 1] <= 27
}

test "there's one push for each landing, and none in the air" {
  var trampoline = both_dropped()
  for _ in 0..3 {
    expect trampoline.push(:jun) is none
    _ = trampoline.move_until(:jun, is_at_bottom)
    expect trampoline.push(:jun) is not none
    _ = trampoline.move(:jun)
    expect trampoline.push(:jun) is none
    _ = trampoline.move_until(:jun, now => now.pose is :in_air(_))
  }
}

test "alone, four pushes reach the fourth floor, and forty don't reach the fifth" {
  var trampoline = both_dropped()
  trampoline.pump(:fay, each(4, 40))
  expect trampoline.fay.bounce / one_floor == 4
}

test "alone, the best pushes keep a bounce of seven floors above the fifth for only six landings" {
  var trampoline = Trampoline { fay: about_to_land(7 * one_floor), jun: Acrobat.new() }
  for landing in 1..=40 {
    trampoline.pump(:fay, 1)
    expect (trampoline.fay.bounce >= 5 * one_floor) == (landing <= 6)
  }
}

test "landing just after the partner steals their bounce" {
  leader = each(Performer.all)
  duet = after_shared_landing(leader, each(100, 200, 300, 380))
  [transfer] = duet.transfers else panic("expected one transfer")
  expect transfer.to == leader.partner() and transfer.amount > one_floor
  expect duet.trampoline.acrobat(transfer.to).bounce > 5 * one_floor
  expect duet.trampoline.acrobat(leader).bounce < 4 * one_floor
}

test "landing together moves next to nothing, and landing apart nothing at all" {
  expect after_shared_landing(:fay, 0).transfers.sum(transfer => transfer.amount) < one_floor / 10
  expect after_shared_landing(:fay, 900).transfers.is_empty()
}

// Fay is just leaving the bed, with a bounce of a little over four floors.
fn at_takeoff() -> Trampoline {
  var trampoline = both_dropped()
  trampoline.pump(:fay, 4)
  _ = trampoline.move_until(:fay, is_at_bottom)
  _ = trampoline.push(:fay)
  _ = trampoline.move_until(:fay, now => now.pose is :in_air(_))
  trampoline
}

test "each wall step delays the landing by 0.2 seconds, up to three in a flight" {
  var plain = at_takeoff(), stepping = at_takeoff()
  presses = each(1..=5)
  for press in 1..=presses { expect stepping.step_on_wall(:fay) == (press <= 3) }
  delay = stepping.move_until(:fay, now => now.pose is :on_bed(_))
    - plain.move_until(:fay, now => now.pose is :on_bed(_))
  expect delay == min(presses, 3) * ticks_per_second / 5
  expect stepping == plain
}

test "a wall step just above the bed still delays the landing by 0.2 seconds" {
  var trampoline = both_dropped()
  for who in Performer.all {
    _ = trampoline.move_until(who, now => now.height < one_floor / 10)
  }

  expect trampoline.step_on_wall(:fay)
  delay = trampoline.move_until(:fay, now => now.pose is :on_bed(_))
    - trampoline.move_until(:jun, now => now.pose is :on_bed(_))
  expect delay == ticks_per_second / 5
}

type Peak = Int where 0 <= it <= 12 * one_floor

test "wherever in a flight the wall steps come, each delays the landing by 0.2 seconds" (
  peak: Peak,
  waits: List<u8>,
) {
  var plain = Trampoline { fay: about_to_land(peak), jun: Acrobat.new() }
  _ = plain.move(:fay)
  _ = plain.move_until(:fay, now => now.pose is :in_air(_))

  var stepping = copy plain, ticks = 0, steps = 0
  for wait in waits {
    for _ in 0..wait {
      if stepping.fay.pose is :on_bed(_) { break }
      _ = stepping.move(:fay)
      ticks += 1
    }

    if stepping.step_on_wall(:fay) { steps += 1 }
  }

  ticks += stepping.move_until(:fay, now => now.pose is :on_bed(_))
  expect ticks
    == plain.move_until(:fay, now => now.pose is :on_bed(_)) + steps * ticks_per_second / 5
  expect stepping == plain
}

test "there are no wall steps on the bed or in a window" {
  var trampoline = Trampoline.new()
  expect not trampoline.step_on_wall(:jun)
  trampoline.toggle_rest(:jun)
  _ = trampoline.move_until(:jun, now => now.pose is :on_bed(_))
  expect not trampoline.step_on_wall(:jun)
}

test "reaching on the way up catches the highest window of the flight" {
  var trampoline = at_takeoff()
  trampoline.toggle_rest(:fay)
  _ = trampoline.move_until(:fay, now => now.pose is not :in_air(_))
  expect trampoline.fay.pose == :resting(4) and trampoline.fay.bounce == 4 * one_floor
}

test "a flight whose peak is just at a sill catches that window" {
  var trampoline = Trampoline.new()
  for tick in 0..=353 {
    if tick == 0 { trampoline.toggle_rest(:fay) }
    if tick == 18 { trampoline.toggle_rest(:jun) }
    if tick == 226 { _ = trampoline.push(:jun) }
    if tick == 244 { _ = trampoline.push(:fay) }
    _ = trampoline.tick()
  }

  expect trampoline.jun.pose is :in_air(_) and trampoline.jun.bounce == 3 * one_floor
  trampoline.toggle_rest(:jun)
  _ = trampoline.move_until(:jun, now => now.pose is not :in_air(_))
  expect trampoline.jun.pose == :resting(3)
}

test "reaching on the way down catches the next window, or none below the first floor" {
  var trampoline = at_takeoff()
  floor = each(0..=3)
  too_late = (floor + 1) * one_floor - one_floor / 4
  _ = trampoline.move_until(:fay, now => not now.is_rising and now.height < too_late)
  trampoline.toggle_rest(:fay)
  _ = trampoline.move_until(:fay, now => now.pose is not :in_air(_))
  expect trampoline.fay.pose == if floor == 0 { :on_bed(:unused) } else { :resting(floor) }
}

test "reaching from above the roof catches the top window" {
  var trampoline = Trampoline { fay: about_to_land(14 * one_floor), jun: Acrobat.new() }
  _ = trampoline.move_until(:fay, now => now.height > 9 * one_floor)
  trampoline.toggle_rest(:fay)
  expect trampoline.fay.window_in_reach() == top_floor
  _ = trampoline.move_until(:fay, now => now.pose is not :in_air(_))
  expect trampoline.fay.pose == :resting(top_floor)
}

test "a second press calls the reach off" {
  var trampoline = at_takeoff()
  trampoline.toggle_rest(:fay)
  trampoline.toggle_rest(:fay)
  expect trampoline == at_takeoff()
}

test "a resting acrobat waits, and can't catch the window that they've just left" {
  var trampoline = Trampoline.new()
  for _ in 0..1000 { _ = trampoline.move(:jun) }
  expect trampoline == Trampoline.new()

  trampoline.toggle_rest(:jun)
  trampoline.toggle_rest(:jun)
  _ = trampoline.move_until(:jun, now => now.pose is not :in_air(_))
  expect trampoline.jun.pose is :on_bed(_)
}

data Landing { peak: Int, push: PushPlan = :skipped }

// Two acrobats who land `lag` ticks apart.
fn landing_apart(leader: Performer, first: Landing, second: Landing, lag: Int) -> Duet {
  trampoline = trampoline_with(leader, about_to_land(first.peak), about_to_land(second.peak))
  plans = if leader is :fay { [first.push, second.push] } else { [second.push, first.push] }
  Duet.new(trampoline, plans, leader, lag)
}

// What the one who lands second has taken by the time that the leader leaves. A loss is negative.
fn stolen(leader: Performer, first: Landing, second: Landing, lag_ms: Int) -> Int {
  -landing_apart(leader, first, second, lag_ms * ticks_per_second / 1000).gain(leader)
}

// The claims say that somebody always moves, but not that the two can't hold each other up by
// turns.
fn Duet.expect_nobody_sticks(edit self) {
  for _ in 0..5 * ticks_per_second {
    @tick()
    expect @ticks_on_bed.all(ticks => ticks < 3 * ticks_per_second)
  }
}

test "whoever shares the bed is off it in three seconds, even with next to no bounce" {
  set_time_limit(120s)
  peaks = [0, 1, 40, 9000, one_floor / 5, one_floor, 4 * one_floor, 12 * one_floor]
  leader = each(Performer.all)
  first = Landing { peak: each(peaks), push: each(PushPlan.skipped, :after_ticks(80)) }
  second = Landing { peak: each(peaks), push: each(PushPlan.skipped, :after_ticks(80)) }
  for lag in 0..=160 by 20 {
    var duet = landing_apart(leader, first, second, lag)
    duet.expect_nobody_sticks()
  }
}

// The plans that the next test draws from.
type DrawnPush = skipped | at_bottom | after_ticks(u8)

fn plan_for(push: DrawnPush) -> PushPlan {
  match push {
    :skipped => :skipped
    :at_bottom => :at_bottom
    :after_ticks(ticks) => :after_ticks(ticks)
  }
}

test "whoever shares the bed is off it in three seconds, whenever the two land and push" (
  leader: Performer,
  peaks: (Peak, Peak),
  pushes: (DrawnPush, DrawnPush),
  lag: u8,
) {
  first = Landing { peak: peaks.0, push: plan_for(pushes.0) }
  second = Landing { peak: peaks.1, push: plan_for(pushes.1) }
  var duet = landing_apart(leader, first, second, lag)
  duet.expect_nobody_sticks()
}

// The next three check the lags that NOTES.md gives for a steal, the first two at every tick.
fn expect_steals_without_pushes(leader: Performer, first_peak: Int, second_peak: Int) {
  // One tick apart is a tie, since the two take turns within a tick.
  for lag_ms in 10..=850 by 5 {
    gain = stolen(leader, Landing { peak: first_peak }, Landing { peak: second_peak }, lag_ms)
    expect if 200 <= lag_ms <= 600 { gain >= one_floor / 10 }
    expect if lag_ms <= 750 and (lag_ms >= 200 or second_peak <= first_peak) { gain > 0 }
    expect if lag_ms >= 800 { gain == 0 }
  }
}

fn expect_steals_with_best_pushes(leader: Performer, first_peak: Int, second_peak: Int) {
  first = Landing { peak: first_peak, push: each(PushPlan.skipped, :at_bottom) }
  second = Landing { peak: second_peak, push: each(PushPlan.skipped, :at_bottom) }
  for lag_ms in 200..=500 by 5 { expect stolen(leader, first, second, lag_ms) > 0 }
}

fn expect_steals_with_loose_pushes(leader: Performer, first_peak: Int, second_peak: Int) {
  // These are from 0.25 to 0.55 seconds after the landing.
  pushes =
    [PushPlan.skipped] + [50, 65, 78, 82, 92, 110].map(ticks => PushPlan.after_ticks(u8(ticks)))
  for first_push in pushes {
    for second_push in pushes {
      first = Landing { peak: first_peak, push: first_push }
      second = Landing { peak: second_peak, push: second_push }
      for lag_ms in 350..=450 by 50 { expect stolen(leader, first, second, lag_ms) > 0 }
    }
  }
}

pub fn each_sill() -> Int { each(1..=top_floor) * one_floor }

test "with no pushes, landing 0.2 to 0.75 seconds later steals, from every pair of floors" {
  expect_steals_without_pushes(each(Performer.all), each_sill(), each_sill())
}

test "with the best pushes, landing 0.2 to 0.5 seconds later steals, from every pair of floors" {
  expect_steals_with_best_pushes(each(Performer.all), each_sill(), each_sill())
}

test "with loose pushes, landing 0.35 to 0.45 seconds later steals, from every pair of floors" {
  expect_steals_with_loose_pushes(each(Performer.all), each_sill(), each_sill())
}

pub type WallHeight = Int where one_floor <= it <= top_floor * one_floor

test "the same lags steal from heights between the floors" (
  leader: Performer,
  first_peak: WallHeight,
  second_peak: WallHeight,
) {
  expect_steals_without_pushes(leader, first_peak, second_peak)
  expect_steals_with_loose_pushes(leader, first_peak, second_peak)
  expect_steals_with_best_pushes(leader, first_peak, second_peak)
}

// These show that the lags in NOTES.md can't be much wider.
test "landing too soon after a lower partner loses bounce, and so can a mistimed push" {
  (low, high) = (Landing { peak: one_floor }, Landing { peak: 7 * one_floor })
  expect stolen(:fay, low, high, 150) < 0
  expect stolen(:fay, Landing { peak: one_floor / 2 }, high, 250) < 0

  // This is a little over 0.1 seconds before the bottom.
  early = Landing { ..low, push: :after_ticks(60) }
  expect stolen(:fay, early, Landing { ..high, push: :at_bottom }, 200) < 0
}
