// These tests read the lanes as a player would, and then see what the bed does.
import system { FakeDisk }
import extra/tui { Frame }
import ./acrobat { about_to_fall, in_window }
import ./app { frame_time }
import ./cells { cells_of }
import ./duet { Duet, PushPlan, falling }
import ./game { Game }
import ./trampoline { WallHeight, each_sill, is_at_bottom, trampoline_with }
import ./units { Floor, one_floor, ticks_per_second }

with Fs, Disk, FileInfo, FileControl = FakeDisk.new()

// Each performer's lane, from the line onward.
pub type Lanes { rows: List<List<Char>> }

// The screen is wide enough to show the end of the longest flight.
pub fn Lanes.new(trampoline: Trampoline) -> Lanes {
  var canvas = Canvas.new(140, 3, look.night), frame = Frame.new((140, 3))
  draw(edit canvas, Layout { rows_per_floor: 0, rim_row: 0, ground_row: 2 }, trampoline)
  canvas.copy_to(edit frame)
  Lanes { rows: cells_of(frame)[..2].map(row => row[now_column..].map(cell => cell.char)) }
}

// The cell that has this performer's ▼ or ▽.
pub fn Lanes.landing(self, who: Performer) -> Int? {
  @rows[Int(who)].find_where(char => char is '▼' | '▽')
}

// Whether this performer's ▼ or ▽ is in line with the partner's ▓.
pub fn Lanes.is_in_line(self, who: Performer) -> Bool {
  @landing(who) is some(cell) and @rows[Int(who.partner())][cell] == '▓'
}

// Jun drops from a window, and Fay from the first one this much later.
fn after_both_drop(juns_floor: Floor, wait_ms: Int) -> Trampoline {
  var trampoline = trampoline_with(:jun, in_window(juns_floor), in_window(1))
  trampoline.toggle_rest(:jun)
  for _ in 0..wait_ms * ticks_per_second / 1000 {
    expect not Lanes.new(trampoline).is_in_line(:jun)
    _ = trampoline.tick()
  }

  trampoline.toggle_rest(:fay)
  trampoline
}

test "a landing that's too soon is never in line with the ▓, and still gives bounce away" {
  (juns_floor, wait_ms, lag_ms, hundredths_lost) = each((4, 650, 55, 28), (7, 1020, 145, 12))
  var trampoline = after_both_drop(juns_floor, wait_ms)
  forecast = Forecast.new(trampoline)
  expect (forecast.contacts[:jun].landing - forecast.contacts[:fay].landing) * 1000
    == lag_ms * ticks_per_second
  expect forecast.transfer is some(transfer)
    and transfer.to == :fay
    and transfer.amount * 100 / one_floor == hundredths_lost

  while trampoline.jun.pose is :in_air(_) {
    expect not Lanes.new(trampoline).is_in_line(:jun)
    _ = trampoline.tick()
  }
}

test "a landing 0.3 seconds after the partner's is in line with the ▓ all the way, and steals" {
  var trampoline = after_both_drop(4, 410)
  expect Forecast.new(trampoline).transfer is some(transfer)
    and transfer.to == :jun
    and transfer.amount * 100 / one_floor == 75

  while trampoline.jun.pose is :in_air(_) {
    expect Lanes.new(trampoline).is_in_line(:jun)
    _ = trampoline.tick()
  }
}

// Whether the taker's landing gains, whichever of the two push at the bottom.
fn is_sure_gain(trampoline: Trampoline, taker: Performer) -> Bool {
  plans: [PushPlan; 2] = [:skipped, :at_bottom]
  plans.all(fays => plans.all(juns => Duet.new(trampoline, [fays, juns]).gain(taker) > 0))
}

// Whether the taker's ▼ is in line with the ▓ in any of the last `ticks` before they land.
fn is_ever_in_line(take trampoline: Trampoline, taker: Performer, ticks: Int) -> Bool {
  for ticks_left in reverse 1..=Forecast.new(trampoline).contacts[taker].landing {
    if ticks_left <= ticks and Lanes.new(trampoline).is_in_line(taker) { return true }
    _ = trampoline.tick()
  }

  false
}

test "a ▼ that's in line with the ▓ gains, at every lag and from every pair of floors" {
  set_time_limit(120s)
  (taker, takers_peak, partners_peak) = (each(Performer.all), each_sill(), each_sill())
  for lag in 0..=ticks_per_second / 2 {
    trampoline = falling(taker, takers_peak, partners_peak, lag)

    // This watches the last cell of the partner's fall, and then their time on the bed.
    expect is_sure_gain(trampoline, taker)
      or not is_ever_in_line(trampoline, taker, lag + ticks_per_lane_cell)
  }
}

type Lag = Int where -ticks_per_second / 2 <= it <= ticks_per_second
type Steps = Int where 0 <= it <= 3

test "a ▼ that's in line with the ▓ gains, from between the floors and after wall steps" (
  taker: Performer,
  peaks: (WallHeight, WallHeight),
  lag: Lag,
  steps: (Steps, Steps),
) {
  set_time_limit(120s)
  var trampoline = falling(taker, peaks.0, peaks.1, lag)
  for _ in 0..steps.0 { _ = trampoline.step_on_wall(taker) }
  for _ in 0..steps.1 { _ = trampoline.step_on_wall(taker.partner()) }
  expect is_sure_gain(trampoline, taker) or not is_ever_in_line(trampoline, taker, Int.max_value())
}

// How many ticks after the ● a push comes. An early one is negative.
type Aim = Int where -ticks_per_second / 10 <= it <= ticks_per_second / 10

fn plan_for(aim: Aim?) -> PushPlan {
  if aim is some(offset) { :aimed(offset) } else { :skipped }
}

test "a landing on the ▓ gains with pushes up to 0.1 seconds off, from every pair of floors" {
  set_time_limit(120s)
  (taker, takers_peak, partners_peak) = (each(Performer.all), each_sill(), each_sill())
  aims: List<Aim?> = [none, -20, -10, -1, 10, 20]
  for lag in [40, 44, 56, 72] {
    trampoline = falling(taker, takers_peak, partners_peak, lag)
    for fays in aims {
      for juns in aims {
        expect Duet.new(trampoline, [plan_for(fays), plan_for(juns)]).next_taker() == taker
      }
    }
  }
}

type OpenLag = Int where ticks_per_second / 5 <= it <= ticks_per_second / 2

test "a landing 0.2 to 0.5 seconds later gains, with any pushes that are up to 0.1 seconds off" (
  taker: Performer,
  peaks: (WallHeight, WallHeight),
  lag: OpenLag,
  aims: [Aim?; 2],
) {
  trampoline = falling(taker, peaks.0, peaks.1, lag)
  expect Duet.new(trampoline, [plan_for(aims[0]), plan_for(aims[1])]).next_taker() == taker
}

test "a drop gains whenever its ▽ is in line with the ▓, from every pair of floors" {
  set_time_limit(120s)
  taker = each(Performer.all)
  var trampoline = trampoline_with(taker, in_window(each(1..=7)), about_to_fall(each_sill()))

  // With these steps, even a partner from the first floor is slow enough to be followed.
  for _ in 0..each(0, 3) { _ = trampoline.step_on_wall(taker.partner()) }
  while not is_at_bottom(trampoline.acrobat(taker.partner())) {
    if Lanes.new(trampoline).is_in_line(taker) {
      var dropped = copy trampoline
      dropped.toggle_rest(taker)
      expect is_sure_gain(dropped, taker)
    }

    _ = trampoline.tick()
  }
}

// Drawing no ▓ at all would pass the tests above.
test "a landing 0.3 seconds after the partner's is always in line with the ▓" (
  taker: Performer,
  peaks: (WallHeight, WallHeight),
) {
  set_time_limit(120s)
  var trampoline = falling(taker, peaks.0, peaks.1, ticks_per_second * 3 / 10)
  while trampoline.acrobat(taker).pose is :in_air(_) {
    expect Lanes.new(trampoline).is_in_line(taker)
    _ = trampoline.tick()
  }
}

// Watches a lane until its ● meets the line.
fn expect_marks_in_order(take trampoline: Trampoline, who: Performer) {
  contact = Forecast.new(trampoline).contacts[who]
  for tick in 0..contact.bottom {
    lane = Lanes.new(trampoline).rows[Int(who)]
    _ = trampoline.tick()

    bottom = (contact.bottom - tick).ceil_div(ticks_per_lane_cell)
    expect lane[bottom] == '●' and lane[bottom + 1] == '░'
    expect lane.find('▼')
      == if tick < contact.landing {
        some((contact.landing - tick).ceil_div(ticks_per_lane_cell))
      } else {
        none
      }

    sinking = lane[(lane.find('▼') else 0) + 1..bottom]
    too_soon = sinking.find('▓') else sinking.size
    expect sinking[..too_soon].all(char => char == '░')
    expect sinking[too_soon..].all(char => char == '▓')
    expect sinking.size - too_soon >= 2 or too_soon == 0 and tick >= contact.landing
    expect too_soon >= 2 or tick >= contact.landing
  }
}

test "a lane has ▼, ░, two or more ▓, ● and ░ in that order, until they slide over the line" (
  who: Performer,
  peaks: (WallHeight, WallHeight),
  lag: Lag,
) {
  set_time_limit(120s)
  expect_marks_in_order(falling(who, peaks.0, peaks.1, lag), who)
}

test "so has the lane of a mere hop" {
  hop = about_to_fall(each(one_floor / 20, one_floor / 2))
  expect_marks_in_order(trampoline_with(:fay, hop, in_window(1)), :fay)
}

test "the lanes show a steal coming, before and after the drop that sets it up" {
  var game = Game.new()
  expect game.screen().count("▽") == 2 and not game.screen().contains("steals")
  game.press("s")
  game.wait(200ms)
  expect game.screen().contains("If Jun drops now, Jun steals about 0.5")
  game.press("l")
  expect game.screen().contains("Coming up: Jun steals about 0.5")
    and game.screen().count("▼░") == 2
}

test "the ● meets the line when a push is strongest, and goes once it's used" {
  var game = Game.new()
  game.press("s")
  while not game.screen().contains("Fay ●") { game.wait(frame_time) }
  game.press("f")
  expect game.screen().contains("Fay push 100%") and game.screen().contains("Fay ┃░")
}
