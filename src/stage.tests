// Reads the wall, the acrobats and their captions off the screen.
import system { FakeDisk }
import ./acrobat { about_to_fall, falling_at, rising_at }
import ./app { go_for, frame_time, place }
import ./cells { cells_of, text_of }
import ./encore { show_17 }
import ./game { Game }
import ./look { min_rows }
import ./performance { call }

with Fs, Disk, FileInfo, FileControl = FakeDisk.new()

type Hundredths = Int where 0 <= it < 25

// The lowest row of the wall that has this performer's color.
fn Game.feet_row(edit self, who: Performer) -> Int? {
  rows = cells_of(@frame())
  rows[..Layout.new(rows.size).rim_row + 1].find_last_where(
    row => row[2..look.stage_columns].any(cell => cell.color == color_of(who))
  )
}

// The rows that have the sills, from the first floor up.
fn Game.sill_rows(edit self) -> List<Int> {
  rows = cells_of(@frame())
  List
    .filled_by(rows.size, at => at)
    .filter(at => rows[at][3].char != '▔' and rows[at][4].char == '▔')
    .reversed()
}

// Watches Fay's flight, and presses S at its peak.
fn Game.expect_flight_below_fifth(edit self) {
  sill_row = @sill_rows()[4]
  while not @screen().contains("Fay at window 4") {
    expect @feet_row(:fay) is some(row) and row > sill_row
    fay = @app.performance.trampoline.fay
    if not fay.is_rising and not fay.is_reaching() { @press("s") }
    @wait(frame_time)
  }
}

const watching = " o "
const cheering = `\o/`

// How many of the neighbors on the wall look like this.
fn Game.count_neighbors(edit self, pose: Str) -> Int {
  rows = cells_of(@frame())
  rows[1..=Layout.new(rows.size).rim_row].sum(row => text_of(row[..stage_columns]).count(pose))
}

test "the called window is lit on the wall, at the height that the chart marks for it" {
  size = each((80, 24), (120, 42))
  var game = Game.new(size)
  cells = cells_of(game.frame())
  sill_row = cells.find_where(row => row[size.0 - 1].char == '2') else panic("there's no scale")
  expect game.locate("FAY").0 == sill_row - 1
    and game.locate("2▸") == (sill_row - 1, color_of(:fay))
  expect cells[sill_row][look.stage_columns + 5].color == look.shade_of(:fay)
}

test "each acrobat is drawn at their own height, in their own color" {
  size = each((80, 24), (120, 42))
  var game = Game.new(size)
  game.press("l")
  game.wait(1100ms)
  game.press("j")
  game.wait(400ms)
  for _ in 0..8 {
    game.wait(200ms)
    for who in Performer.all {
      expect game.feet_row(who)
        == Layout.new(size.1).row_at(game.app.performance.trampoline.acrobat(who).height)
    }
  }
}

test "after pushing alone to a peak of 4.8, Fay is drawn below the fifth sill" {
  var game = Game.in_seesaw()

  // The frames aren't drawn, to keep this quick.
  while game.app.performance.trampoline.fay.bounce < one_floor * 48 / 10 {
    go_for(edit game.app, call(:fay, 5))
    game.app.advance_frame()
  }

  while not game.screen().contains("Fay peak 4.8") { game.wait(frame_time) }
  game.expect_flight_below_fifth()
}

test "with a peak of 4.84, Fay is drawn below the fifth sill on a taller screen too" {
  var game = Game.in_seesaw((80, 33))
  place(edit game.app, :fay, rising_at(100, peak: 484))
  game.expect_flight_below_fifth()
}

test "falling from just above a sill, Fay is drawn on it while she can catch it late" {
  var game = Game.in_seesaw()
  place(edit game.app, :fay, falling_at(480, peak: 510))
  expect game.feet_row(:fay) == game.sill_rows()[4]
  game.press("s")
  expect game.screen().contains("Fay at window 5")
}

test "on any screen, feet are in the nearest row, unless that has a sill that the flight misses" (
  who: Performer,
  extra_rows: u8,
  shortfalls: (Hundredths, Hundredths),
) {
  set_time_limit(120s)
  rows = min_rows + extra_rows % 50
  var game = Game.new((80, rows))
  sill_rows = game.sill_rows()
  for floor in 1..=7 {
    // These peak just below a sill, at it and just above it.
    for peak in [floor * 100 - 1 - shortfalls.0, floor * 100, floor * 100 + 1 + shortfalls.0] {
      height = peak - shortfalls.1
      place(edit game.app, who, falling_at(height, peak))
      nearest = Layout.new(rows).row_at(height * one_floor / 100)
      is_missed = sill_rows.find(nearest) is some(at) and peak < (at + 1) * 100
      expect game.feet_row(who) == if is_missed { nearest + 1 } else { nearest }
    }
  }
}

test "above the top of the screen, an acrobat's height takes the place of their figure" {
  var game = Game.new()
  header = game.header()
  for (height, shown) in [(860, "▲8.6"), (825, "▲8.2"), (824, "▞▀▚")] {
    place(edit game.app, :fay, falling_at(height, peak: 930))
    expect game.screen().lines()[1].contains(shown) and game.header() == header
    expect game.screen().contains("▲") != game.screen().contains("▞▀▚")
  }
}

test "an acrobat's status says that they're reaching, until a second press calls that off" {
  var game = Game.new()
  game.press("s")
  game.push_at_bottom(:fay)
  game.wait(900ms)
  game.press("s")
  expect game.app.performance.trampoline.fay.is_rising and game.screen().contains("Fay reaching")
  game.wait(100ms)
  game.press("s")
  expect game.screen().contains("Fay peak 2.2 •••")
}

test "a steal's captions have a plus beside the taker and a minus beside the partner" {
  var game = Game.new()
  game.press("s")
  game.wait(200ms)
  game.press("l")
  expect game.locate("Coming up: Jun").1 == color_of(:jun)
  game.wait(1600ms)

  // Fay is on the left of the wall, and Jun on the right.
  rows = cells_of(game.frame())
  expect rows.any(row => text_of(row[..18]).contains("-0.5"))
  expect rows.any(row => text_of(row[18..look.stage_columns]).contains("+0.5"))
}

test "a flying window adds 8 seconds, and one with the partner resting adds 3" {
  drops_again = each(false, true)
  var game = Game.in_show(show_17)
  game.press("sl")
  game.rest_at(6, [call(:fay, 2)])
  expect game.screen().contains("+8 s flying") and game.header().ends_with(" 1:02.0")
  expect game.header().starts_with(" Show 17  1 window     [Jun 3]  Jun 4   Fay 6")

  game.skip_to(8 * ticks_per_second)
  expect not game.screen().contains("+8 s")
  if drops_again { game.press("s") }
  game.rest_at(10, [call(:jun, 3)])
  screen = game.screen()
  if drops_again {
    expect screen.contains("+8 s flying") and game.header().ends_with(" 1:06.0")
  } else {
    expect screen.contains("+3 s") and not screen.contains("flying")
    expect game.header().ends_with(" 1:01.0")
  }
}

test "windows that score together, or close together, each show what they added" {
  var game = Game.in_show(show_17)
  game.press("sl")
  game.rest_at(6, [call(:fay, 2), call(:jun, 3)])
  expect game.screen().count("+3 s") == 2 and game.header().ends_with(" 1:00.0")
  game.press("sl")
  game.rest_at(7, [call(:jun, 4)])
  expect game.screen().count("+3 s") == 2 and game.screen().count("+8 s flying") == 1
}

test "a routine shows nothing of flying, spoiling or added time" {
  var game = Game.new()
  game.press("sl")
  game.rest([call(:fay, 2)])
  expect not game.screen().contains("+8 s") and not game.header().contains("clean")
}

test "all nine neighbors cheer a window for a second and a half" {
  var game = Game.new()
  game.press("s")
  expect game.count_neighbors(watching) == 9 and game.count_neighbors(cheering) == 0
  game.rest([call(:fay, 2)])
  expect game.count_neighbors(cheering) == 9
  game.wait(1400ms)
  expect game.count_neighbors(cheering) == 9
  game.wait(200ms)
  expect game.count_neighbors(watching) == 9 and game.count_neighbors(cheering) == 0
}

test "nobody cheers a steal of 0.58 floors" {
  var game = Game.new()
  game.press("s")
  game.wait(200ms)
  game.press("l")
  game.expect_steal(:jun, 58)
  expect game.count_neighbors(watching) == 9 and game.count_neighbors(cheering) == 0
}

test "all nine neighbors cheer a steal of two floors" {
  var game = Game.new()
  for who in Performer.all { place(edit game.app, who, about_to_fall(4 * one_floor)) }
  game.press("k")
  game.expect_steal(:jun, 200)
  expect game.count_neighbors(cheering) == 9
}
