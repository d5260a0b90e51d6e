// Sets records by playing, and reads them off the screen. record_file.tests damages the file.
import system { FakeDisk }
import ./acrobat { falling_at }
import ./app { drop_both, place }
import ./game { Game, escape, result_text, right, up }
import ./performance { call }

with Fs, Disk, FileInfo, FileControl = FakeDisk.new()

const warning = "Records aren't being saved"

pub fn time_of(ticks: Int, is_half_speed: Bool = false) -> Outcome {
  Outcome { ticks, windows: 3, is_half_speed }
}

// Finishes the routine that has just been started, after Fay has idled on the bed for a while.
fn Game.finish_after(edit self, idle_frames: Int) -> Int {
  @press("s")
  for _ in 0..idle_frames { @app.advance_frame() }
  @follow_the_screen()
  @app.performance.ticks
}

// Plays the show that has just been started to its end, and says whether that set a record.
fn Game.finish_show(edit self, windows: Int, flying: Int) -> Bool {
  @score(windows, flying)
  @run_out_the_clock()
  @screen().contains("New record")
}

// What the menu gives as the chosen show's record. This opens it from a finish or a pause.
fn Game.show_record(edit self) -> Text {
  @press(escape)
  @menu_row("▸ Encore").record
}

test "a routine's times tie if the clock reads the same" {
  var records = Records.new()
  sets = [3595, 3581, 3600, 3580].map(ticks => records.credit(:routine(:warm_up), time_of(ticks)))
  expect sets == [true, false, false, true]
}

test "a routine's finish says when it's a new record, which a tie isn't" {
  var game = Game.new()
  for (time, is_record) in [(20s, true), (20s, false), (21s, false), (19900ms, true)] {
    game.finish_in(time)
    expect game.screen().contains("New record") == is_record
    game.press("r ")
    expect not game.screen().contains("New record")
    game.press(" ")
  }
}

test "the menu keeps the fastest finish, for that routine alone" {
  set_time_limit(120s)
  var game = Game.new(), times = List<Int>()
  for idle_frames in [300, 0, 600] {
    times.push(game.finish_after(idle_frames))
    game.press("r")
  }

  expect times[1] < times[0] < times[2]

  // The fourth attempt is given up, so its time doesn't count.
  game.press("s")
  game.wait(1s)
  game.press(escape + escape)
  expect game.screen().lines().count(line => line.contains("★")) == 1
  expect game.menu_row("Warm-up").record == result_text(times[1], is_half_speed: false)
}

test "a late catch of the last window finishes the routine, and its record is saved at once" {
  is_half_speed = each(false, true)
  var game = Game.new()
  if is_half_speed { game.press(" h ") }
  game.score(2, flying: 2)
  game.skip_to(20 * ticks_per_second)
  place(edit game.app, :fay, falling_at(390, peak: 420))
  game.press("s")
  result = result_text(20 * ticks_per_second, is_half_speed)
  expect Game.at_menu().menu_row("Warm-up").record == result
  game.wait(100ms)
  expect game.screen().contains("Bravo! {result}") and game.screen().contains("New record")
}

test "a show keeps the most windows and then the most flying, and full speed comes before both" {
  set_time_limit(120s)
  var game = Game.in_show(7)
  game.press(" h ")
  expect game.finish_show(20, flying: 15)
  expect game.show_record() == "20 windows, 15 flying ½"

  game.press("h\r")
  expect game.finish_show(9, flying: 2)
  expect game.show_record() == "9 windows, 2 flying"
  for (windows, flying, is_record) in [(9, 3, true), (9, 3, false), (8, 8, false)] {
    game.press("\r")
    expect game.finish_show(windows, flying) == is_record
    expect game.show_record() == "9 windows, 3 flying"
  }

  game.press("\r")
  game.score(12, flying: 12)
  game.press(" r ")
  expect game.show_record() == "9 windows, 3 flying"

  var next_game = Game.at_menu()
  next_game.press(up + right.repeat(6))
  expect next_game.show_record() == "9 windows, 3 flying"
  next_game.press(right)
  expect next_game.menu_row("Encore").act.contains("show 8") and next_game.show_record() == ""
}

test "a show with no windows sets no record, and one with a window does" {
  var game = Game.in_show(1)
  game.press("s")
  expect not game.finish_show(0, flying: 0) and game.show_record() == ""
  expect Fs.files.is_empty()
  game.press("\r")
  expect game.finish_show(1, flying: 0) and game.show_record() == "1 window, 0 flying"
}

test "two copies that share a file keep each other's records, the better one winning" {
  var first = Game.new(), second = Game.new()
  first.finish_in(18s)
  expect first.screen().contains("New record") and not first.screen().contains(warning)
  second.finish_in(25s)
  expect not second.screen().contains("New record")

  second.press("h\r")
  second.score(2, flying: 2)
  drop_both(edit second.app)
  second.rest_at(30, [call(:jun, 5)])
  expect second.screen().contains("New record")
  second.press(escape)

  var third = Game.at_menu()
  expect third.menu_row("Warm-up").record == "0:18.0 ★★★"
    and second.menu_row("Warm-up").record == "0:18.0 ★★★"
  expect third.menu_row("First Loan").record == "0:30.0 ★★★ ½"
    and not third.screen().contains(warning)
}

test "with a file that's something else's or cut short, the game plays on, says so and leaves it" {
  var earlier = Game.new()
  earlier.finish_in(18s)
  whole = copy Fs.files["records"]
  contents: List<u8> = if each(true, false) {
    "shopping list".bytes
  } else {
    whole[..whole.size / 2]
  }

  Fs.files["records"] = contents

  var game = Game.at_menu()
  expect game.screen().contains(warning) and game.menu_row("Warm-up").record == ""
  game.press("\r")
  game.finish_in(20s)
  expect game.screen().contains(warning) and game.screen().contains("New record")
  game.press(escape)
  expect game.screen().contains(warning) and game.menu_row("Warm-up").record == "0:20.0 ★★★"
  expect Fs.files["records"] == contents
}

test "a file that can't be read isn't taken for a missing one" {
  Fs.files["records"] = "private".bytes
  Fs.denied = ["records"]
  expect Game.at_menu().screen().contains(warning)
}

test "a record that couldn't be saved is kept, and the next finish saves it" {
  var game = Game.in_show(1)
  Fs.free_bytes = 0
  expect game.finish_show(2, flying: 1) and game.screen().contains(warning)
  expect game.show_record() == "2 windows, 1 flying" and game.screen().contains(warning)

  Fs.free_bytes = 1_000_000
  game.press("\r")
  expect not game.finish_show(1, flying: 0) and not game.screen().contains(warning)
  expect Game.at_menu().menu_row("Encore").record == "2 windows, 1 flying"
}
