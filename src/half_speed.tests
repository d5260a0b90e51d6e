// Plays at half speed, and reads the ½ in the header, on the finish screen and on the menu.
import system { FakeDisk }
import ./app { play_frame, play_to_the_end }
import ./game { Game, escape, result_text }
import ./look

with Fs, Disk, FileInfo, FileControl = FakeDisk.new()

test "half speed slows the clock along with the acrobats" {
  var game = Game.at_menu()
  game.press("h\rs")
  game.wait(1s)
  expect game.screen().contains("0:00.5")
}

test "a half-speed finish is marked, and a full-speed one takes its place for good" {
  var game = Game.at_menu()
  game.press("h\r")
  game.finish_in(18s)
  expect game.header().ends_with(" ½ 0:18.0")
  expect game.screen().contains("Bravo! 0:18.0 ★★★ ½   Par is 0:24.0")
  expect game.screen().contains("H full speed")
  game.press(escape)
  expect game.menu_row("Warm-up").record == "0:18.0 ★★★ ½"

  game.press("h\r")
  game.finish_in(30s)
  game.press(escape)
  expect game.menu_row("Warm-up").record == "0:30.0 ★★☆"

  game.press("h\r")
  game.finish_in(17900ms)
  expect game.screen().contains("Bravo! 0:17.9 ★★★ ½")
  game.press(escape)
  expect game.menu_row("Warm-up").record == "0:30.0 ★★☆"
}

test "a second at half speed marks the rest of the run, until a restart" {
  var game = Game.new()
  game.press("s h ")
  game.wait(1s)
  game.press(" h ")
  expect game.header().ends_with(" ½ 0:00.5")
  play_to_the_end(edit game.app)
  expect game.screen().contains("★ ½")
  game.press("rs")
  game.wait(100ms)
  expect not game.screen().contains("½")
}

test "half speed leaves no mark if the clock never ran at it" {
  var game = Game.at_menu()
  if each(true, false) {
    game.press("\rs hh ")
  } else {
    game.press("h\r")
    game.wait(2s)
    expect not game.screen().contains("½")
    game.press(" h ")
  }

  play_to_the_end(edit game.app)
  expect game.screen().contains("Bravo!") and not game.screen().contains("½")
  game.press(escape)
  expect game.menu_row("Warm-up").record.ends_with("★★★")
}

type Move = play(frames: u8) | idle(frames: u8) | finish | switch_speed | restart
type Moves = List<Move> where it.size <= 16

// Keeps its own account of each run, by the H key and by whether the clock moved.
test "a run with any time at half speed is never shown as a full-speed one, and never replaces one" (
  moves: Moves,
) {
  set_time_limit(120s)
  var game = Game.new(), is_slow = false, has_run_slow = false
  var full_times = List<Int>(), half_times = List<Int>()
  for move in moves {
    was = game.app.performance.ticks
    match move {
      :play(frames) => for _ in 0..frames { play_frame(edit game.app) }
      :idle(frames) => for _ in 0..frames { game.app.advance_frame() }
      :finish => play_to_the_end(edit game.app)
      :switch_speed => {
        game.press(" h ")
        is_slow = not is_slow
      }
      :restart => {
        game.press(" r")
        has_run_slow = false
      }
    }

    ticks = game.app.performance.ticks
    has_run_slow = has_run_slow or is_slow and ticks > was
    expect game.header().ends_with("{if has_run_slow { "½" } else { " " }} {look.clock(ticks)}")
    if not game.app.performance.is_finished() { continue }

    // Trying the other speed from the finish screen changes nothing about this run.
    game.press("h")
    is_slow = not is_slow
    expect game.screen().contains("Bravo! {result_text(ticks, has_run_slow)}   Par is 0:24.0")
    if has_run_slow { half_times.push(ticks) } else { full_times.push(ticks) }

    game.press(escape)
    best = full_times.min() else half_times.min() else panic("there has been a finish")
    expect game.menu_row("Warm-up").record == result_text(best, full_times.is_empty())
    game.press("\r")
    has_run_slow = false
  }
}
