// Reads the screens of a pause and of a finish, and goes on from them.
import system { FakeDisk }
import ./app { frame_time }
import ./game { Game, MenuRow, escape, left, right, up }
import ./units { ticks_per_frame, ticks_per_second }

with Fs, Disk, FileInfo, FileControl = FakeDisk.new()

test "the arrows go through every transfer during a pause" {
  var game = Game.new()
  game.press(" " + left)
  expect game.screen().contains("No transfers")
  game.press(" s")
  game.wait(200ms)
  game.press("l")
  game.wait(6s)
  game.press(" ")

  count = game.app.performance.transfers.size
  expect count > 1
  for number in 1..=count {
    game.press(right)
    expect game.screen().contains("Transfer {number} of {count}")
  }

  game.press(right)
  expect game.screen().contains("Transfer 1 of {count}, at 0:01.7: Jun took 0.58")
  game.press(left)
  expect game.screen().contains("Transfer {count} of {count}")
}

test "the pause screen says what each of them has borrowed, in all and in each transfer" {
  var game = Game.after_two_steals((80, 24))
  game.press(" ")
  expect game.screen().contains("In 2 transfers, Fay borrowed 0.3 floors and Jun 0.5.")
  game.press(left)
  expect game.screen().contains("Transfer 2 of 2, at 0:04.3: Fay took 0.36 floors from Jun.")
  game.press(left)
  expect game.screen().contains("Transfer 1 of 2, at 0:01.7: Jun took 0.58 floors from Fay.")
  expect game.locate("Transfer 1").1 == color_of(:jun)
}

test "a transfer that's too small for a bar can still be reviewed" {
  var game = Game.new()
  game.press("s")
  game.wait(760ms)
  game.press("l")
  game.wait(1s)
  game.press(" " + right)
  expect game.screen().contains("Jun took under 0.01 floors from Fay.")
}

test "finishing earns stars, keeps the time and leads to the next routine" {
  set_time_limit(120s)
  var game = Game.new()
  game.follow_the_screen()
  result = "{look.clock(game.app.performance.ticks)} ★★★"
  game.press(" ")
  expect game.screen().contains("Bravo! {result}") and game.screen().count("✓") == 3
  expect game.screen()
    .contains("←→ transfers   Enter next routine   R again   H half speed   Esc menu   Q quit")

  game.press("\r")
  expect game.screen().starts_with(" First Loan") and game.screen().contains("[Fay 4]")
  game.press(escape + escape)
  expect game.menu_row("Warm-up") == MenuRow { act: "Warm-up Fay 2 Jun 3 Fay 4", record: result }
}

test "Enter after Top of the Bill starts the chosen show" {
  show = each(1, 3)
  var game = Game.at_menu()
  game.press(up + right.repeat(show - 1) + up + "\r")
  game.score(6, flying: 6)
  expect game.screen().contains("Bravo!") and game.screen().contains("Enter show {show} ")
  game.press("\r")
  expect game.header().starts_with(" Show {show} ")
}

test "a show with no windows ends a minute after the first drop, and Enter starts the next" {
  var game = Game.in_show(1)
  game.wait(5s)
  expect game.header().starts_with(" Show 1   0 windows    [Fay 2]  Jun 5   Fay 3")
  expect game.header().ends_with(" 1:00.0") and game.screen().contains("Press S to drop Fay")
  game.press("s")
  game.skip_to(60 * ticks_per_second - ticks_per_frame)
  expect game.header().ends_with(" 0:00.1") and game.app.screen is :playing
  game.wait(frame_time)
  screen = game.screen()
  expect screen.contains("Time! 0 windows, 0 flying") and game.header().ends_with(" 0:00.0")
  expect not screen.contains("☆") and not screen.contains("Par") and not screen.contains("record")
  expect screen.contains("Enter next show   R again")

  game.press(" \r")
  expect game.header().starts_with(" Show 2 ") and game.header().ends_with(" 1:00.0")
}

test "R repeats a show with the same calls, and show 1 follows show 99" {
  var game = Game.in_show(99)
  opening = game.header()
  game.score(14, flying: 9)
  game.run_out_the_clock()
  expect game.screen().contains("Time! 14 windows, 9 flying")
  if each(true, false) {
    game.press("r")
    expect game.header() == opening
  } else {
    game.press("\r")
    expect game.header().starts_with(" Show 1 ")
  }
}
