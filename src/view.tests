// Tests the keys and the screen as a whole. Each part of the screen has its own tests.
import system { FakeDisk }
import extra/tui { Frame }
import ./acrobat { falling_at }
import ./app { drop_both, place, stage_rests }
import ./cells { cells_of, hidden_chars }
import ./encore { show_17 }
import ./game { Game, down, escape, left, right, up }
import ./performance { call }
import ./trampoline
import ./units { ticks_per_second }

with Fs, Disk, FileInfo, FileControl = FakeDisk.new()

type Choices = List<u8> where it.size <= 25

// The mortar is only texture, so the wall may be plain.
fn Game.expect_nothing_hidden(edit self) {
  frame = @frame()
  expect hidden_chars(frame, :ansi256).is_empty()
  expect hidden_chars(frame, :ansi16).filter(char => char != '▁') == Set()
}

test "the screen shows the called window, both acrobats and the keys" {
  var game = Game.new(each((80, 24), (120, 40)))
  screen = game.screen()
  expect screen.contains("[Fay 2]") and screen.contains("FAY") and screen.count("╭●╮") == 2
  expect screen.contains("Press S to drop Fay")
  expect screen.contains("F push") and screen.contains("J push")
}

test "dropping, pushing and resting scores the first window, with or without Caps Lock" {
  [rest, push] = each(["s", "f"], ["S", "F"])
  var game = Game.new()
  game.press(rest)
  game.wait(1100ms)
  game.press(push)
  expect game.screen().contains("Fay push 100%")

  game.wait(500ms)
  game.press(rest)
  game.wait(1500ms)
  expect game.screen().contains("✓Fay 2  [Jun 3]") and game.screen().contains("Fay at window 2")
}

test "each hand's keys move only its own acrobat" {
  var game = Game.new()
  game.press("lk")
  expect game.screen().contains("Fay at window 1") and game.screen().contains("Jun peak 1.0 •• ")
  game.press("sdd")
  expect game.screen().contains("Fay peak 1.0 •  ") and game.screen().contains("Jun peak 1.0 •• ")
}

test "a late press rests in the window at once and scores, and the next drop is from its sill" {
  var game = Game.new(each((80, 24), (120, 42)))
  place(edit game.app, :fay, falling_at(185, peak: 310))
  game.press("s")
  expect game.screen().contains("✓Fay 2  [Jun 3]") and game.screen().contains("Fay at window 2")
  game.press("s")
  expect game.screen().contains("Fay peak 2.0") and game.app.performance.score() == 1
}

test "in a show, a late catch is flying if it scores, and spoils the window if it doesn't" {
  var game = Game.in_show(show_17)
  game.press("sl")
  game.skip_to(6 * ticks_per_second)
  stage_rests(edit game.app, [])
  for who in Performer.all { place(edit game.app, who, falling_at(190, peak: 220)) }
  if each(true, false) {
    game.press("s")
    expect game.screen().contains("+8 s flying") and game.header().ends_with(" 1:02.0")
  } else {
    game.press("l")
    expect game.screen().contains("Jun at window 2") and game.app.performance.score() == 0
    expect game.header().contains("spoiled by a rest") and game.header().ends_with(" 0:54.0")
  }
}

test "both rest keys in one frame score both windows, and neither is flying" {
  var game = Game.in_show(show_17)
  game.press("sl")
  game.skip_to(6 * ticks_per_second)
  stage_rests(edit game.app, [])
  place(edit game.app, :fay, falling_at(190, peak: 220))
  place(edit game.app, :jun, falling_at(290, peak: 320))
  game.press(each("sl", "ls"))
  expect game.screen().count("+3 s") == 2 and game.header().ends_with(" 1:00.0")
}

test "a pause stops the clock and the acrobats' keys, and only then does R restart" {
  var game = Game.new()
  game.press("s")
  game.wait(1s)
  game.press("r ")
  paused = game.app.performance
  game.press("fdsjkl\r")
  game.wait(100ms)
  expect game.app.performance == paused and game.screen().contains("0:01.0")
  expect game.screen().contains("Paused, with 0 of 3 windows scored")

  game.press(" ")
  game.wait(100ms)
  expect game.screen().contains("0:01.1")
  game.press(" r")
  expect game.screen().contains("0:00.0") and game.app.screen is :playing
}

test "the show waits while the terminal is too small" {
  var game = Game.new()
  game.press("s")
  game.session.resize(each((79, 24), (80, 23)))
  expect game.screen().contains("needs a terminal")
  game.wait(200ms)
  expect game.app.performance.ticks == 0
  game.press("q")
  expect game.session.has_quit()
}

test "once the terminal is wide enough again, the game goes on from where it was, with no key" {
  var game = Game.new()
  game.press("s")
  game.wait(400ms)
  game.session.resize((79, 24))
  game.wait(2s)
  game.session.resize((80, 24))
  expect game.header().ends_with(" 0:00.4") or game.header().ends_with(" 0:00.5")
  game.wait(1s)
  expect game.header().ends_with(" 0:01.4") or game.header().ends_with(" 0:01.5")
}

test "any keys, on a screen of any size, leave a game that can be quit" (
  choices: Choices,
  extra_columns: u8,
  extra_rows: u8,
) {
  set_time_limit(120s)
  keys = ["s", "d", "f", "j", "k", "l", " ", "r", "h", "\r", up, down, left, right, escape]
  var game = Game.new((min_columns + extra_columns % 40, min_rows + extra_rows % 30))
  for choice in choices {
    game.press(keys[choice % keys.size])

    // The frames between the keys aren't drawn, to keep this quick.
    for _ in 0..choice / 4 {
      if game.app.screen is :playing { game.app.advance_frame() }
    }

    expect game.screen().contains("Q quit")
  }

  game.press("q")
  expect game.session.has_quit()
}

// chart.tests checks what the chart draws.
test "nothing covers the chart, in play or in a pause, and it shows the transfer that's selected" {
  size = each((80, 24), (80, 32), (100, 33), (120, 42))
  var game = Game.after_two_steals(size)
  game.press(each("", " ", " " + left, " " + right))

  layout = Layout.new(size.1)
  selected = game.app.selected_transfer()
  var canvas = Canvas.new(size.0, size.1, look.night), alone = Frame.new(size)
  chart.draw(edit canvas, layout, game.app.performance, selected)
  canvas.copy_to(edit alone)
  (shown, drawn) = (cells_of(game.frame()), cells_of(alone))
  for row in 1..=layout.rim_row + if selected is none { 1 } else { 2 } {
    expect shown[row][look.stage_columns..] == drawn[row][look.stage_columns..]
  }
}

test "with 16 colors, the sills and the chart's floor lines differ from their background" {
  var game = Game.new()
  mark = each('▔', '─')
  expect game.screen().contains("{mark}") and not hidden_chars(game.frame(), :ansi16).has(mark)
}

test "nothing is drawn in the color of its own background, from the menu to the end of a show" {
  set_time_limit(120s)
  Fs.denied = ["records"]
  var game = Game.at_menu(each((80, 24), (100, 33)))
  game.expect_nothing_hidden()
  game.press(up + "\rs")
  game.wait(200ms)
  game.press("l")

  // These have a steal, and each performer in and beside both performers' called windows.
  for _ in 0..6 {
    game.skip_to(game.app.performance.ticks + 2 * ticks_per_second)
    game.expect_nothing_hidden()
    game.press(" " + left)
    game.expect_nothing_hidden()
    game.press(" ")

    called = game.app.performance.call() else panic("it's over")
    for who in [called.who.partner(), called.who] {
      game.rest([call(who, called.floor)])
      game.expect_nothing_hidden()
    }

    drop_both(edit game.app)
  }

  game.run_out_the_clock()
  game.expect_nothing_hidden()
}
