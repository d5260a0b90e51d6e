// A Session runs the view with no terminal.

type Game { app: App, session: ui.Session }

fn Game.new(size: (Int, Int) = (80, 24)) -> Game {
  var game = Game { app: App.new(), session: ui.Session.new(size) }
  _ = game.screen()
  game
}

fn Game.screen(edit self) -> Text {
  @session.render((edit provider) => with ui.View = edit provider { show(edit @app) }).text()
}

fn Game.press(edit self, keys: Str) {
  @session.send_keys(keys)
  _ = @screen()
}

fn Game.wait(edit self, time: Duration) {
  for _ in 0..time.ms() / frame_time.ms() {
    @session.advance(frame_time)
    _ = @screen()
  }
}

test "the screen shows the called window, both acrobats and the keys" {
  var game = Game.new(each((80, 24), (120, 40)))
  screen = game.screen()
  expect screen.contains("[Fay 2]") and screen.contains("FAY") and screen.count("▗●▖") == 2
  expect screen.contains("F push") and screen.contains("J push")
}

test "dropping, pushing and resting scores the first window, with or without Caps Lock" {
  [rest, push] = each(["s", "f"], ["S", "F"])
  var game = Game.new()
  game.press(rest)
  game.wait(1100ms)
  game.press(push)
  expect game.screen().contains("Fay push 100%")

  game.wait(500ms)
  game.press(rest)
  game.wait(1500ms)
  expect game.screen().contains("✓Fay 2  [Jun 3]") and game.screen().contains("Fay at window 2")
}

test "each hand's keys move only its own acrobat" {
  var game = Game.new()
  game.press("lk")
  expect game.screen().contains("Fay at window 1") and game.screen().contains("Jun peak 1.0 •• ")
}

test "the show waits while the terminal is too small" {
  var game = Game.new()
  game.press("s")
  game.session.resize(each((79, 24), (80, 23)))
  expect game.screen().contains("needs a terminal")
  game.wait(200ms)
  expect game.app.performance.ticks == 0
  game.press("q")
  expect game.session.has_quit()
}

test "the lanes show a steal coming, before and after the drop that sets it up" {
  var game = Game.new()
  expect game.screen().count("▽") == 2 and not game.screen().contains("steals")
  game.press("s")
  game.wait(200ms)
  expect game.screen().contains("If Jun drops now, Jun steals about 0.5")
  game.press("l")
  expect game.screen().contains("Coming up: Jun steals about 0.5")
    and game.screen().count("▼▓") == 2
}

test "the push mark reaches the line when a push is strongest, and goes once it's used" {
  var game = Game.new()
  game.press("s")
  while not game.screen().contains("Fay ●") { game.wait(frame_time) }
  game.press("f")
  expect game.screen().contains("Fay push 100%") and game.screen().contains("Fay ┃░")
}
