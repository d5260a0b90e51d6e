// Takes up the hints on the screen, with the real keys. coach.tests tries them more widely.
import system { FakeDisk }
import ./acrobat { falling_at }
import ./app { frame_time, place }
import ./game { Game }
import ./trampoline { Performer }
import ./units { one_floor, ticks_per_second }

with Fs, Disk, FileInfo, FileControl = FakeDisk.new()

const steal_for_fay = "Here comes the steal: push J, then F."

test "the example in README.md scores Warm-up's first window" {
  var game = Game.at_menu()
  expect game.screen().contains("▸ Warm-up")
  game.press("\r")
  expect game.header().contains("[Fay 2]")
  expect game.screen().contains("Press S to drop Fay onto the bed.")

  game.press("s")
  expect game.screen().contains("Build up Fay's bounce: press F as ● meets the line.")
  game.push_at_bottom(:fay)
  expect game.header().ends_with(" 0:01.1") and game.screen().contains("Fay push 100%")

  while not game.screen().contains("Press S now to rest Fay in window 2.") { game.wait(frame_time) }
  game.press("s")
  game.wait(1500ms)
  expect game.screen().contains("Fay at window 2") and game.header().contains("✓Fay 2  [Jun 3]")
}

test "a steal isn't announced if the pushes would reverse it, but it's still coming up" {
  drop_ms = each(3200, 3300, 3400)
  var game = Game.in_seesaw()
  game.press("s")
  game.push_at_bottom(:fay)
  game.skip_to(drop_ms * ticks_per_second / 1000)
  game.press("l")
  game.push_at_bottom(:fay)
  loop {
    expect not game.screen().contains(steal_for_fay)
    if game.shows_bottom(:jun) { break }
    game.wait(frame_time)
  }

  if drop_ms == 3300 {
    expect game.screen().contains("Coming up: Fay steals about 0.6")
    game.expect_steal(:fay, 70)
    expect game.header().ends_with(" 0:07.0")
  }
}

test "a steal that the pushes keep is announced all the way" {
  var game = Game.in_seesaw()
  game.press("l")
  game.wait(220ms)
  game.press("s")
  while game.app.performance.transfers.is_empty() {
    expect game.screen().contains(steal_for_fay)
    for who in Performer.all {
      if game.shows_bottom(who) { game.push_at_bottom(who) }
    }

    game.wait(frame_time)
  }

  game.expect_steal(:fay, 55)
}

test "while the hint says to wait, a press catches the window above" {
  var game = Game.new()
  place(edit game.app, :fay, falling_at(290, peak: 430))
  expect game.screen().contains("Press S when Fay has fallen clear of window 3.")
  game.press("s")
  expect game.screen().contains("Fay at window 3") and game.screen().contains("[Fay 2]")
}

test "a reach for a window above the called one is named, and can be called off in time" {
  var game = Game.in_show(1)
  game.press("s")
  for _ in 0..2 { game.push_at_bottom(:fay) }
  while not game.screen().contains("Fay peak 3.1") { game.wait(frame_time) }
  game.press("s")
  game.wait(200ms)
  expect game.screen().contains("Fay is reaching for window 3. Press S to call it off.")

  game.press("s")
  while not game.screen().contains("Press S now to rest Fay in window 2.") {
    expect game.screen().contains("Press S when Fay has fallen clear of window 3.")
    game.wait(frame_time)
  }

  expect game.app.performance.trampoline.fay.height * 10 / one_floor == 27
  game.press("s")
  while not game.screen().contains("+3 s") {
    expect not game.header().contains("spoiled by a rest")
    game.wait(frame_time)
  }
}
