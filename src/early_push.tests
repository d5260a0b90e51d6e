// A push that's up to 0.1 seconds early counts as one at the ●.
import system { FakeDisk }
import ./app { frame_time, tick }
import ./forecast { Forecast }
import ./game { Game }
import ./performance { InputWithoutRest, after_inputs_without_rest }
import ./trampoline { Performer, Trampoline, is_at_bottom }
import ./units { one_floor, ticks_per_second }

with Fs, Disk, FileInfo, FileControl = FakeDisk.new()

// Jun drops onto Fay's ▓, and pushes at his ●. She presses F this long after hers. These times fall
// between frames, so this goes a tick at a time, until the transfer.
fn Game.after_pushes_by_fay(offsets_ms: [Int]) -> Game {
  var game = Game.new()
  game.press("s")
  game.wait(220ms)
  game.press("l")
  bottom =
    game.app.performance.ticks + Forecast.new(game.app.performance.trampoline).contacts[:fay].bottom
  while game.app.performance.transfers.is_empty() {
    if offsets_ms.has((game.app.performance.ticks - bottom) * 1000 / ticks_per_second) {
      game.press("f")
    }

    if is_at_bottom(game.app.performance.trampoline.jun) { game.press("j") }
    tick(edit game.app)
  }

  game
}

// Presses the push key now, and compares that with waiting for a ● that's this far off.
fn expect_push_counts_at_bottom(take early: Trampoline, who: Performer, ticks_to_bottom: Int) {
  var timely = copy early
  strength = early.push(who)
  for _ in 0..ticks_to_bottom {
    expect early.push(who) is none

    // A held push is in the taker's bounce a moment sooner, so that's compared only at the end.
    (early_transfer, timely_transfer) = (early.tick(), timely.tick())
    expect early_transfer?.to == timely_transfer?.to
    expect early_transfer?.amount == timely_transfer?.amount
  }

  expect strength is not none and timely.push(who) == strength and early == timely
}

fn expect_push_acts_at_once(take trampoline: Trampoline, who: Performer) {
  was = trampoline.acrobat(who)
  strength = was.push_strength() else panic("they can't push")
  expect trampoline.push(who) == strength
  expect trampoline.acrobat(who).motion == was.motion + one_floor * 145 * strength / 10_000
}

test "a push up to a tenth of a second early is a push at the ●, and that landing's only one" {
  var game = Game.after_pushes_by_fay(each<List<Int>>([0], [-20], [-40], [-80], [-100], [-40, 0]))
  expect game.app.performance == Game.after_pushes_by_fay([0]).app.performance
  expect game.screen().contains("Fay push 100%")
  game.expect_steal(:jun, 55)
}

test "an early push shows as soon as it's pressed, and its 0.1 seconds are the game's at half speed" {
  var game = Game.at_menu()
  game.press(each("", "h") + "\rs")
  while game.app.performance.ticks < ticks_per_second { game.wait(frame_time) }
  expect game.screen().contains("Fay ┃▓●")
  game.press("f")
  expect game.screen().contains("Fay push 100%") and game.screen().contains("Fay ┃▓░")
}

test "a push that's any earlier, or late, is weaker and acts at once" {
  (offset_ms, strength, hundredths) = each((-120, 90, 34), (100, 95, 66))
  var game = Game.after_pushes_by_fay([offset_ms])
  expect game.screen().contains("Fay push {strength}%")
  game.expect_steal(:jun, hundredths)
}

test "an early push outlasts a pause, but not a restart" {
  var game = Game.new()
  game.press("s")
  game.wait(1040ms)
  game.press("f ")
  game.wait(2s)
  if each(true, false) {
    game.press(" ")
    game.wait(1s)
    expect game.screen().contains("Fay peak 2.2 •••")
  } else {
    game.press("rs")
    game.wait(2s)
    expect game.screen().contains("Fay peak 0.8 •••")
  }
}

test "whatever was pressed, a push counts at the ● exactly if it's 0.1 seconds early or less" (
  who: Performer,
  inputs: List<InputWithoutRest>,
  is_alone: Bool,
) {
  set_time_limit(120s)
  var trampoline = after_inputs_without_rest(who, inputs).trampoline
  if is_alone { trampoline.toggle_rest(who.partner()) }
  for _ in 0..3 * ticks_per_second {
    if trampoline.acrobat(who).push_strength() is not none {
      ticks_to_bottom = Forecast.new(trampoline).contacts[who].bottom
      if 1 <= ticks_to_bottom <= ticks_per_second / 10 {
        expect_push_counts_at_bottom(trampoline, who, ticks_to_bottom)
      } else {
        expect_push_acts_at_once(trampoline, who)
      }
    }

    _ = trampoline.tick()
  }
}
