// Reads the top row of the screen.
import system { FakeDisk }
import ./app { drop_both, frame_time }
import ./encore { show_17 }
import ./game { Game, right }
import ./performance { call }
import ./units { ticks_per_frame }

with Fs, Disk, FileInfo, FileControl = FakeDisk.new()

test "the header shows that a rest has spoiled the window, until that window scores" {
  var game = Game.in_show(show_17)
  game.press("sl")
  game.skip_to(3 * ticks_per_second)
  expect game.header().contains("clean so far")
  game.rest([call(:jun, 1)])
  expect game.header().contains("spoiled by a rest")
  game.press("l ")
  expect game.header().contains("spoiled by a rest")

  game.press(" ")
  game.rest_at(9, [call(:fay, 2)])
  expect game.screen().contains("+3 s") and game.header().ends_with(" 0:54.0")
  expect game.header().contains("[Jun 3]") and game.header().contains("clean so far")
}

test "the countdown stands out in its last ten seconds, and only then" {
  var game = Game.in_show(show_17)
  game.press("sl")
  game.skip_to(50 * ticks_per_second - ticks_per_frame)
  expect game.locate("0:10.1").1 == look.bright
  game.wait(frame_time)
  expect game.locate("0:10.0").1 == look.night
  game.rest([call(:fay, 2)])
  expect game.locate("0:18.0").1 == look.bright
}

test "a show's countdown pauses and slows, and its transfers can be gone through" {
  var game = Game.in_show(1)
  game.press("s")
  game.wait(200ms)
  game.press("l")
  expect game.screen().contains("Coming up: Jun steals")
  game.wait(1800ms)
  game.press(" " + right)
  game.wait(1s)
  expect game.header().ends_with("  0:58.0")
    and game.screen().contains("Paused, with 0 windows, 0 flying")
  expect game.screen().contains("Transfer 1 of 1, at 0:01.7: Jun took 0.58")
  game.press("h ")
  game.wait(1s)
  expect game.header().ends_with("½ 0:57.5")
  game.run_out_the_clock()
  expect game.screen().contains("Time! 0 windows, 0 flying ½")
}

test "the longest header fits whole at 80 columns" {
  var game = Game.in_show(99)
  game.press(" h ")
  game.score(100, flying: 100)
  drop_both(edit game.app)
  game.rest([call(:fay, 1)])
  expect game.header()
    == " Show 99  100 windows  [Fay 4]  Jun 5   Jun 7    ✗ spoiled by a rest   ½ 8:11.0"
  expect game.screen().contains("+0 s flying")
}
