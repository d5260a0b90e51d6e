// These tests run copies of the real main on a simulated machine, whose disk outlasts them.
import extra/tui
import server/scenarios {
  HostProcess, becomes_true, read_file, read_file_bytes, start_command, wait,
}
import ./main

const warning = "Records aren't being saved"

fn screen_of(game: HostProcess) -> Text {
  var pane = tui.Pane.new(80, 24, 0)
  _ = pane.push(game.terminal_output().bytes)
  pane.frame(0).text()
}

fn start_game(arguments: Str) -> HostProcess {
  game = start_command(arguments, has_terminal: true)
  expect becomes_true(1s, () => screen_of(game).contains("Enter start"))
  game
}

test "a record is saved at once, in the home folder or where --records says" with scenarios {
  set_time_limit(120s)
  (arguments, file) = each(("", "home/.borrowed-bounce"), ("--records mine", "mine"))
  scenarios.run(
    main.main,
    autostart: false,
    settings: ["HOME=home"],
    files: [("home/other", "")],
    () => {
      // Fay scores the first window of show 1, and then the clock runs out.
      game = start_game(arguments)
      for (keys, pause) in [("\x1b[A\rs", 1100ms), ("f", 500ms), ("s", 63s)] {
        game.type_text(keys)
        wait(pause)
      }

      screen = screen_of(game)
      expect screen.contains("Time! 1 window, 0 flying") and screen.contains("New record")
      game.signal(:kill)

      menu = screen_of(start_game(arguments))
      expect menu.contains("1 window, 0 flying") and not menu.contains(warning)
      expect ["home/.borrowed-bounce", "mine"].filter(path => read_file_bytes(path) is not none)
        == [file]
    },
  )
}

test "the menu says so if the file is something else's, or there's no home folder" with scenarios {
  scenarios.run(main.main, autostart: false, files: [("list", "shopping list")], () => {
    expect screen_of(start_game(each("--records list", ""))).contains(warning)
    expect read_file("list") == "shopping list"
  })
}
