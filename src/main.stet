// Borrowed Bounce: two acrobats, one trampoline and a wall of windows.
import cli
import io
import screen_io { ScreenIo }
import settings
import terminal
import extra/term_ui as ui
import ./app { App }
import ./view

// Time two acrobats' landings so that one steals the other's bounce.
data Options {
  records: cli.File?,  // keep the records here, and not in .borrowed-bounce in the home folder
}

Options is cli.Cli { records as "--records FILE" }

// How long the program has to finish after a signal such as SIGTERM.
const time_to_stop = 5s

// Takes over the terminal, runs the view until it ends, and then puts the terminal back.
fn run_on_screen(edit app: App) -> ui.Ending {
  (ending, received) = terminal.full_screen(time_to_stop, screen => with ScreenIo = screen.io() {
    // `ui.run` would copy the chart's whole history twice in every frame.
    ui.run_without_undo(
      ui.Options { uses_mouse: false, uses_alt: false },
      (edit provider) => with ui.View = edit provider { view.show(edit app) },
    )
  })

  // If a signal stopped the program, it exits by that signal once main has returned.
  if received is some(signal) { Signals.exit_with_signal(signal) }
  ending
}

// Returns none if there's no home folder to keep them in.
fn records_file(options: Options) -> Path? {
  if options.records is some(file) { return file.path() }
  settings.path("HOME/.borrowed-bounce") catch _ { none }
}

pub fn main() -> u8 {
  options = cli.read<Options>("borrowed-bounce") catch e { return cli.report(e) }
  var app = App.new(records_file(options))
  app.load_records()
  ending = run_on_screen(edit app) catch e {
    return io.report(1, "borrowed-bounce: can't use the terminal: {e}")
  }

  match ending {
    :quit => 0
    :interrupted => 130  // as a shell reports Ctrl-C
  }
}
