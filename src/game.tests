// Plays the whole game with no terminal, for the tests that press keys and read the screen. A file
// that uses this has to provide a fake disk, for the records.
import extra/term_ui as ui
import extra/tui { Color, Frame }
import ./app { App, drop_both, frame_time, play_frame, play_to_the_end, stage_rests }
import ./cells { cells_of, text_of }
import ./encore { Show }
import ./keys { keys_of }
import ./look
import ./performance { call }
import ./routine { Call, Routine }
import ./trampoline { Performer }
import ./units { one_floor, ticks_per_frame, ticks_per_second }
import ./view

pub const up = "\x1b[A"
pub const down = "\x1b[B"
pub const right = "\x1b[C"
pub const left = "\x1b[D"
pub const escape = "\x1b"

pub data Game { app: App, session: ui.Session }

// Starting

pub fn Game.at_menu(size: (Int, Int) = (80, 24)) -> Game {
  var game = Game { app: App.new("records"), session: ui.Session.new(size) }
  game.app.load_records()
  _ = game.screen()
  game
}

// Starts Warm-up.
pub fn Game.new(size: (Int, Int) = (80, 24)) -> Game {
  var game = Game.at_menu(size)
  game.press("\r")
  game
}

pub fn Game.in_seesaw(size: (Int, Int) = (80, 24)) -> Game {
  var game = Game.at_menu(size)
  game.press(down + down + "\r")
  game
}

pub fn Game.in_show(show: Show) -> Game {
  var game = Game.at_menu()
  game.press(up + right.repeat(show - 1) + "\r")
  game
}

// Jun takes 581,726 from Fay at tick 337, and Fay takes 361,571 back at tick 857.
pub fn Game.after_two_steals(size: (Int, Int)) -> Game {
  var game = Game.new(size)
  game.press("s")
  game.wait(200ms)
  game.press("l")
  game.wait(4500ms)
  expect game.app.performance.transfers.map(timed => timed.transfer.to) == [:jun, :fay]
  game
}

// Reading the screen

pub fn Game.frame(edit self) -> Frame {
  @session.render((edit provider) => with ui.View = edit provider { view.show(edit @app) })
}

pub fn Game.screen(edit self) -> Text { @frame().text() }

pub fn Game.header(edit self) -> Text { @screen().lines()[0].trim_end() }

// The row of the first place that shows this text, and the color that it begins in.
pub fn Game.locate(edit self, text: Str) -> (Int, Color) {
  for at, row in cells_of(@frame()) {
    (before, after) = text_of(row).cut_text(text)
    if after is not none { return (at, row[before.char_count()].color) }
  }

  panic("the screen doesn't show {text}")
}

// Whether this performer's ● has met the line.
pub fn Game.shows_bottom(edit self, who: Performer) -> Bool { @screen().contains("{who.title} ●") }

// A row of the menu. `act` is all of it up to the end of the calls, with single spaces.
pub data MenuRow { act: Text, record: Text }

// The lowest row that has this title. The menu has to be open.
pub fn Game.menu_row(edit self, title: Str) -> MenuRow {
  screen = @screen()
  line = screen.lines().last_where(line => line.contains(title)) else panic("there's no such row")
  words = line.words().list()
  at = words.find_last_where(word => word is "Fay" | "Jun") else panic("there are no calls")
  last_call = words[at..at + 2].join(" ")
  (_, some(record)) = line.cut_last_text(last_call) else panic("{last_call} is split")
  MenuRow { act: words[..at + 2].join(" "), record: record.trim() }
}

// How a finish of Warm-up should read.
pub fn result_text(ticks: Int, is_half_speed: Bool) -> Text {
  stars = ["★☆☆", "★★☆", "★★★"][Routine.warm_up.stars(ticks) - 1]
  "{look.clock(ticks)} {stars}{if is_half_speed { " ½" } else { "" }}"
}

// Playing

pub fn Game.press(edit self, keys: Str) {
  @session.send_keys(keys, uses_alt: false)
  _ = @screen()
}

pub fn Game.wait(edit self, time: Duration) {
  for _ in 0..time.ms() / frame_time.ms() {
    @session.advance(frame_time)
    _ = @screen()
  }
}

// Only the last frame is drawn, to keep this quick.
pub fn Game.skip_to(edit self, tick: Int) {
  while @app.performance.ticks < tick - ticks_per_frame { @app.advance_frame() }
  while @app.performance.ticks < tick { @wait(frame_time) }
}

pub fn Game.run_out_the_clock(edit self) {
  @skip_to(@app.performance.ticks + (@app.performance.ticks_left() else panic("it isn't a show")))
}

pub fn Game.push_at_bottom(edit self, who: Performer) {
  while not @shows_bottom(who) { @wait(frame_time) }
  @press("{keys_of(who).push}")
}

// Presses nothing until the first transfer, whose size is right to within 0.05 floors.
pub fn Game.expect_steal(edit self, taker: Performer, hundredths: Int) {
  while @app.performance.transfers.is_empty() { @wait(frame_time) }
  transfer = @app.performance.transfers[0].transfer
  expect transfer.to == taker and (transfer.amount * 100 / one_floor - hundredths).abs() <= 5
}

// Plays by what the screen says, which is enough for a routine with no steals.
pub fn Game.follow_the_screen(edit self) {
  while @app.screen is :playing {
    expect @app.performance.ticks < 2 * Routine.warm_up.par_ticks()
    screen = @screen()
    for who in Performer.all {
      hand = keys_of(who)
      if screen.contains("{who.title} ●") { @press("{hand.push}") }
      if screen.contains("Press {hand.rest} to") or screen.contains("Press {hand.rest} now") {
        @press("{hand.rest}")
      }
    }

    @wait(frame_time * 2)
  }
}

// Dawdles before Fay's last drop for as long as it takes to finish in this time.
pub fn Game.finish_in(edit self, time: Duration) {
  while not @app.performance.trampoline.jun.is_reaching() { play_frame(edit @app) }
  var prompt = copy @app
  play_to_the_end(edit prompt)

  // The clock rounds up, so this aims at the middle of the last tenth.
  spare = (time - 50ms).ms() * ticks_per_second / 1000 - prompt.performance.ticks
  expect spare >= 0
  resume_at = @app.performance.ticks + spare
  while @app.performance.ticks < resume_at { @app.advance_frame() }
  play_to_the_end(edit @app)
  @app.save_records()
}

// Placing the acrobats at their windows, to get exact times

// Has these performers come to rest in the next frame.
pub fn Game.rest(edit self, rests: [Call]) {
  stage_rests(edit @app, rests)
  @wait(frame_time)
}

// Has these performers come to rest in the frame that ends at this time.
pub fn Game.rest_at(edit self, seconds: Int, rests: [Call]) {
  @skip_to(seconds * ticks_per_second - ticks_per_frame)
  @rest(rests)
}

// Scores this many more windows, of which the first few are flying.
pub fn Game.score(edit self, windows: Int, flying: Int) {
  for at in 0..windows {
    called = @app.performance.call() else panic("it's over")
    drop_both(edit @app)
    if at >= flying { @rest([call(called.who.partner(), 1)]) }
    @rest([called])
  }
}
