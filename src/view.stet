// What the screen shows, and what each key does.
import extra/term_ui as ui
import ./app { App, frame_time }
import ./canvas { Canvas }
import ./chart
import ./coach
import ./header
import ./keys { keys_of }
import ./lanes
import ./look { Layout, color_of, min_columns, min_rows }
import ./menu
import ./review
import ./stage
import ./trampoline { Performer }

// This runs again after every key or timer, so the state changes only inside a handler.
pub fn show(edit app: App) {
  if is_typed('Q') { ui.quit() }
  ui.with_size((columns, rows) => {
    // The show waits while it can't be seen.
    if columns < min_columns or rows < min_rows {
      return ui.text(
        "Borrowed Bounce needs a terminal of {min_columns} by {min_rows}. Make this one larger, or press Q to quit."
      )
    }

    match app.screen {
      :menu => handle_menu(edit app)
      :playing => handle_play(edit app)
      :reviewing(_) => handle_review(edit app)
    }

    ui.canvas((edit frame) => {
      var canvas = Canvas.new(columns, rows, look.night)
      if app.screen is :menu {
        menu.draw(edit canvas, app)
      } else {
        draw_performance(edit canvas, app)
      }

      draw_keys(edit canvas, app)
      canvas.copy_to(edit frame)
    })
  })
}

// Caps Lock makes no difference.
fn is_typed(capital: Char) -> Bool {
  ui.is_pressed(:char(capital)) or ui.is_pressed(:char(capital.lower_ascii()))
}

fn handle_menu(edit app: App) {
  if ui.is_pressed(:up) { app.choose_row(-1) }
  if ui.is_pressed(:down) { app.choose_row(1) }
  if ui.is_pressed(:left) { app.choose_show(-1) }
  if ui.is_pressed(:right) { app.choose_show(1) }
  if is_typed('H') { app.toggle_speed() }
  if ui.is_pressed(:enter) or ui.is_pressed(:char(' ')) { app.start() }
}

// The keys that would end a run by a slip of the finger, such as R, need a pause first.
fn handle_play(edit app: App) {
  for who in Performer.all {
    hand = keys_of(who)
    if is_typed(hand.push) { app.push(who) }
    if is_typed(hand.step) { app.step_on_wall(who) }
    if is_typed(hand.rest) { app.toggle_rest(who) }
  }

  if ui.is_pressed(:char(' ')) or ui.is_pressed(:escape) { app.pause() }
  if ui.every("frame", frame_time) { app.advance_frame() }

  // A frame or a late catch may have ended the run. Play is then over, so this saves only once.
  if app.performance.is_finished() { app.save_records() }
}

fn handle_review(edit app: App) {
  if ui.is_pressed(:left) { app.select_transfer(-1) }
  if ui.is_pressed(:right) { app.select_transfer(1) }
  if ui.is_pressed(:char(' ')) { app.resume() }
  if is_typed('H') { app.toggle_speed() }
  if is_typed('R') { app.start() }
  if ui.is_pressed(:escape) { app.open_menu() }
  if app.performance.is_finished() and ui.is_pressed(:enter) {
    app.choose_next()
    app.start()
  }
}

fn draw_performance(edit canvas: Canvas, app: App) {
  layout = Layout.new(canvas.rows)
  stage.draw(edit canvas, layout, app)
  chart.draw(edit canvas, layout, app.performance, app.selected_transfer())
  if app.screen is :playing {
    trampoline = app.performance.trampoline
    lanes.draw(edit canvas, layout, trampoline)
    if app.performance.call() is some(call) {
      canvas.write(1, layout.ground_row + 1, coach.hint(trampoline, call), look.bright)
    }
  } else {
    review.draw(edit canvas, layout, app)
  }

  header.draw(edit canvas, app)
}

fn draw_keys(edit canvas: Canvas, app: App) {
  row = canvas.rows - 1
  canvas.fill(0, row, canvas.columns, 1, look.panel)
  speed = if app.is_half_speed { "H full speed" } else { "H half speed" }
  help: Text = match app.screen {
    :menu if app.chosen_act() is :show(_) => "↑↓ routine   ←→ show   Enter start   {speed}"
    :menu => "↑↓ routine   Enter start   {speed}"
    :playing => "Space pause"
    :reviewing(_) if app.performance.is_finished() =>
      "←→ transfers   Enter {next_up(app)}   R again   {speed}   Esc menu"
    :reviewing(_) => "←→ transfers   Space resume   R restart   {speed}   Esc menu"
  }

  line = "{help}   Q quit "
  canvas.write(canvas.columns - line.char_count(), row, line, look.muted)
  if app.screen is :playing {
    fay = keys_of(:fay)
    jun = keys_of(:jun)
    canvas.write(1, row, "Fay: {fay.rest} rest {fay.step} step {fay.push} push", color_of(:fay))
    canvas.write(29, row, "Jun: {jun.push} push {jun.step} step {jun.rest} rest", color_of(:jun))
  }
}

fn next_up(app: App) -> Text {
  match app.performance.act {
    :show(_) => "next show"
    :routine(:top_of_the_bill) => "show {app.encore_show}"
    :routine(_) => "next routine"
  }
}
