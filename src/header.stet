// Draws the top row of a performance: what's being played, its calls and its clock.
import ./app { App }
import ./canvas { Canvas }
import ./encore { Show }
import ./look { color_of }
import ./performance { Performance }
import ./routine { Call, Routine }
import ./units { ticks_per_second }

const columns_per_call = 8

// The countdown stands out once this little is left.
const closing_ticks = 10 * ticks_per_second

pub fn draw(edit canvas: Canvas, app: App) {
  canvas.fill(0, 0, canvas.columns, 1, look.panel)
  match app.performance.act {
    :routine(routine) => draw_routine(edit canvas, routine, app.performance)
    :show(show) => draw_show(edit canvas, show, app.performance)
  }

  draw_clock(edit canvas, app)
}

fn draw_routine(edit canvas: Canvas, routine: Routine, performance: Performance) {
  canvas.write(1, 0, routine.title, look.bright, bold: true)
  for at, call in performance.listed_calls {
    draw_call(edit canvas, 18 + at * columns_per_call, call, at - performance.score())
  }
}

fn draw_show(edit canvas: Canvas, show: Show, performance: Performance) {
  score = performance.score()
  canvas.write(1, 0, "Show {show}", look.bright, bold: true)
  canvas.write(10, 0, look.windows(score), look.gold)
  for ahead in 0..3 {
    call = performance.call_at(score + ahead) else panic("a show's calls never run out")
    draw_call(edit canvas, 23 + ahead * columns_per_call, call, ahead)
  }

  if performance.is_spoiled {
    canvas.write(49, 0, "✗ spoiled by a rest", look.alarm, bold: true)
  } else {
    canvas.write(49, 0, "✓ clean so far", look.muted)
  }
}

// `ahead` is 0 for the current call, and negative for one that has been answered.
fn draw_call(edit canvas: Canvas, column: Int, call: Call, ahead: Int) {
  name = "{call.who.title} {call.floor}"
  if ahead < 0 {
    canvas.write(column, 0, "✓{name}", look.muted)
  } else if ahead == 0 {
    canvas.fill(column, 0, 7, 1, look.shade_of(call.who))
    canvas.write(column, 0, "[{name}]", look.bright, bold: true)
  } else {
    canvas.write(column + 1, 0, name, color_of(call.who))
  }
}

fn draw_clock(edit canvas: Canvas, app: App) {
  outcome = app.outcome()
  ticks_left = app.performance.ticks_left()
  reading = look.clock(ticks_left else outcome.ticks)
  clock = "{if outcome.is_half_speed { "½ " } else { "" }}{reading}"
  left = canvas.columns - clock.char_count() - 1
  if ticks_left is some(ticks) and ticks <= closing_ticks {
    canvas.fill(left - 1, 0, clock.char_count() + 2, 1, look.alarm)
    canvas.write(left, 0, clock, look.night, bold: true)
  } else {
    canvas.write(left, 0, clock, look.bright)
  }
}
