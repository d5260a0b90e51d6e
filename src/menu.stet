// Draws the opening screen, which explains the game and lists the routines and the Encore.
import ./app { App }
import ./canvas { Canvas }
import ./encore
import ./keys { keys_of }
import ./look { color_of, min_columns, min_rows }
import ./routine { Call, Routine }

const banner = [
  "█▀▄ ▄▀▄ █▀▄ █▀▄ ▄▀▄ █   █ █▀▀ █▀▄   █▀▄ ▄▀▄ █ █ █▄ █ ▄▀▀ █▀▀",
  "█▀▄ █ █ █▀▄ █▀▄ █ █ █ █ █ █▀  █ █   █▀▄ █ █ █ █ █ ▀█ █   █▀ ",
  "▀▀   ▀  ▀ ▀ ▀ ▀  ▀   ▀ ▀  ▀▀▀ ▀▀    ▀▀   ▀   ▀  ▀  ▀  ▀▀ ▀▀▀",
]

// Where the banner's second word begins.
const second_word = 36

const story = [
  "Alone, neither acrobat gets past the fourth floor. But land while your",
  "partner is still sinking into the bed, and you leave with their bounce.",
  "Aim for the ▓ in their lane, since landing too soon can give bounce away.",
  "Rest in each called window, in order, with the performer that it names.",
]

// This takes the story's place while the Encore is chosen.
const encore_story = [
  "A show's calls never run out, but its minute does. Each window adds 3 s,",
  "or 8 s if it's flying: your partner isn't resting as it scores, and nobody",
  "has come to rest without scoring since the last window. After every twelve",
  "windows, both amounts shrink by a second.",
]

pub fn draw(edit canvas: Canvas, app: App) {
  left = (canvas.columns - min_columns) / 2 + 4
  top = (canvas.rows - min_rows) / 2
  for row, line in banner {
    for column, char in line.char_list() {
      canvas.write(
        left + 6 + column,
        top + 1 + row,
        "{char}",
        color_of(if column < second_word { :fay } else { :jun }),
      )
    }
  }

  lines = if app.chosen_act() is :show(_) { encore_story } else { story }
  for row, line in lines { canvas.write(left, top + 5 + row, line, look.bright) }

  draw_moves(edit canvas, left, top + 10)
  for routine in Routine.all {
    draw_routine(edit canvas, left, top + 15 + Int(routine), app, routine)
  }

  draw_encore(edit canvas, left, top + 15 + Routine.all.size, app)
  if not app.is_saving_records {
    canvas.write(left + 2, top + 22, look.unsaved_warning, look.alarm)
  }
}

fn draw_moves(edit canvas: Canvas, left: Int, top: Int) {
  (fay, jun) = (keys_of(:fay), keys_of(:jun))
  moves = [
    (fay.push, jun.push, "push   once per landing, and strongest at the bottom of the bed"),
    (fay.step, jun.step, "step   on the wall, to land 0.2 s later. Three per flight"),
    (fay.rest, jun.rest, "rest   in the next window on the way down. Press again to drop"),
  ]

  canvas.write(left, top, "Fay", color_of(:fay), bold: true)
  canvas.write(left + 4, top, "Jun", color_of(:jun), bold: true)
  for row, (fay_key, jun_key, meaning) in moves {
    canvas.write(left + 1, top + 1 + row, "{fay_key}", color_of(:fay), bold: true)
    canvas.write(left + 5, top + 1 + row, "{jun_key}", color_of(:jun), bold: true)
    canvas.write(left + 9, top + 1 + row, meaning, look.muted)
  }
}

fn draw_routine(edit canvas: Canvas, left: Int, row: Int, app: App, routine: Routine) {
  is_chosen = app.chosen_act() == :routine(routine)
  draw_row(edit canvas, left, row, routine.title, routine.calls(), is_chosen)
  if app.records.best.get(:routine(routine)) is some(best) {
    canvas.write(left + 61, row, look.result(routine, best), look.gold)
  }
}

fn draw_encore(edit canvas: Canvas, left: Int, row: Int, app: App) {
  calls = List.filled_by(3, at => encore.call_at(app.encore_show, at))
  draw_row(
    edit canvas,
    left,
    row,
    "Encore  show {app.encore_show}",
    calls,
    app.chosen_act() is :show(_),
  )
  if app.records.best.get(:show(app.encore_show)) is some(best) {
    tally = look.tally(best)
    canvas.write(left + 73 - tally.char_count(), row, tally, look.gold)
  }
}

fn draw_row(edit canvas: Canvas, left: Int, row: Int, title: Str, calls: [Call], is_chosen: Bool) {
  if is_chosen {
    canvas.fill(left - 1, row, min_columns - 6, 1, look.panel)
    canvas.write(left, row, "▸", look.gold)
  }

  canvas.write(
    left + 2,
    row,
    title,
    if is_chosen { look.gold } else { look.bright },
    bold: is_chosen,
  )
  for at, call in calls {
    canvas.write(left + 19 + at * 7, row, "{call.who.title} {call.floor}", color_of(call.who))
  }
}
