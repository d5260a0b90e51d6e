// Draws the result and the selected transfer, during a pause and after the finish.
import ./app { App }
import ./canvas { Canvas }
import ./look { Layout, color_of, stage_columns }
import ./performance { TimedTransfer }
import ./units { one_floor }

pub fn draw(edit canvas: Canvas, layout: Layout, app: App) {
  performance = app.performance
  canvas.fill(stage_columns, layout.ground_row, canvas.columns - stage_columns, 1, look.panel)
  canvas.write(stage_columns, layout.ground_row, headline(app), look.gold, bold: true)
  if app.is_new_record {
    canvas.write(stage_columns, layout.ground_row - 1, "New record", look.gold, bold: true)
  }

  if performance.is_finished() and not app.is_saving_records {
    left = canvas.columns - look.unsaved_warning.size - 1
    canvas.write(left, layout.ground_row - 1, look.unsaved_warning, look.alarm)
  }

  row = layout.ground_row + 1
  if app.selected_transfer() is some(at) {
    timed = performance.transfers[at]
    canvas.write(
      1,
      row,
      "Transfer {at + 1} of {performance.transfers.size}, {describe(timed)}",
      color_of(timed.transfer.to),
    )
  } else if performance.transfers.is_empty() {
    canvas.write(1, row, "No transfers.", look.bright)
  } else {
    fay = look.floors(performance.trampoline.fay.borrowed)
    jun = look.floors(performance.trampoline.jun.borrowed)
    canvas.write(
      1,
      row,
      "In {performance.transfers.size.with_noun("transfer", "transfers")}, Fay borrowed {fay} floors and Jun {jun}.",
      look.bright,
    )
  }
}

fn headline(app: App) -> Text {
  performance = app.performance
  match (performance.act, performance.is_finished()) {
    (:routine(routine), true) =>
      "Bravo! {look.result(routine, app.outcome())}   Par is {look.clock(routine.par_ticks())}"
    (:routine(_), false) =>
      "Paused, with {performance.score()} of {performance.listed_calls.size} windows scored"
    (:show(_), true) => "Time! {look.tally(app.outcome())}"
    (:show(_), false) => "Paused, with {look.tally(app.outcome())}"
  }
}

fn describe(timed: TimedTransfer) -> Text {
  hundredths = timed.transfer.amount * 100 / one_floor
  amount: Text = if hundredths == 0 {
    "under 0.01"
  } else {
    "{hundredths / 100}.{(hundredths % 100).zero_pad(2)}"
  }

  taker = timed.transfer.to
  "at {look.clock(timed.tick)}: {taker.title} took {amount} floors from {taker.partner().title}."
}
