// Draws the result and the selected transfer, during a pause and after the last window.
import ./app { App }
import ./canvas { Canvas }
import ./look { Layout, color_of, stage_columns }
import ./performance { Loan }
import ./units { one_floor }

pub fn draw(edit canvas: Canvas, layout: Layout, app: App) {
  performance = app.performance
  canvas.fill(stage_columns, layout.ground_row, canvas.columns - stage_columns, 1, look.panel)
  result: Text = if performance.is_finished() {
    "Bravo! {look.result(app.routine, app.time())}   Par is {look.clock(app.routine.par_ticks())}"
  } else {
    "Paused, with {performance.score} of {app.routine.calls().size} windows scored"
  }

  canvas.write(stage_columns, layout.ground_row, result, look.gold, bold: true)

  row = layout.ground_row + 1
  if app.selected_transfer() is some(at) {
    loan = performance.loans[at]
    canvas.write(
      1,
      row,
      "Transfer {at + 1} of {performance.loans.size}, {describe(loan)}",
      color_of(loan.transfer.to),
    )
  } else if performance.loans.is_empty() {
    canvas.write(1, row, "No transfers.", look.bright)
  } else {
    fay = look.floors(performance.trampoline.fay.borrowed)
    jun = look.floors(performance.trampoline.jun.borrowed)
    canvas.write(
      1,
      row,
      "In {performance.loans.size.with_noun("transfer", "transfers")}, Fay borrowed {fay} floors and Jun {jun}.",
      look.bright,
    )
  }
}

fn describe(loan: Loan) -> Text {
  hundredths = loan.transfer.amount * 100 / one_floor
  amount: Text = if hundredths == 0 {
    "under 0.01"
  } else {
    "{hundredths / 100}.{(hundredths % 100).zero_pad(2)}"
  }

  taker = loan.transfer.to
  "at {look.clock(loan.tick)}: {taker.title} took {amount} floors from {taker.partner().title}."
}
