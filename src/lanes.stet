// Draws the timing lanes, along which each acrobat's next landing slides toward the present.
import extra/tui { Color }
import ./canvas { Canvas }
import ./forecast { Contact, Forecast }
import ./look { Layout, color_of, stage_columns }
import ./trampoline { Performer, Trampoline }
import ./units { ticks_per_second }

const ticks_per_column = ticks_per_second * 3 / 50
const now_column = stage_columns + 4

pub fn draw(edit canvas: Canvas, layout: Layout, trampoline: Trampoline) {
  forecast = Forecast.new(trampoline)
  var outlook = outlook_of(forecast, "Coming up: ")
  for who in Performer.all {
    row = layout.ground_row - 2 + Int(who)
    canvas.write(stage_columns, row, who.title, color_of(who))
    canvas.write(now_column, row, "·".repeat(canvas.columns - now_column), look.faint)
    canvas.write(now_column, row, "┃", look.bright)
    if forecast.contacts.get(who) is some(contact) {
      can_push = trampoline.acrobat(who).pose is not :on_bed(true)
      draw_contact(edit canvas, row, contact, color_of(who), can_push)
    } else if Forecast.if_dropped(trampoline, who) is some(dropped)
        and dropped.contacts.get(who) is some(contact) {
      canvas.write(column_at(contact.landing), row, "▽", color_of(who), bold: true)
      outlook = outlook else outlook_of(dropped, "If {who.title} drops now, ")
    }
  }

  canvas.fill(stage_columns, layout.ground_row, canvas.columns - stage_columns, 1, look.panel)
  if outlook is some((text, color)) {
    canvas.write(stage_columns, layout.ground_row, text, color, bold: true)
  } else {
    canvas.write(
      stage_columns,
      layout.ground_row,
      "▼ landing  ▓ open to a steal  ● best push",
      look.muted,
    )
  }
}

fn column_at(ticks: Int) -> Int { now_column + ticks.ceil_div(ticks_per_column) }

// A partner who lands while this acrobat is still sinking can take their bounce.
fn draw_contact(edit canvas: Canvas, row: Int, contact: Contact, color: Color, can_push: Bool) {
  bottom = column_at(contact.bottom)
  for column in max(column_at(contact.landing), now_column + 1)..column_at(contact.takeoff) {
    canvas.write(column, row, if column < bottom { "▓" } else { "░" }, color)
  }

  if contact.landing > 0 {
    canvas.write(column_at(contact.landing), row, "▼", color, bold: true)
  }

  if can_push { canvas.write(bottom, row, "●", look.bright, bold: true) }
}

fn outlook_of(forecast: Forecast, opening: Str) -> (Text, Color)? {
  transfer = try forecast.transfer
  if not look.is_worth_a_caption(transfer) { return none }
  (
    "{opening}{transfer.to.title} steals about {look.floors(transfer.amount)}",
    color_of(transfer.to),
  )
}
