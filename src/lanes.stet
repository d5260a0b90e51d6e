// Draws the timing lanes, along which each acrobat's next landing slides toward the present.
import extra/tui { Color }
import ./canvas { Canvas }
import ./forecast { Contact, Forecast }
import ./look { Layout, color_of, stage_columns }
import ./trampoline { Performer, Trampoline }
import ./units { ticks_per_lane_cell }

const now_column = stage_columns + 4

pub fn draw(edit canvas: Canvas, layout: Layout, trampoline: Trampoline) {
  forecast = Forecast.new(trampoline)
  var outlook = outlook_of(forecast, "Coming up: ")

  // Each ▼ and ▽ is found first, since the partner's ▓ depends on it.
  var landings = Map.of_pairs(forecast.contacts.map((who, contact) => (who, contact.landing)))
  for who in Performer.all {
    if Forecast.if_dropped(trampoline, who) is some(dropped)
        and dropped.contacts.get(who) is some(contact) {
      landings[who] = contact.landing
      outlook = outlook else outlook_of(dropped, "If {who.title} drops now, ")
    }
  }

  for who in Performer.all {
    row = layout.ground_row - 2 + Int(who)
    canvas.write(stage_columns, row, who.title, color_of(who))
    canvas.write(now_column, row, "·".repeat(canvas.columns - now_column), look.faint)
    canvas.write(now_column, row, "┃", look.bright)
    if forecast.contacts.get(who) is some(contact) {
      can_push = trampoline.acrobat(who).pose is not :on_bed(:held(_) | :spent)
      draw_contact(edit canvas, row, contact, landings.get(who.partner()), color_of(who), can_push)
    } else if landings.get(who) is some(landing) {
      canvas.write(column_at(landing), row, "▽", color_of(who), bold: true)
    }
  }

  canvas.fill(stage_columns, layout.ground_row, canvas.columns - stage_columns, 1, look.panel)
  if outlook is some((text, color)) {
    canvas.write(stage_columns, layout.ground_row, text, color, bold: true)
  } else {
    canvas.write(
      stage_columns,
      layout.ground_row,
      "▼ landing  ▓ open to a steal  ● best push",
      look.muted,
    )
  }
}

fn column_at(ticks: Int) -> Int { now_column + ticks.ceil_div(ticks_per_lane_cell) }

// A landing that the coach takes to be in line with the ▓ is drawn so.
pub proof fn draws_in_line(forecast: Forecast, taker: Performer) {
  claim if forecast.stays_in_line(taker) {
    landing = forecast.contacts[taker].landing
    is_open(column_at(landing), forecast.contacts[taker.partner()], landing)
  }
}

// Whether a column of this contact is drawn as ▓. The opening can fall partway through a column,
// which then counts only if the partner lands in its open part.
fn is_open(column: Int, contact: Contact, partners_landing: Int?) -> Bool {
  // A landing that's in line with the ▓ is never too soon, nor after the bottom.
  claim if partners_landing is some(landing) and column == column_at(landing) and result {
    contact.opening <= landing < contact.bottom
  }

  // One that's open and a column short of the bottom is in line with it, however far off they are.
  claim if partners_landing is some(landing) and column == column_at(landing) {
    result or not (contact.opening <= landing <= contact.bottom - ticks_per_lane_cell)
  }

  if column >= column_at(contact.bottom) { return false }
  if partners_landing is some(landing) and column == column_at(landing) {
    landing >= contact.opening
  } else {
    column > column_at(contact.opening - 1)
  }
}

fn draw_contact(
  edit canvas: Canvas,
  row: Int,
  contact: Contact,
  partners_landing: Int?,
  color: Color,
  can_push: Bool,
) {
  for column in max(column_at(contact.landing), now_column + 1)..column_at(contact.takeoff) {
    canvas.write(
      column,
      row,
      if is_open(column, contact, partners_landing) { "▓" } else { "░" },
      color,
    )
  }

  if contact.landing > 0 {
    canvas.write(column_at(contact.landing), row, "▼", color, bold: true)
  }

  if can_push {
    canvas.write(column_at(contact.bottom), row, "●", look.bright, bold: true)
  }
}

fn outlook_of(forecast: Forecast, opening: Str) -> (Text, Color)? {
  transfer = try forecast.transfer
  if not look.is_worth_a_caption(transfer) { return none }
  (
    "{opening}{transfer.to.title} steals about {look.floors(transfer.amount)}",
    color_of(transfer.to),
  )
}
