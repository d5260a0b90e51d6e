// Draws the wall, the trampoline and the acrobats.
import extra/tui { Color }
import ./acrobat { Acrobat, steps_per_flight }
import ./app { App }
import ./canvas { Canvas, dots_across, dots_down }
import ./look { Layout, color_of, stage_columns }
import ./performance { Performance }
import ./trampoline { Performer, Trampoline }
import ./units { Floor, one_floor, ticks_per_second, top_floor }

const brick: Color = :numbered(52)
const mortar: Color = :numbered(88)
const stone: Color = :numbered(145)  // With 16 colors, a pinker gray is as red as the brick.
const lamplight: Color = :numbered(58)
const skin: Color = :numbered(223)
const padding: Color = :numbered(203)  // This tops the trampoline's legs.

// The highest row below the header.
const top_row = 1

const wall_left = 2
const wall_width = 33
const middle = wall_left + wall_width / 2

// The acrobats share the wide window in the middle of each floor. Neighbors watch from the others.
const wide_window = 15
const narrow_window = 5
const neighbor_columns = [middle - 12, middle + 12]

const bed_left = middle - 14
const bed_right = middle + 14

// How long a push's strength, a transfer's size or a window's bonus stays on the screen.
const caption_ticks = ticks_per_second * 3 / 2

fn column_of(who: Performer) -> Int {
  if who is :fay { middle - 4 } else { middle + 4 }
}

pub fn draw(edit canvas: Canvas, layout: Layout, app: App) {
  draw_wall(edit canvas, layout)
  for floor in 1..=top_floor { draw_floor(edit canvas, layout, app, floor) }
  draw_bed(edit canvas, layout, app.performance.trampoline)
  for who in Performer.all {
    draw_acrobat(edit canvas, layout, app.performance.trampoline.acrobat(who), who)
    draw_transfer_caption(edit canvas, layout, app.performance, who)
    draw_status(edit canvas, layout, app, who)
  }

  if app.performance.act is :show(_) { draw_bonuses(edit canvas, layout, app.performance) }
}

fn draw_wall(edit canvas: Canvas, layout: Layout) {
  roof_row = layout.row_at((top_floor + 1) * one_floor)
  canvas.fill(wall_left, roof_row, wall_width, layout.rim_row - roof_row + 1, brick)
  for row in roof_row + 1..=layout.rim_row {
    for column in wall_left + row % 2 * 2..wall_left + wall_width by 4 {
      canvas.write(column, row, "▁", mortar)
    }
  }

  canvas.write(wall_left, roof_row, "▔".repeat(wall_width), stone)
}

fn draw_floor(edit canvas: Canvas, layout: Layout, app: App, floor: Floor) {
  sill_row = layout.row_at(floor * one_floor)
  canvas.write(0, sill_row - 1, "{floor}", look.muted)
  for side, column in neighbor_columns {
    is_home = (floor + side * 2) % 3 != 0
    draw_window(
      edit canvas,
      layout,
      column,
      sill_row,
      narrow_window,
      if is_home { lamplight } else { look.night },
    )
    if is_home {
      canvas.write_centered(
        column,
        sill_row - 1,
        if app.is_crowd_cheering() { `\o/` } else { "o" },
        skin,
      )
    }
  }

  if app.performance.call() is some(call) and call.floor == floor {
    draw_window(edit canvas, layout, middle, sill_row, wide_window, look.shade_of(call.who))
    canvas.write_centered(
      middle,
      sill_row - 1,
      call.who.title.upper_ascii(),
      look.bright,
      bold: true,
    )
    canvas.write(0, sill_row - 1, "{floor}▸", color_of(call.who), bold: true)
  } else {
    draw_window(edit canvas, layout, middle, sill_row, wide_window, look.night)
    for row in sill_row - window_rows(layout)..sill_row {
      canvas.write(middle, row, "│", look.faint)
    }
  }
}

fn window_rows(layout: Layout) -> Int { layout.rows_per_floor * 2 / 3 }

fn draw_window(
  edit canvas: Canvas,
  layout: Layout,
  column: Int,
  sill_row: Int,
  width: Int,
  light: Color,
) {
  left = column - width / 2
  top = sill_row - window_rows(layout)
  canvas.fill(left, top, width, window_rows(layout), light)
  for row in top..sill_row {
    canvas.write(left, row, "▏", stone)
    canvas.write(left + width - 1, row, "▕", stone)
  }

  canvas.write(left, sill_row, "▔".repeat(width), stone)
}

fn draw_bed(edit canvas: Canvas, layout: Layout, trampoline: Trampoline) {
  fay = sag(layout, trampoline.fay.depth())
  jun = sag(layout, trampoline.jun.depth())

  // The cloth runs straight between the frame and the feet. Where nobody stands, it's pulled
  // halfway down by the other side.
  corners = [
    (bed_left, 0),
    (column_of(:fay) - 1, if fay > 0 { fay } else { jun / 2 }),
    (column_of(:fay) + 2, if fay > 0 { fay } else { jun * 2 / 3 }),
    (column_of(:jun) - 1, if jun > 0 { jun } else { fay * 2 / 3 }),
    (column_of(:jun) + 2, if jun > 0 { jun } else { fay / 2 }),
    (bed_right + 1, 0),
  ]
  for at in 1..corners.size {
    (left, left_sag) = corners[at - 1]
    (right, right_sag) = corners[at]
    width = (right - left) * dots_across
    for x in 0..width {
      y = (left_sag * (width - x) + right_sag * x + width / 2) / width
      canvas.dot(left * dots_across + x, (layout.rim_row + 1) * dots_down + y, look.bright)
    }
  }

  for column in [bed_left - 1, bed_right + 1] {
    canvas.write(column, layout.rim_row + 1, "▀", padding)
    for row in layout.rim_row + 2..layout.ground_row { canvas.write(column, row, "║", look.muted) }
  }

  canvas.fill(0, layout.ground_row, stage_columns, 1, look.panel)
}

// How many dots the bed is drawn down by. It stops at the ground.
fn sag(layout: Layout, depth: Int) -> Int {
  room = (layout.ground_row - layout.rim_row - 1) * dots_down
  min((depth * room * 3 / 5).ceil_div(one_floor), room - 1)
}

fn feet_row_of(layout: Layout, acrobat: Acrobat) -> Int {
  require layout.rows_per_floor >= 2

  // Nobody is drawn on a sill that their flight doesn't get to, or above it.
  claim every floor in 1..=top_floor {
    if acrobat.pose is not :on_bed(_) and acrobat.bounce < floor * one_floor {
      result > layout.row_at(floor * one_floor)
    }
  }

  if acrobat.height < 0 {
    return layout.rim_row + (sag(layout, acrobat.depth()) + 1) / dots_down
  }

  nearest = layout.row_at(acrobat.height)
  out_of_reach = Floor.of(acrobat.bounce / one_floor + 1) else return nearest
  max(nearest, layout.row_at(out_of_reach * one_floor) + 1)
}

fn draw_acrobat(edit canvas: Canvas, layout: Layout, acrobat: Acrobat, who: Performer) {
  column = column_of(who)
  feet_row = feet_row_of(layout, acrobat)
  if feet_row < top_row {
    return canvas.write_centered(
      column,
      top_row,
      "▲{look.floors(acrobat.height)}",
      color_of(who),
      bold: true,
    )
  }

  (arms, legs) = figure(acrobat)
  lines: List<Str> = if layout.rows_per_floor > 2 { [legs, "█", arms] } else { [legs, arms] }
  for up, line in lines {
    canvas.write_centered(column, feet_row - up, line, color_of(who), bold: true)
  }
}

// What an acrobat has just gained or lost goes beside their figure, unless that's off the screen.
fn draw_transfer_caption(
  edit canvas: Canvas,
  layout: Layout,
  performance: Performance,
  who: Performer,
) {
  timed = performance.transfers.last() else return
  transfer = timed.transfer
  if performance.ticks - timed.tick >= caption_ticks or not look.is_worth_a_caption(transfer) {
    return
  }

  feet_row = feet_row_of(layout, performance.trampoline.acrobat(who))
  if feet_row < top_row { return }

  sign = if transfer.to == who { "+" } else { "-" }
  left = if who is :fay { column_of(who) - 6 } else { column_of(who) + 3 }
  canvas.write(left, feet_row - 1, "{sign}{look.floors(transfer.amount)}", look.gold, bold: true)
}

// Each is beside its own window, on its performer's side, so several can show at once.
fn draw_bonuses(edit canvas: Canvas, layout: Layout, performance: Performance) {
  for window in performance.windows {
    if performance.ticks - window.tick >= caption_ticks { continue }
    caption = "+{window.bonus} s{if window.is_flying { " flying" } else { "" }}"
    column = column_of(window.call.who)
    left = if window.call.who is :fay { column - 2 - caption.size } else { column + 3 }
    row = layout.row_at(window.call.floor * one_floor)
    canvas.fill(left - 1, row, caption.size + 2, 1, look.gold)
    canvas.write(left, row, caption, look.night, bold: true)
  }
}

// The head and arms, and the legs.
fn figure(acrobat: Acrobat) -> (Str, Str) {
  match acrobat.pose {
    :resting(_) => ("╭●╮", "▐▀▌")
    :on_bed(:unused) => ("─●─", "▟█▙")
    :on_bed(_) => (`\●/`, "▐█▌")
    :in_air(flight) if flight.wall_ticks > 0 => if flight.wall_ticks / 20 % 2 == 0 {
      ("┌●┘", "▀█▄")
    } else {
      ("└●┐", "▄█▀")
    }
    :in_air(flight) if flight.is_reaching => ("▌●▐", "▝█▘")
    :in_air(_) if acrobat.is_rising => (`\●/`, "▞▀▚")
    :in_air(_) => ("─●─", "▞▀▚")
  }
}

// On the ground below each acrobat: their last push, or else their bounce and their wall steps.
fn draw_status(edit canvas: Canvas, layout: Layout, app: App, who: Performer) {
  acrobat = app.performance.trampoline.acrobat(who)
  status = match acrobat.pose {
    _
      if app.last_pushes.get(who) is some(push)
        and app.performance.ticks - push.tick < caption_ticks / 2 => "push {push.strength}%"
    :resting(floor) => "at window {floor}"
    :on_bed(:unused) => "PUSH!"
    :on_bed(_) => "on the bed"
    :in_air(flight) if flight.is_reaching => "reaching"
    :in_air(flight) =>
      "peak {look.floors(acrobat.bounce)} {"•".repeat(flight.steps_left).pad_end(steps_per_flight)}"
  }

  left = if who is :fay { 1 } else { middle + 2 }
  canvas.write(left, layout.ground_row, "{who.title} {status}", color_of(who), bold: true)
}
