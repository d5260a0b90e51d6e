// Draws the height chart beside the wall, on the wall's own scale.
import extra/tui { Color }
import ./canvas { Canvas, dots_across, dots_down }
import ./look { Layout, color_of, stage_columns }
import ./performance { TimedTransfer, Performance, is_in_order, ticks_per_sample }
import ./trampoline { Performer }
import ./units { one_floor, top_floor }

// This is the darkest gray that isn't black with 16 colors.
const floor_line: Color = :numbered(238)

// Each sample is one dot across.
const ticks_per_chart_column = ticks_per_sample * dots_across

// The part of the history that's in view, in columns from the start of the performance.
data Span { first: Int, end: Int }

// The screen column at which something that happened at this tick is drawn.
fn Span.column_at(self, tick: Int) -> Int { stage_columns + tick / ticks_per_chart_column - @first }

// Shows the latest history, or the history around the transfer that's numbered `selected`.
pub fn draw(edit canvas: Canvas, layout: Layout, performance: Performance, selected: Size?) {
  // The last two columns have the scale.
  width = canvas.columns - stage_columns - 2
  latest = performance.ticks / ticks_per_chart_column
  last = if selected is some(at) {
    min(performance.transfers[at].tick / ticks_per_chart_column + width / 2, latest)
  } else {
    latest
  }

  first = max(last + 1 - width, 0)
  span = Span { first, end: first + width }
  transfers = transfers_within(performance.transfers, span)

  draw_scale(edit canvas, layout, performance, width)
  for who in Performer.all { draw_line(edit canvas, layout, performance, span, who) }
  draw_transfers(edit canvas, layout, span, transfers)
  if selected is some(at) {
    canvas.write(
      span.column_at(performance.transfers[at].tick),
      layout.rim_row + 2,
      "↑",
      look.gold,
      bold: true,
    )
  }
}

fn transfers_within(transfers: [TimedTransfer], span: Span) -> [TimedTransfer] {
  proved require is_in_order(transfers)

  // No transfer that's in view is left out, and none is drawn outside it.
  claim result
    == transfers.filter(timed => span.first <= timed.tick / ticks_per_chart_column < span.end)

  from = transfers.partition_point(timed => timed.tick / ticks_per_chart_column < span.first)
  to = transfers.partition_point(timed => timed.tick / ticks_per_chart_column < span.end)
  transfers[from..to]
}

fn draw_scale(edit canvas: Canvas, layout: Layout, performance: Performance, width: Int) {
  for floor in 1..=top_floor {
    row = layout.row_at(floor * one_floor)
    color = if performance.call() is some(call) and call.floor == floor {
      look.shade_of(call.who)
    } else {
      floor_line
    }

    canvas.write(stage_columns, row, "─".repeat(width), color)
    canvas.write(stage_columns + width + 1, row, "{floor}", look.muted)
  }

  canvas.write(stage_columns, 1, "height", look.faint)
  canvas.write(stage_columns, layout.rim_row + 1, "┄".repeat(width), look.faint)
}

fn draw_line(
  edit canvas: Canvas,
  layout: Layout,
  performance: Performance,
  span: Span,
  who: Performer,
) {
  first_sample = span.first * dots_across
  for at in first_sample..min(span.end * dots_across, performance.samples.size) {
    y = dot_row(layout, performance.samples[at].of_performer(who))
    previous = dot_row(layout, performance.samples[max(at - 1, 0)].of_performer(who))

    // Fill in the dots since the last sample, so that a steep line has no gaps.
    from = previous + (y - previous).sign()
    for each_y in min(from, y)..=max(from, y) {
      canvas.dot(stage_columns * dots_across + at - first_sample, each_y, color_of(who))
    }
  }
}

// Time on the bed is drawn flat along the bottom.
fn dot_row(layout: Layout, height: Int) -> Int {
  bottom = layout.rim_row * dots_down + dots_down / 2
  bottom - max(height, 0) * layout.rows_per_floor * dots_down / one_floor
}

data Spot { column: Int, row: Int }

fn draw_transfers(edit canvas: Canvas, layout: Layout, span: Span, transfers: [TimedTransfer]) {
  // The bars have first call on the space, and then the labels of the latest transfers.
  captioned = transfers.filter(timed => look.is_worth_a_caption(timed.transfer))
  var taken = Set<Spot>()
  for timed in captioned { draw_bar(edit canvas, edit taken, layout, span, timed) }
  for timed in reverse captioned { draw_label(edit canvas, edit taken, layout, span, timed) }
  draw_marks(edit canvas, layout, span, transfers)
}

// The bar covers the part of the taker's bounce that was borrowed.
fn draw_bar(
  edit canvas: Canvas,
  edit taken: Set<Spot>,
  layout: Layout,
  span: Span,
  timed: TimedTransfer,
) {
  column = span.column_at(timed.tick)
  top = bar_row(layout, timed.transfer.bounce)
  bottom = bar_row(layout, timed.transfer.bounce - timed.transfer.amount)
  for row in top..=bottom {
    canvas.write(column, row, "█", color_of(timed.transfer.to))
    taken.add(Spot { column, row })
  }
}

// Part of a label would read as another number, so one that doesn't fit is left out.
fn draw_label(
  edit canvas: Canvas,
  edit taken: Set<Spot>,
  layout: Layout,
  span: Span,
  timed: TimedTransfer,
) {
  column = span.column_at(timed.tick)
  row = bar_row(layout, timed.transfer.bounce)
  label = "+{look.floors(timed.transfer.amount)}"
  left = if column - label.size >= stage_columns { column - label.size } else { column + 1 }
  spots = List.filled_by(label.size, at => Spot { column: left + at, row })
  if spots.any(spot => taken.has(spot)) { return }

  canvas.write(left, row, label, look.gold, bold: true)
  taken.extend(spots)
}

// The chart's top row stands for all that's above it too.
fn bar_row(layout: Layout, height: Int) -> Int { max(layout.row_at(max(height, 0)), 1) }

// Every transfer, however small, has a mark below the chart. Several in one column show their
// count.
fn draw_marks(edit canvas: Canvas, layout: Layout, span: Span, transfers: [TimedTransfer]) {
  for timed in transfers {
    column = span.column_at(timed.tick)
    count = transfers.count(other => span.column_at(other.tick) == column)
    mark: Text = if count == 1 { "▲" } else if count < 10 { "{count}" } else { "#" }
    canvas.write(column, layout.rim_row + 1, mark, color_of(timed.transfer.to))
  }
}
