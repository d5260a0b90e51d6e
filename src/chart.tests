import random
import extra/tui { Frame }
import ./cells { Cell, cells_of, text_of }
import ./trampoline { Transfer }
import ./units { ticks_per_second }

// Jun drops `lag` ticks after Fay, and both push near the bottom of every landing.
fn after_bouncing(seconds: Int, lag: Int) -> Performance {
  var performance = Performance.new(:routine(:top_of_the_bill))
  performance.toggle_rest(:fay)
  for tick in 0..seconds * ticks_per_second {
    if tick == lag { performance.toggle_rest(:jun) }
    for who in Performer.all {
      if performance.trampoline.acrobat(who).is_rising { _ = performance.push(who) }
    }

    performance.tick()
  }

  performance
}

// Half a minute of pushes and wall steps at random moments, which makes transfers of every size.
fn after_random_keys(seed: u64) -> Performance {
  var performance = Performance.new(:routine(:top_of_the_bill)), rng = random.new(seed)
  for who in Performer.all { performance.toggle_rest(who) }
  for _ in 0..30 * ticks_per_second {
    for who in Performer.all {
      if rng.below(150) == 0 { _ = performance.push(who) }
      if rng.below(400) == 0 { _ = performance.step_on_wall(who) }
    }

    performance.tick()
  }

  performance
}

fn lines_of(performance: Performance, selected: Size?) -> List<Text> {
  var canvas = Canvas.new(80, 24, look.night), frame = Frame.new((80, 24))
  draw(edit canvas, Layout.new(24), performance, selected)
  canvas.copy_to(edit frame)
  frame.text().lines().map(line => "{line}")
}

const marks_row = Layout.new(24).rim_row + 1

fn marked_count(lines: [Text]) -> Int {
  lines[marks_row].char_list()
    .sum(char => if char == '▲' { 1 } else { Int(char.to_digit(10) else 0) })
}

test "a steal has a bar, its size and a mark" {
  performance = after_bouncing(2, 40)
  lines = lines_of(performance, none)
  expect performance.transfers.size == 1 and marked_count(lines) == 1
  expect lines.any(
    line => line.contains("+{look.floors(performance.transfers[0].transfer.amount)}█")
  )
}

test "every transfer of the last ten seconds is marked" (lag: u8) {
  performance = after_bouncing(10, lag)
  expect marked_count(lines_of(performance, none)) == performance.transfers.size
}

test "an older transfer comes back into view when it's selected" {
  performance = after_bouncing(90, 40)
  expect performance.transfers.size > marked_count(lines_of(performance, none))
  for at in 0..performance.transfers.size {
    lines = lines_of(performance, at)
    column = lines[marks_row + 1].char_list().find('↑') else panic("nothing is selected")
    expect lines[marks_row].char_list()[column] is '▲' | '2'..='9'
  }
}

const ticks_per_cell = ticks_per_second / 4

// A chart, read as a player would: by the scale that's printed beside it, and not by the layout.
type Reading {
  cells: List<List<Cell>>,
  first_floor_row: Int,
  rows_per_floor: Int,
  // The tick at the left edge.
  start: Int,
}

fn Reading.new(size: (Int, Int), performance: Performance, selected: Size?) -> Reading {
  (columns, rows) = size
  var canvas = Canvas.new(columns, rows, look.night), frame = Frame.new(size)
  draw(edit canvas, Layout.new(rows), performance, selected)
  canvas.copy_to(edit frame)
  cells = cells_of(frame)

  scale = cells.map(row => row[columns - 1].char)
  scale_rows =
    "1234567".char_list().map(digit => scale.find(digit) else panic("{digit} is missing"))
  rows_per_floor = scale_rows[0] - scale_rows[1]
  expect every at, row in scale_rows { row == scale_rows[0] - at * rows_per_floor }

  // The arrow points at the selected transfer. Otherwise the chart scrolls once it's full.
  first = if selected is some(at) {
    [arrow] = cells.filter_map(row => row.find_where(cell => cell.char == '↑'))
      else panic("expected one arrow")
    expect stage_columns <= arrow < columns - 2
    performance.transfers[at].tick / ticks_per_cell - (arrow - stage_columns)
  } else {
    max(performance.ticks / ticks_per_cell - (columns - 3 - stage_columns), 0)
  }

  Reading { cells, first_floor_row: scale_rows[0], rows_per_floor, start: first * ticks_per_cell }
}

fn Reading.bed_row(self) -> Int { @first_floor_row + @rows_per_floor }

// How far a row is above a height, in millionths of a row.
fn Reading.rows_above(self, row: Int, height: Int) -> Int {
  (@bed_row() - row) * one_floor - max(height, 0) * @rows_per_floor
}

// Whether a row is at most `margin` millionths of a row outside a range of heights.
fn Reading.is_between(self, row: Int, low: Int, high: Int, margin: Int) -> Bool {
  @rows_above(row, low) > -margin and @rows_above(row, high) <= margin
}

// Every dot is on the line of the performer whose color it has, and neither line has a gap.
fn Reading.expect_lines(self, column: Int, performance: Performance, tick: Int) {
  first = tick / ticks_per_sample
  end = min((tick + ticks_per_cell) / ticks_per_sample, performance.samples.size)
  margin = one_floor * 3 / 4
  for row in 1..=@bed_row() {
    cell = @cells[row][column]
    if not is_dotted(cell) { continue }
    who = Performer.all.first_where(who => color_of(who) == cell.color) else panic("it's nobody's")
    heights = performance.samples[max(first - 1, 0)..end].map(sample => sample.of_performer(who))
    (some(low), some(high)) = (heights.min(), heights.max()) else panic("it's in the future")
    expect first < end and @is_between(row, low, high, margin)
  }

  for at in first..end {
    for who in Performer.all {
      height = performance.samples[at].of_performer(who)
      is_above_chart = @rows_above(1, height) < 0
      expect is_above_chart or any row in 1..=@bed_row() {
        @is_between(row, height, height, margin) and is_drawn_on(@cells[row][column])
      }

      previous = performance.samples[max(at - 1, 0)].of_performer(who)
      expect every row in 1..=@bed_row() {
        if @is_between(row, min(previous, height), max(previous, height), -one_floor / 4) {
          is_drawn_on(@cells[row][column])
        }
      }
    }
  }
}

// A bar or its label may cover a line.
fn is_drawn_on(cell: Cell) -> Bool {
  is_dotted(cell) or cell.char == '█' or cell.color == look.gold
}

fn is_dotted(cell: Cell) -> Bool { cell.char is '\u{2801}'..='⣿' }

// Each transfer of a tenth of a floor has a bar from its taker's old bounce to the new one.
fn Reading.expect_bars(self, column: Int, transfers: [TimedTransfer]) {
  top_of_chart = (@bed_row() - 1) * one_floor / @rows_per_floor
  for row in 1..@cells.size {
    covering = transfers.last_where(timed => {
      low = min(timed.transfer.bounce - timed.transfer.amount, top_of_chart)
      has_bar(timed) and @is_between(row, low, timed.transfer.bounce, one_floor / 2)
    })

    cell = @cells[row][column]
    expect (cell.char == '█') == (covering is not none)
    expect if covering is some(timed) { cell.color == color_of(timed.transfer.to) }
  }
}

fn has_bar(timed: TimedTransfer) -> Bool { timed.transfer.amount >= one_floor / 10 }

// The size is beside the top of the bar, on the left if there's room.
fn Reading.expect_label(self, column: Int, timed: TimedTransfer) {
  row = @cells.first_where(row => row[column].char == '█') else panic("there's no bar")
  tenths = timed.transfer.amount * 10 / one_floor
  left = if column >= stage_columns + 4 { column - 4 } else { column + 1 }
  expect text_of(row[left..left + 4]) == "+{tenths / 10}.{tenths % 10}"
}

fn Reading.expect_mark(self, column: Int, transfers: [TimedTransfer]) {
  cell = @cells[@bed_row() + 1][column]
  match transfers {
    [] => expect cell.char == '┄'
    [timed] => expect cell == Cell { char: '▲', color: color_of(timed.transfer.to) }
    else => expect "{cell.char}" == "{transfers.size}"
  }
}

fn expect_true_chart(size: (Int, Int), performance: Performance, selected: Size?) {
  reading = Reading.new(size, performance, selected)
  for column in stage_columns..size.0 - 2 {
    tick = reading.start + (column - stage_columns) * ticks_per_cell
    transfers = performance.transfers.filter(timed => tick <= timed.tick < tick + ticks_per_cell)
    reading.expect_lines(column, performance, tick)
    reading.expect_bars(column, transfers)
    reading.expect_mark(column, transfers)

    // A label may be left out for want of room, which is tested below.
    nearby = performance.transfers.count(timed => (timed.tick - tick).abs() < 9 * ticks_per_cell)
    if transfers is [timed] and has_bar(timed) and nearby == 1 {
      reading.expect_label(column, timed)
    }
  }
}

// The sizes at which a floor gains a row, and those just before.
fn each_size() -> (Int, Int) { each((80, 24), (81, 32), (100, 33), (120, 42), (211, 60)) }

test "the lines, bars and marks tell the truth, at any size and as the chart scrolls" {
  set_time_limit(120s)
  expect_true_chart(
    each_size(),
    after_bouncing(each(2, 10, 11, 60), each(0, 15, 40, 90, 200)),
    none,
  )
}

test "the chart tells the truth around each transfer that's selected" {
  set_time_limit(120s)
  size = each_size()
  performance = after_random_keys(1)
  expect Performer.all.all(who => performance.transfers.any(timed => timed.transfer.to == who))
  for at in 0..performance.transfers.size { expect_true_chart(size, performance, at) }
}

test "the chart tells the truth whatever has been pressed" (
  seed: u64,
  extra_columns: u8,
  extra_rows: u8,
) {
  set_time_limit(120s)
  expect_true_chart((80 + extra_columns % 100, 24 + extra_rows % 40), after_random_keys(seed), none)
}

// The rest draw transfers that are too rare for play to come across.
fn transfer_in(column: Int, bounce: Int, amount: Int) -> TimedTransfer {
  TimedTransfer { transfer: Transfer { to: :fay, amount, bounce }, tick: column * ticks_per_cell }
}

// One column of the chart, from the top down.
fn drawn_column(transfers: [TimedTransfer], column: Int) -> Text {
  var canvas = Canvas.new(80, 24, look.night), frame = Frame.new((80, 24))
  draw_transfers(edit canvas, Layout.new(24), Span { first: 0, end: 41 }, transfers)
  canvas.copy_to(edit frame)
  text_of(cells_of(frame).map(row => row[stage_columns + column]))
}

test "the smallest transfer has a mark, and several in a column show their count" {
  (count, mark) = each((1, "▲"), (2, "2"), (9, "9"), (10, "#"))
  expect drawn_column(List.filled(count, transfer_in(5, one_floor, 1)), 5).trim() == mark
}

test "a transfer of a tenth of a floor has a bar, even if all of it is above the chart" {
  bounce = each(1, 9, 12) * one_floor
  expect drawn_column([transfer_in(5, bounce, one_floor / 10)], 5).count("█") == 1
  expect drawn_column([transfer_in(5, bounce, one_floor / 10 - 1)], 5).count("█") == 0
}

test "the next transfer's label doesn't hide a bar" {
  transfers = [5, 7].map(column => transfer_in(column, one_floor, one_floor / 5))
  expect drawn_column(transfers, 5).count("█") == 1 and drawn_column(transfers, 7).count("█") == 1
}

test "a label at the left edge doesn't run into the next one" {
  var performance = Performance.new(:routine(:warm_up))
  for tick in 0..=2150 {
    if tick == 0 { performance.toggle_rest(:fay) }
    if tick == 15 { performance.toggle_rest(:jun) }
    performance.tick()
  }

  for line in lines_of(performance, none) { expect not line.contains("+0.+") }
}

type Column = Int where 0 <= it < 16
type Tenths = Int where 1 <= it <= 25

test "however crowded the bars are, a label is whole, and is left out only if its place is taken" (
  bars: List<(Column, Tenths)>,
) {
  // The amounts differ, but the bars all end in one row.
  transfers = bars.sorted()
    .map(((column, tenths)) => transfer_in(column, 3 * one_floor, tenths * one_floor / 10))
  var canvas = Canvas.new(80, 24, look.night), frame = Frame.new((80, 24))
  draw_transfers(edit canvas, Layout.new(24), Span { first: 0, end: 41 }, transfers)
  canvas.copy_to(edit frame)
  row = cells_of(frame)[Layout.new(24).row_at(3 * one_floor)][stage_columns..]

  var labeled = Set<Int>()
  for (column, tenths) in bars {
    expect row[column].char == '█'
    left = if column >= 4 { column - 4 } else { column + 1 }
    place = row[left..left + 4]
    expect not text_of(place).is_blank()
    if text_of(place) == "+{tenths / 10}.{tenths % 10}" {
      for at in left..left + 4 { labeled.add(at) }
    }
  }

  for at, cell in row { expect cell.char is ' ' | '█' or labeled.has(at) }
}
