// The colors, the layout and the ways of writing numbers that the parts of the screen share.
import extra/tui { Color }
import ./records { Outcome }
import ./routine { Routine }
import ./trampoline { Performer, Transfer }
import ./units { clock_tenths, one_floor, ticks_per_second }

pub const night: Color = :numbered(233)
pub const panel: Color = :numbered(235)
pub const faint: Color = :numbered(239)
pub const muted: Color = :numbered(246)
pub const bright: Color = :numbered(255)
pub const gold: Color = :numbered(227)
pub const alarm: Color = :numbered(203)

pub table color_of(who: Performer) -> Color {
  :fay => :numbered(215)
  :jun => :numbered(87)
}

pub table shade_of(who: Performer) -> Color {
  :fay => :numbered(130)
  :jun => :numbered(30)
}

pub const unsaved_warning = "Records aren't being saved"

pub const min_columns = 80
pub const min_rows = 24

// The wall and the trampoline take this many columns on the left.
pub const stage_columns = 37

// From the top there's a header, the wall, the bed, the ground, a line of advice and the keys.
pub data Layout {
  rows_per_floor: Int,
  // Where an acrobat's feet are at height 0. The bed hangs below this.
  rim_row: Int,
  ground_row: Int,
}

pub fn Layout.new(rows: Int) -> Layout {
  // Eight floors reach the roof, and the bed takes one more.
  rows_per_floor = (rows - 6) / 9
  ground_row = rows - 3
  Layout { rows_per_floor, rim_row: ground_row - rows_per_floor - 2, ground_row }
}

// The row nearest to a height above the bed.
pub fn Layout.row_at(self, height: Int) -> Int {
  @rim_row - (height * @rows_per_floor + one_floor / 2) / one_floor
}

// This rounds down, so a bounce that reads 5.0 does reach the fifth floor.
pub fn floors(height: Int) -> Text {
  tenths = height * 10 / one_floor
  "{tenths / 10}.{tenths % 10}"
}

// A smaller transfer would read as 0.0.
pub fn is_worth_a_caption(transfer: Transfer) -> Bool { transfer.amount >= one_floor / 10 }

pub fn clock(ticks: Int) -> Text {
  tenths = clock_tenths(ticks)
  "{tenths / 600}:{(tenths / 10 % 60).zero_pad(2)}.{tenths % 10}"
}

// A finishing time, with the stars that it earns and any mark of half speed.
pub fn result(routine: Routine, outcome: Outcome) -> Text {
  stars = routine.stars(outcome.ticks)
  "{clock(outcome.ticks)} {"★".repeat(stars)}{"☆".repeat(3 - stars)}{speed_mark(outcome)}"
}

// A show's result, with any mark of half speed.
pub fn tally(outcome: Outcome) -> Text {
  "{windows(outcome.windows)}, {outcome.flying} flying{speed_mark(outcome)}"
}

fn speed_mark(outcome: Outcome) -> Str {
  if outcome.is_half_speed { " ½" } else { "" }
}

pub fn windows(count: Int) -> Text { count.with_noun("window", "windows") }

expect floors(4_999_999) == "4.9"
expect clock(61 * ticks_per_second + 100) == "1:01.5"
