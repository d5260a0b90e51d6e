// These tests read the lanes as a player would, and then see what the bed does.
import extra/tui { Frame }
import ./acrobat { in_window }
import ./cells { cells_of }
import ./trampoline { trampoline_with }
import ./units { Floor, one_floor }

// Each performer's lane, from the line onward.
pub type Lanes { rows: List<List<Char>> }

pub fn Lanes.new(trampoline: Trampoline) -> Lanes {
  var canvas = Canvas.new(look.min_columns, 3, look.night), frame = Frame.new((look.min_columns, 3))
  draw(edit canvas, Layout { rows_per_floor: 0, rim_row: 0, ground_row: 2 }, trampoline)
  canvas.copy_to(edit frame)
  Lanes { rows: cells_of(frame)[..2].map(row => row[now_column..].map(cell => cell.char)) }
}

// The cell that has this performer's ▼ or ▽.
pub fn Lanes.landing(self, who: Performer) -> Int? {
  @rows[Int(who)].find_where(char => char is '▼' | '▽')
}

// Whether this performer's ▼ or ▽ is in line with the partner's ▓.
pub fn Lanes.is_in_line(self, who: Performer) -> Bool {
  @landing(who) is some(cell) and @rows[Int(who.partner())][cell] == '▓'
}

fn Trampoline.tick(edit self) {
  for who in Performer.all { _ = @move(who) }
}

// Jun drops from a window, and Fay from the first one this much later.
fn after_both_drop(juns_floor: Floor, wait_ms: Int) -> Trampoline {
  var trampoline = trampoline_with(:jun, in_window(juns_floor), in_window(1))
  trampoline.toggle_rest(:jun)
  for _ in 0..wait_ms * ticks_per_second / 1000 {
    expect not Lanes.new(trampoline).is_in_line(:jun)
    trampoline.tick()
  }

  trampoline.toggle_rest(:fay)
  trampoline
}

test "a landing that's too soon is never in line with the ▓, and still gives bounce away" {
  (juns_floor, wait_ms, lag_ms, hundredths_lost) = each((4, 650, 55, 28), (7, 1020, 145, 12))
  var trampoline = after_both_drop(juns_floor, wait_ms)
  forecast = Forecast.new(trampoline)
  expect (forecast.contacts[:jun].landing - forecast.contacts[:fay].landing) * 1000
    == lag_ms * ticks_per_second
  expect forecast.transfer is some(transfer)
    and transfer.to == :fay
    and transfer.amount * 100 / one_floor == hundredths_lost

  while trampoline.jun.pose is :in_air(_) {
    expect not Lanes.new(trampoline).is_in_line(:jun)
    trampoline.tick()
  }
}

test "a landing 0.3 seconds after the partner's is in line with the ▓ all the way, and steals" {
  var trampoline = after_both_drop(4, 410)
  expect Forecast.new(trampoline).transfer is some(transfer)
    and transfer.to == :jun
    and transfer.amount * 100 / one_floor == 75

  while trampoline.jun.pose is :in_air(_) {
    expect Lanes.new(trampoline).is_in_line(:jun)
    trampoline.tick()
  }
}
