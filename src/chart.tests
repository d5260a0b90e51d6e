import extra/tui { Frame }
import ./routine { Routine }
import ./units { ticks_per_second }

// Jun drops `lag` ticks after Fay, and both push near the bottom of every landing.
fn after_bouncing(seconds: Int, lag: Int) -> Performance {
  var performance = Performance.new(Routine.top_of_the_bill.calls())
  performance.toggle_rest(:fay)
  for tick in 0..seconds * ticks_per_second {
    if tick == lag { performance.toggle_rest(:jun) }
    for who in Performer.all {
      if performance.trampoline.acrobat(who).is_rising { _ = performance.push(who) }
    }

    performance.tick()
  }

  performance
}

fn lines_of(performance: Performance, selected: Size?) -> List<Text> {
  var canvas = Canvas.new(80, 24, look.night), frame = Frame.new((80, 24))
  draw(edit canvas, Layout.new(24), performance, selected)
  canvas.copy_to(edit frame)
  frame.text().lines().map(line => "{line}")
}

const marks_row = Layout.new(24).rim_row + 1

fn marked_count(lines: [Text]) -> Int {
  lines[marks_row].char_list()
    .sum(char => if char == '▲' { 1 } else { Int(char.to_digit(10) else 0) })
}

test "a steal has a bar, its size and a mark" {
  performance = after_bouncing(2, 40)
  lines = lines_of(performance, none)
  expect performance.loans.size == 1 and marked_count(lines) == 1
  expect lines.any(line => line.contains("+{look.floors(performance.loans[0].transfer.amount)}█"))
}

test "every transfer of the last ten seconds is marked" (lag: u8) {
  performance = after_bouncing(10, lag)
  expect marked_count(lines_of(performance, none)) == performance.loans.size
}

test "an older transfer comes back into view when it's selected" {
  performance = after_bouncing(90, 40)
  expect performance.loans.size > marked_count(lines_of(performance, none))
  for at in 0..performance.loans.size {
    lines = lines_of(performance, at)
    column = lines[marks_row + 1].char_list().find('↑') else panic("nothing is selected")
    expect lines[marks_row].char_list()[column] is '▲' | '2'..='9'
  }
}
