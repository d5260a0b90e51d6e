pub fn time_of(ticks: Int, is_half_speed: Bool = false) -> Outcome {
  Outcome { ticks, windows: 3, is_half_speed }
}

test "a routine's times tie if the clock reads the same" {
  var records = Records.new()
  sets = [3595, 3581, 3600, 3580].map(ticks => records.credit(:routine(:warm_up), time_of(ticks)))
  expect sets == [true, false, false, true]
}
