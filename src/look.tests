fn at_full_speed(ticks: Int) -> Outcome { Outcome { ticks, is_half_speed: false } }

test "a time that misses par doesn't read as par" {
  par = Routine.warm_up.par_ticks()
  expect result(:warm_up, at_full_speed(par)) == "0:24.0 ★★★"
  expect result(:warm_up, at_full_speed(par + 19)) == "0:24.1 ★★☆"
}

// Reads a time such as 1:01.5 as a player would, in tenths of a second.
fn tenths_in(time: Str) -> Int {
  [some(minutes), some(seconds), some(tenths)] =
    time.replace(":", ".").split('.').map(digits => digits.to_int()) else panic("it isn't a time")
  (minutes * 60 + seconds) * 10 + tenths
}

test "the stars are always those that the time shown beside them earns against the par shown" {
  routine = each(Routine.all)
  par = tenths_in(clock(routine.par_ticks()))
  for ticks in 0..2 * routine.par_ticks() {
    (time, some(stars)) =
      result(routine, at_full_speed(ticks)).cut(' ') else panic("there are no stars")
    shown = tenths_in(time)
    expect stars == if shown <= par { "★★★" } else if 2 * shown <= 3 * par { "★★☆" } else { "★☆☆" }
    expect (shown * ticks_per_second / 10 - ticks).abs() < ticks_per_second / 10
  }
}
