// An acrobat who is about to land, after a flight of this height.
pub fn about_to_land(peak: Int) -> Acrobat {
  Acrobat { pose: :in_air(Flight {}), height: 0, motion: peak, bounce: peak, borrowed: peak }
}

// An acrobat at the peak of a flight of this height. At a sill, they've dropped out of that window.
pub fn about_to_fall(peak: Int) -> Acrobat {
  dropped_from = if peak % one_floor == 0 { Floor.of(peak / one_floor) } else { none }
  Acrobat { pose: :in_air(Flight { dropped_from }), height: peak, bounce: peak, borrowed: peak }
}

pub fn in_window(floor: Floor) -> Acrobat {
  sill = floor * one_floor
  Acrobat { pose: :resting(floor), height: sill, bounce: sill, borrowed: sill }
}

// An acrobat who will catch this window in the next tick.
pub fn about_to_rest(floor: Floor) -> Acrobat {
  Acrobat { ..about_to_fall(floor * one_floor + 1), pose: :in_air(Flight { is_reaching: true }) }
}

// An acrobat on the way down from a flight off the bed. Both heights are in hundredths of a floor.
pub fn falling_at(height: Int, peak: Int) -> Acrobat {
  hundredth = one_floor / 100
  Acrobat {
    ..about_to_land(peak * hundredth),
    height: height * hundredth,
    motion: (peak - height) * hundredth,
  }
}

pub fn rising_at(height: Int, peak: Int) -> Acrobat {
  Acrobat { ..falling_at(height, peak), is_rising: true }
}

// What a press of the rest key leads to, with no more keys.
type Result = caught(Floor) | reached(Floor) | landed

fn press_rest(take acrobat: Acrobat) -> Result {
  acrobat.toggle_rest()
  if acrobat.pose is :resting(floor) { return :caught(floor) }
  while acrobat.pose is :in_air(_) { acrobat.fly() }
  if acrobat.pose is :resting(floor) { :reached(floor) } else { :landed }
}

fn Acrobat.fall_to(edit self, hundredths: Int) {
  while @is_rising or @height > hundredths * one_floor / 100 { @fly() }
}

test "a press up to a quarter of a floor late catches the window, and any other reaches" {
  expect [210, 200, 185, 175, 174].map(height => press_rest(falling_at(height, peak: 310)))
    == [:reached(2), :caught(2), :caught(2), :caught(2), :reached(1)]
  expect press_rest(rising_at(185, peak: 310)) == :reached(3)
  expect press_rest(falling_at(80, peak: 220)) == :caught(1)
  expect press_rest(falling_at(70, peak: 220)) == :landed
}

test "every floor can be caught late, even in a wall step, and there's none above the seventh" {
  var acrobat = about_to_fall(83 * one_floor / 10)
  floor = each(1..=8)
  acrobat.fall_to(floor * 100 - 10)
  for _ in 0..each(0..=3) { expect acrobat.step_on_wall() }
  for _ in 0..each(0, 1) { acrobat.fly() }
  expect press_rest(acrobat) == if floor == 8 { :reached(7) } else { :caught(floor) }
}

test "a press in the middle of a wall step catches the top window" {
  var acrobat = falling_at(690, peak: 730)
  expect acrobat.step_on_wall()
  acrobat.fall_to(680)
  expect acrobat.pose is :in_air(flight) and flight.wall_ticks > 0
  expect press_rest(acrobat) == :caught(7)
}

test "a window can't be caught late on the fall out of it, but can after a landing" {
  var acrobat = in_window(4)
  acrobat.toggle_rest()
  expect press_rest(acrobat) == :reached(3)
  for _ in 0..ticks_per_second / 5 { acrobat.fly() }
  expect acrobat.height == 3_920_000 and press_rest(acrobat) == :reached(3)

  // A wall step and a reach that's called off leave it the same fall.
  expect acrobat.step_on_wall()
  for _ in 0..2 { acrobat.toggle_rest() }
  expect press_rest(acrobat) == :reached(3)
  acrobat.fall_to(290)
  expect press_rest(acrobat) == :caught(3)

  while acrobat.push_strength() != 95 or not acrobat.is_rising {
    if acrobat.pose is :in_air(_) { acrobat.fly() } else { _ = acrobat.ride_bed(0) }
  }

  _ = acrobat.push()
  while acrobat.pose is :on_bed(_) { _ = acrobat.ride_bed(0) }
  acrobat.fall_to(390)
  expect acrobat.bounce * 10 / one_floor == 42 and press_rest(acrobat) == :caught(4)
}

test "a window above the flight's peak can't be caught, since that would be free height" {
  expect press_rest(falling_at(185, peak: 199)) == :reached(1)
  expect press_rest(falling_at(185, peak: 200)) == :caught(2)
  expect press_rest(falling_at(480, peak: 485)) == :reached(4)
}

test "just below a sill, a second press still calls a reach off" {
  acrobat = falling_at(185, peak: 310)
  var reaching = Acrobat { ..acrobat, pose: :in_air(Flight { is_reaching: true }) }
  reaching.toggle_rest()
  expect reaching == acrobat
}
