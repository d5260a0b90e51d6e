// An acrobat who is about to land, after a flight of this height.
pub fn about_to_land(peak: Int) -> Acrobat {
  Acrobat { pose: :in_air(Flight {}), height: 0, motion: peak, bounce: peak, borrowed: peak }
}

// An acrobat at the peak of a flight of this height.
pub fn about_to_fall(peak: Int) -> Acrobat {
  Acrobat { pose: :in_air(Flight {}), height: peak, bounce: peak, borrowed: peak }
}

pub fn in_window(floor: Floor) -> Acrobat {
  sill = floor * one_floor
  Acrobat { pose: :resting(floor), height: sill, bounce: sill, borrowed: sill }
}

// An acrobat who will catch this window in the next tick.
pub fn about_to_rest(floor: Floor) -> Acrobat {
  Acrobat { ..about_to_fall(floor * one_floor + 1), pose: :in_air(Flight { is_reaching: true }) }
}
