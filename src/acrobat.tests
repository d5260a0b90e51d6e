// An acrobat who is about to land, after a flight of this height.
pub fn about_to_land(peak: Int) -> Acrobat {
  Acrobat { pose: :in_air(Flight {}), height: 0, motion: peak, bounce: peak, borrowed: peak }
}

// An acrobat at the peak of a flight of this height.
pub fn about_to_fall(peak: Int) -> Acrobat {
  Acrobat { pose: :in_air(Flight {}), height: peak, bounce: peak, borrowed: peak }
}

pub fn in_window(floor: Floor) -> Acrobat {
  sill = floor * one_floor
  Acrobat { pose: :resting(floor), height: sill, bounce: sill, borrowed: sill }
}
