// An acrobat who is about to land, after a flight of this height.
pub fn about_to_land(peak: Int) -> Acrobat {
  Acrobat { pose: :in_air(Flight {}), height: 0, motion: peak, bounce: peak, borrowed: peak }
}
