// The trampoline's bed: a spring under each acrobat, and the cloth that joins the two.
//
// Energy is measured as the height that it would lift one acrobat, so it shares a unit with heights
// and depths. A force is measured by the speed that it adds in one tick.
import ./units { gravity }

// Gives a lone acrobat about 0.8 seconds on the bed, however high the fall was.
const softness = 1_500_000

// The bed is taut, and lifts a little from the first touch, so nobody comes to a stop in it.
const tautness = 4

// The energy in the bed when the acrobats have pressed it to these depths.
pub fn stored_energy(depth: Int, partner_depth: Int) -> Int {
  springs = 2 * (depth * depth + partner_depth * partner_depth)
  cloth = (depth - partner_depth) * (depth - partner_depth)
  (springs + cloth) / softness + (depth + partner_depth) * tautness / gravity
}

// The upward force on an acrobat, net of their weight. It's the slope of `stored_energy`. A partner
// who is deep in the bed takes support away, which is all that there is to a stolen bounce.
pub fn lift(depth: Int, partner_depth: Int) -> Int {
  (6 * depth - 2 * partner_depth) * gravity / softness + tautness
}

expect stored_energy(0, 0) == 0

test "the lift is the slope of the stored energy" {
  depth = each(1, 5, 20) * 100_000
  partner_depth = each(0, 3, 20) * 100_000
  rise = stored_energy(depth + 500, partner_depth) - stored_energy(depth - 500, partner_depth)
  expect (rise * gravity / 1000 - lift(depth, partner_depth)).abs() <= 1
}
