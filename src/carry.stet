// Turns fine motion into whole pixels, and keeps the fraction that's left for next time.

import ./events { Pixels }

// Micrometers times pixels per meter gives millionths of a pixel. A subpixel is half of that, so
// that the average of two fingers has nothing to round either.
pub const subpixels_per_pixel = 2_000_000

pub type Subpixels = Int where -(1 << 62) <= it <= 1 << 62
type Fraction = Int where -subpixels_per_pixel < it < subpixels_per_pixel

pub type Carry { pub readonly x: Fraction = 0, pub readonly y: Fraction = 0 }

// A distance on the screen, in subpixels.
pub spec data Travel { x: Int = 0, y: Int = 0 }

// What these whole pixels and the change in the fraction add up to.
pub spec fn Carry.travel_since(self, before: Carry, x: Int, y: Int) -> Travel {
  Travel { x: x * subpixels_per_pixel + @x - before.x, y: y * subpixels_per_pixel + @y - before.y }
}

// The whole pixels in this travel and the fraction together.
pub spec fn Carry.pixels_in(self, travel: Travel) -> Pixels {
  Pixels { x: (@x + travel.x) / subpixels_per_pixel, y: (@y + travel.y) / subpixels_per_pixel }
}

pub fn Carry.new() -> Carry { Carry {} }

// Returns the whole pixels that are now due on each axis. Rounding toward zero keeps a trembling
// finger from flipping between two pixels.
pub fn Carry.add(edit self, x: Subpixels, y: Subpixels) -> (Int, Int) {
  // What's returned and what's kept add up to exactly what came in.
  claim result.0 * subpixels_per_pixel + @x == old @x + x
  claim result.1 * subpixels_per_pixel + @y == old @y + y

  total_x = @x + x
  total_y = @y + y
  @x = total_x % subpixels_per_pixel
  @y = total_y % subpixels_per_pixel
  (total_x / subpixels_per_pixel, total_y / subpixels_per_pixel)
}

test "fractions add up in either direction, and cancel out" {
  var carry = Carry()
  expect carry.add(1_200_000, -1_200_000) == (0, 0)
  expect carry.add(1_200_000, -1_200_000) == (1, -1)
  expect carry.add(-1_200_000, 1_200_000) == (0, 0)
  expect carry.x == -800_000 and carry.y == 800_000
}
