// Turns fine motion into whole pixels, and keeps the fraction that's left for next time.

// Micrometers times pixels per meter gives millionths of a pixel, with nothing to round.
pub const subpixels_per_pixel = 1_000_000

pub type Subpixels = Int where -(1 << 62) <= it <= 1 << 62
type Fraction = Int where -subpixels_per_pixel < it < subpixels_per_pixel

pub type Carry { pub readonly x: Fraction = 0, pub readonly y: Fraction = 0 }

pub fn Carry.new() -> Carry { Carry {} }

// Returns the whole pixels that are now due on each axis. Rounding toward zero keeps a trembling
// finger from flipping between two pixels.
pub fn Carry.add(edit self, x: Subpixels, y: Subpixels) -> (Int, Int) {
  // What's returned and what's kept add up to exactly what came in.
  claim result.0 * subpixels_per_pixel + @x == old @x + x
  claim result.1 * subpixels_per_pixel + @y == old @y + y

  total_x = @x + x
  total_y = @y + y
  @x = total_x % subpixels_per_pixel
  @y = total_y % subpixels_per_pixel
  (total_x / subpixels_per_pixel, total_y / subpixels_per_pixel)
}

test "fractions add up in either direction, and cancel out" {
  var carry = Carry()
  expect carry.add(600_000, -600_000) == (0, 0)
  expect carry.add(600_000, -600_000) == (1, -1)
  expect carry.add(-600_000, 600_000) == (0, 0)
  expect carry.x == -400_000 and carry.y == 400_000
}
