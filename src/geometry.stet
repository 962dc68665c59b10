// Places and distances on the pad, all in micrometers. x grows to the right, and y toward the user.

// The limit is a kilometer each way, which lets the square of any distance fit in an Int.
pub type Coordinate = Int where -1_000_000_000 <= it <= 1_000_000_000
pub type Offset = Int where -2_000_000_000 <= it <= 2_000_000_000

pub data Point { x: Coordinate, y: Coordinate }
pub data Step { x: Offset = 0, y: Offset = 0 }

pub fn Point.step_to(self, other: Point) -> Step { Step { x: other.x - @x, y: other.y - @y } }

pub fn Step.length(self) -> Int {
  claim result >= 0 and result * result <= @x * @x + @y * @y < (result + 1) * (result + 1)

  (@x * @x + @y * @y).isqrt()
}

pub fn Point.distance_to(self, other: Point) -> Int { @step_to(other).length() }
