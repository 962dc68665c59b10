// Measures how far two scrolling fingers went just before they lifted.
//
// Distances here add both fingers' micrometers together. That's twice their average, with nothing
// to round.

import ./geometry { Step }

// A flick is the travel in this long.
pub const flick_time = 80ms

const shortest_flick = 2 * 4_000
const longest_flick = 2 * 80_000

pub type FlickLength = Int where -longest_flick <= it <= longest_flick
pub data Flick { x: FlickLength, y: FlickLength }

data Stride { at: Duration, first: Step, second: Step }

// The latest frames in which scrolling followed some motion, oldest first.
pub type Stroke { strides: Deque<Stride> = Deque() }

pub fn Stroke.new() -> Stroke { Stroke {} }

pub fn Stroke.is_empty(self) -> Bool { @strides.is_empty() }

pub fn Stroke.clear(edit self) { @strides.clear() }

pub fn Stroke.add(edit self, now: Duration, first: Step, second: Step) {
  if first == Step {} and second == Step {} { return }
  while @strides.first() is some(oldest) and not oldest.is_recent(now) { @strides.pop_front() }
  @strides.push_back(Stride { at: now, first, second })
}

// Returns the flick of fingers that lift at this time, or none if they were too slow.
pub fn Stroke.flick_at(self, now: Duration) -> Flick? {
  var x: i128 = 0, y: i128 = 0
  for stride in @strides {
    if stride.is_recent(now) {
      x += stride.first.x + stride.second.x
      y += stride.first.y + stride.second.y
    }
  }

  flick_of(x, y)
}

fn Stride.is_recent(self, now: Duration) -> Bool { now - @at <= flick_time }

// The sum of as many steps as a Stroke can hold.
type Total = i128 where -(1 << 100) <= it <= 1 << 100

fn flick_of(x: Total, y: Total) -> Flick? {
  claim (result is not none) == (max(x, -x) > 2 * 4_000 or max(y, -y) > 2 * 4_000)
  claim if result is some(flick) {
    is_counted_as(flick.x, x, y) and is_counted_as(flick.y, y, x)
  }

  if max(x.abs(), y.abs()) <= shortest_flick { return none }
  Flick { x: flick_length(x, y), y: flick_length(y, x) }
}

spec fn is_counted_as(length: Int, along: Int, across: Int) -> Bool {
  if 2 * max(along, -along) < max(across, -across) { return length == 0 }
  length == max(-2 * 80_000, min(along, 2 * 80_000))
}

// A flick that's only slightly slanted goes straight.
fn flick_length(along: Total, across: Total) -> FlickLength {
  if 2 * along.abs() < across.abs() { 0 } else { Int(along.clamp(-longest_flick, longest_flick)) }
}
