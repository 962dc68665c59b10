// Measures how far two scrolling fingers went just before they lifted.
//
// Distances here add both fingers' micrometers together. That's twice their average, with nothing
// to round.

import ./geometry { Step }

// A flick is the travel in this long.
pub const flick_time = 80ms

const shortest_flick = 2 * 4_000
const longest_flick = 2 * 80_000

pub type FlickLength = Int where -longest_flick <= it <= longest_flick
pub data Flick { x: FlickLength, y: FlickLength }

data Stride { at: Duration, first: Step, second: Step }

// The latest frames that scrolling followed, oldest first.
pub type Stroke { strides: Deque<Stride> = Deque() }

pub fn Stroke.new() -> Stroke { Stroke {} }

pub fn Stroke.is_empty(self) -> Bool { @strides.is_empty() }

pub fn Stroke.clear(edit self) { @strides.clear() }

pub fn Stroke.add(edit self, now: Duration, first: Step, second: Step) {
  while @strides.first() is some(oldest) and not oldest.is_recent(now) { @strides.pop_front() }
  @strides.push_back(Stride { at: now, first, second })
}

// Returns the flick of fingers that lift at this time, or none if they were too slow.
pub fn Stroke.flick_at(self, now: Duration) -> Flick? {
  var x: i128 = 0, y: i128 = 0
  for stride in @strides {
    if stride.is_recent(now) {
      x += stride.first.x + stride.second.x
      y += stride.first.y + stride.second.y
    }
  }

  if max(x.abs(), y.abs()) <= shortest_flick { return none }
  Flick { x: flick_length(x, y), y: flick_length(y, x) }
}

fn Stride.is_recent(self, now: Duration) -> Bool { now - @at <= flick_time }

// A flick that's only slightly slanted goes straight.
fn flick_length(along: i128, across: i128) -> FlickLength {
  if 2 * along.abs() < across.abs() { 0 } else { Int(along.clamp(-longest_flick, longest_flick)) }
}
