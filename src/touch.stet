// One contact, from when it lands until it lifts.

import ./geometry { Point, Step }

// A finger rolls by up to this many micrometers when it's only meant to press or tap.
const wobble = 1_500

// How long a finger goes on rolling after it has let the physical button up.
const release_time = 200ms

// A pinned touch doesn't count as moving until it leaves its place, or the pin runs out.
data Pin { place: Point, until: Duration? }

pub type Touch {
  pub readonly position: Point,

  // Where it landed, for as long as it has stayed there.
  landing: Point?,
  pin: Pin? = none,
}

pub fn Touch.new(position: Point) -> Touch { Touch { position, landing: position } }

// Returns a touch that's met partway through a movement, and so can't be a tap.
pub fn Touch.in_motion(position: Point) -> Touch { Touch { position, landing: none } }

pub fn Touch.has_stayed(self) -> Bool { @landing is not none }

// Returns the part of the move that was meant. What a pin holds back is dropped, since making up
// for it later would be a jump.
pub fn Touch.move_to(edit self, now: Duration, position: Point) -> Step {
  step = @position.step_to(position)
  @position = position
  if @landing is some(landing) and not is_near(landing, position) { @landing = none }
  if @pin is some(pin) and pin.holds(now, position) { return Step {} }
  @pin = none
  step
}

// A press pins for as long as it lasts, since the finger also rolls just before it lets go.
pub fn Touch.pin_for_click(edit self, now: Duration, is_pressed: Bool) {
  @pin = Pin { place: @position, until: if is_pressed { none } else { now + release_time } }
}

fn Pin.holds(self, now: Duration, position: Point) -> Bool {
  if @until is some(until) and now >= until { return false }
  is_near(@place, position)
}

fn is_near(place: Point, position: Point) -> Bool { place.step_to(position).length() <= wobble }
