// One contact, from when it lands until it lifts.

import ./geometry { Coordinate, Point, Step }

// A finger rolls by up to this many micrometers when it's only meant to press or tap.
const wobble = 1_500

// A resting thumb or palm drifts by up to this many.
const drift = 4_000

// How long a finger goes on rolling after it has let the physical button up.
const release_time = 200ms

// Contacts that land this close in time were put down together.
pub const together_time = 80ms

type Role =
  | finger
  | thumb(Point)         // It landed on the button, and rests at this place.
  | stand_in             // It landed on the button, but is doing a finger's job.
  | palm(Point, Origin)  // It was down during typing, and rests at this place.

// What a palm goes back to being once it slides: a finger, or a thumb.
type Origin = pad | button

// A pinned touch doesn't count as moving until it leaves its place, or the pin runs out.
pub data Pin { place: Point, until: Duration? }

// Where a touch landed, and the farthest that it has ever been from there.
pub data Trail { landing: Point, reach: Int = 0 }

// What a finger did in one frame. A move is timed from when it had last landed or moved, since the
// frames in between may only have been sent for other contacts.
pub type Change =
  | landed  // It wasn't a finger in the frame before, though it may have been a thumb or a palm.
  | stayed_put
  | wobbled  // It moved, but a pin is holding it still.
  | moved(Step, Duration)

// The part of the change that may move the pointer or the page.
pub fn Change.step(self) -> Step {
  if self is :moved(step, _) { step } else { Step {} }
}

pub type Touch {
  pub readonly position: Point,
  role: Role,
  landed_at: Duration,
  pub readonly moved_at: Duration,  // When it last landed or moved.
  pub readonly trail: Trail,
  is_from_leap: Bool = false,
  pub readonly pin: Pin? = none,

  // What it did in the latest frame, which only matters if it's now acting as a finger.
  pub readonly change: Change = :landed,
}

pub fn Touch.new(now: Duration, position: Point, button_top: Coordinate?) -> Touch {
  role = first_role(position, button_top)
  Touch { position, role, landed_at: now, moved_at: now, trail: Trail { landing: position } }
}

fn first_role(position: Point, button_top: Coordinate?) -> Role {
  if button_top is some(top) and position.y >= top { :thumb(position) } else { :finger }
}

// Returns a touch that's met partway through a movement, and so can't be a tap.
pub fn Touch.in_motion(now: Duration, position: Point, button_top: Coordinate?) -> Touch {
  Touch { ..Touch(now, position, button_top), is_from_leap: true }
}

pub fn Touch.acts_as_finger(self) -> Bool { @role is :finger | :stand_in }

pub fn Touch.is_from_button(self) -> Bool { @role is :thumb(_) | :stand_in | :palm(_, :button) }

// Where it rests, if it's a thumb or a palm.
pub spec fn Touch.rest(self) -> Point? {
  match @role {
    :thumb(place) | :palm(place, _) => place
    :finger | :stand_in => none
  }
}

pub spec fn Touch.is_in_place(self) -> Bool {
  @rest() is some(place) and place.distance_to(@position) <= 4_000
}

pub spec fn Touch.is_palm(self) -> Bool { @role is :palm(_, _) }

pub fn Touch.has_stayed(self) -> Bool { @trail.reach <= wobble and not @is_from_leap }

// Whether it's a finger that has gone farther than anything at rest does.
pub fn Touch.is_slid_finger(self) -> Bool { @acts_as_finger() and @trail.reach > drift }

// What a pin holds back is dropped, since making up for it later would be a jump.
pub fn Touch.move_to(edit self, now: Duration, position: Point) {
  @trail.reach = max(@trail.reach, @trail.landing.distance_to(position))
  if @pin is some(pin) and not pin.holds(now, position) { @pin = none }
  @change = @change_to(now, position)
  if position != @position { @moved_at = now }
  @position = position
}

fn Touch.change_to(self, now: Duration, position: Point) -> Change {
  if not @acts_as_finger() { return :landed }
  if position == @position { return :stayed_put }
  if @pin is none { :moved(@position.step_to(position), now - @moved_at) } else { :wobbled }
}

// A press pins for as long as it lasts, since the finger also rolls just before it lets go.
pub fn Touch.pin_for_click(edit self, now: Duration, is_pressed: Bool) {
  @pin = Pin { place: @position, until: if is_pressed { none } else { now + release_time } }
  if @role is :thumb(_) { @role = :thumb(@position) }
}

pub fn Touch.take_for_palm(edit self) {
  @role = :palm(@position, if @is_from_button() { :button } else { :pad })
}

// What was taken for a palm may have been a finger that came early, which shows by sliding.
pub fn Touch.wake_if_sliding(edit self) {
  if @role is :palm(place, origin) and place.distance_to(@position) > drift {
    @role = if origin is :button { :thumb(@position) } else { :finger }
  }
}

fn Pin.holds(self, now: Duration, position: Point) -> Bool {
  if @until is some(until) and now >= until { return false }
  @place.distance_to(position) <= wobble
}

// Whether these are the same touches, apart from their roles.
spec fn differ_only_in_role(before: Map<Int, Touch>, after: Map<Int, Touch>) -> Bool {
  every id: Int {
    if before.get(id) is some(was) {
      after.get(id) is some(touch) and touch == Touch { ..was, role: touch.role }
    } else {
      not after.has(id)
    }
  }
}

pub spec fn has_no_partner(touches: Map<Int, Touch>, id: Int) -> Bool {
  every other_id, other in touches { other_id == id or not other.is_from_button() }
}

pub spec fn is_alone(touches: Map<Int, Touch>, id: Int) -> Bool {
  every other_id, _ in touches { other_id == id }
}

// Decides which of the contacts that landed on the button are thumbs. People also point, scroll
// and click from there, so one stands in for a finger if there's no other, and it slides or came
// with a partner. But a partner that stays put while a finger slides was a thumb after all.
pub fn find_thumbs(edit touches: Map<Int, Touch>, now: Duration, button_top: Coordinate) {
  claim differ_only_in_role(old touches, touches)
  claim every id, was in old touches { was.role is :thumb(_) | :stand_in or touches.get(id) == was }
  claim every id, was in old touches {
    if was.is_from_button() and was.position.y >= button_top - 4_000 {
      touches.get(id) is some(touch) and touch.is_from_button()
    }
  }

  // A thumb that has the button to itself stays a thumb while it stays in its place.
  claim every id, was in old touches {
    if was.position.y >= button_top and was.is_in_place() and has_no_partner(old touches, id) {
      touches.get(id) is some(touch)
        and (touch.rest() == was.rest() or touch.rest() == was.position)
    }
  }

  // A contact that's alone doesn't turn back into a thumb.
  claim every id, was in old touches {
    if was.acts_as_finger() and is_alone(old touches, id) {
      touches.get(id) is some(touch) and touch.acts_as_finger()
    }
  }

  // One that has stayed put on the button doesn't count beside a finger that has slid.
  claim every _, touch in touches {
    if touch.acts_as_finger() and touch.is_from_button() and touch.trail.reach <= 1_500 {
      every _, other in touches { not other.is_slid_finger() }
    }
  }

  has_finger = touches.any((_, touch) => touch.role is :finger or touch.has_left_button(button_top))
  has_new_finger = touches.any((_, touch) => touch.role is :finger and touch.landed_at == now)

  // Beside a finger that has slid, only a landing makes partners. Otherwise a thumb that the finger
  // has just left behind would stand in again.
  has_partners = touches.count((_, touch) => touch.is_new_on_button(now)) > 1
    and (not has_slid_finger(touches) or touches.any((_, touch) => touch.landed_at == now))

  for _, edit touch in touches {
    position = touch.position
    touch.role = match touch.role {
      _ if touch.has_left_button(button_top) => :finger
      :thumb(_) if has_finger => :thumb(position)
      :thumb(_) if has_partners and touch.is_new_on_button(now) => :stand_in
      :thumb(place) if place.distance_to(position) > drift => :stand_in
      :stand_in if has_new_finger => :thumb(position)
      else => touch.role
    }
  }

  // This comes last, since the finger that has slid may only just have become one.
  if has_slid_finger(touches) {
    for _, edit touch in touches {
      if touch.role is :stand_in and touch.trail.reach <= wobble {
        touch.role = :thumb(touch.position)
      }
    }
  }
}

pub fn has_slid_finger(touches: Map<Int, Touch>) -> Bool {
  touches.any((_, touch) => touch.is_slid_finger())
}

fn Touch.has_left_button(self, button_top: Coordinate) -> Bool {
  @role is :thumb(_) | :stand_in and @position.y < button_top - drift
}

fn Touch.is_new_on_button(self, now: Duration) -> Bool {
  @role is :thumb(_) | :stand_in and now - @landed_at <= together_time
}
