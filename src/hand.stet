// Follows each contact from one frame to the next, and says what the fingers did.

import ./geometry { Coordinate, Point, Step }
import ./touch { Touch }

// One thing that's touching the pad, in micrometers. Its id stays the same until it lifts.
pub data Contact { id: Int, x: Coordinate, y: Coordinate }

// A frame gave two contacts the same id, so there's no telling which of them moved.
pub data DuplicateContact { id: Int }

DuplicateContact is Shown {
  fn text(self) -> Text { "two contacts in one frame have the id {@id}" }
}

pub fn positions_by_id(contacts: [Contact]) -> Map<Int, Point> fails DuplicateContact {
  var positions = Map<Int, Point>()
  for contact in contacts {
    if positions.has(contact.id) { fail DuplicateContact { id: contact.id } }
    positions[contact.id] = Point { x: contact.x, y: contact.y }
  }

  positions
}

// What the fingers did in one frame.
pub data Fingers {
  count: Size,

  // None of them was down in the frame before.
  are_new: Bool,

  // They're all still where they landed, and the physical button is at rest.
  are_calm: Bool,

  // There's a step for each finger, unless one landed or lifted, or the physical button changed.
  // Then there are none, because that shifts the other fingers too.
  steps: List<Step>,
}

// No finger goes this far in one frame at over 2 m/s. When a contact seems to, one finger has
// lifted as another landed, and the pad has given both the same id.
const longest_step = 20_000

fn is_leap(step: Step, elapsed: Duration) -> Bool {
  step.length() > longest_step and step.length() > 2 * elapsed.micros()
}

pub type Hand { touches: Map<Int, Touch> = Map(), seen_at: Duration = 0s, is_pressed: Bool = false }

pub fn Hand.new() -> Hand { Hand {} }

pub fn Hand.follow(
  edit self,
  now: Duration,
  positions: Map<Int, Point>,
  is_pressed: Bool,
) -> Fingers {
  var touches = Map<Int, Touch>(), steps = List<Step>()
  for id, position in positions {
    var touch = @touches.get(id) else Touch(position)
    if is_leap(touch.position.step_to(position), now - @seen_at) {
      touch = Touch.in_motion(position)
    } else if @touches.has(id) {
      steps.push(touch.move_to(now, position))
    }

    touches[id] = touch
  }

  has_clicked = is_pressed != @is_pressed
  if has_clicked {
    for _, edit touch in touches { touch.pin_for_click(now, is_pressed) }
  }

  are_new = steps.is_empty()
  are_calm = not is_pressed and not has_clicked and touches.all((_, touch) => touch.has_stayed())
  if has_clicked or steps.size != touches.size or steps.size != @touches.size { steps.clear() }
  self = Hand { touches, seen_at: now, is_pressed }
  Fingers { count: @touches.size, are_new, are_calm, steps }
}
