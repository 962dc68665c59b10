// Follows each contact from one frame to the next, and says what the fingers did.

import ./geometry { Coordinate, Point, Step }

// One thing that's touching the pad, in micrometers. Its id stays the same until it lifts.
pub data Contact { id: Int, x: Coordinate, y: Coordinate }

// A frame gave two contacts the same id, so there's no telling which of them moved.
pub data DuplicateContact { id: Int }

DuplicateContact is Shown {
  fn text(self) -> Text { "two contacts in one frame have the id {@id}" }
}

pub fn positions_by_id(contacts: [Contact]) -> Map<Int, Point> fails DuplicateContact {
  var positions = Map<Int, Point>()
  for contact in contacts {
    if positions.has(contact.id) { fail DuplicateContact { id: contact.id } }
    positions[contact.id] = Point { x: contact.x, y: contact.y }
  }

  positions
}

// What the fingers did in one frame. There's a step for each finger, unless one landed or lifted.
// Then there are none, because a pad often misplaces the other fingers at that moment.
pub data Fingers { count: Size, steps: List<Step> }

type Touch { position: Point }

pub type Hand { touches: Map<Int, Touch> }

pub fn Hand.new() -> Hand { Hand { touches: Map() } }

pub fn Hand.follow(edit self, positions: Map<Int, Point>) -> Fingers {
  var touches = Map<Int, Touch>(), steps = List<Step>()
  for id, position in positions {
    if @touches.get(id) is some(before) { steps.push(before.position.step_to(position)) }
    touches[id] = Touch { position }
  }

  if steps.size != touches.size or steps.size != @touches.size { steps.clear() }
  @touches = touches
  Fingers { count: @touches.size, steps }
}
