// Follows each contact from one frame to the next, and says what the fingers did.

part proofs/counting

import ./geometry { Coordinate, Point, Step }
import ./settings { Settings }
import ./touch { Change, Pin, Touch, Trail, find_thumbs, has_no_partner, has_slid_finger, is_alone }

// One thing that's touching the pad, in micrometers. Its id stays the same until it lifts.
pub data Contact { id: Int, x: Coordinate, y: Coordinate }

// A frame gave two contacts the same id, so there's no telling which of them moved.
pub data DuplicateContact { id: Int }

DuplicateContact is Shown {
  fn text(self) -> Text { "two contacts in one frame have the id {@id}" }
}

pub spec fn have_distinct_ids(contacts: [Contact]) -> Bool {
  every i in 0..contacts.size {
    every j in 0..i { contacts[i].id != contacts[j].id }
  }
}

pub spec fn are_positions_of(positions: Map<Int, Point>, contacts: [Contact]) -> Bool {
  (every contact in contacts {
    positions.get(contact.id) == Point { x: contact.x, y: contact.y }
  })
    and every id, _ in positions {
      any contact in contacts { contact.id == id }
    }
}

pub fn positions_by_id(contacts: [Contact]) -> Map<Int, Point> fails DuplicateContact {
  claim succeeds == have_distinct_ids(contacts)
  claim if succeeds {
    result.size == contacts.size and are_positions_of(result, contacts)
  }

  var positions = Map<Int, Point>()
  for at, contact in contacts {
    invariant every id: Int {
      positions.has(id) == any i in 0..at { contacts[i].id == id }
    }

    if positions.has(contact.id) { fail DuplicateContact { id: contact.id } }
    positions[contact.id] = Point { x: contact.x, y: contact.y }
  }

  positions
}

pub data Finger { id: Int, change: Change }

// What the fingers did in one frame. Thumbs and palms are left out.
pub data Fingers {
  down: List<Finger>,

  // None of them was down in the frame before.
  are_new: Bool,

  // One of them, at least, wasn't.
  has_landing: Bool,

  // None landed or lifted, and the physical button didn't change. Any of those shifts the other
  // fingers too, so their steps don't show what the hand meant.
  are_steady: Bool,

  // They're all still where they landed, and the physical button is at rest.
  are_calm: Bool,
}

pub fn Fingers.count(self) -> Size { @down.size }

// It's none if this isn't one of the fingers.
pub fn Fingers.change_of(self, id: Int) -> Change? {
  @down.first_where(finger => finger.id == id)?.change
}

// No finger goes this far in one frame at over 2 m/s. When a contact seems to, one finger has
// lifted as another landed, and the pad has given both the same id.
const longest_step = 20_000

// A step is timed from when its contact last landed or moved, unless it has rested for longer than
// this. Its id may have been reused since then, so the step is timed from the frame before.
const longest_rest = 100ms

// A pad may report a press this long before the finger that made it.
const report_lag = 80ms

pub type Hand {
  touches: Map<Int, Touch> = Map(),
  pub readonly seen_at: Duration = 0s,
  pub readonly is_pressed: Bool = false,
  pub readonly pressed_at: Duration = 0s,  // When the latest press began.
  pub readonly typing_until: Duration? = none,
}

pub fn Hand.new() -> Hand { Hand {} }

// Where the contact with this id was in the latest frame.
pub spec fn Hand.position_of(self, id: Int) -> Point? { @touches.get(id)?.position }

pub spec fn Hand.has_only(self, id: Int) -> Bool {
  every other: Int { (@position_of(other) is not none) == (other == id) }
}

// Whether the contact with this id counted in the latest frame, which a thumb or a palm doesn't.
pub spec fn Hand.is_finger(self, id: Int) -> Bool { is_finger_in(@touches, id) }

// Where the contact with this id rests, if it's a thumb or a palm.
pub spec fn Hand.rest_of(self, id: Int) -> Point? {
  if @touches.get(id) is some(touch) { touch.rest() } else { none }
}

pub spec fn Hand.is_palm(self, id: Int) -> Bool {
  @touches.get(id) is some(touch) and touch.is_palm()
}

pub spec fn Hand.is_all_palms(self) -> Bool {
  every id: Int {
    @rest_of(id) == @position_of(id) and (@is_palm(id) or @position_of(id) is none)
  }
}

pub spec fn Hand.is_from_button(self, id: Int) -> Bool {
  @touches.get(id) is some(touch) and touch.is_from_button()
}

pub spec fn Hand.finger_ids(self) -> [Int] { finger_ids_in(@touches) }

// The step that this contact made in the latest frame, if it was a finger before that and still is.
pub spec fn Hand.step_of(self, id: Int) -> Step? { step_in(@touches, id) }

// What's holding this contact still, in case it's only wobbling in a click.
pub spec fn Hand.pin_of(self, id: Int) -> Pin? {
  if @touches.get(id) is some(touch) { touch.pin } else { none }
}

pub spec fn Hand.trail_of(self, id: Int) -> Trail? { @touches.get(id)?.trail }

// When this contact last landed or moved.
pub spec fn Hand.moved_at_of(self, id: Int) -> Duration? { @touches.get(id)?.moved_at }

pub spec fn Hand.change_of(self, id: Int) -> Change? { @touches.get(id)?.change }

// Whether this contact is a finger, and has ever been over 4 mm from where it landed.
pub spec fn Hand.is_slid_finger(self, id: Int) -> Bool {
  @is_finger(id) and @trail_of(id) is some(trail) and trail.reach > 4_000
}

// Whether this contact has never left where it landed on the button, though a finger has slid.
pub spec fn Hand.is_left_behind(self, id: Int) -> Bool {
  @is_from_button(id)
    and @trail_of(id) is some(trail)
    and trail.reach <= 1_500
    and any other: Int { @is_slid_finger(other) }
}

// How far this contact has gone between two frames, if it's in both.
pub spec fn Hand.travel_since(self, before: Hand, id: Int) -> Step {
  from = before.position_of(id) else return Step {}
  to = @position_of(id) else return Step {}
  Step { x: to.x - from.x, y: to.y - from.y }
}

pub spec fn Hand.has_leaped(self, before: Hand, id: Int) -> Bool {
  moved_at = before.moved_at_of(id) else return false
  since = if @seen_at - moved_at <= 100ms { moved_at } else { before.seen_at }
  micrometers = @travel_since(before, id).length()
  micrometers > 20_000 and micrometers > 2 * (@seen_at - since).micros()
}

// Whether no finger has landed or lifted, and the physical button is as it was.
pub spec fn Hand.is_steady_since(self, before: Hand) -> Bool {
  @is_pressed == before.is_pressed and have_same_fingers(before.touches, @touches)
}

pub fn Hand.has_slid_finger(self) -> Bool {
  claim result == any id: Int { @is_slid_finger(id) }

  has_slid_finger(@touches)
}

// Takes whatever is on the pad for a palm, along with whatever lands before this time.
pub fn Hand.ignore_until(edit self, until: Duration) {
  claim every id: Int { @position_of(id) == (old self).position_of(id) }
  claim every id: Int { @is_from_button(id) == (old self).is_from_button(id) }
  claim every id: Int { @trail_of(id) == (old self).trail_of(id) }
  claim @typing_until == until and @is_all_palms()

  @typing_until = until
  for _, edit touch in @touches { touch.take_for_palm() }
}

pub fn Hand.follow(
  edit self,
  now: Duration,
  positions: Map<Int, Point>,
  is_pressed: Bool,
  settings: Settings,
) -> Fingers {
  next = @after_frame(now, positions, is_pressed, settings)
  fingers = next.fingers_since(self)
  self = next
  fingers
}

pub fn Hand.after_frame(
  self,
  now: Duration,
  positions: Map<Int, Point>,
  is_pressed: Bool,
  settings: Settings,
) -> Hand {
  claim every id: Int { result.position_of(id) == positions.get(id) }
  claim result.is_pressed == is_pressed and result.seen_at == now
  claim result.pressed_at == if is_pressed and not @is_pressed { now } else { @pressed_at }

  claim if not is_pressed and @typing_until is some(until) and now < until {
    result.typing_until == until and result.is_all_palms()
  } else {
    result.typing_until is none
  }

  // A contact's trail starts where it lands or leaps to, and keeps the farthest that it has been.
  claim every id, at in positions {
    result.trail_of(id)
      == if @trail_of(id) is some(trail) and not result.has_leaped(self, id) {
        Trail { ..trail, reach: max(trail.reach, trail.landing.distance_to(at)) }
      } else {
        Trail { landing: at }
      }
  }

  // A finger's move is timed from when that same contact last landed or moved, whatever frames came
  // between.
  claim every id, at in positions {
    result.moved_at_of(id) == if @position_of(id) == at { @moved_at_of(id) } else { now }
  }

  claim every id, at in positions {
    result.change_of(id)
      == if @is_finger(id) and @moved_at_of(id) is some(since) and not result.has_leaped(self, id) {
        if @position_of(id) == at {
          Change.stayed_put
        } else if @stays_pinned(id, now, at) {
          :wobbled
        } else {
          :moved(result.travel_since(self, id), now - since)
        }
      } else {
        :landed
      }
  }

  // A palm that stays in its place stays a palm.
  claim every id, at in positions {
    if @is_palm(id) and @stays_at_rest(id, at) and not result.has_leaped(self, id) {
      result.is_palm(id) and result.rests_as_before(self, id)
    }
  }

  // So does a thumb that has the button to itself.
  claim every id, at in positions {
    if settings.button_top is some(top)
        and at.y >= top
        and (@position_of(id) is none or @stays_at_rest(id, at))
        and @leaves_button_to(id, positions, top) {
      result.rests_as_before(self, id)
    }
  }

  claim every id, at in positions {
    if result.is_from_button(id) {
      @is_from_button(id) or settings.button_top is some(top) and at.y >= top
    }
  }

  // A contact that lands on the strip is from the button until it's over 4 mm above the strip.
  claim every id, at in positions {
    if settings.button_top is some(top) {
      if @position_of(id) is none or result.has_leaped(self, id) {
        at.y < top or result.is_from_button(id)
      } else if @is_from_button(id) {
        at.y < top - 4_000 or result.is_from_button(id)
      }
    }
  }

  // Whatever it landed with, a contact that has stayed put on the button doesn't count beside a
  // finger that has slid.
  claim if settings.button_top is not none {
    every id: Int { not (result.is_finger(id) and result.is_left_behind(id)) }
  }

  // A finger that's alone stays a finger.
  claim every id: Int {
    if @is_finger(id) and @typing_until is none and result.has_only(id) {
      result.is_finger(id) or result.has_leaped(self, id)
    }
  }

  // A finger that stays down makes a step, unless it leaps over 20 mm at over 2 m/s.
  claim every id: Int {
    (result.step_of(id) is not none)
      == (result.is_finger(id) and @is_finger(id) and not result.has_leaped(self, id))
  }

  // That step is all of its movement, unless a click is holding it still.
  claim every id: Int {
    if result.step_of(id) is some(step) and is_pressed == @is_pressed {
      step == if result.pin_of(id) is none { result.travel_since(self, id) } else { Step {} }
    }
  }

  // A click holds each contact until it has gone 1.5 mm, or for 200 ms at most after a release.
  // That includes one that lands, or leaps, up to 80 ms into a press.
  claim every id, at in positions {
    result.pin_of(id)
      == if is_pressed != @is_pressed {
        Pin { place: at, until: if is_pressed { none } else { now + 200ms } }
      } else if @position_of(id) is none or result.has_leaped(self, id) {
        if is_pressed and now - @pressed_at <= 80ms { Pin { place: at, until: none } } else { none }
      } else if @stays_pinned(id, now, at) {
        @pin_of(id)
      } else {
        none
      }
  }

  var touches = @touches_at(now, positions, is_pressed, settings)
  if settings.button_top is some(top) {
    prove every id: Int {
      if @leaves_button_to(id, positions, top) { has_no_partner(touches, id) }
    }

    find_thumbs(edit touches, now, top)
  }

  Hand {
    touches,
    seen_at: now,
    is_pressed,
    pressed_at: if is_pressed and not @is_pressed { now } else { @pressed_at },
    typing_until: if @is_typing(now, is_pressed) { @typing_until } else { none },
  }
}

pub spec fn Hand.stays_pinned(self, id: Int, now: Duration, at: Point) -> Bool {
  pin = @pin_of(id) else return false
  pin.place.distance_to(at) <= 1_500 and if pin.until is some(until) { now < until } else { true }
}

pub spec fn Hand.stays_at_rest(self, id: Int, at: Point) -> Bool {
  @rest_of(id) is some(place) and place.distance_to(at) <= 4_000
}

// Whether every other contact is above the strip, and didn't come from it.
pub spec fn Hand.leaves_button_to(self, id: Int, positions: Map<Int, Point>, top: Int) -> Bool {
  every other, at in positions { other == id or (at.y < top and not @is_from_button(other)) }
}

// Whether this contact is at rest, either in the same place as before or where it is now.
pub spec fn Hand.rests_as_before(self, before: Hand, id: Int) -> Bool {
  @rest_of(id) is some(place) and (place == before.rest_of(id) or place == @position_of(id))
}

fn Hand.fingers_since(self, before: Hand) -> Fingers {
  proved require every id: Int { @step_of(id) is none or before.is_finger(id) }
  claim result.count() == @finger_ids().size
  claim every at, finger in result.down {
    finger.id == @finger_ids()[at] and finger.change == @change_of(finger.id)
  }

  claim if result.are_steady and result.count() > 0 { not result.are_new }
  claim if before.finger_ids().size == 0 { result.are_new }
  claim if result.are_new {
    every id: Int { @step_of(id) is none }
  }

  claim result.has_landing == any id: Int { @is_finger(id) and @step_of(id) is none }
  claim result.are_steady == @is_steady_since(before)

  down = list_fingers(@touches)
  has_landing = down.any(finger => finger.change is :landed)
  proof counts_show_same_fingers(before.touches, @touches)
  are_same = not has_landing and down.size == finger_count(before.touches)
  has_clicked = @is_pressed != before.is_pressed
  have_stayed = @touches.all((_, touch) => touch.has_stayed() or not touch.acts_as_finger())
  Fingers {
    are_new: down.all(finger => finger.change is :landed),
    has_landing,
    are_steady: are_same and not has_clicked,
    are_calm: have_stayed and not @is_pressed and not has_clicked,
    down,
  }
}

// Whoever presses the pad has stopped typing.
fn Hand.is_typing(self, now: Duration, is_pressed: Bool) -> Bool {
  not is_pressed and @typing_until is some(until) and now < until
}

fn Hand.touches_at(
  self,
  now: Duration,
  positions: Map<Int, Point>,
  is_pressed: Bool,
  settings: Settings,
) -> Map<Int, Touch> {
  claim every id: Int { result.has(id) == positions.has(id) }
  claim every id, position in positions {
    result.get(id) == @touch_at(id, now, position, is_pressed, settings)
  }

  var touches = Map<Int, Touch>()
  touches.reserve(positions.size)
  for id, position in positions {
    touches[id] = @touch_at(id, now, position, is_pressed, settings)
  }

  touches
}

// Returns what the contact with this id becomes, now that it's been seen at this position.
fn Hand.touch_at(
  self,
  id: Int,
  now: Duration,
  position: Point,
  is_pressed: Bool,
  settings: Settings,
) -> Touch {
  claim result.position == position
  claim if @is_finger(id) and @typing_until is none and @touches.get(id) is some(touch) {
    result.acts_as_finger() or @is_leap(touch, now, position)
  }

  claim if settings.button_top is some(top) and position.y < top and result.is_from_button() {
    @is_from_button(id)
  }

  claim if settings.button_top is some(top)
      and position.y >= top
      and (@position_of(id) is none or @stays_at_rest(id, position)) {
    result.is_in_place() and (result.rest() == @rest_of(id) or result.rest() == position)
  }

  var touch = @moved_touch(id, now, position, settings)
  if @is_typing(now, is_pressed) { touch.take_for_palm() } else { touch.wake_if_sliding() }

  if is_pressed != @is_pressed { touch.pin_for_click(now, is_pressed) }
  touch
}

fn Hand.moved_touch(self, id: Int, now: Duration, position: Point, settings: Settings) -> Touch {
  var touch = @touches.get(id) else return @admit(Touch(now, position, settings.button_top), now)
  if @is_leap(touch, now, position) {
    return @admit(Touch.in_motion(now, position, settings.button_top), now)
  }

  touch.move_to(now, position)
  touch
}

fn Hand.is_leap(self, touch: Touch, now: Duration, position: Point) -> Bool {
  since = if now - touch.moved_at <= longest_rest { touch.moved_at } else { @seen_at }
  distance = touch.position.distance_to(position)
  distance > longest_step and distance > 2 * (now - since).micros()
}

// A new contact that comes just after a press may be what made it, so the click holds it too.
fn Hand.admit(self, take touch: Touch, now: Duration) -> Touch {
  if @is_pressed and now - @pressed_at <= report_lag { touch.pin_for_click(now, true) }
  touch
}

fn finger_count(touches: Map<Int, Touch>) -> Size {
  claim result == finger_ids_in(touches).size

  touches.count((_, touch) => touch.acts_as_finger())
}

fn list_fingers(touches: Map<Int, Touch>) -> List<Finger> {
  claim result.size == finger_ids_in(touches).size
  claim every at, finger in result {
    finger.id == finger_ids_in(touches)[at] and finger.change == touches.get(finger.id)?.change
  }

  // Growing the list a finger at a time would take a tenth of a frame's work.
  var fingers = List<Finger>()
  fingers.reserve(finger_count(touches))
  for id, touch in touches {
    if touch.acts_as_finger() { fingers.push(Finger { id, change: touch.change }) }
  }

  fingers
}
