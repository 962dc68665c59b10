// A resting thumb or palm is never a finger, and a palm never keeps a button down past a key.
//
// To rest is to stay in a small square, which is given by its corner.

part of proved

// A thumb that trembles on the button is never taken for a finger, however often it lifts and
// lands, and whatever the fingers do above the strip. So it never moves, scrolls or adds to a
// click.
pub fn rest_a_thumb(settings: Settings, thumb: Int, corner: Point, calls: [Call]) -> Touchpad {
  proved require every call in calls {
    if call is :update(_, contacts, _) {
      every contact in contacts {
        settings.button_top is some(top)
          and if contact.id == thumb {
            contact.y >= top and is_in_square(corner, contact.x, contact.y)
          } else {
            contact.y < top
          }
      }
    }
  }

  claim succeeds and not result.hand.is_finger(thumb)

  var pad = Touchpad(settings)
  for call in calls {
    invariant pad.settings.button_top == settings.button_top
    invariant every id: Int { id == thumb or not pad.hand.is_from_button(id) }
    invariant pad.hand.position_of(thumb) is none or rests_in_square(pad.hand, thumb, corner)

    match call {
      :update(now, contacts, is_pressed) => {
        spec before = pad.hand
        _ = pad.update(now, contacts, is_pressed) catch _ { continue }
        spec positions = positions_by_id(contacts)
        prove if settings.button_top is some(top) { before.leaves_button_to(thumb, positions, top) }
        proof stays_in_square(before, pad.hand, thumb, corner)
        prove pad.hand.position_of(thumb) is none or pad.hand.rests_as_before(before, thumb)
      }
      :key_typed(now) => _ = pad.key_typed(now)
      :tick(now) => _ = pad.tick(now)
      :reset => _ = pad.reset()
      :set_buttons_swapped(choice) => pad.set_buttons_swapped(choice)
    }
  }

  pad
}

// Whether this place is in a square that's 2.8 mm wide, and so under 4 mm from corner to corner.
spec fn is_in_square(corner: Point, x: Int, y: Int) -> Bool {
  corner.x <= x <= corner.x + 2_800 and corner.y <= y <= corner.y + 2_800
}

spec fn rests_in_square(hand: Hand, id: Int, corner: Point) -> Bool {
  hand.rest_of(id) is some(place)
    and is_in_square(corner, place.x, place.y)
    and hand.position_of(id) is some(at)
    and is_in_square(corner, at.x, at.y)
}

proof fn stays_in_square(before: Hand, after: Hand, id: Int, corner: Point) {
  claim if rests_in_square(before, id, corner)
      and after.position_of(id) is some(at)
      and is_in_square(corner, at.x, at.y) {
    before.stays_at_rest(id, at) and not after.has_leaped(before, id)
  }

  at = after.position_of(id) else return
  if before.rest_of(id) is some(place) { square_is_within_drift(place.step_to(at)) }
}

// No step inside the square is over 4 mm, which is how far a thumb or a palm may drift.
proof fn square_is_within_drift(step: Step) {
  claim if -2_800 <= step.x <= 2_800 and -2_800 <= step.y <= 2_800 { step.length() <= 4_000 }
}

// A palm that was down as a key was typed is never taken for a finger, for as long as it stays down
// and only trembles.
pub fn rest_a_palm(edit pad: Touchpad, palm: Int, corner: Point, key: Duration, frames: [Frame]) {
  proved require not pad.ignores_keys()
  proved require pad.hand.position_of(palm) is some(at) and is_in_square(corner, at.x, at.y)
  proved require every frame in frames {
    any contact in frame.contacts {
      contact.id == palm and is_in_square(corner, contact.x, contact.y)
    }
  }

  claim succeeds and not pad.hand.is_finger(palm)

  _ = pad.key_typed(key)
  for frame in frames {
    invariant pad.hand.is_palm(palm) and rests_in_square(pad.hand, palm, corner)

    spec before = pad.hand
    _ = pad.update(frame.now, frame.contacts, frame.is_pressed) catch _ { continue }
    proof stays_in_square(before, pad.hand, palm, corner)
    prove pad.hand.is_palm(palm) and pad.hand.rests_as_before(before, palm)
  }
}

// A palm that has only trembled since it landed never keeps a button down past a key, whatever the
// fingers did before they left it alone on the pad.
pub fn type_beside_a_palm(
  edit pad: Touchpad,
  palm: Int,
  corner: Point,
  frames: [Frame],
  last: Sample,
  key: Duration,
) {
  proved require pad.hand.position_of(palm) is none and is_in_square(corner, last.at.x, last.at.y)
  proved require every frame in frames {
    every contact in frame.contacts {
      contact.id != palm or is_in_square(corner, contact.x, contact.y)
    }
  }

  claim succeeds
    and pad.held_button() is none
    and pad.is_quiet_until(key + pad.settings.typing_pause)

  for frame in frames {
    invariant has_stayed_in_square(pad.hand, palm, corner)

    spec before = pad.hand
    _ = pad.update(frame.now, frame.contacts, frame.is_pressed) catch _ { continue }
    proof reach_in_square(before, pad.hand, palm, corner)
  }

  spec before = pad.hand
  _ = pad.update(last.now, [Contact { id: palm, x: last.at.x, y: last.at.y }], false)
  proof reach_in_square(before, pad.hand, palm, corner)
  _ = pad.key_typed(key)
}

spec fn has_stayed_in_square(hand: Hand, id: Int, corner: Point) -> Bool {
  trail = hand.trail_of(id) else return true
  is_in_square(corner, trail.landing.x, trail.landing.y) and trail.reach <= 4_000
}

proof fn reach_in_square(before: Hand, after: Hand, id: Int, corner: Point) {
  claim if before.trail_of(id) is some(trail)
      and is_in_square(corner, trail.landing.x, trail.landing.y)
      and after.position_of(id) is some(at)
      and is_in_square(corner, at.x, at.y) {
    trail.landing.distance_to(at) <= 4_000
  }
}
