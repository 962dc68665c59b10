// The pause after a key, the palms that it ignores, and keys in a click or a drag.

import touchpad { Contact, Event, Settings }
import ./generator { act, session }
import ./rig { Rig, button_left_down, flat, is_over_4_mm, mm, past_report_lag, total_move }

test "brushing the pad while typing does nothing" {
  var rig = Rig()
  rig.type_key()
  rig.tap(each(1, 2))
  rig.land(1, 20 * mm, 20 * mm)
  rig.slide([1], 2 * mm, 0, frames: 20)
  rig.lift(1)
  expect rig.new_events() == []
}

test "taps work again 400 ms after the last key" {
  (gap, clicks) = each((399ms, 0), (400ms, 1))
  var rig = Rig()
  rig.type_key()
  rig.wait(300ms)
  rig.type_key()
  rig.wait(gap)
  rig.tap(1)
  expect rig.new_events().count(event => event is :press(_)) == clicks
}

test "the pause goes by the key that was reported last, even if its time is earlier" {
  (keys, clicks) = each(([500ms, 300ms], true), ([300ms, 500ms], false))
  var rig = Rig()
  for time in keys {
    rig.wait_until(time)
    rig.type_key()
  }

  rig.wait_until(720ms)
  rig.tap_together(1)
  expect rig.new_events() == if clicks { [:press(:left)] } else { [] }
}

test "a key just before a click is let up starts no pause, but one just after does" {
  is_in_click = each(true, false)
  var rig = Rig()
  rig.wait_until(300ms)
  rig.press()
  rig.wait_until(390ms)
  if is_in_click { rig.type_key() }
  rig.wait_until(400ms)
  rig.release()
  rig.wait_until(410ms)
  if not is_in_click { rig.type_key() }
  expect rig.new_events() == [:press(:left), :release(:left)]
  rig.wait_until(450ms)
  rig.tap_together(1)
  expect rig.new_events() == if is_in_click { [:press(:left)] } else { [] }
  if is_in_click { rig.expect_release_at(710ms, :left) }
}

test "even with a typing pause of 0, each key makes a finger slide over 4 mm afresh" {
  (is_typing, pixels) = each((false, 200), (true, 4))
  var rig = Rig(Settings { ..flat, typing_pause: 0s })
  rig.wait_until(0ms)
  rig.land(1, 10 * mm, 20 * mm)
  for step in 0..50 {
    rig.wait_until(310ms + step * 10ms)
    rig.slide([1], mm, 0)
    rig.wait(5ms)
    if is_typing and step % 3 == 0 { rig.type_key() }
  }

  expect total_move(rig.new_events()) == (pixels, 0)
}

test "a touch that began just before a key isn't a tap" {
  var rig = Rig()
  rig.land(1, 20 * mm, 20 * mm)
  rig.type_key()
  rig.lift(1)
  expect rig.new_events() == []
}

test "a palm that stays down after typing isn't counted" {
  var rig = Rig()
  rig.land(9, 90 * mm, 10 * mm)
  rig.type_key()
  rig.rest()
  rig.tap(1)
  expect rig.new_events() == [:press(:left)]
}

test "a palm that's so still that the pad sends no frame during the pause isn't counted" {
  var rig = Rig()
  rig.land(9, 90 * mm, 10 * mm)
  rig.type_key()
  rig.wait(1s)
  rig.tap(1)
  expect rig.new_events() == [:press(:left)]
}

test "a finger points at once beside two palms that the pad has sent no frame for" {
  var rig = Rig()
  rig.land(8, 5 * mm, 10 * mm)
  rig.land(9, 90 * mm, 10 * mm)
  rig.type_key()
  rig.wait(1s)
  rig.land(1, 40 * mm, 20 * mm)
  rig.slide([1], 2 * mm, 0)
  expect rig.new_events() == [:move(8, 0)]
}

test "a key ends the wait after one of two fingers has lifted" {
  var rig = Rig(Settings { ..flat, typing_pause: 10ms })
  rig.land(8, 5 * mm, 10 * mm)
  rig.land(9, 90 * mm, 10 * mm)
  rig.lift(8)
  rig.type_key()
  rig.land(1, 40 * mm, 20 * mm)
  rig.slide([1], 2 * mm, 0)
  expect rig.new_events() == [:move(8, 0)]
}

test "a palm on the strip isn't the partner of a thumb that lands just after the pause" {
  var rig = Rig()
  rig.type_key()
  rig.wait(390ms)
  rig.land(8, 20 * mm, 55 * mm)
  rig.land(9, 50 * mm, 55 * mm)
  rig.lift(9)
  expect rig.new_events() == []
}

test "a finger that landed too soon points once it slides" {
  var rig = Rig()
  rig.type_key()
  rig.land(1, 20 * mm, 20 * mm)
  rig.rest()
  rig.slide([1], mm, 0, frames: 6)
  expect rig.new_events() == [:move(4, 0)]
}

test "a thumb that rested through typing is still a thumb when it drifts just above the strip" {
  var rig = Rig()
  rig.land(9, 50 * mm, 51 * mm)
  rig.type_key()
  rig.rest()
  rig.land(1, 20 * mm, 20 * mm)
  rig.rest()
  rig.slide([9], mm, -400, frames: 4)
  rig.slide([1], mm, 0)
  rig.press()
  expect rig.new_events() == [:move(4, 0), :press(:left)]
}

test "two fingers that landed too soon scroll, even if one slides onto the strip first" {
  var rig = Rig()
  rig.type_key()
  rig.land(1, 20 * mm, 43 * mm)
  rig.land(2, 40 * mm, 47 * mm)
  rig.rest()
  rig.slide([1, 2], 0, mm, frames: 6)
  expect rig.new_events() == [:scroll(0, 8)]
}

test "the physical click works while typing, and ends the pause" {
  var rig = Rig()
  rig.type_key()
  rig.press()
  rig.wait(past_report_lag)
  rig.land(1, 20 * mm, 20 * mm)
  rig.slide([1], mm, 0)
  rig.release()
  expect rig.new_events() == [:press(:left), :move(4, 0), :release(:left)]
}

test "a tap's click is finished before the key that follows it" {
  var rig = Rig()
  rig.tap(1)
  expect rig.pad.key_typed(rig.now) == [:release(:left)]
  expect rig.pad.deadline() is none
}

test "a key doesn't interrupt a physical drag, but ends a tap's drag whose finger only rests" {
  (is_tap, last) = each((true, Event.release(:left)), (false, Event.move(4, 0)))
  var rig = Rig()
  if is_tap { rig.tap(1) } else { rig.press() }
  rig.wait(past_report_lag)
  rig.land(1, 20 * mm, 20 * mm)
  rig.rest()
  rig.type_key()
  rig.slide([1], mm, 0)
  expect rig.new_events() == [:press(:left), last]
}

// Taps, and 100 ms later lands a contact at this place, which keeps the left button down.
fn landed_after_a_tap(x: Int, y: Int) -> Rig {
  var rig = Rig()
  rig.land(1, 20 * mm, 20 * mm)
  rig.wait(60ms)
  rig.lift(1)
  rig.wait(100ms)
  rig.land(2, x, y)
  expect rig.new_events() == [:press(:left)]
  rig
}

test "a palm that lands just after a tap doesn't drag while I type" {
  var rig = landed_after_a_tap(90 * mm, 10 * mm)
  rig.rest(250ms)
  expect rig.pad.key_typed(rig.now) == [:release(:left)]
  for _ in 0..20 {
    rig.slide([2], 500, 0)
    rig.rest(140ms)
    rig.type_key()
  }

  rig.lift(2)
  rig.rest()
  expect rig.new_events() == []
}

test "a key ends a drag that a palm has resumed" {
  var rig = landed_after_a_tap(20 * mm, 20 * mm)
  rig.slide([2], 2 * mm, 0, frames: 15)
  rig.lift(2)
  rig.wait(200ms)
  rig.land(9, 90 * mm, 10 * mm)
  rig.rest(250ms)
  expect rig.new_events() == List.filled(15, :move(8, 0))
  expect rig.pad.key_typed(rig.now) == [:release(:left)]
}

test "a key ends a drag whose finger has gone just 4 mm, and starts the pause" {
  var rig = landed_after_a_tap(20 * mm, 20 * mm)
  rig.slide([2], 4 * mm, 0)
  rig.type_key()
  rig.slide([2], mm, 0)
  expect rig.new_events() == [:move(16, 0), :release(:left)]
}

test "a key is ignored in a drag whose finger has gone over 4 mm, even if it came back" {
  (out, back) = each((4_001, 0), (5 * mm, 5 * mm))
  var rig = landed_after_a_tap(20 * mm, 20 * mm)
  rig.slide([2], out, 0)
  rig.slide([2], -back, 0)
  _ = rig.new_events()
  rig.type_key()
  rig.slide([2], mm, 0)
  expect rig.new_events() == [:move(4, 0)] and rig.pad.held_button() == :left
}

test "a click keeps a drag whose finger hasn't slid, and keys are then ignored" {
  var rig = landed_after_a_tap(20 * mm, 20 * mm)
  rig.rest()
  rig.press()
  rig.type_key()
  expect rig.new_events() == []
  rig.release()
  expect rig.new_events() == [:release(:left)]
}

test "a key is ignored beside a palm while the finger that slid is down, and no longer" {
  var rig = landed_after_a_tap(20 * mm, 20 * mm)
  rig.slide([2], 5 * mm, 0)
  rig.wait(110ms)  // The palm joins the drag, and the finger has rested for long enough to leap.
  rig.land(9, 90 * mm, 10 * mm)
  expect rig.pad.key_typed(rig.now) == []

  // A leap is taken for a new contact, which hasn't slid.
  if each(false, true) { rig.lift(2) } else { rig.slide([2], 40 * mm, 0) }
  expect rig.pad.key_typed(rig.now) == [:release(:left)]
}

test "a thumb or a palm that has drifted far doesn't keep a drag past a key" {
  is_palm = each(false, true)
  var rig = Rig()
  if is_palm { rig.type_key() } else { rig.land(1, 20 * mm, 20 * mm) }
  rig.land(9, 90 * mm, if is_palm { 10 * mm } else { 55 * mm })
  rig.slide([9], -mm, 0, frames: 10)
  rig.rest()
  rig.lift(1)
  rig.tap(1)
  rig.land(1, 20 * mm, 20 * mm)
  rig.rest()
  rig.type_key()
  expect rig.new_events() == [:press(:left), :release(:left)]
}

test "a finger that led a drag until a key has no lead in a click that follows" {
  var rig = landed_after_a_tap(20 * mm, 20 * mm)
  rig.slide([2], 2 * mm, 0)
  rig.type_key()
  rig.shift([2], 5 * mm, 0)
  rig.press()
  rig.wait(past_report_lag)
  rig.land(3, 60 * mm, 20 * mm)
  rig.slide([3], 250, 0)
  expect rig.new_events() == [:move(8, 0), :release(:left), :press(:left), :move(1, 0)]
}

test "after a key, nothing happens until the pause is over or the pad is pressed" (seed: u64) {
  var rig = Rig(), events = List<Event>(), quiet_until = 0s
  for action in session(seed) {
    act(edit rig, action)
    latest = rig.new_events()
    if rig.is_pressed { quiet_until = 0s }
    if rig.now < quiet_until { expect latest == [] }
    events.extend(latest)
    if action is :type_key and button_left_down(events) is none { quiet_until = rig.now + 400ms }
  }
}

// What a contact has done since it landed. It's plainly a finger if it landed above the strip, and
// hasn't been down during typing.
data Trail { landing: Contact, is_plain_finger: Bool, has_slid: Bool = false }

test "a tap's button only stays down past a key if a finger has slid over 4 mm" (seed: u64) {
  var rig = Rig(), trails = Map<Int, Trail>(), quiet_until = 0s
  for action in session(seed) {
    act(edit rig, action)
    if action is :type_key and rig.pad.held_button() is none { quiet_until = rig.now + 400ms }
    if rig.is_pressed { quiet_until = 0s }
    trails.retain((id, _) => rig.contacts.any(contact => contact.id == id))
    for contact in rig.contacts {
      first = Trail { landing: contact, is_plain_finger: contact.y < 50 * mm }
      edit trail = trails.get_or_insert(contact.id, first)
      if is_over_4_mm(trail.landing, contact) { trail.has_slid = true }
      if rig.now < quiet_until { trail.is_plain_finger = false }
    }

    var typed = copy rig.pad
    events = typed.key_typed(rig.now)
    if rig.is_pressed or trails.any((_, trail) => trail.has_slid and trail.is_plain_finger) {
      expect events == []
    } else if trails.all((_, trail) => not trail.has_slid) {
      expect typed.held_button() is none
    }
  }
}

type NearStrip = Int where 42 * mm <= it <= 58 * mm

// Where a contact lands, where it is during the typing pause, and where it slides to afterward.
data Stray { landing: NearStrip, rest: NearStrip, end: NearStrip, lands_in_pause: Bool }

// Returns the events of a click by one finger and these contacts, once they've all slid 5 mm.
fn click_after_sliding(strays: [Stray], is_typing: Bool) -> List<Event> {
  var rig = Rig()
  rig.land(0, 0, 20 * mm)
  for id, stray in strays {
    if stray.lands_in_pause { continue }
    rig.land(id + 1, (id + 1) * 20 * mm, stray.landing)
    rig.slide([id + 1], 0, stray.rest - stray.landing)
  }

  if is_typing { rig.type_key() }
  for id, stray in strays {
    if stray.lands_in_pause { rig.land(id + 1, (id + 1) * 20 * mm, stray.rest) }
  }

  rig.rest()
  for id, stray in strays { rig.shift([id + 1], 5 * mm, stray.end - stray.rest) }
  rig.slide([0], 5 * mm, 0)
  _ = rig.new_events()
  rig.press()
  rig.new_events()
}

test "typing doesn't change which contacts are thumbs" (first: Stray, second: Stray) {
  expect click_after_sliding([first, second], true) == click_after_sliding([first, second], false)
}
