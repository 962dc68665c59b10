import touchpad { Event, Settings }
import ./rig { Rig, flat, mm, past_report_lag }

test "brushing the pad while typing does nothing" {
  var rig = Rig()
  rig.type_key()
  rig.tap(each(1, 2))
  rig.land(1, 20 * mm, 20 * mm)
  rig.slide([1], 2 * mm, 0, frames: 20)
  rig.lift(1)
  expect rig.new_events() == []
}

test "taps work again 400 ms after the last key" {
  (gap, clicks) = each((399ms, 0), (400ms, 1))
  var rig = Rig()
  rig.type_key()
  rig.wait(300ms)
  rig.type_key()
  rig.wait(gap)
  rig.tap(1)
  expect rig.new_events().count(event => event is :press(_)) == clicks
}

test "a touch that began just before a key isn't a tap" {
  var rig = Rig()
  rig.land(1, 20 * mm, 20 * mm)
  rig.type_key()
  rig.lift(1)
  expect rig.new_events() == []
}

test "a palm that stays down after typing isn't counted" {
  var rig = Rig()
  rig.land(9, 90 * mm, 10 * mm)
  rig.type_key()
  rig.rest()
  rig.tap(1)
  expect rig.new_events() == [:press(:left)]
}

test "a palm that's so still that the pad sends no frame during the pause isn't counted" {
  var rig = Rig()
  rig.land(9, 90 * mm, 10 * mm)
  rig.type_key()
  rig.wait(1s)
  rig.tap(1)
  expect rig.new_events() == [:press(:left)]
}

test "a finger points at once beside two palms that the pad has sent no frame for" {
  var rig = Rig()
  rig.land(8, 5 * mm, 10 * mm)
  rig.land(9, 90 * mm, 10 * mm)
  rig.type_key()
  rig.wait(1s)
  rig.land(1, 40 * mm, 20 * mm)
  rig.slide([1], 2 * mm, 0)
  expect rig.new_events() == [:move(8, 0)]
}

test "a key ends the wait after one of two fingers has lifted" {
  var rig = Rig(Settings { ..flat, typing_pause: 10ms })
  rig.land(8, 5 * mm, 10 * mm)
  rig.land(9, 90 * mm, 10 * mm)
  rig.lift(8)
  rig.type_key()
  rig.land(1, 40 * mm, 20 * mm)
  rig.slide([1], 2 * mm, 0)
  expect rig.new_events() == [:move(8, 0)]
}

test "a palm on the strip isn't the partner of a thumb that lands just after the pause" {
  var rig = Rig()
  rig.type_key()
  rig.wait(390ms)
  rig.land(8, 20 * mm, 55 * mm)
  rig.land(9, 50 * mm, 55 * mm)
  rig.lift(9)
  expect rig.new_events() == []
}

test "a finger that landed too soon points once it slides" {
  var rig = Rig()
  rig.type_key()
  rig.land(1, 20 * mm, 20 * mm)
  rig.rest()
  rig.slide([1], mm, 0, frames: 6)
  expect rig.new_events() == [:move(4, 0)]
}

test "a thumb that rested through typing is still a thumb when it drifts just above the strip" {
  var rig = Rig()
  rig.land(9, 50 * mm, 51 * mm)
  rig.type_key()
  rig.rest()
  rig.land(1, 20 * mm, 20 * mm)
  rig.rest()
  rig.slide([9], mm, -400, frames: 4)
  rig.slide([1], mm, 0)
  rig.press()
  expect rig.new_events() == [:move(4, 0), :press(:left)]
}

test "two fingers that landed too soon scroll, even if one slides onto the strip first" {
  var rig = Rig()
  rig.type_key()
  rig.land(1, 20 * mm, 43 * mm)
  rig.land(2, 40 * mm, 47 * mm)
  rig.rest()
  rig.slide([1, 2], 0, mm, frames: 6)
  expect rig.new_events() == [:scroll(0, 8)]
}

test "the physical click works while typing, and ends the pause" {
  var rig = Rig()
  rig.type_key()
  rig.press()
  rig.wait(past_report_lag)
  rig.land(1, 20 * mm, 20 * mm)
  rig.slide([1], mm, 0)
  rig.release()
  expect rig.new_events() == [:press(:left), :move(4, 0), :release(:left)]
}

test "a tap's click is finished before the key that follows it" {
  var rig = Rig()
  rig.tap(1)
  expect rig.pad.key_typed(rig.now) == [:release(:left)]
  expect rig.pad.deadline() is none
}

test "a key doesn't interrupt a physical drag, but ends a tap's drag whose finger only rests" {
  (is_tap, last) = each((true, Event.release(:left)), (false, Event.move(4, 0)))
  var rig = Rig()
  if is_tap { rig.tap(1) } else { rig.press() }
  rig.wait(past_report_lag)
  rig.land(1, 20 * mm, 20 * mm)
  rig.rest()
  rig.type_key()
  rig.slide([1], mm, 0)
  expect rig.new_events() == [:press(:left), last]
}

// Taps, and 100 ms later lands a contact at this place, which keeps the left button down.
fn landed_after_a_tap(x: Int, y: Int) -> Rig {
  var rig = Rig()
  rig.land(1, 20 * mm, 20 * mm)
  rig.wait(60ms)
  rig.lift(1)
  rig.wait(100ms)
  rig.land(2, x, y)
  expect rig.new_events() == [:press(:left)]
  rig
}

test "a palm that lands just after a tap doesn't drag while I type" {
  var rig = landed_after_a_tap(90 * mm, 10 * mm)
  rig.rest(250ms)
  expect rig.pad.key_typed(rig.now) == [:release(:left)]
  for _ in 0..20 {
    rig.slide([2], 500, 0)
    rig.rest(140ms)
    rig.type_key()
  }

  rig.lift(2)
  rig.rest()
  expect rig.new_events() == []
}

test "a key ends a drag that a palm has resumed" {
  var rig = landed_after_a_tap(20 * mm, 20 * mm)
  rig.slide([2], 2 * mm, 0, frames: 15)
  rig.lift(2)
  rig.wait(200ms)
  rig.land(9, 90 * mm, 10 * mm)
  rig.rest(250ms)
  expect rig.new_events() == List.filled(15, :move(8, 0))
  expect rig.pad.key_typed(rig.now) == [:release(:left)]
}

test "a key ends a drag whose finger has gone just 4 mm, and starts the pause" {
  var rig = landed_after_a_tap(20 * mm, 20 * mm)
  rig.slide([2], 4 * mm, 0)
  rig.type_key()
  rig.slide([2], mm, 0)
  expect rig.new_events() == [:move(16, 0), :release(:left)]
}

test "a key is ignored in a drag whose finger has gone over 4 mm, even if it came back" {
  (out, back) = each((4_001, 0), (5 * mm, 5 * mm))
  var rig = landed_after_a_tap(20 * mm, 20 * mm)
  rig.slide([2], out, 0)
  rig.slide([2], -back, 0)
  _ = rig.new_events()
  rig.type_key()
  rig.slide([2], mm, 0)
  expect rig.new_events() == [:move(4, 0)] and rig.pad.held_button() == :left
}

test "a click keeps a drag whose finger hasn't slid, and keys are then ignored" {
  var rig = landed_after_a_tap(20 * mm, 20 * mm)
  rig.rest()
  rig.press()
  rig.type_key()
  expect rig.new_events() == []
  rig.release()
  expect rig.new_events() == [:release(:left)]
}

test "a key is ignored beside a palm while the finger that slid is down, and no longer" {
  var rig = landed_after_a_tap(20 * mm, 20 * mm)
  rig.slide([2], 5 * mm, 0)
  rig.wait(110ms)  // The palm joins the drag, and the finger has rested for long enough to leap.
  rig.land(9, 90 * mm, 10 * mm)
  expect rig.pad.key_typed(rig.now) == []

  // A leap is taken for a new contact, which hasn't slid.
  if each(false, true) { rig.lift(2) } else { rig.slide([2], 40 * mm, 0) }
  expect rig.pad.key_typed(rig.now) == [:release(:left)]
}

test "a thumb or a palm that has drifted far doesn't keep a drag past a key" {
  is_palm = each(false, true)
  var rig = Rig()
  if is_palm { rig.type_key() } else { rig.land(1, 20 * mm, 20 * mm) }
  rig.land(9, 90 * mm, if is_palm { 10 * mm } else { 55 * mm })
  rig.slide([9], -mm, 0, frames: 10)
  rig.rest()
  rig.lift(1)
  rig.tap(1)
  rig.land(1, 20 * mm, 20 * mm)
  rig.rest()
  rig.type_key()
  expect rig.new_events() == [:press(:left), :release(:left)]
}

test "a finger that led a drag until a key has no lead in a click that follows" {
  var rig = landed_after_a_tap(20 * mm, 20 * mm)
  rig.slide([2], 2 * mm, 0)
  rig.type_key()
  rig.shift([2], 5 * mm, 0)
  rig.press()
  rig.wait(past_report_lag)
  rig.land(3, 60 * mm, 20 * mm)
  rig.slide([3], 250, 0)
  expect rig.new_events() == [:move(8, 0), :release(:left), :press(:left), :move(1, 0)]
}
