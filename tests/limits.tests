// Tries each of the pad's own distances and times at its limit, and just past it.

import touchpad { Event, Settings }
import ./rig { Rig, flat, mm, past_keep_time, past_report_lag, with_resting_fingers }

// A long step toward the user would otherwise end on the strip.
const no_strip = Settings { ..flat, button_top: none }

// A step of this length, in each direction along an axis, and on a 3-4-5 diagonal. The length has
// to be a multiple of 5. If `is_past` is true, it goes just far enough to be a micrometer longer.
fn each_step(length: Int, is_past: Bool) -> (Int, Int) {
  (x, y) = each((5, 0), (-5, 0), (0, 5), (0, -5), (3, 4), (-4, -3))
  excess = if is_past { 1 } else { 0 }
  (x * length / 5 + x.sign() * excess, y * length / 5 + y.sign() * excess)
}

fn has_move(events: [Event]) -> Bool { events.any(event => event is :move(_, _)) }

test "a press or a release holds a finger still for 1.5 mm" {
  is_past = each(false, true)
  (x, y) = each_step(1_500, is_past)
  var rig = with_resting_fingers(1, no_strip)
  rig.press()
  if each(false, true) { rig.release() }
  rig.slide([1], x, y)
  expect has_move(rig.new_events()) == is_past
}

test "a press holds a finger that's reported late for 1.5 mm too" {
  is_past = each(false, true)
  (x, y) = each_step(1_500, is_past)
  var rig = Rig()
  rig.press()
  rig.land(1, 30 * mm, 20 * mm)
  rig.slide([1], x, y)
  expect has_move(rig.new_events()) == is_past
}

test "a release holds a finger still for 200 ms" {
  (time, moves) = each((199_999us, false), (200ms, true))
  var rig = with_resting_fingers(1, no_strip)
  rig.press()
  rig.release()
  rig.wait(time)
  rig.slide([1], mm, 0)
  expect has_move(rig.new_events()) == moves
}

test "a tap may slip by 1.5 mm" {
  is_past = each(false, true)
  (x, y) = each_step(1_500, is_past)
  var rig = Rig()
  rig.land(1, 30 * mm, 20 * mm)
  rig.slide([1], x, y)
  rig.lift(1)
  events = rig.new_events()
  expect events.has(:press(:left)) == not is_past
  expect has_move(events) == is_past
}

test "a step of up to 20 mm is never a leap" {
  is_past = each(false, true)
  (x, y) = each_step(20 * mm, is_past)
  var rig = with_resting_fingers(1, no_strip)
  rig.wait(each(0ms, 1ms, 10ms))
  rig.slide([1], x, y)
  expect has_move(rig.new_events()) == not is_past
}

test "a longer step is a leap if it's faster than 2 m/s" {
  is_past = each(false, true)
  (x, y) = each_step(60 * mm, is_past)
  var rig = with_resting_fingers(1, no_strip)
  rig.wait(30ms)
  rig.slide([1], x, y)
  expect has_move(rig.new_events()) == not is_past
}

test "a long step is timed from the frame before if its contact has rested for over 100 ms" {
  (rest, moves) = each((100ms, true), (100_001us, false))
  var rig = Rig()
  rig.land(1, 30 * mm, 20 * mm)
  if each(false, true) { rig.slide([1], 2 * mm, 0) }
  _ = rig.new_events()
  rig.rest(90ms)
  rig.wait(rest - 90ms)
  rig.slide([1], 30 * mm, 0)
  expect has_move(rig.new_events()) == moves
}

test "a thumb or a palm may drift by 4 mm" {
  is_past = each(false, true)
  (x, y) = each_step(4 * mm, is_past)
  var rig = Rig()
  is_palm = each(false, true)
  rig.land(1, 30 * mm, if is_palm { 20 * mm } else { 60 * mm })
  if is_palm { rig.type_key() }
  rig.rest()
  rig.slide([1], x, y)
  rig.slide([1], -x / 10, -y / 10)
  expect has_move(rig.new_events()) == is_past
}

test "a key ends a tap's drag unless its finger has gone over 4 mm" {
  is_past = each(false, true)
  (x, y) = each_step(4 * mm, is_past)
  var rig = Rig()
  rig.tap(1)
  rig.land(1, 30 * mm, 20 * mm)
  rig.slide([1], x, y)
  rig.type_key()
  expect rig.new_events().has(:release(:left)) == not is_past
}

test "the strip begins at button_top" {
  (y, clicks) = each((50 * mm - 1, true), (50 * mm, false))
  var rig = Rig()
  rig.land(1, 30 * mm, y)
  rig.lift(1)
  expect rig.new_events().has(:press(:left)) == clicks
}

test "a thumb beside a finger stays a thumb until it's more than 4 mm above the strip" {
  (y, event) = each((46 * mm, Event.press(:left)), (46 * mm - 1, :press(:right)))
  var rig = Rig()
  rig.land(1, 20 * mm, 20 * mm)
  rig.land(2, 50 * mm, 55 * mm)
  rig.slide([2], 0, y - 55 * mm)
  rig.press()
  expect rig.new_events() == [event]
}

fn with_two_on_the_strip() -> Rig {
  var rig = Rig()
  rig.land(1, 20 * mm, 56 * mm)
  rig.land(2, 50 * mm, 56 * mm)
  rig
}

test "a contact on the strip is left behind once its partner has gone over 4 mm" {
  is_past = each(false, true)
  (x, y) = each_step(4 * mm, is_past)
  var rig = with_two_on_the_strip()
  rig.slide([1], x, y)
  rig.slide([1], -x, -y)
  rig.press()
  expect rig.new_events().last() == :press(if is_past { :left } else { :right })
}

test "a contact on the strip isn't left behind if it has ever gone over 1.5 mm itself" {
  is_past = each(false, true)
  (x, y) = each_step(1_500, is_past)
  var rig = with_two_on_the_strip()
  rig.slide([2], x, y)
  rig.slide([2], -x, -y)
  rig.slide([1], 5 * mm, 0)
  rig.press()
  expect rig.new_events().last() == :press(if is_past { :right } else { :left })
}

test "a second finger takes a drag over once it has gone 0.5 mm along an axis, however slowly" {
  (x, y) = each((1, 0), (-1, 0), (0, 1), (0, -1), (1, 1))
  var rig = Rig(Settings { ..flat, slow_gain: 1_000_000, fast_gain: 1_000_000 })
  rig.press()
  rig.wait(past_report_lag)
  rig.land(1, 30 * mm, 20 * mm)
  rig.slide([1], mm, 0)
  rig.land(2, 50 * mm, 20 * mm)
  rig.wait(past_keep_time)
  _ = rig.new_events()
  rig.slide([2], x, y, frames: 500)
  expect rig.new_events() == []
  rig.slide([2], x, y, frames: 2)
  expect rig.new_events() == [:move(x, y), :move(x, y)]
}

test "a finger keeps the lead for 100 ms each time that it has gone over 0.5 mm along an axis" {
  (x, y) = each((1, 0), (-1, 0), (0, 1), (0, -1), (1, 1))
  (length, time, is_kept) = each((501, 99_999us, true), (501, 100ms, false), (500, 0ms, false))
  var rig = with_resting_fingers(1, no_strip)
  rig.press()
  rig.wait(past_report_lag)
  rig.land(2, 50 * mm, 20 * mm)
  rig.slide([1], 2 * mm, 0)
  rig.rest()
  rig.slide([1], x * 250, y * 250)
  rig.slide([1], x * (length - 250), y * (length - 250))
  _ = rig.new_events()
  rig.wait(time)
  rig.slide([2], mm, 0)
  expect has_move(rig.new_events()) == not is_kept
}

test "the finger that's left does nothing for 100 ms after another lifts" {
  (time, moves) = each((99_999us, false), (100ms, true))
  var rig = with_resting_fingers(1, no_strip)
  rig.land(2, 50 * mm, 20 * mm)
  rig.lift(2)
  rig.wait(time)
  rig.slide([1], mm, 0)
  expect has_move(rig.new_events()) == moves
}
