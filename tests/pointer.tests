// Pointing with one finger, which never jumps and loses no fraction. speed.tests has its gain.

import touchpad { DuplicateContact, Event, Settings }
import ./rig { Rig, contact, flat, mm, total_move, with_resting_fingers }

test "one finger moves the pointer" {
  var rig = with_resting_fingers(1)
  rig.slide([1], 500, -250, frames: 2)
  expect rig.new_events() == [:move(2, -1), :move(2, -1)]
}

test "steps far smaller than a pixel add up" {
  var rig = with_resting_fingers(1)
  rig.slide([1], 7, -1, frames: 1_000)
  expect total_move(rig.new_events()) == (28, -4)
}

test "a fraction of a pixel is kept while the finger is off the pad" {
  var rig = with_resting_fingers(1)
  rig.slide([1], 150, 0)
  rig.lift(1)
  rig.land(2, 10 * mm, 10 * mm)
  rig.rest()
  expect rig.new_events() == []
  rig.slide([2], 100, 0)
  expect rig.new_events() == [:move(1, 0)]
}

test "the pointer stays put when a finger lands or lifts, even if the other one shifts" {
  var rig = with_resting_fingers(1)
  rig.shift([1], 3 * mm, 0)
  rig.land(2, 70 * mm, 10 * mm)
  rig.shift([1, 2], -3 * mm, 0)
  rig.lift(each(1, 2))
  expect rig.new_events() == []
}

test "the pointer stays put when one finger replaces another in a single frame" {
  var rig = with_resting_fingers(1)
  rig.replace_all([contact(2, 35 * mm, 25 * mm)])
  expect rig.new_events() == []
}

test "a frame with the same id twice is refused, and changes nothing" {
  var rig = with_resting_fingers(1)
  twins = [contact(1, 0, 0), contact(1, mm, 0)]
  expect rig.pad.update(rig.now, twins, false) fails DuplicateContact { id: 1 }
  rig.slide([1], 250, 0)
  expect rig.new_events() == [:move(1, 0)]
}

test "frames that arrive together or out of order still move the pointer" {
  var rig = with_resting_fingers(1)
  gap = each(0ms, -1ms)
  for _ in 0..3 {
    rig.wait(gap)
    rig.slide([1], 250, 0)
  }

  expect total_move(rig.new_events()) == (3, 0)
}

type Nudge = Int where -750 <= it <= 750

test "the pointer stays within a pixel of a slow finger" (nudges: List<(Nudge, Nudge)>, gain: u16) {
  var rig = Rig(Settings { ..flat, slow_gain: gain }), moved = List<Event>()
  rig.land(1, 0, 0)
  rig.rest()
  for (x, y) in nudges {
    rig.wait(100ms)
    rig.slide([1], x, y)
    moved.append(rig.new_events())
    (right, down) = total_move(moved)
    expect (right * 1_000_000 - rig.contacts[0].x * gain).abs() < 1_000_000
    expect (down * 1_000_000 - rig.contacts[0].y * gain).abs() < 1_000_000
  }
}
