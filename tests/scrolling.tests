// Scrolling with two fingers, and the pause after one of them lifts.

import touchpad { Settings }
import ./rig { Rig, contact, fingers, flat, mm, with_resting_fingers }

test "two fingers scroll, by their average" {
  var rig = with_resting_fingers(2)
  rig.slide([1, 2], -500, mm)
  rig.slide([2], 0, mm)
  expect rig.new_events() == [:scroll(-4, 8), :scroll(0, 4)]
}

test "natural scrolling goes the other way" {
  var rig = with_resting_fingers(2, Settings { ..flat, is_scroll_natural: true })
  rig.slide([1, 2], -500, mm)
  expect rig.new_events() == [:scroll(4, -8)]
}

test "slow scrolling adds up, even with an odd gain" {
  var rig = with_resting_fingers(2, Settings { ..flat, scroll_gain: 1_001 })
  rig.slide([1], 0, 1, frames: 1_998)
  expect rig.new_events() == []
  rig.slide([1], 0, 1)
  expect rig.new_events() == [:scroll(0, 1)]
}

test "a fraction of a pixel of scrolling is kept while fingers land and lift" {
  var rig = with_resting_fingers(2)
  rig.slide([1, 2], -100, 100)
  rig.land(3, 70 * mm, 20 * mm)
  for id in 1..=3 { rig.lift(id) }
  rig.land(4, 30 * mm, 20 * mm)
  rig.land(5, 50 * mm, 20 * mm)
  rig.rest()
  expect rig.new_events() == []
  rig.slide([4, 5], -25, 25)
  expect rig.new_events() == [:scroll(-1, 1)]
}

test "three fingers neither scroll nor point" {
  var rig = with_resting_fingers(2)
  rig.land(3, 70 * mm, 20 * mm)
  rig.slide([1, 2, 3], 0, mm, frames: 20)
  expect rig.new_events() == []
}

test "the finger that lifts last doesn't throw the pointer, but can stay and point" {
  var rig = with_resting_fingers(2)
  rig.lift(1)
  rig.slide([2], 0, 2 * mm, frames: 9)
  expect rig.new_events() == []
  rig.slide([2], mm, 0)
  expect rig.new_events() == [:move(4, 0)]
}

test "there's no pause if another finger lands in the very frame in which one lifts" {
  is_same_frame = each(true, false)
  var rig = Rig()
  rig.wait_until(0ms)
  rig.land_together(fingers(2))
  if not is_same_frame {
    rig.wait_until(305ms)
    rig.lift(2)
  }

  rig.wait_until(310ms)
  rig.replace_all([contact(1, 30 * mm, 20 * mm), contact(3, 70 * mm, 20 * mm)])
  rig.slide([1, 3], 0, 3 * mm)
  expect rig.new_events() == if is_same_frame { [:scroll(0, 24)] } else { [] }
}
