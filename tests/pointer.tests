import touchpad { Contact, DuplicateContact }
import ./rig { Rig, mm, total_move }

fn with_one_finger() -> Rig {
  var rig = Rig()
  rig.land(1, 30 * mm, 20 * mm)
  rig
}

test "one finger moves the pointer" {
  var rig = with_one_finger()
  rig.slide([1], 500, -250, frames: 2)
  expect rig.new_events() == [:move(2, -1), :move(2, -1)]
}

test "steps far smaller than a pixel add up" {
  var rig = with_one_finger()
  rig.slide([1], 7, -1, frames: 1_000)
  expect total_move(rig.new_events()) == (28, -4)
}

test "a fraction of a pixel is kept while the finger is off the pad" {
  var rig = with_one_finger()
  rig.slide([1], 150, 0)
  rig.lift(1)
  rig.land(2, 10 * mm, 10 * mm)
  expect rig.new_events() == []
  rig.slide([2], 100, 0)
  expect rig.new_events() == [:move(1, 0)]
}

test "the pointer stays put when a finger lands or lifts, even if the other one shifts" {
  var rig = with_one_finger()
  rig.shift([1], 3 * mm, 0)
  rig.land(2, 70 * mm, 10 * mm)
  rig.shift([1, 2], -3 * mm, 0)
  rig.lift(each(1, 2))
  expect rig.new_events() == []
}

test "the pointer stays put when one finger replaces another in a single frame" {
  var rig = with_one_finger()
  rig.contacts.clear()
  rig.land(2, 35 * mm, 25 * mm)
  expect rig.new_events() == []
}

test "a frame with the same id twice is refused, and changes nothing" {
  var rig = with_one_finger()
  twins = [Contact { id: 1, x: 0, y: 0 }, Contact { id: 1, x: mm, y: 0 }]
  expect rig.pad.update(twins) fails DuplicateContact { id: 1 }
  rig.slide([1], 250, 0)
  expect rig.new_events() == [:move(1, 0)]
}
