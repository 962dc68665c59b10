import touchpad { DuplicateContact, Event, Settings }
import ./rig { Rig, contact, flat, mm, past_report_lag, total_move, with_resting_fingers }

test "one finger moves the pointer" {
  var rig = with_resting_fingers(1)
  rig.slide([1], 500, -250, frames: 2)
  expect rig.new_events() == [:move(2, -1), :move(2, -1)]
}

test "steps far smaller than a pixel add up" {
  var rig = with_resting_fingers(1)
  rig.slide([1], 7, -1, frames: 1_000)
  expect total_move(rig.new_events()) == (28, -4)
}

test "a fraction of a pixel is kept while the finger is off the pad" {
  var rig = with_resting_fingers(1)
  rig.slide([1], 150, 0)
  rig.lift(1)
  rig.land(2, 10 * mm, 10 * mm)
  rig.rest()
  expect rig.new_events() == []
  rig.slide([2], 100, 0)
  expect rig.new_events() == [:move(1, 0)]
}

test "the pointer stays put when a finger lands or lifts, even if the other one shifts" {
  var rig = with_resting_fingers(1)
  rig.shift([1], 3 * mm, 0)
  rig.land(2, 70 * mm, 10 * mm)
  rig.shift([1, 2], -3 * mm, 0)
  rig.lift(each(1, 2))
  expect rig.new_events() == []
}

test "the pointer stays put when one finger replaces another in a single frame" {
  var rig = with_resting_fingers(1)
  rig.replace_all([contact(2, 35 * mm, 25 * mm)])
  expect rig.new_events() == []
}

test "the pointer stays put when the pad gives a new finger the old one's id" {
  var rig = with_resting_fingers(1)
  rig.slide([1], 40 * mm, 0)
  expect rig.new_events() == []
  rig.slide([1], 250, 0)
  expect rig.new_events() == [:move(1, 0)]
}

test "a long step counts if a finger could have made it in the time" {
  var rig = with_resting_fingers(1)
  rig.wait(50ms)
  rig.slide([1], 40 * mm, 0)
  expect rig.new_events() == [:move(160, 0)]
}

test "a frame with the same id twice is refused, and changes nothing" {
  var rig = with_resting_fingers(1)
  twins = [contact(1, 0, 0), contact(1, mm, 0)]
  expect rig.pad.update(rig.now, twins, false) fails DuplicateContact { id: 1 }
  rig.slide([1], 250, 0)
  expect rig.new_events() == [:move(1, 0)]
}

// The pixels that one second of steady movement is worth, once the finger is up to speed.
fn pixels_in_a_second(mm_per_second: Int, gap: Duration) -> Int {
  var rig = with_resting_fingers(1, Settings { button_top: none })
  for _ in 0..2 {
    _ = rig.new_events()
    for _ in 0..1s / gap {
      rig.wait(gap)
      rig.slide([1], mm_per_second * gap.ms(), 0)
    }
  }

  total_move(rig.new_events()).0
}

test "the gain rises with speed, and doesn't depend on the frame rate" {
  gap = each(4ms, 10ms, 25ms)
  expect pixels_in_a_second(10, gap) == 10 * 4
  expect pixels_in_a_second(500, gap) == 500 * 20

  // Halfway between, the measured speed is rounded down, which may cost one pixel.
  expect pixels_in_a_second(160, gap) is 1_919 | 1_920
}

test "frames that arrive together or out of order still move the pointer" {
  var rig = with_resting_fingers(1)
  gap = each(0ms, -1ms)
  for _ in 0..3 {
    rig.wait(gap)
    rig.slide([1], 250, 0)
  }

  expect total_move(rig.new_events()) == (3, 0)
}

test "a stroke's speed doesn't depend on the stroke before it" {
  var rig = with_resting_fingers(1, Settings { button_top: none })
  rig.slide([1], each(0, 5 * mm), 0, frames: 10)
  rig.lift(1)
  rig.wait(each(10ms, 2s))
  rig.land(2, 20 * mm, 20 * mm)
  _ = rig.new_events()

  // From rest, that averages out at 160 mm/s, where a millimeter is worth 12 pixels.
  rig.wait(80ms)
  rig.slide([2], 0, 16 * mm)
  expect rig.new_events() == [:move(0, 192)]
}

// Drags one finger at 500 mm/s, beside another that has been still since they pressed the pad.
fn in_a_fast_drag() -> Rig {
  var rig = Rig(Settings { button_top: none })
  rig.press()
  rig.wait(past_report_lag)
  rig.land(1, 10 * mm, 20 * mm)
  rig.land(2, 10 * mm, 40 * mm)
  rig.slide([1], 5 * mm, 0, frames: 10)
  _ = rig.new_events()
  rig
}

test "a finger keeps its speed as another lands or lifts, unless its own step is dropped" {
  // From 300 mm/s, 4 mm in 20 ms averages out at 250 mm/s and 68.6 pixels. From rest, it's 100 mm/s
  // and 34.3 pixels. The drag has left 0.55 of a pixel to carry.
  (shift, time, pixels) = each((0, 10ms, 69), (mm, 20ms, 34))
  var rig = in_a_fast_drag()
  rig.shift([1], shift, 0)
  if each(false, true) { rig.land(3, 80 * mm, 40 * mm) } else { rig.lift(2) }
  rig.wait(time)
  rig.slide([1], 4 * mm, 0)
  expect rig.new_events() == [:move(pixels, 0)]
}

test "a slow finger that takes a drag over doesn't get the speed of a fast one that has stopped" {
  var rig = in_a_fast_drag()
  rig.rest(100ms)
  rig.slide([2], 0, 100, frames: 15)
  expect total_move(rig.new_events()) == (0, 4)
}

test "the first step after a rest is measured as slower, whether or not frames came" {
  var rig = in_a_fast_drag()
  if each(false, true) { rig.rest(490ms) } else { rig.wait(500ms) }
  rig.slide([1], 4 * mm, 0)
  expect rig.new_events() == [:move(16, 0)]
}

type Nudge = Int where -750 <= it <= 750

test "the pointer stays within a pixel of a slow finger" (nudges: List<(Nudge, Nudge)>, gain: u16) {
  var rig = Rig(Settings { ..flat, slow_gain: gain }), moved = List<Event>()
  rig.land(1, 0, 0)
  rig.rest()
  for (x, y) in nudges {
    rig.wait(100ms)
    rig.slide([1], x, y)
    moved.append(rig.new_events())
    (right, down) = total_move(moved)
    expect (right * 1_000_000 - rig.contacts[0].x * gain).abs() < 1_000_000
    expect (down * 1_000_000 - rig.contacts[0].y * gain).abs() < 1_000_000
  }
}
