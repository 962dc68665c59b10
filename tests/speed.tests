// How a finger's speed is measured, and the gain that it gets.

import touchpad { Settings }
import ./rig { Rig, defaults, mm, past_report_lag, total_move, with_resting_fingers }

// The pixels that one second of steady movement is worth, once the finger is up to speed.
fn pixels_in_a_second(mm_per_second: Int, gap: Duration) -> Int {
  var rig = with_resting_fingers(1, Settings { button_top: none })
  for _ in 0..2 {
    _ = rig.new_events()
    for _ in 0..1s / gap {
      rig.wait(gap)
      rig.slide([1], mm_per_second * gap.ms(), 0)
    }
  }

  total_move(rig.new_events()).0
}

test "the gain rises with speed, and doesn't depend on the frame rate" {
  gap = each(4ms, 10ms, 25ms)
  expect pixels_in_a_second(10, gap) == 10 * 4
  expect pixels_in_a_second(500, gap) == 500 * 20

  // Halfway between, the measured speed is rounded down, which may cost one pixel.
  expect pixels_in_a_second(160, gap) is 1_919 | 1_920
}

test "a stroke's speed doesn't depend on the stroke before it" {
  var rig = with_resting_fingers(1, Settings { button_top: none })
  rig.slide([1], each(0, 5 * mm), 0, frames: 10)
  rig.lift(1)
  rig.wait(each(10ms, 2s))
  rig.land(2, 20 * mm, 20 * mm)
  _ = rig.new_events()

  // From rest, that averages out at 160 mm/s, where a millimeter is worth 12 pixels.
  rig.wait(80ms)
  rig.slide([2], 0, 16 * mm)
  expect rig.new_events() == [:move(0, 192)]
}

// Drags one finger at 500 mm/s, beside another that has been still since they pressed the pad.
fn in_a_fast_drag() -> Rig {
  var rig = Rig(Settings { button_top: none })
  rig.press()
  rig.wait(past_report_lag)
  rig.land(1, 10 * mm, 20 * mm)
  rig.land(2, 10 * mm, 40 * mm)
  rig.slide([1], 5 * mm, 0, frames: 10)
  _ = rig.new_events()
  rig
}

test "a finger keeps its speed as another lands or lifts, unless its own step is dropped" {
  // From 300 mm/s, 4 mm in 20 ms averages out at 250 mm/s and 68.6 pixels. From rest, it's 100 mm/s
  // and 34.3 pixels. The drag has left 0.55 of a pixel to carry.
  (shift, time, pixels) = each((0, 10ms, 69), (mm, 20ms, 34))
  var rig = in_a_fast_drag()
  rig.shift([1], shift, 0)
  if each(false, true) { rig.land(3, 80 * mm, 40 * mm) } else { rig.lift(2) }
  rig.wait(time)
  rig.slide([1], 4 * mm, 0)
  expect rig.new_events() == [:move(pixels, 0)]
}

test "a slow finger that takes a drag over doesn't get the speed of a fast one that has stopped" {
  var rig = in_a_fast_drag()
  rig.rest(100ms)
  rig.slide([2], 0, 100, frames: 15)
  expect total_move(rig.new_events()) == (0, 4)
}

test "the first step after a rest is measured as slower, whether or not frames came" {
  var rig = in_a_fast_drag()
  if each(false, true) { rig.rest(490ms) } else { rig.wait(500ms) }
  rig.slide([1], 4 * mm, 0)
  expect rig.new_events() == [:move(16, 0)]
}

test "repeating the latest frame doesn't speed the pointer up" {
  var rig = Rig(defaults)
  rig.land(1, 10 * mm, 20 * mm)
  for frame in 1..=30 * 16 {
    rig.wait(1ms)
    if frame % 16 == 0 { rig.slide([1], 1_600, 0) } else { rig.send_frame() }
  }

  expect total_move(rig.new_events()) == (399, 0)
}

test "nor do the frames of a still finger in a drag" {
  var rig = Rig(defaults)
  rig.land(2, 50 * mm, 20 * mm)
  rig.press()
  rig.wait_until(300ms)
  rig.land(1, 10 * mm, 20 * mm)
  for at in 0..30 {
    rig.wait(16ms)
    rig.slide([2], if at % 2 == 0 { 10 } else { -10 }, 0)
    rig.wait(0s)
    rig.slide([1], 1_600, 0)
  }

  expect total_move(rig.new_events()) == (399, 0)
}

test "frames that are timed in bunches do speed it up" {
  (bunch, pixels) = each((1, 399), (3, 601))
  var rig = Rig(defaults)
  rig.wait_until(300ms)
  rig.land(1, 10 * mm, 20 * mm)
  for frame in 1..=30 {
    rig.wait_until(300ms + frame.round_up(bunch) * 16ms)
    rig.slide([1], 1_600, 0)
  }

  expect total_move(rig.new_events()) == (pixels, 0)
}
