// Some apps send a frame for each contact's event, so a finger stays put in the others' frames.

import touchpad { Settings }
import ./rig { Rig, defaults, flat, mm, thumb, total_move, total_scroll, with_fingers }

// A finger lands, and makes these steps to the right, 16 ms apart from 316 ms on. If there's a
// thumb, it trembles in a frame of its own this long before each step. Returns the pointer's
// travel.
fn travel_beside_a_thumb(landing: Duration, steps: [Int], thumb_lead: Duration?) -> (Int, Int) {
  var rig = Rig(defaults)
  rig.wait_until(0ms)
  if thumb_lead is not none { rig.land(thumb, 50 * mm, 55 * mm) }
  rig.wait_until(landing)
  rig.land(1, 10 * mm, 20 * mm)
  for at, step in steps {
    time = 316ms + at * 16ms
    if thumb_lead is some(lead) {
      rig.wait_until(time - lead)
      rig.slide([thumb], if at % 2 == 0 { 10 } else { -10 }, 0)
    }

    rig.wait_until(time)
    rig.slide([1], step, 0)
  }

  total_move(rig.new_events())
}

fn each_thumb_lead() -> Duration? { each(none, 0ms, 1ms, 8ms) }

test "a thumb's own frames don't speed the pointer up" {
  expect travel_beside_a_thumb(300ms, List.filled(30, 1_600), each_thumb_lead()) == (399, 0)
}

test "nor do they spoil a slow aim" {
  expect travel_beside_a_thumb(0ms, List.filled(150, 320), each_thumb_lead()) == (192, 0)
}

test "nor does repeating the latest frame" {
  var rig = Rig(defaults)
  rig.land(1, 10 * mm, 20 * mm)
  for frame in 1..=30 * 16 {
    rig.wait(1ms)
    if frame % 16 == 0 { rig.slide([1], 1_600, 0) } else { rig.send_frame() }
  }

  expect total_move(rig.new_events()) == (399, 0)
}

test "nor do the frames of a still finger in a drag" {
  var rig = Rig(defaults)
  rig.land(2, 50 * mm, 20 * mm)
  rig.press()
  rig.wait_until(300ms)
  rig.land(1, 10 * mm, 20 * mm)
  for at in 0..30 {
    rig.wait(16ms)
    rig.slide([2], if at % 2 == 0 { 10 } else { -10 }, 0)
    rig.wait(0s)
    rig.slide([1], 1_600, 0)
  }

  expect total_move(rig.new_events()) == (399, 0)
}

// Two fingers land, and press the pad at 300 ms.
fn pressed_by_two(settings: Settings = flat) -> Rig {
  var rig = with_fingers(2, settings)
  rig.wait_until(300ms)
  rig.press()
  expect rig.new_events() == [:press(:right)]
  rig
}

test "two fingers drag as far when they're reported in turn as together" {
  (settings, pixels) = each((flat, 116), (defaults, 237))
  is_in_turn = each(false, true)
  var rig = pressed_by_two(settings)
  for _ in 0..30 {
    rig.wait(5ms)
    if is_in_turn { rig.slide([1], mm, 0) } else { rig.shift([1], mm, 0) }
    rig.wait(5ms)
    rig.slide([2], mm, 0)
  }

  expect total_move(rig.new_events()) == (pixels, 0)
}

test "a drag doesn't take the longer of two fingers' uneven steps each time" {
  var rig = pressed_by_two()
  for at in 0..30 {
    step = if at % 2 == 0 { 600 } else { 1_400 }
    rig.wait(10ms)
    rig.shift([1], step, 0)
    rig.slide([2], 2 * mm - step, 0)
  }

  expect total_move(rig.new_events()) == (117, 0)
}

test "another finger takes a drag over 100 ms after the first has stopped" {
  var rig = pressed_by_two()
  rig.slide([1], mm, 0, frames: 10)
  expect total_move(rig.new_events()) == (36, 0)
  rig.slide([2], 0, mm, frames: 9)
  expect rig.new_events() == [] and rig.now == 490ms
  rig.slide([2], 0, mm, frames: 11)
  expect rig.new_events() == List.filled(11, :move(0, 4))
}

test "a fast stroke isn't taken for a leap beside a thumb" {
  expect travel_beside_a_thumb(300ms, [5 * mm, 21 * mm, 21 * mm, 21 * mm], each_thumb_lead())
    == (1_313, 0)
}

test "an id that turns up far away after a long rest is still a leap" {
  var rig = Rig(defaults)
  rig.land(1, 10 * mm, 20 * mm)
  rig.rest(300ms)
  rig.slide([1], 30 * mm, 0)
  expect rig.new_events() == []
}

test "a hard flick goes as far when its fingers are reported in turn as together" {
  is_in_turn = each(false, true)
  var rig = Rig(Settings { button_top: none, coast_time: 800ms })
  rig.wait_until(300ms)
  rig.land(1, 30 * mm, 5 * mm)
  rig.wait(0s)
  rig.land(2, 50 * mm, 5 * mm)
  for _ in 0..4 {
    rig.wait(16ms)
    if is_in_turn { rig.slide([1], 0, 21 * mm) } else { rig.shift([1], 0, 21 * mm) }
    rig.wait(0s)
    rig.slide([2], 0, 21 * mm)
  }

  rig.wait_until(380ms)
  rig.lift_all()
  rig.wait(1s)
  expect total_scroll(rig.new_events()) == (0, 3_872)
}
