// The physical click: which button it presses, and the wobble that it holds back.

import random
import touchpad { Button, Settings }
import ./rig { Rig, fingers, flat, mm, past_report_lag, with_fingers }

test "the number of fingers chooses the button" {
  (count, button) = each((0, Button.left), (1, :left), (2, :right), (3, :middle), (4, :middle))
  var rig = with_fingers(count)
  rig.press()
  expect rig.new_events() == [:press(button)]
  rig.release()
  expect rig.new_events() == [:release(button)]
}

test "a click is released as the same button after fingers land or lift" {
  var rig = with_fingers(2)
  rig.press()
  if each(true, false) { rig.lift(1) } else { rig.land(3, 70 * mm, 20 * mm) }
  rig.release()
  expect rig.new_events() == [:press(:right), :release(:right)]
}

test "while one finger holds the click, another drags, lifts and drags again" {
  var rig = with_fingers(1)
  rig.press()
  rig.wait(past_report_lag)
  for id in [2, 3] {
    rig.land(id, 60 * mm, 20 * mm)
    rig.slide([id], mm, 0)
    rig.lift(id)
  }

  rig.release()
  expect rig.new_events() == [:press(:left), :move(4, 0), :move(4, 0), :release(:left)]
}

test "a click that lands with its fingers counts them" {
  var rig = with_fingers(1)
  rig.is_pressed = true
  rig.land(2, 50 * mm, 20 * mm)
  expect rig.new_events() == [:press(:right)]
}

test "reset releases a click" {
  var rig = with_fingers(2)
  rig.press()
  expect rig.pad.reset() == [:release(:right)]
  expect rig.pad.reset() == []
}

test "after a reset, a pad that's still pressed clicks again, by the fingers that it has then" {
  var rig = Rig()
  rig.wait_until(0ms)
  rig.land_together(fingers(2))
  rig.wait_until(300ms)
  rig.press()
  rig.lift(2)
  expect rig.new_events() == [:press(:right)]
  expect rig.pad.reset() == [:release(:right)]
  rig.send_frame()
  expect rig.now == 320ms and rig.new_events() == [:press(:left)]
  rig.wait_until(400ms)
  rig.release()
  expect rig.new_events() == [:release(:left)]
}

test "wobble during and after a click moves nothing, however long the click lasts" {
  (count, button) = each((1, Button.left), (2, :right))
  var rig = with_fingers(count)
  rig.shift([1, 2], 0, 2 * mm)
  rig.press()
  for _ in 0..20 {
    rig.slide([1, 2], 0, 500, frames: 3)
    rig.slide([1, 2], 0, -500, frames: 3)
  }

  rig.shift([1, 2], 0, -2 * mm)
  rig.release()
  rig.slide([1, 2], -500, 0, frames: 3)
  expect rig.new_events() == [:press(button), :release(button)]
}

test "a drag starts once the finger leaves its place, with no jump to catch up" {
  var rig = with_fingers(1)
  rig.press()
  rig.slide([1], 500, 0, frames: 4)
  rig.slide([1], -250, 0)
  expect rig.new_events() == [:press(:left), :move(2, 0), :move(-1, 0)]
}

test "fine movement comes back soon after a click" {
  var rig = with_fingers(1)
  rig.press()
  rig.release()
  rig.rest(180ms)
  rig.slide([1], 250, 0, frames: 2)
  expect rig.new_events() == [:press(:left), :release(:left), :move(1, 0)]
}

test "a finger that the pad reports up to 80 ms after the press doesn't slip" {
  (delay, slips) = each((80ms, false), (80_001us, true), (81ms, true))
  var rig = Rig()
  rig.press()
  expect rig.new_events() == [:press(:left)]
  rig.wait(delay)
  rig.land(1, 20 * mm, 20 * mm)
  rig.slide([1], 0, mm)
  rig.release()
  expect rig.new_events() == if slips { [:move(0, 4), :release(:left)] } else { [:release(:left)] }
}

test "a finger that's reported after the press drags once it leaves where it landed" {
  var rig = Rig()
  rig.press()
  rig.land(1, 20 * mm, 20 * mm)
  rig.slide([1], mm, 0)
  expect rig.new_events() == [:press(:left)]
  rig.slide([1], mm, 0, frames: 2)
  expect rig.new_events() == [:move(4, 0), :move(4, 0)]
}

test "a finger that's reported late under another one's id is held too" {
  var rig = with_fingers(1)
  rig.press()
  rig.slide([1], 41 * mm, 0)
  rig.slide([1], mm, 0)
  expect rig.new_events() == [:press(:left)]
}

test "a finger that lands after a quick click has been let up isn't held" {
  var rig = Rig(Settings { ..flat, is_tap_enabled: false })
  rig.press()
  rig.release()
  rig.land(1, 20 * mm, 20 * mm)
  rig.slide([1], mm, 0)
  expect rig.new_events() == [:press(:left), :release(:left), :move(4, 0)]
}

// The fingers wander at any pace, so some only wobble and others go on to drag.
test "fingers that are reported up to 80 ms after a press move just as if they weren't late" (
  seed: u64,
) {
  var rng = random.new(seed), prompt = Rig()
  prompt.wait(rng.below(1_000) * 1ms)
  var late = copy prompt
  late.press()
  count = 1 + rng.below(3)
  for id in 1..=count {
    late.wait(rng.below(80_000 / count + 1) * 1us)
    late.land(id, id * 20 * mm, rng.below(60 * mm))
  }

  prompt.is_pressed = true
  prompt.land_together(late.contacts)
  prompt.rest()
  late.rest()
  _ = prompt.new_events()
  expect late.new_events() == [:press(:left)]

  pace = 1 << rng.below(11)
  for _ in 0..100 {
    id = 1 + rng.below(count)
    prompt.slide([id], rng.below(2 * pace + 1) - pace, rng.below(2 * pace + 1) - pace)
    late.replace_all(prompt.contacts)
    expect late.new_events() == prompt.new_events()
  }
}
