// Tap-and-drag: what starts a drag, keeps it going and ends it. lead.tests has drags by several
// fingers.

import random
import touchpad { Event, Settings }
import ./rig { Rig, dragging, flat, frame_time, mm, total_move }

test "a tap presses at once, and releases at its deadline" {
  var rig = Rig()
  expect rig.pad.deadline() is none
  rig.tap(1)
  expect rig.new_events() == [:press(:left)]
  expect rig.pad.deadline() == rig.now + 200ms
  expect rig.pad.tick(rig.now + 199_999us) == []
  expect rig.pad.tick(rig.now + 200ms) == [:release(:left)]
  expect rig.pad.deadline() is none
}

test "two or three quick taps are as many clicks" {
  var rig = Rig(), clicks = List<Event>()
  for _ in 0..each(2, 3) {
    rig.tap(1)
    clicks.extend([:press(:left), :release(:left)])
  }

  rig.wait(200ms)
  expect rig.new_events() == clicks
}

test "a drag goes on while the finger is repositioned, and ends when it stays away" {
  var rig = dragging()
  rig.lift(1)
  rig.wait(490ms)
  rig.land(2, 80 * mm, 40 * mm)
  expect rig.pad.deadline() is none
  rig.slide([2], 0, -2 * mm)
  rig.rest()
  rig.lift(2)
  rig.wait(499ms)
  expect rig.new_events() == [:move(0, -8)]
  rig.wait(1ms)
  expect rig.new_events() == [:release(:left)]
}

test "a finger that comes back too late only points, even if the deadline was missed" {
  var rig = dragging()
  rig.lift(1)
  rig.wait_without_ticks(500ms)
  rig.land(2, 80 * mm, 40 * mm)
  rig.slide([2], 2 * mm, 0)
  expect rig.new_events() == [:release(:left), :move(8, 0)]
}

// Drags until 260 ms. At 660 ms a contact lands at this y, and goes 0.3 mm up in each of the next
// nine frames, until 750 ms.
fn back_for_a_drag_at(y: Int) -> Rig {
  var rig = Rig()
  rig.wait_until(0ms)
  rig.tap_together(1)
  rig.wait_until(150ms)
  rig.land(1, 30 * mm, 20 * mm)
  rig.wait_until(250ms)
  rig.slide([1], 10 * mm, 0)
  rig.lift(1)
  expect rig.new_events() == [:press(:left), :move(40, 0)]
  rig.wait_until(660ms)
  rig.land(1, 30 * mm, y)
  rig.slide([1], 0, -300, frames: 9)
  rig
}

test "a finger that comes back on the strip is taken for a thumb, so its drag runs out" {
  var rig = back_for_a_drag_at(52 * mm)
  rig.expect_release_at(760ms, :left)
  rig.slide([1], 0, -300, frames: 5)
  expect rig.now == 800ms and rig.new_events() == []
  rig.slide([1], 0, -300)
  expect rig.new_events() == [:move(0, -1)]
  rig.slide([1], 0, -300, frames: 9)
  expect total_move(rig.new_events()) == (0, 1 - 12)
}

test "one that comes back just above the strip goes on dragging" {
  var rig = back_for_a_drag_at(49 * mm)
  rig.slide([1], 0, -300, frames: 15)
  events = rig.new_events()
  expect events.all(event => event is :move(_, _)) and total_move(events) == (0, -22)
  expect rig.now == 900ms and rig.pad.held_button() == :left
}

test "a tap ends a drag at once, without another click" {
  var rig = dragging()
  rig.lift(1)
  rig.tap(1)
  expect rig.new_events() == [:release(:left)]
  expect rig.pad.deadline() is none
}

test "a drag stays put when a finger lands or lifts, even if the other one shifts" {
  var rig = dragging()
  rig.shift([1], 3 * mm, 0)
  rig.land(2, 70 * mm, 10 * mm)
  rig.shift([1, 2], -3 * mm, 0)
  rig.lift(each(1, 2))
  expect rig.new_events() == []
}

test "a slow drag adds up, by a tap or by a click, and beside a finger that's still" {
  var rig = dragging()
  if each(false, true) {
    rig.press()
    rig.slide([1], 2 * mm, 0)
    _ = rig.new_events()
  }

  if each(false, true) { rig.land(2, 80 * mm, 40 * mm) }
  rig.slide([1], 7, -1, frames: 1_000)
  expect total_move(rig.new_events()) == (28, -4)
}

// Leaves the left button down, and no finger on the pad.
fn waiting_for_a_finger(has_dragged: Bool) -> Rig {
  var rig = if has_dragged { dragging() } else { Rig() }
  if has_dragged { rig.lift(1) } else { rig.tap(1) }
  _ = rig.new_events()
  rig
}

test "two fingers right after a tap or a drag scroll, and don't drag" {
  var rig = waiting_for_a_finger(each(false, true))
  rig.land(1, 20 * mm, 20 * mm)
  rig.land(2, 40 * mm, 20 * mm)
  rig.slide([1, 2], 0, 2 * mm)
  expect rig.new_events() == [:release(:left), :scroll(0, 16)]
}

// A finger lands, and goes 1 mm down every 10 ms for 200 ms. A second lands after this delay, and
// moves with it. Returns the events before that frame, in it, and from then until both have lifted.
fn scroll_with_a_late_finger(
  edit rig: Rig,
  delay: Duration,
) -> (List<Event>, List<Event>, List<Event>) {
  rig.land(1, 30 * mm, 10 * mm)
  frames = delay / frame_time
  rig.slide([1], 0, mm, frames: frames - 1)
  before = rig.new_events()
  rig.shift([1], 0, mm)
  rig.land(2, 50 * mm, 12 * mm)
  landing = rig.new_events()
  rig.slide([1, 2], 0, mm, frames: 20 - frames)
  rig.lift_all()
  (before, landing, rig.new_events())
}

test "a second finger within 80 ms turns a drag into a scroll, even if the first has moved" {
  (has_dragged, pause) = each((false, 90ms), (true, 340ms))
  (delay, moved, scrolled) = each((20ms, 0, 144), (80ms, 24, 96))
  var rig = waiting_for_a_finger(has_dragged)
  rig.wait(pause)
  (before, landing, after) = scroll_with_a_late_finger(edit rig, delay)
  expect before == List.filled(moved / 4, :move(0, 4))
  expect landing == [:release(:left)]
  expect after == List.filled(scrolled / 8, :scroll(0, 8))
  expect rig.pad.deadline() is none
}

test "a later second finger joins the drag" {
  var rig = waiting_for_a_finger(each(false, true))
  rig.wait(90ms)  // The button is still waiting for the first finger.
  (before, landing, after) = scroll_with_a_late_finger(edit rig, 90ms)
  expect landing == [] and before + after == List.filled(72 / 4, :move(0, 4))
  expect rig.pad.deadline() == rig.now + 500ms
}

test "a second finger doesn't end a drag that has become a physical click" {
  var rig = waiting_for_a_finger(false)
  rig.land(1, 20 * mm, 20 * mm)
  rig.slide([1], 2 * mm, 0)
  expect rig.new_events() == [:move(8, 0)]
  rig.is_pressed = true
  if each(false, true) { rig.send_frame() }
  rig.land(2, 80 * mm, 40 * mm)
  expect rig.new_events() == []
}

test "a frame that's out of order doesn't make a later second finger an early one" {
  var rig = waiting_for_a_finger(false)
  rig.land(1, 20 * mm, 20 * mm)
  rig.slide([1], mm, 0, frames: 8)
  rig.land(2, 80 * mm, 40 * mm)
  rig.wait(-20ms)
  rig.send_frame()
  expect rig.pad.held_button() == :left
}

test "a two-finger tap right after a tap or a drag is a right click" {
  var rig = waiting_for_a_finger(each(false, true))
  rig.tap(2)
  expect rig.new_events() == [:release(:left), :press(:right), :release(:right)]
}

test "a physical click right after a tap or a drag is a click of its own" {
  var rig = waiting_for_a_finger(each(false, true))
  rig.land(1, 20 * mm, 20 * mm)
  rig.press()
  rig.release()
  expect rig.new_events() == [:release(:left), :press(:left), :release(:left)]
}

test "pressing the pad in the middle of a drag keeps the drag until it's let up" {
  var rig = dragging()
  rig.land(2, 80 * mm, 40 * mm)
  rig.press()
  rig.rest()
  expect rig.new_events() == []
  rig.release()
  expect rig.new_events() == [:release(:left)]
}

test "a click keeps a drag whose finger is so still that the pad sends no frame, and a key doesn't" {
  (time, is_kept) = each((200ms, false), (200_001us, true))
  var rig = waiting_for_a_finger(each(false, true))
  rig.land(1, 20 * mm, 20 * mm)
  rig.wait(time)
  is_click = each(false, true)
  if is_click { rig.press() } else { rig.type_key() }
  expect rig.new_events().has(:release(:left)) == not (is_click and is_kept)
}

test "reset ends a drag" {
  var rig = dragging()
  expect rig.pad.reset() == [:release(:left)]
}

// The first finger goes at any pace, and a short tap time may run out before the second lands.
test "two fingers that land within 80 ms do the same after a tap or a drag as without one" (
  seed: u64,
) {
  var rng = random.new(seed)
  settings = Settings { ..flat, tap_time: (1 + rng.below(20)) * 10ms, coast_time: 800ms }
  var held = Rig(settings), fresh = Rig(settings)
  held.tap(1)
  if rng.below(2) == 0 {
    held.land(1, 20 * mm, 20 * mm)
    held.slide([1], 2 * mm, 0)
    held.lift(1)
  }

  held.wait(rng.below(200) * 1ms)
  fresh.wait_until(held.now)
  delay = if rng.below(4) == 0 { 80ms } else { rng.below(80_000) * 1us }
  (frames, pace) = (1 + rng.below(8), 1 << rng.below(14))
  (x, y) = (rng.below(2 * pace + 1) - pace, rng.below(2 * pace + 1) - pace)
  var rigs = [held, fresh]
  for edit rig in rigs {
    rig.land(1, 20 * mm, 20 * mm)
    landed_at = rig.now
    for _ in 1..frames {
      rig.wait(delay / frames)
      rig.slide([1], x, y)
    }

    _ = rig.new_events()
    rig.wait_until(landed_at + delay)
    rig.shift([1], x, y)
    rig.land(2, 40 * mm, 20 * mm)
    rig.slide([1, 2], x, y, frames: 10)
    rig.lift(1)
    rig.lift(2)
    rig.wait(1s)
  }

  expect rigs[0].new_events() == [Event.release(:left)] + rigs[1].new_events()
}
