// Which contacts on the button's strip are thumbs, and that a thumb changes nothing.

import random
import touchpad { Button, Contact, Settings }
import ./generator { act, send_thumb_frames, session_above_the_strip, stir_thumb, unusual_settings }
import ./rig {
  Rig, contact, defaults, fingers, flat, frame_time, is_over_4_mm, mm, thumb, total_move,
}

fn with_thumb() -> Rig {
  var rig = Rig()
  rig.land(thumb, 50 * mm, 55 * mm)
  rig.rest()
  rig
}

test "a thumb that lands, drifts and lifts does nothing" {
  var rig = Rig()
  rig.land(thumb, 50 * mm, 50 * mm)
  rig.slide([thumb], 0, -mm, frames: each(0, 4))
  rig.lift(thumb)
  expect rig.new_events() == []
}

test "one finger points beside a thumb, however far the thumb drifts meanwhile" {
  var rig = with_thumb()
  rig.land(1, 20 * mm, 20 * mm)
  rig.slide([1, thumb], 2 * mm, 0, frames: 3)
  rig.lift(1)
  rig.slide([thumb], mm, 0, frames: 2)
  expect rig.new_events() == [:move(8, 0), :move(8, 0), :move(8, 0)]
}

test "a thumb isn't counted in a tap or a click" {
  (count, button) = each((1, Button.left), (2, :right), (3, :middle))
  var rig = with_thumb()
  rig.tap(count)
  rig.wait(1s)
  rig.land_in_turn(fingers(count))
  rig.press()
  expect rig.new_events() == [:press(button), :release(button), :press(button)]
}

test "a thumb can roll into a click without dragging" {
  var rig = with_thumb()
  rig.slide([thumb], mm, 0, frames: 3)
  rig.press()
  rig.slide([thumb], mm, 0, frames: 3)
  rig.release()
  expect rig.new_events() == [:press(:left), :release(:left)]
}

test "a lone contact on the button points once it slides, until a finger lands" {
  var rig = with_thumb()
  rig.slide([thumb], mm, 0, frames: 6)
  expect rig.new_events() == [:move(4, 0)]
  rig.tap(1)
  expect rig.new_events() == [:press(:left)]
}

test "a contact that slides well off the button becomes a finger" {
  var rig = with_thumb()
  rig.land(1, 20 * mm, 40 * mm)
  rig.rest()
  rig.slide([thumb], 0, -10 * mm)
  rig.slide([1, thumb], 0, -mm)
  expect rig.new_events() == [:scroll(0, -8)]
}

test "a thumb may drift from the very frame in which another contact becomes a finger" {
  var rig = with_thumb()
  rig.land(1, 20 * mm, 51 * mm)
  rig.shift([thumb], each(3 * mm, 5 * mm), 0)
  rig.slide([1], 0, -6 * mm)
  rig.lift(1)
  for _ in 0..4 {
    rig.wait(200ms)
    rig.slide([thumb], mm, 0)
  }

  expect rig.new_events() == []
}

test "a finger that slides onto the button is still a finger" {
  var rig = Rig()
  rig.land(1, 20 * mm, 45 * mm)
  rig.slide([1], 0, 5 * mm, frames: 2)
  rig.land(2, 40 * mm, 20 * mm)
  rig.press()
  expect rig.new_events() == [:move(0, 20), :move(0, 20), :press(:right)]
}

test "two contacts that land on the button together are fingers" {
  (gap, button) = each((80ms, Button.right), (81ms, Button.left))
  var rig = Rig()
  rig.land(1, 20 * mm, 55 * mm)
  rig.wait(gap)
  rig.land(2, 40 * mm, 55 * mm)
  rig.wait(gap)
  rig.press()
  expect rig.new_events() == [:press(button)]
}

test "a thumb that was already resting isn't one of the contacts that land together" {
  var rig = with_thumb()
  rig.land(1, 20 * mm, 55 * mm)
  rig.land(2, 80 * mm, 55 * mm)
  rig.press()
  expect rig.new_events() == [:press(:right)]
}

test "a scroll that starts on the button goes on as its fingers leave it in turn" {
  var rig = Rig()
  rig.land(1, 20 * mm, 51 * mm)
  rig.land(2, 40 * mm, 58 * mm)
  rig.slide([1, 2], 0, -2 * mm, frames: 10)
  expect rig.new_events() == List.filled(10, :scroll(0, -16))
}

test "a pad with no button has no thumbs" {
  var rig = Rig(Settings { ..flat, button_top: none })
  rig.land(1, 50 * mm, 55 * mm)
  rig.lift(1)
  expect rig.new_events() == [:press(:left)]
}

// A thumb and a finger land on the button in one frame, and rest for 300 ms.
fn with_hand_on_button() -> Rig {
  var rig = Rig()
  rig.land_together([contact(thumb, 50 * mm, 55 * mm), contact(1, 20 * mm, 52 * mm)])
  rig.rest(300ms)
  rig
}

test "a thumb that landed with a finger stops counting once the finger has gone over 4 mm" {
  var rig = with_hand_on_button()
  for frame in 1..=30 {
    rig.slide([1], 0, -mm)
    expect rig.new_events() == match frame {
      1..=4 => [:scroll(0, -4)]
      5..=14 => []
      else => [:move(0, -4)]
    }
  }

  rig.press()
  expect rig.new_events() == [:press(:left)]
}

test "two contacts that slide together from the button scroll" {
  var rig = with_hand_on_button()
  rig.slide([1, thumb], 0, -mm, frames: 10)
  expect rig.new_events() == List.filled(10, :scroll(0, -8))
}

test "two contacts that rest on the button right-click" {
  var rig = with_hand_on_button()
  rig.press()
  expect rig.new_events() == [:press(:right)]
}

test "a thumb that was left behind is like any other, even if it has only just landed" {
  var rig = Rig()
  rig.land(thumb, 50 * mm, 55 * mm)
  rig.land(1, 20 * mm, 55 * mm)
  rig.slide([1], 5 * mm, 0)
  rig.slide([thumb], 2 * mm, 0, frames: 2)
  rig.rest()
  rig.slide([1], mm, 0)
  expect rig.new_events() == [:move(4, 0)]

  // It has now slid over 4 mm itself, with only a contact from the button beside it.
  rig.slide([thumb], 1, 0)
  rig.slide([1, thumb], mm, 0)
  expect rig.new_events() == [:scroll(8, 0)]
}

test "two resting contacts are thumbs from the very frame in which a third becomes a finger" {
  var rig = with_thumb()
  rig.land(1, 20 * mm, 55 * mm)
  rig.land(2, 80 * mm, 55 * mm)
  rig.slide([thumb], 0, each(5 * mm, -10 * mm))
  rig.wait(100ms)
  rig.slide([thumb], mm, 0)
  expect rig.new_events() == [:move(4, 0)]
}

test "a contact that lands on the button just after another has slid doesn't interrupt it" {
  var rig = Rig()
  rig.land(1, 20 * mm, 55 * mm)
  rig.slide([1], 5 * mm, 0)
  rig.shift([1], mm, 0)
  rig.land(thumb, 50 * mm, 55 * mm)
  rig.slide([1], mm, 0)
  expect rig.new_events() == [:move(4, 0), :move(4, 0)]
}

test "a thumb that has moved over 1.5 mm still pairs with a new one beside a finger that has slid" {
  var rig = with_thumb()
  rig.slide([thumb], 5 * mm, 0)
  rig.land(1, 20 * mm, 55 * mm)
  rig.slide([1], 2 * mm, 0)
  rig.land(2, 80 * mm, 55 * mm)
  rig.press()
  expect rig.new_events() == [:press(:right)]
}

test "a palm that has slid leaves no contact behind" {
  var rig = Rig()
  rig.type_key()
  rig.land(8, 90 * mm, each(10 * mm, 55 * mm))
  rig.slide([8], 5 * mm, 0)
  rig.rest()
  rig.land(1, 20 * mm, 55 * mm)
  rig.land(2, 40 * mm, 55 * mm)
  rig.press()
  expect rig.new_events() == [:press(:right)]
}

// Some apps send a frame for each contact's event. A finger lands, and makes these steps to the
// right, 16 ms apart from 316 ms on. If there's a thumb, it trembles in a frame of its own this
// long before each step. Returns the pointer's travel.
fn travel_beside_a_thumb(landing: Duration, steps: [Int], thumb_lead: Duration?) -> (Int, Int) {
  var rig = Rig(defaults)
  rig.wait_until(0ms)
  if thumb_lead is not none { rig.land(thumb, 50 * mm, 55 * mm) }
  rig.wait_until(landing)
  rig.land(1, 10 * mm, 20 * mm)
  for at, step in steps {
    time = 316ms + at * 16ms
    if thumb_lead is some(lead) {
      rig.wait_until(time - lead)
      rig.slide([thumb], if at % 2 == 0 { 10 } else { -10 }, 0)
    }

    rig.wait_until(time)
    rig.slide([1], step, 0)
  }

  total_move(rig.new_events())
}

fn each_thumb_lead() -> Duration? { each(none, 0ms, 1ms, 8ms) }

test "a thumb's own frames don't speed the pointer up" {
  expect travel_beside_a_thumb(300ms, List.filled(30, 1_600), each_thumb_lead()) == (399, 0)
}

test "nor do they spoil a slow aim" {
  expect travel_beside_a_thumb(0ms, List.filled(150, 320), each_thumb_lead()) == (192, 0)
}

test "a fast stroke isn't taken for a leap beside a thumb" {
  expect travel_beside_a_thumb(300ms, [5 * mm, 21 * mm, 21 * mm, 21 * mm], each_thumb_lead())
    == (1_313, 0)
}

test "a thumb that comes, trembles and goes changes no event" (seed: u64) {
  var bare = Rig(), with_thumb = Rig(), rng = random.new(seed)
  for action in session_above_the_strip(seed) {
    stir_thumb(edit with_thumb, edit rng)
    act(edit bare, action)
    act(edit with_thumb, action)
    expect with_thumb.new_events() == bare.new_events()
  }
}

test "nor does one that has frames of its own, at any gains" (seed: u64) {
  settings = Settings { ..unusual_settings(seed), button_top: 50 * mm }
  var bare = Rig(settings), with_thumb = Rig(settings), rng = random.new(seed)
  for action in session_above_the_strip(seed) {
    // Both pads wait for the same moment, however many frames the thumb sends first.
    until = bare.now + match action {
      :wait(time) => time
      :type_key => 0s
      else => frame_time
    }

    send_thumb_frames(edit with_thumb, edit rng, until)
    bare.wait_until(until)
    with_thumb.wait_until(until)
    if action is not :wait(_) {
      act(edit bare, action)
      act(edit with_thumb, action)
    }

    expect with_thumb.new_events() == bare.new_events()
  }
}

// The finger may go in any direction and at any pace, and so may stay on the button or pass 4 mm
// while the two are still new there. At this gain, a micrometer is a pixel.
test "a thumb that landed with a finger is as good as lifted once that one has slid" (seed: u64) {
  var rng = random.new(seed)
  var resting = Rig(Settings { ..flat, slow_gain: 1_000_000, fast_gain: 1_000_000 })
  finger = Contact { id: 1, x: 20 * mm, y: 50 * mm + rng.below(10 * mm) }
  var rest = Contact { id: thumb, x: 50 * mm, y: 50 * mm + rng.below(10 * mm) }
  for next in if rng.below(2) == 0 { [finger, rest] } else { [rest, finger] } {
    resting.wait((1 + rng.below(8) * rng.below(2)) * 10ms)
    resting.land(next.id, next.x, next.y)
  }

  if rng.below(2) == 0 { resting.rest() }
  pace = 1 + rng.below(3 * mm)
  (x, y) = [(pace, 0), (-pace, 0), (0, pace), (0, -pace), (pace, -pace)][rng.below(5)]
  var lifted = copy resting, has_slid = false
  for frame in 1..=100 {
    // It stays within 1.5 mm of where it landed, and then within 4 mm of where it was left.
    sway = if has_slid { 2_800 } else { mm }
    slid = Contact { ..finger, x: finger.x + frame * x, y: finger.y + frame * y }
    swayed = Contact {
      ..rest,
      x: rest.x + rng.below(2 * sway) - sway,
      y: rest.y + rng.below(2 * sway) - sway,
    }

    if not has_slid and is_over_4_mm(finger, slid) {
      has_slid = true
      rest = swayed
    }

    resting.replace_all([slid, swayed])
    if has_slid { lifted.replace_all([slid]) } else { lifted.replace_all([slid, swayed]) }
    expect resting.new_events() == lifted.new_events()
  }

  resting.press()
  expect resting.new_events() == [:press(if has_slid { :left } else { :right })]
}
