// Swapping the left and right buttons, from the start or on a pad that's in use.

import random
import touchpad { Button, Settings }
import ./generator { act, session_with_flicks, unusual_settings }
import ./rig { Rig, defaults, fingers, flat, mm, thumb, total_move, total_scroll }

const swapped = Settings { ..defaults, are_buttons_swapped: true }

// A finger lands at 150 ms, rests until 400 ms, and has gone 5 mm by 900 ms.
fn drag_after_a_tap(edit rig: Rig) {
  rig.wait_until(150ms)
  rig.land_together(fingers(1))
  rig.wait_until(400ms)
  rig.send_frame()
  rig.slide([1], 100, 0, frames: 50)
  events = rig.new_events()
  expect events.all(event => event is :move(_, _)) and total_move(events) == (20, 0)
}

test "swapped, a one-finger tap presses the right button, and waits for a drag" {
  var rig = Rig(swapped)
  rig.wait_until(0ms)
  rig.tap_together(1)
  expect rig.new_events() == [:press(:right)]
  rig.expect_release_at(260ms, :right)
}

test "swapped, two fingers tap the left button and three the middle one, with no wait" {
  (count, button) = each((2, Button.left), (3, :middle))
  var rig = Rig(swapped)
  rig.wait_until(0ms)
  rig.tap_together(count)
  expect rig.new_events() == [:press(button), :release(button)] and rig.pad.deadline() is none
}

test "swapped, the physical click trades left for right" {
  (count, button) = each((0, Button.right), (1, :right), (2, :left), (3, :middle), (4, :middle))
  var rig = Rig(swapped)
  rig.wait_until(0ms)
  rig.land_together(fingers(count))
  rig.wait_until(300ms)
  rig.press()
  expect rig.new_events() == [:press(button)]
  rig.wait_until(350ms)
  rig.release()
  expect rig.new_events() == [:release(button)]
}

test "swapped, a thumb still doesn't count in a click" {
  var rig = Rig(swapped)
  rig.land(thumb, 50 * mm, 55 * mm)
  rig.wait(100ms)
  rig.land(1, 30 * mm, 20 * mm)
  rig.wait(200ms)
  expect rig.new_events() == []
  rig.press()
  expect rig.new_events() == [:press(:right)]
  rig.wait(50ms)
  rig.release()
  expect rig.new_events() == [:release(:right)]
}

test "swapped, a tap drags with the right button" {
  var rig = Rig(swapped)
  rig.wait_until(0ms)
  rig.tap_together(1)
  expect rig.new_events() == [:press(:right)]
  drag_after_a_tap(edit rig)
  rig.lift(1)
  expect rig.now == 910ms and rig.new_events() == []
  rig.expect_release_at(1_410ms, :right)
}

test "swapped, a physical click keeps a drag's right button, and ends the drag" {
  var rig = Rig(swapped)
  rig.wait_until(0ms)
  rig.tap_together(1)
  expect rig.new_events() == [:press(:right)]
  drag_after_a_tap(edit rig)
  rig.press()
  rig.wait(50ms)
  expect rig.new_events() == []
  rig.release()
  expect rig.now == 960ms and rig.new_events() == [:release(:right)]
  expect rig.pad.deadline() is none
}

test "the swap can be turned on and off between taps" {
  var rig = Rig(defaults)
  expect not rig.pad.are_buttons_swapped()
  rig.wait_until(0ms)
  rig.tap_together(1)
  rig.wait(240ms)
  expect rig.new_events() == [:press(:left), :release(:left)]

  for _ in 0..2 { rig.pad.set_buttons_swapped(true) }
  expect rig.pad.are_buttons_swapped()
  rig.wait_until(400ms)
  rig.tap_together(1)
  expect rig.new_events() == [:press(:right)]
  rig.expect_release_at(660ms, :right)

  rig.wait(40ms)
  rig.pad.set_buttons_swapped(false)
  rig.wait_until(800ms)
  rig.tap_together(1)
  expect rig.new_events() == [:press(:left)]
  rig.expect_release_at(1_060ms, :left)
}

test "the switch doesn't wait for the fingers to lift" {
  var rig = Rig(defaults)
  rig.wait_until(0ms)
  rig.land_together(fingers(1))
  rig.pad.set_buttons_swapped(true)
  rig.wait_until(60ms)
  rig.lift_all()
  expect rig.new_events() == [:press(:right)]
  rig.expect_release_at(260ms, :right)
}

test "a reset keeps the latest choice" {
  (settings, choice, button) = each((defaults, true, Button.right), (swapped, false, Button.left))
  var rig = Rig(settings)
  rig.pad.set_buttons_swapped(choice)
  expect rig.pad.reset() == [] and rig.pad.are_buttons_swapped() == choice
  rig.wait_until(0ms)
  rig.tap_together(1)
  expect rig.new_events() == [:press(button)]
}

fn flip(edit rig: Rig) {
  rig.pad.set_buttons_swapped(not rig.pad.are_buttons_swapped())
}

test "flipping the switch loses no fraction of a pixel" {
  var rig = Rig(defaults)
  rig.wait_until(0ms)
  rig.land_together(fingers(1))
  rig.wait_until(300ms)
  rig.send_frame()
  for _ in 0..50 {
    rig.slide([1], 100, 0)
    flip(edit rig)
  }

  expect total_move(rig.new_events()) == (20, 0)
}

test "the switch doesn't end the typing pause" {
  var rig = Rig(defaults)
  rig.type_key()
  rig.pad.set_buttons_swapped(true)
  rig.wait_until(200ms)
  rig.tap_together(1)
  rig.rest()
  expect rig.new_events() == []
}

test "the switch doesn't disturb a coast" {
  var rig = Rig(Settings { ..defaults, coast_time: 800ms })
  rig.wait_until(0ms)
  rig.land_together(fingers(2))
  rig.wait_until(300ms)
  rig.send_frame()
  rig.slide([1, 2], 0, 2 * mm, frames: 10)
  _ = rig.new_events()
  rig.wait_until(410ms)
  rig.lift_all()
  rig.wait(400ms)
  rig.pad.set_buttons_swapped(true)
  expect rig.pad.deadline() == 820ms
  rig.wait(390ms)
  expect rig.pad.deadline() == 1_210ms
  rig.wait(10ms)
  expect rig.pad.deadline() is none and total_scroll(rig.new_events()) == (0, 640)
}

// Returns a pad that was flipped just after a tap at 0, the tap's button, and the opposite one.
fn each_flip_after_a_tap() -> (Rig, Button, Button) {
  (down, other) = each((Button.left, Button.right), (:right, :left))
  var rig = Rig(if down == :left { defaults } else { swapped })
  rig.wait_until(0ms)
  rig.tap_together(1)
  expect rig.new_events() == [:press(down)]
  flip(edit rig)
  expect rig.pad.held_button() == down
  (rig, down, other)
}

test "a button that's down at the switch is released as itself, whatever releases it" {
  (flipped, down, _) = each_flip_after_a_tap()
  var rig = copy flipped
  events = match each(0..4) {
    0 => rig.pad.tick(260ms)
    1 => rig.pad.update(260ms, [], false)
    2 => rig.pad.key_typed(100ms)
    else => rig.pad.reset()
  }

  expect events == [:release(down)]
}

test "a drag keeps its tap's button past the switch, when it's repositioned and pressed too" {
  (flipped, down, _) = each_flip_after_a_tap()
  var rig = copy flipped
  drag_after_a_tap(edit rig)
  rig.lift(1)
  expect rig.pad.deadline() == 1_410ms
  rig.wait_until(1s)
  rig.land_together(fingers(1))
  rig.wait_until(1_300ms)
  rig.press()
  expect rig.new_events() == [] and rig.pad.held_button() == down
  rig.release()
  expect rig.new_events() == [:release(down)]
}

test "a second tap releases the old button, and presses the new one" {
  (flipped, down, other) = each_flip_after_a_tap()
  var rig = copy flipped
  rig.wait_until(150ms)
  rig.tap_together(1)
  expect rig.new_events() == [:release(down), :press(other)]
  rig.expect_release_at(410ms, other)
}

test "a physical click keeps its button past the switch, and the next one changes" {
  (count, first, next) = each((1, Button.left, Button.right), (2, :right, :left))
  var rig = Rig(defaults)
  rig.is_pressed = true
  rig.land_together(fingers(count))
  flip(edit rig)
  rig.rest()
  expect rig.new_events() == [:press(first)] and rig.pad.held_button() == first
  rig.release()
  rig.press()
  expect rig.new_events() == [:release(first), :press(next)]
}

table opposite(button: Button) -> Button {
  :left   => :right
  :right  => :left
  :middle => :middle
}

// How often the switch was flipped at the moments when it could do harm.
data Flips { with_button_down: Int = 0, in_coast: Int = 0 }

// Plays a session on a pad whose switch is set at random, and on one that's never swapped. The
// first has to give the second's events, with each button named as the switch was at its press.
fn play_with_flips(settings: Settings, seed: u64) -> Flips {
  var rng = random.new(seed ^ 1), is_swapped = rng.below(2) == 0
  var plain = Rig(settings), flipped = Rig(Settings { ..settings, are_buttons_swapped: is_swapped })
  var down: Button? = none, flips = Flips {}
  for action in session_with_flicks(seed) {
    if rng.below(3) == 0 {
      is_swapped = not is_swapped
      for _ in 0..=rng.below(2) { flipped.pad.set_buttons_swapped(is_swapped) }
      if down is not none { flips.with_button_down += 1 }
      if down is none and plain.pad.deadline() is not none { flips.in_coast += 1 }
    }

    act(edit plain, action)
    act(edit flipped, action)
    var events = flipped.new_events(), expected = plain.new_events()
    if rng.below(100) == 0 {
      events.append(flipped.pad.reset())
      expected.append(plain.pad.reset())
    }

    for edit event in expected {
      if event is :press(button) {
        named = if is_swapped { opposite(button) } else { button }
        down = named
        event = :press(named)
      } else if event is :release(_) {
        event = :release(down.take() else panic("a button is down"))
      }
    }

    expect events == expected and flipped.pad.deadline() == plain.pad.deadline()
    expect flipped.pad.held_button() == down and flipped.pad.are_buttons_swapped() == is_swapped
  }

  flips
}

test "swapping at any moment changes only which button an event names" (seed: u64) {
  settings = each(flat, unusual_settings(seed))
  _ = play_with_flips(Settings { ..settings, coast_time: each(0s, 2s) }, seed)
}

test "sessions flip the switch while a button is down, and in a coast" {
  all = [1, 2, 3, 4, 5].map(seed => play_with_flips(Settings { ..flat, coast_time: 2s }, u64(seed)))
  expect all.sum(flips => flips.with_button_down) > 100 and all.sum(flips => flips.in_coast) > 10
}
