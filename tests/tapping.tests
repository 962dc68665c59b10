// Which touches are taps, and which button each one clicks.

import touchpad { Button, Settings }
import ./rig { Rig, flat, mm }

test "the number of fingers in a tap chooses the button, though they land and lift in turn" {
  (count, button) = each((1, Button.left), (2, :right), (3, :middle))
  var rig = Rig()
  rig.tap(count)
  rig.rest()
  expect rig.new_events() == [:press(button), :release(button)]
}

test "four fingers don't tap" {
  var rig = Rig()
  rig.tap(4)
  rig.rest()
  expect rig.new_events() == []
}

test "a tap that slips a little clicks where the pointer was" {
  var rig = Rig()
  rig.land(1, 30 * mm, 20 * mm)
  rig.slide([1], 500, 0, frames: 3)
  rig.lift(1)
  rig.rest()
  expect rig.new_events() == [:press(:left), :release(:left)]
}

test "a finger that moves away isn't a tap, even if it comes back" {
  var rig = Rig()
  rig.land(1, 30 * mm, 20 * mm)
  rig.slide([1], 500, 0, frames: 4)
  rig.slide([1], -2 * mm, 0)
  rig.lift(1)
  expect rig.new_events() == [:move(2, 0), :move(-8, 0)]
}

test "a tap lasts 200 ms at most, even if no frame comes in between" {
  (length, clicks) = each((200ms, 1), (200_001us, 0))
  var rig = Rig()
  rig.land(1, 30 * mm, 20 * mm)
  rig.wait(length)
  rig.lift(1)
  expect rig.new_events().count(event => event is :press(_)) == clicks
}

test "a quick physical click isn't a tap as well" {
  var rig = Rig()
  rig.land(1, 30 * mm, 20 * mm)
  rig.press()
  rig.release()
  rig.lift(1)
  rig.rest()
  expect rig.new_events() == [:press(:left), :release(:left)]
}

test "a finger that lands just as a click is let up isn't a tap" {
  var rig = Rig()
  rig.press()
  rig.is_pressed = false
  rig.tap(1)
  expect rig.new_events() == [:press(:left), :release(:left)]
}

test "a finger that's only reported after a quick click is over taps too" {
  var rig = Rig()
  rig.wait_until(0ms)
  rig.press()
  expect rig.new_events() == [:press(:left)]
  rig.wait_until(60ms)
  rig.release()
  expect rig.new_events() == [:release(:left)]
  rig.wait_until(70ms)
  rig.tap_together(1)
  expect rig.new_events() == [:press(:left)]
  rig.expect_release_at(330ms, :left)
}

test "a tap has no shortest time, so a contact that flickers as it lifts taps" {
  var rig = Rig()
  rig.wait_until(0ms)
  rig.land(1, 10 * mm, 20 * mm)
  rig.wait_until(300ms)
  rig.slide([1], 10 * mm, 0)
  rig.lift(1)
  rig.land(1, 20 * mm, 20 * mm)
  expect rig.new_events() == [:move(40, 0)]
  rig.lift(1)
  expect rig.new_events() == [:press(:left)]
  rig.expect_release_at(530ms, :left)
}

test "a finger that brushes the pad while another is pointing isn't a tap" {
  var rig = Rig()
  rig.land(9, 90 * mm, 20 * mm)
  rig.rest()
  rig.tap(1)
  rig.lift(9)
  expect rig.new_events() == []
}

test "a leap isn't a tap" {
  var rig = Rig()
  rig.land(1, 30 * mm, 20 * mm)
  rig.slide([1], 40 * mm, 0)
  rig.lift(1)
  expect rig.new_events() == []
}

test "with taps off, nothing clicks and no motion is held back" {
  var rig = Rig(Settings { ..flat, is_tap_enabled: false })
  rig.land(1, 30 * mm, 20 * mm)
  rig.slide([1], 250, 0)
  rig.lift(1)
  expect rig.new_events() == [:move(1, 0)]
}
