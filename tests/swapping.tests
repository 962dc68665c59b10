import touchpad { Button, Contact, Settings }
import ./rig { Rig, mm, total_move }

const plain = Settings { button_top: 50 * mm }
const swapped = Settings { ..plain, are_buttons_swapped: true }

// Ticks at each deadline on the way, and then sends a frame with this many fingers.
fn frame_at(edit rig: Rig, time: Duration, fingers: Int, is_pressed: Bool = false) {
  rig.wait(time - rig.now)
  rig.contacts.clear()
  for id in 1..=fingers {
    rig.contacts.push(Contact { id, x: (10 + id * 20) * mm, y: 20 * mm })
  }

  rig.is_pressed = is_pressed
  rig.now = time - rig.frame_time
  rig.send_frame()
}

fn tap_at(edit rig: Rig, time: Duration, fingers: Int = 1) {
  frame_at(edit rig, time, fingers)
  frame_at(edit rig, time + 60ms, 0)
}

fn expect_release_at(edit rig: Rig, time: Duration, button: Button) {
  expect rig.pad.held_button() == button and rig.pad.deadline() == time
  rig.wait(time - rig.now)
  expect rig.new_events() == [:release(button)]
  expect rig.pad.held_button() is none and rig.pad.deadline() is none
}

// A finger lands at 150 ms, rests until 400 ms, and has gone 5 mm by 900 ms.
fn drag_after_a_tap(edit rig: Rig) {
  frame_at(edit rig, 150ms, 1)
  frame_at(edit rig, 400ms, 1)
  rig.slide([1], 100, 0, frames: 50)
  events = rig.new_events()
  expect events.all(event => event is :move(_, _)) and total_move(events) == (20, 0)
}

test "swapped, a one-finger tap presses the right button, and waits for a drag" {
  var rig = Rig(swapped)
  tap_at(edit rig, 0ms)
  expect rig.new_events() == [:press(:right)]
  expect_release_at(edit rig, 260ms, :right)
}

test "swapped, two fingers tap the left button and three the middle one, with no wait" {
  (fingers, button) = each((2, Button.left), (3, :middle))
  var rig = Rig(swapped)
  tap_at(edit rig, 0ms, fingers)
  expect rig.new_events() == [:press(button), :release(button)] and rig.pad.deadline() is none
}

test "swapped, the physical click trades left for right" {
  (fingers, button) = each((0, Button.right), (1, :right), (2, :left), (3, :middle), (4, :middle))
  var rig = Rig(swapped)
  frame_at(edit rig, 0ms, fingers)
  frame_at(edit rig, 300ms, fingers, is_pressed: true)
  expect rig.new_events() == [:press(button)]
  frame_at(edit rig, 350ms, fingers)
  expect rig.new_events() == [:release(button)]
}

test "swapped, a thumb still doesn't count in a click" {
  var rig = Rig(swapped)
  thumb = Contact { id: 9, x: 50 * mm, y: 55 * mm }
  finger = Contact { id: 1, x: 30 * mm, y: 20 * mm }
  expect rig.pad.update(0ms, [thumb], false) == []
  expect rig.pad.update(100ms, [thumb, finger], false) == []
  expect rig.pad.update(300ms, [thumb, finger], true) == [:press(:right)]
  expect rig.pad.update(350ms, [thumb, finger], false) == [:release(:right)]
}

test "swapped, a tap drags with the right button" {
  var rig = Rig(swapped)
  tap_at(edit rig, 0ms)
  expect rig.new_events() == [:press(:right)]
  drag_after_a_tap(edit rig)
  rig.lift(1)
  expect rig.now == 910ms and rig.new_events() == []
  expect_release_at(edit rig, 1_410ms, :right)
}

test "swapped, a physical click keeps a drag's right button, and ends the drag" {
  var rig = Rig(swapped)
  tap_at(edit rig, 0ms)
  expect rig.new_events() == [:press(:right)]
  drag_after_a_tap(edit rig)
  rig.press()
  rig.wait(40ms)
  expect rig.new_events() == []
  rig.release()
  expect rig.now == 960ms and rig.new_events() == [:release(:right)]
  expect rig.pad.deadline() is none
}
