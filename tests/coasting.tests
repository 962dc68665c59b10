// How a flick starts a coast, what stops one, and the touch that catches the page.

import touchpad { Button, Settings }
import ./rig { Rig, contact, defaults, fingers, flat, mm, thumb, total_scroll }

const coasting = Settings { ..defaults, coast_time: 800ms }

// Lands two fingers, rests them for 300 ms, and moves them by x and y in each of 10 frames.
fn scroll_two_fingers(edit rig: Rig, x: Int = 0, y: Int = 2 * mm) {
  rig.land_together(fingers(2))
  rig.rest(300ms)
  rig.slide([1, 2], x, y, frames: 10)
}

// Lifts both fingers in one frame, and forgets the events before it.
fn lift_both(edit rig: Rig) {
  _ = rig.new_events()
  rig.lift_together([1, 2])
}

fn flicked(settings: Settings = coasting, x: Int = 0, y: Int = 2 * mm) -> Rig {
  var rig = Rig(settings)
  scroll_two_fingers(edit rig, x, y)
  lift_both(edit rig)
  rig
}

// Ticks at each deadline for this long, and returns how far the page went.
fn scrolled_in(edit rig: Rig, time: Duration) -> (Int, Int) {
  rig.wait(time)
  events = rig.new_events()
  expect events.all(event => event is :scroll(_, _))
  total_scroll(events)
}

// The next tick is due, so whatever stops the coast now has something to drop.
fn halfway_through_a_coast() -> Rig {
  var rig = flicked()
  expect scrolled_in(edit rig, 400ms) == (0, 480)
  rig.wait_without_ticks(10ms)
  rig
}

test "a flick coasts for the coast time" {
  (is_scroll_natural, sign) = each((false, 1), (true, -1))
  var rig = flicked(Settings { ..coasting, is_scroll_natural })
  expect rig.new_events() == [] and rig.pad.deadline() == rig.now + 10ms
  rig.wait(10ms)
  expect rig.new_events() == [:scroll(0, sign * 15)] and rig.pad.deadline() == rig.now + 10ms
  expect scrolled_in(edit rig, 390ms) == (0, sign * (480 - 15))
  expect scrolled_in(edit rig, 400ms) == (0, sign * (640 - 480))
  expect rig.pad.deadline() is none
}

test "with a coast time of 0, the page stops as the fingers lift" {
  var rig = flicked(Settings { ..coasting, coast_time: 0s })
  expect rig.new_events() == [] and rig.pad.deadline() is none
}

test "a tick or a frame sends all that's due, however late, and nothing twice" {
  var rig = flicked()
  is_frame = each(false, true)
  events = [400ms, 400ms, 300ms, 5s].map(time => {
    if is_frame { rig.pad.update(rig.now + time, [], false) } else { rig.pad.tick(rig.now + time) }
  })

  expect events == [[:scroll(0, 480)], [], [], [:scroll(0, 160)]]
  expect rig.pad.deadline() is none
}

test "a late tick doesn't shift the deadlines" {
  var rig = flicked()
  expect rig.pad.tick(rig.now + 15ms) == [:scroll(0, 23)]
  expect rig.pad.deadline() == rig.now + 20ms
}

test "a slow stroke doesn't coast, and a very fast one counts as 80 mm" {
  expect flicked(y: 500).pad.deadline() is none
  var rig = flicked(y: 15 * mm)
  expect scrolled_in(edit rig, 1s) == (0, 3_200)
}

test "a coast carries on from the fraction that the fingers left" {
  var rig = Rig(coasting)
  scroll_two_fingers(edit rig, y: 511)
  expect total_scroll(rig.new_events()) == (0, 40)
  lift_both(edit rig)
  expect scrolled_in(edit rig, 1s) == (0, 164)
}

test "fingers that rest before they lift coast less, or not at all" {
  (time, distance) = each((40ms, 320), (80ms, 0))
  var rig = Rig(coasting)
  scroll_two_fingers(edit rig)
  rig.rest(time)
  lift_both(edit rig)
  expect (rig.pad.deadline() is none) == (distance == 0)
  expect scrolled_in(edit rig, 1s) == (0, distance)
}

test "a slightly slanted flick goes straight" {
  (x, distance) = each((900, 0), (mm, 320))
  var rig = flicked(x: x)
  expect scrolled_in(edit rig, 1s) == (distance, 640)
}

test "the last finger has to lift less than 100 ms after the first" {
  (time, distance) = each((99ms, 640), (99_999us, 640), (100ms, 0))
  var rig = Rig(coasting)
  scroll_two_fingers(edit rig)
  _ = rig.new_events()
  rig.lift(1)
  expect rig.pad.deadline() is none
  rig.wait(time)
  rig.lift(2)
  expect scrolled_in(edit rig, 1s) == (0, distance)
}

test "a key, a press or a landing before the last lift spoils a flick" {
  var rig = Rig(coasting)
  scroll_two_fingers(edit rig)
  if each(false, true) { rig.lift(1) }
  match each("key", "press", "landing", "leap") {
    "key" => rig.type_key()
    "press" => {
      rig.press()
      rig.release()
    }
    "landing" => {
      rig.land(3, 70 * mm, 20 * mm)
      rig.lift(3)
    }
    else => rig.slide([2], 41 * mm, 0)
  }

  lift_both(edit rig)
  expect rig.new_events() == [] and rig.pad.deadline() is none
}

test "pointing, dragging and three fingers never coast" {
  (count, is_pressed) = each((1, false), (1, true), (2, true), (3, false))
  var rig = Rig(coasting)
  rig.is_pressed = is_pressed
  rig.land_in_turn(fingers(count))
  rig.rest()
  rig.slide([1, 2, 3], 0, 2 * mm, frames: 10)
  rig.is_pressed = false
  rig.lift_all()
  expect rig.pad.deadline() is none
}

test "a key or a reset stops a coast" {
  var rig = halfway_through_a_coast()
  events = if each(false, true) { rig.pad.key_typed(rig.now) } else { rig.pad.reset() }
  expect events == [] and rig.pad.deadline() is none
  expect rig.pad.tick(rig.now + 400ms) == []
}

test "a press stops a coast, and clicks as ever" {
  var rig = halfway_through_a_coast()
  rig.press()
  rig.release()
  rig.rest()
  expect rig.new_events() == [:press(:left), :release(:left)]
}

test "a finger stops a coast, and what's unsent is dropped, even past the end time" {
  var rig = halfway_through_a_coast()
  rig.wait_without_ticks(each(0s, 5s))
  rig.land(3, 20 * mm, 20 * mm)
  expect rig.pad.deadline() is none
  rig.rest()
  expect rig.new_events() == []
}

test "a thumb that rests throughout doesn't stop a coast" {
  var rig = Rig(coasting)
  rig.land(thumb, 50 * mm, 55 * mm)
  rig.wait(300ms)
  scroll_two_fingers(edit rig)
  lift_both(edit rig)
  rig.rest()
  expect total_scroll(rig.new_events()) == (0, 640)
}

test "nor does one that comes and goes" {
  var rig = flicked()
  rig.rest(200ms)
  rig.land(thumb, 50 * mm, 55 * mm)
  rig.rest(200ms)
  rig.lift(thumb)
  rig.rest()
  expect total_scroll(rig.new_events()) == (0, 640)
}

test "a thumb or a palm stops a coast once it has slid over 4 mm" {
  var rig = Rig(coasting)
  is_palm = each(false, true)
  rig.land(9, 80 * mm, if is_palm { 20 * mm } else { 55 * mm })
  if is_palm { rig.type_key() }
  rig.rest()
  scroll_two_fingers(edit rig)
  lift_both(edit rig)
  rig.slide([9], 4 * mm, 0)
  expect rig.new_events() == [:scroll(0, 15)]
  rig.slide([9], 1, 0)
  expect rig.new_events() == [] and rig.pad.deadline() is none
}

test "a frame that's refused leaves a coast as it was" {
  var rig = halfway_through_a_coast()
  finger = contact(3, 20 * mm, 20 * mm)
  expect rig.pad.update(rig.now, [finger, finger], true) fails _
  expect scrolled_in(edit rig, 1s) == (0, 160)
}

test "a coast ends even if the clock runs out first" {
  var rig = Rig(coasting)
  rig.wait_until(Duration.from_seconds(Int.max_value()) - 1s)
  scroll_two_fingers(edit rig)
  lift_both(edit rig)
  expect scrolled_in(edit rig, 1s) == (0, 640) and rig.pad.deadline() is none
}

// Lands some fingers in one frame, and lifts them 60 ms later, with frames in between.
fn touch_briefly(edit rig: Rig, count: Int = 1) {
  rig.land_together(fingers(count))
  rig.rest(50ms)
  rig.lift_all()
}

test "the touch that catches the page doesn't click, but the next one does" {
  var rig = halfway_through_a_coast()
  touch_briefly(edit rig, count: each(1..=4))
  expect rig.new_events() == [] and rig.pad.deadline() is none
  rig.wait(100ms)
  touch_briefly(edit rig)
  expect rig.new_events() == [:press(:left)]
}

test "a tap after a coast has ended clicks" {
  var rig = flicked()
  expect scrolled_in(edit rig, 800ms) == (0, 640)
  rig.wait(10ms)
  touch_briefly(edit rig)
  expect rig.new_events() == [:press(:left)]
}

test "a touch is a catch until the end time, whether or not the ticks came" {
  (time, clicks) = each((799_999us, false), (800ms, true), (5s, true))
  var rig = flicked()
  rig.wait_without_ticks(time)
  rig.land(3, 20 * mm, 20 * mm)
  rig.lift(3)
  expect rig.new_events() == if clicks { [:press(:left)] } else { [] }
}

test "a catch is held still like a possible tap, even with taps off, and may go on to point" {
  var rig = flicked(Settings { ..flat, coast_time: 800ms, is_tap_enabled: each(true, false) })
  rig.land(3, 20 * mm, 20 * mm)
  rig.slide([3], 500, 0, frames: 3)
  expect rig.new_events() == []

  // It either goes too far for a tap, or stays too long.
  (time, x) = each((10ms, 500), (210ms, -500))
  rig.wait(time)
  rig.slide([3], x, 0)
  expect rig.new_events() == [:move(x / 250, 0)]
}

test "a finger that lands soon after a catch points, and doesn't drag" {
  var rig = halfway_through_a_coast()
  touch_briefly(edit rig)
  rig.land(3, 20 * mm, 20 * mm)
  rig.slide([3], 2 * mm, 0)
  expect rig.new_events() is [:move(_, 0)] and rig.pad.held_button() is none
}

test "a catch can press the pad" {
  (count, button) = each((1, Button.left), (2, :right), (3, :middle))
  var rig = halfway_through_a_coast()
  rig.land_in_turn(fingers(count))
  rig.press()
  rig.release()
  for id in 1..=count { rig.lift(id) }
  expect rig.new_events() == [:press(button), :release(button)]
}

test "a catch can flick again, which doesn't add to the old speed" {
  var rig = flicked()
  sign = each(1, -1)
  scroll_two_fingers(edit rig, y: sign * mm)
  lift_both(edit rig)
  expect scrolled_in(edit rig, 1s) == (0, sign * 320)
}

test "a catch doesn't click if its fingers land on the strip and then above it" {
  var rig = halfway_through_a_coast()
  rig.land_together([contact(3, 20 * mm, 52 * mm), contact(4, 60 * mm, 52 * mm)])
  rig.land(5, 40 * mm, 45 * mm)
  rig.lift_all()
  rig.rest()
  expect rig.new_events() == []
}

test "a finger that replaces a catch is only part of it while that's held still" {
  (time, clicks) = each((200ms, false), (200_001us, true))
  var rig = halfway_through_a_coast()
  rig.land(3, 20 * mm, 20 * mm)
  rig.wait(time)
  rig.replace_all([contact(4, 40 * mm, 20 * mm)])
  rig.lift(4)
  expect rig.new_events() == if clicks { [:press(:left)] } else { [] }
}

test "a finger that replaces a catch within the tap time doesn't click, even if the catch moved" {
  (time, clicks) = each((640ms, false), (800ms, false), (800_001us, true), (810ms, true))
  var rig = flicked()
  rig.wait_until(600ms)
  _ = rig.new_events()
  rig.land_together([contact(3, 30 * mm, 55 * mm), contact(4, 50 * mm, 55 * mm)])
  expect rig.pad.deadline() is none
  rig.wait_until(620ms)
  rig.slide([3], 0, -2 * mm)
  expect rig.new_events() == [:scroll(0, -7)]  // The coast left a fraction the other way.

  rig.wait_until(time)
  rig.land(5, 70 * mm, 20 * mm)
  rig.wait(60ms)
  rig.lift_all()
  expect rig.new_events() == if clicks { [:press(:left)] } else { [] }
  expect rig.pad.deadline() == if clicks { time + 260ms } else { none }
}

test "the time for replacing a catch is the caller's tap time" {
  (tap_time, time, clicks) =
    each((100ms, 700ms, false), (100ms, 710ms, true), (300ms, 900ms, false), (300ms, 910ms, true))

  var rig = Rig(Settings { ..flat, tap_time, coast_time: 800ms })
  rig.wait_until(0ms)
  scroll_two_fingers(edit rig)
  lift_both(edit rig)
  expect rig.now == 410ms
  rig.wait_until(600ms)
  rig.land_together([contact(3, 30 * mm, 55 * mm), contact(4, 50 * mm, 55 * mm)])
  expect rig.pad.deadline() is none
  rig.wait_until(620ms)
  rig.slide([3], 0, -2 * mm)
  rig.wait_until(time)
  rig.land(5, 70 * mm, 20 * mm)
  rig.wait(60ms)
  expect rig.new_events().all(event => event is :scroll(_, _))
  rig.lift_all()
  expect rig.new_events() == if clicks { [:press(:left)] } else { [] }
}

test "replacing a catch that has moved doesn't start its time again, but a still one does" {
  has_moved = each(false, true)
  var rig = halfway_through_a_coast()
  for id in [3, 4, 5] {
    rig.replace_all([contact(id, 20 * mm, 20 * mm)])
    if has_moved and id < 5 { rig.slide([id], 2 * mm, 0) }
    rig.wait(140ms)
  }

  rig.lift(5)
  expect rig.new_events().has(:press(:left)) == has_moved
}

test "a chain of still replacements keeps a catch going, if each comes within the tap time" {
  (time, clicks) = each((200ms, false), (200_001us, true))
  var rig = halfway_through_a_coast()
  rig.land(3, 20 * mm, 20 * mm)
  for (id, gap) in [(4, 200ms), (5, 200ms), (6, time)] {
    rig.wait(gap)
    rig.replace_all([contact(id, 20 * mm, 20 * mm)])
  }

  rig.lift(6)
  expect rig.new_events() == if clicks { [:press(:left)] } else { [] }
}

test "a key ends a catch, so the next finger can tap" {
  var rig = flicked(Settings { ..coasting, typing_pause: 0s })
  rig.land(3, 20 * mm, 20 * mm)
  rig.type_key()
  rig.tap(1)
  expect rig.new_events() == [:press(:left)]
}

test "fingers whose time has gone back to before a key are palms, and don't flick" {
  var rig = Rig(Settings { ..coasting, typing_pause: 0s })
  expect rig.pad.key_typed(1s) == []
  scroll_two_fingers(edit rig)
  lift_both(edit rig)
  expect rig.new_events() == [] and rig.pad.deadline() is none
}
