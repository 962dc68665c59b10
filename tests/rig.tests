// A pad for tests to touch. It sends a frame for each action, and collects the events.
//
// A frame is sent at the moment that the test has waited for. If the test hasn't waited since its
// last frame or key, the frame comes 10 ms later, as it would from a real pad.

import touchpad { Button, Contact, Event, Settings, Touchpad }

pub const mm = 1_000
pub const frame_time = 10ms

// A finger that lands this long after a press can't have made it, so the click doesn't hold it.
pub const past_report_lag = 90ms

// A finger that lands this long after another wasn't put down with it, so it joins a drag.
pub const past_together_time = 90ms

// This long after the finger that leads a drag has stopped, another can take over.
pub const past_keep_time = 110ms

// The id that tests give to a thumb.
pub const thumb = 9

// The strip begins 50 mm down the pad, and the pointer goes farther when the finger is fast.
pub const defaults = Settings { button_top: 50 * mm }

// Four pixels for each millimeter, at any speed.
pub const flat = Settings { ..defaults, slow_gain: 4_000, fast_gain: 4_000 }

pub type Rig {
  pub pad: Touchpad,
  pub readonly now: Duration = 0s,
  has_waited: Bool = false,

  // A change to these goes out in the next frame, together with that frame's own action.
  pub contacts: List<Contact> = [],
  pub is_pressed: Bool = false,

  events: List<Event> = [],
}

pub fn Rig.new(settings: Settings = flat) -> Rig { Rig { pad: Touchpad(settings) } }

// Returns a rig on which this many fingers have just landed, one by one, so they may still tap.
pub fn with_fingers(count: Int, settings: Settings = flat) -> Rig {
  var rig = Rig(settings)
  rig.land_in_turn(fingers(count))
  rig
}

// The same, once they've rested for long enough that their smallest step counts.
pub fn with_resting_fingers(count: Int, settings: Settings = flat) -> Rig {
  var rig = with_fingers(count, settings)
  rig.rest()
  rig
}

// Taps, lands again and drags by eight pixels. It's then too late for a second finger to scroll.
pub fn dragging() -> Rig {
  var rig = Rig()
  rig.tap(1)
  rig.land(1, 20 * mm, 20 * mm)
  rig.slide([1], 2 * mm, 0)
  rig.wait(past_together_time)
  expect rig.new_events() == [:press(:left), :move(8, 0)]
  rig
}

pub fn contact(id: Int, x: Int, y: Int) -> Contact { Contact { id, x, y } }

// Fingers in a row above the strip, at (30, 20), (50, 20) and so on. Their ids start at 1.
pub fn fingers(count: Int) -> List<Contact> {
  List.filled_by(count, at => contact(at + 1, (30 + at * 20) * mm, 20 * mm))
}

pub fn Rig.send_frame(edit self) {
  if not @has_waited { @now += frame_time }
  @has_waited = false
  @events.append(@pad.update(@now, @contacts, @is_pressed))
}

pub fn Rig.land(edit self, id: Int, x: Int, y: Int) { @land_together([contact(id, x, y)]) }

pub fn Rig.land_in_turn(edit self, contacts: [Contact]) {
  for next in contacts { @land_together([next]) }
}

pub fn Rig.land_together(edit self, contacts: [Contact]) {
  @contacts.extend(contacts)
  @send_frame()
}

pub fn Rig.lift(edit self, id: Int) { @lift_together([id]) }

pub fn Rig.lift_together(edit self, ids: [Int]) {
  @contacts.retain(down => not ids.has(down.id))
  @send_frame()
}

pub fn Rig.lift_all(edit self) { @replace_all([]) }

// Sends a frame with just these contacts, so any others lift in it.
pub fn Rig.replace_all(edit self, contacts: [Contact]) {
  @contacts = contacts
  @send_frame()
}

pub fn Rig.press(edit self) {
  @is_pressed = true
  @send_frame()
}

pub fn Rig.release(edit self) {
  @is_pressed = false
  @send_frame()
}

pub fn Rig.type_key(edit self) {
  @has_waited = false
  @events.append(@pad.key_typed(@now))
}

// Moves some contacts without sending a frame, so that it happens together with the next action.
pub fn Rig.shift(edit self, ids: [Int], x: Int, y: Int) {
  for edit down in @contacts {
    if ids.has(down.id) {
      down.x += x
      down.y += y
    }
  }
}

// Moves some contacts by x and y in each of a number of frames.
pub fn Rig.slide(edit self, ids: [Int], x: Int, y: Int, frames: Int = 1) {
  for _ in 0..frames {
    @shift(ids, x, y)
    @send_frame()
  }
}

// Lands some fingers one by one, and then lifts them in the same order. Their ids start at 1.
pub fn Rig.tap(edit self, count: Int) {
  @land_in_turn(fingers(count))
  for id in 1..=count { @lift(id) }
}

// Lands some fingers in one frame, and lifts them in another 60 ms later.
pub fn Rig.tap_together(edit self, count: Int) {
  @land_together(fingers(count))
  @wait(60ms)
  @lift_all()
}

// Keeps everything as it is for this long, with a frame every 10 ms.
pub fn Rig.rest(edit self, time: Duration = 1s) {
  for _ in 0..time / frame_time {
    @wait_without_ticks(frame_time)
    @send_frame()
  }
}

// Lets time pass with no frames, and ticks only when the pad has asked for that.
pub fn Rig.wait(edit self, time: Duration) {
  @wait_without_ticks(time)
  while @pad.deadline() is some(deadline) and deadline <= @now {
    @events.append(@pad.tick(deadline))
  }
}

pub fn Rig.wait_until(edit self, time: Duration) { @wait(time - @now) }

// Lets time pass for a caller that misses its deadlines, so that the next call finds them due.
pub fn Rig.wait_without_ticks(edit self, time: Duration) {
  @now += time
  @has_waited = true
}

// Waits for a deadline at just this time, which releases this button and does nothing else.
pub fn Rig.expect_release_at(edit self, time: Duration, button: Button) {
  expect @pad.held_button() == button and @pad.deadline() == time
  @wait_until(time)
  expect @new_events() == [:release(button)]
  expect @pad.held_button() is none and @pad.deadline() is none
}

// Returns the events since the last time that this was called.
pub fn Rig.new_events(edit self) -> List<Event> { replace(edit @events, []) }

pub fn total_move(events: [Event]) -> (Int, Int) {
  moves = events.filter_map(event => if event is :move(x, y) { (x, y) } else { none })
  (moves.sum(move => move.0), moves.sum(move => move.1))
}

pub fn total_scroll(events: [Event]) -> (Int, Int) {
  scrolls = events.filter_map(event => if event is :scroll(x, y) { (x, y) } else { none })
  (scrolls.sum(scroll => scroll.0), scrolls.sum(scroll => scroll.1))
}

// Returns the button that these events leave down, and expects them to make sense to a mouse.
pub fn button_left_down(events: [Event]) -> Button? {
  var down: Button? = none
  for event in events {
    match event {
      :press(button) => expect replace(edit down, button) is none
      :release(button) => expect down.take() == button
      :move(x, y) | :scroll(x, y) => expect x != 0 or y != 0
    }
  }

  down
}

pub fn is_over_4_mm(from: Contact, to: Contact) -> Bool {
  (to.x - from.x).pow(2) + (to.y - from.y).pow(2) >= 4_001 * 4_001
}
