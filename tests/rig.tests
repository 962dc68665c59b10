// A pad for tests to touch. It sends a frame for each action, and collects the events.
//
// A frame is sent at the moment that the test has waited for. If the test hasn't waited since its
// last frame or key, the frame comes 10 ms later, as it would from a real pad.

import touchpad { Contact, Event, Settings, Touchpad }

pub const mm = 1_000
pub const frame_time = 10ms

// A finger that lands this long after a press can't have made it, so the click doesn't hold it.
pub const past_report_lag = 90ms

// A finger that lands this long after another wasn't put down with it, so it joins a drag.
pub const past_together_time = 90ms

// This long after the finger that leads a drag has stopped, another can take over.
pub const past_keep_time = 110ms

// Four pixels for each millimeter, at any speed.
pub const flat = Settings { button_top: 50 * mm, slow_gain: 4_000, fast_gain: 4_000 }

pub type Rig {
  pub pad: Touchpad,
  pub readonly now: Duration = 0s,
  has_waited: Bool = false,
  pub contacts: List<Contact> = [],
  pub is_pressed: Bool = false,
  events: List<Event> = [],
}

pub fn Rig.new(settings: Settings = flat) -> Rig { Rig { pad: Touchpad(settings) } }

pub fn Rig.send_frame(edit self) {
  if not @has_waited { @now += frame_time }
  @has_waited = false
  @events.append(@pad.update(@now, @contacts, @is_pressed))
}

pub fn Rig.land(edit self, id: Int, x: Int, y: Int) {
  @contacts.push(Contact { id, x, y })
  @send_frame()
}

pub fn Rig.lift(edit self, id: Int) {
  @contacts.retain(contact => contact.id != id)
  @send_frame()
}

pub fn Rig.press(edit self) {
  @is_pressed = true
  @send_frame()
}

pub fn Rig.release(edit self) {
  @is_pressed = false
  @send_frame()
}

pub fn Rig.type_key(edit self) {
  @has_waited = false
  @events.append(@pad.key_typed(@now))
}

// Moves some contacts without sending a frame, so that it happens together with the next action.
pub fn Rig.shift(edit self, ids: [Int], x: Int, y: Int) {
  for edit contact in @contacts {
    if ids.has(contact.id) {
      contact.x += x
      contact.y += y
    }
  }
}

// Moves some contacts by x and y in each of a number of frames.
pub fn Rig.slide(edit self, ids: [Int], x: Int, y: Int, frames: Int = 1) {
  for _ in 0..frames {
    @shift(ids, x, y)
    @send_frame()
  }
}

// Lands some fingers one by one, and then lifts them in the same order. Their ids start at 1.
pub fn Rig.tap(edit self, count: Int) {
  for id in 1..=count { @land(id, id * 20 * mm, 20 * mm) }
  for id in 1..=count { @lift(id) }
}

// Keeps everything as it is for this long, with a frame every 10 ms.
pub fn Rig.rest(edit self, time: Duration = 1s) {
  for _ in 0..time / frame_time {
    @wait_without_ticks(frame_time)
    @send_frame()
  }
}

// Lets time pass with no frames, and ticks only when the pad has asked for that.
pub fn Rig.wait(edit self, time: Duration) {
  @wait_without_ticks(time)
  while @pad.deadline() is some(deadline) and deadline <= @now {
    @events.append(@pad.tick(deadline))
  }
}

pub fn Rig.wait_until(edit self, time: Duration) { @wait(time - @now) }

// Lets time pass for a caller that misses its deadlines, so that the next call finds them due.
pub fn Rig.wait_without_ticks(edit self, time: Duration) {
  @now += time
  @has_waited = true
}

// Returns the events since the last time that this was called.
pub fn Rig.new_events(edit self) -> List<Event> { replace(edit @events, []) }

pub fn total_move(events: [Event]) -> (Int, Int) {
  moves = events.filter_map(event => if event is :move(x, y) { (x, y) } else { none })
  (moves.sum(move => move.0), moves.sum(move => move.1))
}

pub fn total_scroll(events: [Event]) -> (Int, Int) {
  scrolls = events.filter_map(event => if event is :scroll(x, y) { (x, y) } else { none })
  (scrolls.sum(scroll => scroll.0), scrolls.sum(scroll => scroll.1))
}
