// Generates long sessions of mixed gestures, and settings to try them with, for other files' tests.

import random
import touchpad { Button, Contact, Settings }
import ./rig { Rig, mm, thumb }

pub type Id = Int where 1 <= it <= 3

pub type Action =
  | land_or_lift(Id, Bool)  // If true, it lands on the button.
  | slide(List<Id>, Int, Int)
  | tap(Id)
  | press_or_release
  | type_key
  | wait(Duration)

// Makes a long session, in which gestures follow each other closely enough to interact.
pub fn session(seed: u64) -> List<Action> {
  var rng = random.new(seed), actions = List<Action>()
  for _ in 0..300 {
    id = 1 + rng.below(1 + rng.below(3))
    ids: List<Id> = if rng.below(3) == 0 { [1, 2, 3] } else { [id] }
    actions.push(match rng.below(20) {
      0..=6 => :land_or_lift(id, rng.below(4) == 0)
      7..=12 => :slide(ids, rng.below(6 * mm) - 3 * mm, rng.below(6 * mm) - 3 * mm)
      13..=14 => :tap(id)
      15 => :press_or_release
      16 if rng.below(3) == 0 => :type_key
      else => :wait((1 + rng.below(60)) * 10ms)
    })
  }

  actions
}

// A finger that landed on the button together with a thumb would be taken for its partner.
pub fn session_above_the_strip(seed: u64) -> List<Action> {
  session(seed).map(action => {
    if action is :land_or_lift(id, _) { Action.land_or_lift(id, false) } else { action }
  })
}

// A session seldom flicks by chance. This one often empties the pad, and then flicks two fingers.
pub fn session_with_flicks(seed: u64) -> List<Action> {
  both: List<Action> = [:land_or_lift(1, false), :land_or_lift(2, false)]
  var actions = List<Action>()
  for part in session(seed).chunks(30) {
    actions.extend(part)
    actions.extend([:tap(3), :wait(1s)])
    actions.append(both + [:slide([1, 2], 0, 10 * mm)] + both)
  }

  actions
}

// Varies every setting, within a range that a session will notice.
pub fn unusual_settings(seed: u64) -> Settings {
  var rng = random.new(seed)
  Settings {
    button_top: if rng.below(4) == 0 { none } else { 45 * mm + rng.below(10 * mm) },
    slow_gain: rng.below(30_000),
    fast_gain: rng.below(30_000),
    scroll_gain: rng.below(30_000),
    is_scroll_natural: rng.below(2) == 0,
    is_tap_enabled: rng.below(4) > 0,
    tap_time: rng.below(70) * 10ms,
    drag_start_time: rng.below(70) * 10ms,
    reposition_time: rng.below(70) * 10ms,
    typing_pause: rng.below(70) * 10ms,
  }
}

pub fn act(edit rig: Rig, action: Action) {
  match action {
    :land_or_lift(id, _) if rig.contacts.any(contact => contact.id == id) => rig.lift(id)
    :land_or_lift(id, is_on_button) =>
      rig.land(id, id * 20 * mm, if is_on_button { 55 * mm } else { 20 * mm })
    :slide(ids, x, y) => rig.slide(ids, x, y)
    :tap(count) => {
      for id in 1..=3 { rig.lift(id) }
      rig.tap(count)
    }
    :press_or_release => if rig.is_pressed { rig.release() } else { rig.press() }
    :type_key => rig.type_key()
    :wait(time) => rig.wait(time)
  }
}

// The thumb lands, trembles or lifts, without a frame being sent.
pub fn stir_thumb(edit rig: Rig, edit rng: random.Rng) {
  rig.contacts.retain(contact => contact.id != thumb)
  if rng.below(10) > 0 {
    (x, y) = (50 * mm + rng.below(2_800), 50 * mm + rng.below(2_800))
    rig.contacts.insert(0, Contact { id: thumb, x, y })
  }
}

// Sends a few frames in which only the thumb stirs, at any moments from now until this one.
pub fn send_thumb_frames(edit rig: Rig, edit rng: random.Rng, until: Duration) {
  for _ in 0..rng.below(4) {
    stir_thumb(edit rig, edit rng)
    rig.wait_without_ticks((until - rig.now) * rng.below(5) / 4)
    rig.send_frame()
  }
}

test "sessions reach every kind of event" {
  var rig = Rig()
  for action in session(1) + session(2) { act(edit rig, action) }
  events = rig.new_events()
  expect Button.all.all(button => events.has(:press(button)))
  expect events.any(event => event is :move(_, _)) and events.any(event => event is :scroll(_, _))
}
