// Tries the rules of NOTES.md on generated sessions.

import random
import touchpad { Button, Contact, Coordinate, Event, Settings, Touchpad }
import ./rig {
  Rig, flat, frame_time, mm, past_keep_time, past_together_time, thumb, total_move, total_scroll,
}

type Id = Int where 1 <= it <= 3
type Nudge = Int where -750 <= it <= 750

type Action =
  | land_or_lift(Id, Bool)  // If true, it lands on the button.
  | slide(List<Id>, Int, Int)
  | tap(Id)
  | press_or_release
  | type_key
  | wait(Duration)

// Makes a long session, in which gestures follow each other closely enough to interact.
fn session(seed: u64) -> List<Action> {
  var rng = random.new(seed), actions = List<Action>()
  for _ in 0..300 {
    id = 1 + rng.below(1 + rng.below(3))
    ids: List<Id> = if rng.below(3) == 0 { [1, 2, 3] } else { [id] }
    actions.push(match rng.below(20) {
      0..=6 => :land_or_lift(id, rng.below(4) == 0)
      7..=12 => :slide(ids, rng.below(6 * mm) - 3 * mm, rng.below(6 * mm) - 3 * mm)
      13..=14 => :tap(id)
      15 => :press_or_release
      16 if rng.below(3) == 0 => :type_key
      else => :wait((1 + rng.below(60)) * 10ms)
    })
  }

  actions
}

fn act(edit rig: Rig, action: Action) {
  match action {
    :land_or_lift(id, _) if rig.contacts.any(contact => contact.id == id) => rig.lift(id)
    :land_or_lift(id, is_on_button) =>
      rig.land(id, id * 20 * mm, if is_on_button { 55 * mm } else { 20 * mm })
    :slide(ids, x, y) => rig.slide(ids, x, y)
    :tap(count) => {
      for id in 1..=3 { rig.lift(id) }
      rig.tap(count)
    }
    :press_or_release => if rig.is_pressed { rig.release() } else { rig.press() }
    :type_key => rig.type_key()
    :wait(time) => rig.wait(time)
  }
}

// Returns the button that these events leave down, and expects them to make sense to a mouse.
fn button_left_down(events: [Event]) -> Button? {
  var down: Button? = none
  for event in events {
    match event {
      :press(button) => expect replace(edit down, button) is none
      :release(button) => expect down.take() == button
      :move(x, y) | :scroll(x, y) => expect x != 0 or y != 0
    }
  }

  down
}

test "sessions reach every kind of event" {
  var rig = Rig()
  for action in session(1) + session(2) { act(edit rig, action) }
  events = rig.new_events()
  expect Button.all.all(button => events.has(:press(button)))
  expect events.any(event => event is :move(_, _)) and events.any(event => event is :scroll(_, _))
}

test "buttons pair up, and none is down half a second after the hand has gone" (seed: u64) {
  var rig = Rig(), events = List<Event>()
  for action in session(seed) {
    act(edit rig, action)
    events.append(rig.new_events())

    var abandoned = copy rig
    abandoned.is_pressed = false
    abandoned.lift_all()
    abandoned.wait(500ms)
    expect button_left_down(events + abandoned.new_events()) is none
  }
}

test "only a slide moves or scrolls, and by no more than its own length" (seed: u64) {
  var rig = Rig()
  for action in session(seed) {
    act(edit rig, action)
    (x, y) = if action is :slide(_, x, y) { (x.abs(), y.abs()) } else { (0, 0) }
    for event in rig.new_events() {
      if event is :move(right, down) {
        expect right.abs() <= x.ceil_div(250) and down.abs() <= y.ceil_div(250)
      }

      if event is :scroll(right, down) {
        expect right.abs() <= x.ceil_div(125) and down.abs() <= y.ceil_div(125)
      }
    }
  }
}

// A finger that landed on the button together with a thumb would be taken for its partner.
fn session_above_the_strip(seed: u64) -> List<Action> {
  session(seed).map(action => {
    if action is :land_or_lift(id, _) { Action.land_or_lift(id, false) } else { action }
  })
}

// The thumb lands, trembles or lifts, without a frame being sent.
fn stir_thumb(edit rig: Rig, edit rng: random.Rng) {
  rig.contacts.retain(contact => contact.id != thumb)
  if rng.below(10) > 0 {
    (x, y) = (50 * mm + rng.below(2_800), 50 * mm + rng.below(2_800))
    rig.contacts.insert(0, Contact { id: thumb, x, y })
  }
}

test "a thumb that comes, trembles and goes changes no event" (seed: u64) {
  var bare = Rig(), with_thumb = Rig(), rng = random.new(seed)
  for action in session_above_the_strip(seed) {
    stir_thumb(edit with_thumb, edit rng)
    act(edit bare, action)
    act(edit with_thumb, action)
    expect with_thumb.new_events() == bare.new_events()
  }
}

// Sends a few frames in which only the thumb stirs, at any moments from now until this one.
fn send_thumb_frames(edit rig: Rig, edit rng: random.Rng, until: Duration) {
  for _ in 0..rng.below(4) {
    stir_thumb(edit rig, edit rng)
    rig.wait_without_ticks((until - rig.now) * rng.below(5) / 4)
    rig.send_frame()
  }
}

test "nor does one that has frames of its own, at any gains" (seed: u64) {
  settings = Settings { ..unusual_settings(seed), button_top: 50 * mm }
  var bare = Rig(settings), with_thumb = Rig(settings), rng = random.new(seed)
  for action in session_above_the_strip(seed) {
    // Both pads wait for the same moment, however many frames the thumb sends first.
    until = bare.now + match action {
      :wait(time) => time
      :type_key => 0s
      else => frame_time
    }

    send_thumb_frames(edit with_thumb, edit rng, until)
    bare.wait_until(until)
    with_thumb.wait_until(until)
    if action is not :wait(_) {
      act(edit bare, action)
      act(edit with_thumb, action)
    }

    expect with_thumb.new_events() == bare.new_events()
  }
}

// The steps are at most 100 ms apart, and over 1.5 mm so that none is held back.
test "a step counts unless it's over 20 mm at over 2 m/s, whatever frames come before it" (
  seed: u64,
) {
  var rng = random.new(seed), rig = Rig()
  ids: List<Int> = if rng.below(2) == 0 { [1] } else { [1, 2] }
  rig.land_together(ids.map(id => Contact { id, x: 0, y: id * 20 * mm }))
  for _ in 0..100 {
    time = if rng.below(10) == 0 { 100ms } else { rng.below(30_000) * 1us }
    (step, way) = ((2 + rng.below(40)) * mm, 2 * rng.below(2) - 1)
    until = rig.now + time
    send_thumb_frames(edit rig, edit rng, until)
    for id in ids {
      rig.wait_until(until)
      rig.slide([id], way * step, 0)
    }

    pixels = way * step / 250
    event: Event = if ids.size == 1 { :move(pixels, 0) } else { :scroll(pixels, 0) }
    is_leap = step > 20 * mm and step > 2 * time.micros()
    expect rig.new_events() == if is_leap { [] } else { List.filled(ids.size, event) }
  }
}

// The finger may go in any direction and at any pace, and so may stay on the button or pass 4 mm
// while the two are still new there. At this gain, a micrometer is a pixel.
test "a thumb that landed with a finger is as good as lifted once that one has slid" (seed: u64) {
  var rng = random.new(seed)
  var resting = Rig(Settings { ..flat, slow_gain: 1_000_000, fast_gain: 1_000_000 })
  finger = Contact { id: 1, x: 20 * mm, y: 50 * mm + rng.below(10 * mm) }
  var rest = Contact { id: thumb, x: 50 * mm, y: 50 * mm + rng.below(10 * mm) }
  for next in if rng.below(2) == 0 { [finger, rest] } else { [rest, finger] } {
    resting.wait((1 + rng.below(8) * rng.below(2)) * 10ms)
    resting.land(next.id, next.x, next.y)
  }

  if rng.below(2) == 0 { resting.rest() }
  pace = 1 + rng.below(3 * mm)
  (x, y) = [(pace, 0), (-pace, 0), (0, pace), (0, -pace), (pace, -pace)][rng.below(5)]
  var lifted = copy resting, has_slid = false
  for frame in 1..=100 {
    // It stays within 1.5 mm of where it landed, and then within 4 mm of where it was left.
    sway = if has_slid { 2_800 } else { mm }
    slid = Contact { ..finger, x: finger.x + frame * x, y: finger.y + frame * y }
    swayed = Contact {
      ..rest,
      x: rest.x + rng.below(2 * sway) - sway,
      y: rest.y + rng.below(2 * sway) - sway,
    }

    if not has_slid and is_over_4_mm(finger, slid) {
      has_slid = true
      rest = swayed
    }

    resting.replace_all([slid, swayed])
    if has_slid { lifted.replace_all([slid]) } else { lifted.replace_all([slid, swayed]) }
    expect resting.new_events() == lifted.new_events()
  }

  resting.press()
  expect resting.new_events() == [:press(if has_slid { :left } else { :right })]
}

test "after a key, nothing happens until the pause is over or the pad is pressed" (seed: u64) {
  var rig = Rig(), events = List<Event>(), quiet_until = 0s
  for action in session(seed) {
    act(edit rig, action)
    latest = rig.new_events()
    if rig.is_pressed { quiet_until = 0s }
    if rig.now < quiet_until { expect latest == [] }
    events.extend(latest)
    if action is :type_key and button_left_down(events) is none { quiet_until = rig.now + 400ms }
  }
}

// What a contact has done since it landed. It's plainly a finger if it landed above the strip, and
// hasn't been down during typing.
data Trail { landing: Contact, is_plain_finger: Bool, has_slid: Bool = false }

fn is_over_4_mm(from: Contact, to: Contact) -> Bool {
  (to.x - from.x).pow(2) + (to.y - from.y).pow(2) >= 4_001 * 4_001
}

test "a tap's button only stays down past a key if a finger has slid over 4 mm" (seed: u64) {
  var rig = Rig(), trails = Map<Int, Trail>(), quiet_until = 0s
  for action in session(seed) {
    act(edit rig, action)
    if action is :type_key and rig.pad.held_button() is none { quiet_until = rig.now + 400ms }
    if rig.is_pressed { quiet_until = 0s }
    trails.retain((id, _) => rig.contacts.any(contact => contact.id == id))
    for contact in rig.contacts {
      first = Trail { landing: contact, is_plain_finger: contact.y < 50 * mm }
      edit trail = trails.get_or_insert(contact.id, first)
      if is_over_4_mm(trail.landing, contact) { trail.has_slid = true }
      if rig.now < quiet_until { trail.is_plain_finger = false }
    }

    var typed = copy rig.pad
    events = typed.key_typed(rig.now)
    if rig.is_pressed or trails.any((_, trail) => trail.has_slid and trail.is_plain_finger) {
      expect events == []
    } else if trails.all((_, trail) => not trail.has_slid) {
      expect typed.held_button() is none
    }
  }
}

type NearStrip = Int where 42 * mm <= it <= 58 * mm

// Where a contact lands, where it is during the typing pause, and where it slides to afterward.
data Stray { landing: NearStrip, rest: NearStrip, end: NearStrip, lands_in_pause: Bool }

// Returns the events of a click by one finger and these contacts, once they've all slid 5 mm.
fn click_after_sliding(strays: [Stray], is_typing: Bool) -> List<Event> {
  var rig = Rig()
  rig.land(0, 0, 20 * mm)
  for id, stray in strays {
    if stray.lands_in_pause { continue }
    rig.land(id + 1, (id + 1) * 20 * mm, stray.landing)
    rig.slide([id + 1], 0, stray.rest - stray.landing)
  }

  if is_typing { rig.type_key() }
  for id, stray in strays {
    if stray.lands_in_pause { rig.land(id + 1, (id + 1) * 20 * mm, stray.rest) }
  }

  rig.rest()
  for id, stray in strays { rig.shift([id + 1], 5 * mm, stray.end - stray.rest) }
  rig.slide([0], 5 * mm, 0)
  _ = rig.new_events()
  rig.press()
  rig.new_events()
}

test "typing doesn't change which contacts are thumbs" (first: Stray, second: Stray) {
  expect click_after_sliding([first, second], true) == click_after_sliding([first, second], false)
}

test "missed ticks and the order of contacts change no event" (seed: u64) {
  var careful = Rig(), careless = Rig()
  for action in session(seed) + [:press_or_release] {
    act(edit careful, action)
    careless.contacts.reverse()
    if action is :wait(time) {
      careless.wait_without_ticks(time)
    } else {
      act(edit careless, action)
    }
  }

  expect careless.new_events() == careful.new_events()
}

// Varies every setting, within a range that a session will notice.
fn unusual_settings(seed: u64) -> Settings {
  var rng = random.new(seed)
  Settings {
    button_top: if rng.below(4) == 0 { none } else { 45 * mm + rng.below(10 * mm) },
    slow_gain: rng.below(30_000),
    fast_gain: rng.below(30_000),
    scroll_gain: rng.below(30_000),
    is_scroll_natural: rng.below(2) == 0,
    is_tap_enabled: rng.below(4) > 0,
    tap_time: rng.below(70) * 10ms,
    drag_start_time: rng.below(70) * 10ms,
    reposition_time: rng.below(70) * 10ms,
    typing_pause: rng.below(70) * 10ms,
  }
}

// Some pads only send a frame when something changes.
test "frames that only repeat the one before change no event" (seed: u64) {
  settings = each(flat, unusual_settings(seed))
  var silent = Rig(settings), repeating = Rig(settings)
  for action in session(seed) {
    act(edit silent, action)
    if action is :wait(time) {
      repeating.rest(time)
      repeating.wait_until(silent.now)
    } else {
      act(edit repeating, action)
    }

    expect silent.new_events() == repeating.new_events()
  }
}

test "after a reset, the pad acts like a new one with the same settings" (seed: u64) {
  var used = Rig(unusual_settings(seed)), fresh = Rig(unusual_settings(seed))
  for action in session(seed ^ 1) { act(edit used, action) }
  _ = used.pad.reset()

  // The clock starts over too.
  var restarted = Rig()
  restarted.pad = used.pad
  for action in session(seed) {
    act(edit restarted, action)
    act(edit fresh, action)
    expect restarted.new_events() == fresh.new_events()
  }
}

table opposite(button: Button) -> Button {
  :left   => :right
  :right  => :left
  :middle => :middle
}

// A session seldom flicks by chance. This one often empties the pad, and then flicks two fingers.
fn session_with_flicks(seed: u64) -> List<Action> {
  both: List<Action> = [:land_or_lift(1, false), :land_or_lift(2, false)]
  var actions = List<Action>()
  for part in session(seed).chunks(30) {
    actions.extend(part)
    actions.extend([:tap(3), :wait(1s)])
    actions.append(both + [:slide([1, 2], 0, 10 * mm)] + both)
  }

  actions
}

// How often the switch was flipped at the moments when it could do harm.
data Flips { with_button_down: Int = 0, in_coast: Int = 0 }

// Plays a session on a pad whose switch is set at random, and on one that's never swapped. The
// first has to give the second's events, with each button named as the switch was at its press.
fn play_with_flips(settings: Settings, seed: u64) -> Flips {
  var rng = random.new(seed ^ 1), is_swapped = rng.below(2) == 0
  var plain = Rig(settings), flipped = Rig(Settings { ..settings, are_buttons_swapped: is_swapped })
  var down: Button? = none, flips = Flips {}
  for action in session_with_flicks(seed) {
    if rng.below(3) == 0 {
      is_swapped = not is_swapped
      for _ in 0..=rng.below(2) { flipped.pad.set_buttons_swapped(is_swapped) }
      if down is not none { flips.with_button_down += 1 }
      if down is none and plain.pad.deadline() is not none { flips.in_coast += 1 }
    }

    act(edit plain, action)
    act(edit flipped, action)
    var events = flipped.new_events(), expected = plain.new_events()
    if rng.below(100) == 0 {
      events.append(flipped.pad.reset())
      expected.append(plain.pad.reset())
    }

    for edit event in expected {
      if event is :press(button) {
        named = if is_swapped { opposite(button) } else { button }
        down = named
        event = :press(named)
      } else if event is :release(_) {
        event = :release(down.take() else panic("a button is down"))
      }
    }

    expect events == expected and flipped.pad.deadline() == plain.pad.deadline()
    expect flipped.pad.held_button() == down and flipped.pad.are_buttons_swapped() == is_swapped
  }

  flips
}

test "swapping at any moment changes only which button an event names" (seed: u64) {
  settings = each(flat, unusual_settings(seed))
  _ = play_with_flips(Settings { ..settings, coast_time: each(0s, 2s) }, seed)
}

test "sessions flip the switch while a button is down, and in a coast" {
  all = [1, 2, 3, 4, 5].map(seed => play_with_flips(Settings { ..flat, coast_time: 2s }, u64(seed)))
  expect all.sum(flips => flips.with_button_down) > 100 and all.sum(flips => flips.in_coast) > 10
}

test "the pointer stays within a pixel of a slow finger" (nudges: List<(Nudge, Nudge)>, gain: u16) {
  var rig = Rig(Settings { ..flat, slow_gain: gain }), moved = List<Event>()
  rig.land(1, 0, 0)
  rig.rest()
  for (x, y) in nudges {
    rig.wait(100ms)
    rig.slide([1], x, y)
    moved.append(rig.new_events())
    (right, down) = total_move(moved)
    expect (right * 1_000_000 - rig.contacts[0].x * gain).abs() < 1_000_000
    expect (down * 1_000_000 - rig.contacts[0].y * gain).abs() < 1_000_000
  }
}

// Whichever finger moved last may go on as slowly as it likes, or only tremble too.
test "in a drag, fingers that only tremble change nothing that the pointer does" (seed: u64) {
  var rng = random.new(seed), still = Rig()
  ids: List<Int> = if rng.below(2) == 0 { [1, 2] } else { [1, 2, 3] }
  if rng.below(2) == 0 { still.tap(1) } else { still.press() }
  for id in ids {
    still.land(id, id * 20 * mm, 20 * mm)
    still.slide([id], 2 * mm, 0)
    still.wait(past_keep_time)
  }

  mover = 1 + rng.below(ids.size)
  still.slide([mover], 0, 2 * mm)
  _ = still.new_events()

  var trembling = copy still
  (pace, tremble) = (1 << rng.below(11), 1 + rng.below(250))
  for _ in 0..300 {
    still.slide([mover], rng.below(2 * pace) - pace / 2, rng.below(2 * pace + 1) - pace)
    trembling.contacts = copy still.contacts
    for id in ids.filter(id => id != mover) {
      trembling.shift([id], rng.below(2 * tremble) - tremble, rng.below(2 * tremble) - tremble)
    }

    trembling.send_frame()
    expect trembling.new_events() == still.new_events()
  }
}

// Each finger goes its own way, and over 0.5 mm in every round of at most 49 ms. Within a round
// they're reported together or in turn, in any order. At this gain, a micrometer is a pixel.
test "while several fingers keep moving in a drag, the pointer follows just one of them" (
  seed: u64,
) {
  var rng = random.new(seed)
  var rig = Rig(Settings { ..flat, slow_gain: 1_000_000, fast_gain: 1_000_000 })
  ways = [(1, 0), (0, 1), (-1, -1)]
  var ids: List<Int> = if rng.below(2) == 0 { [0, 1] } else { [0, 1, 2] }
  if rng.below(2) == 0 { rig.tap(1) } else { rig.press() }
  for id in ids {
    rig.wait(past_together_time)
    rig.land(id, id * 20 * mm, 20 * mm)
    rig.slide([id], 2 * mm, 0)
  }

  rig.wait(rng.below(200) * 1ms)
  _ = rig.new_events()
  var start = copy rig.contacts
  (pace, parts) = (1 << rng.below(13), 1 + rng.below(3))
  for round in 0..100 {
    for _ in 0..parts {
      rng.shuffle(edit ids)
      for id in ids {
        rig.wait(rng.below(49_000 / (parts * ids.size) + 1) * 1us)
        step = 500 / parts + 1 + rng.below(pace)
        rig.shift([id], ways[id].0 * step, ways[id].1 * step)
        if rng.below(2) == 0 { rig.send_frame() }
      }

      rig.wait(0s)
      rig.send_frame()
    }

    // Which one it will be is settled by the end of the first round.
    if round == 0 {
      start = copy rig.contacts
      _ = rig.new_events()
    }
  }

  travels = ids.map(id => (rig.contacts[id].x - start[id].x, rig.contacts[id].y - start[id].y))
  expect travels.has(total_move(rig.new_events()))
}

// The first finger goes at any pace, and a short tap time may run out before the second lands.
test "two fingers that land within 80 ms do the same after a tap or a drag as without one" (
  seed: u64,
) {
  var rng = random.new(seed)
  settings = Settings { ..flat, tap_time: (1 + rng.below(20)) * 10ms, coast_time: 800ms }
  var held = Rig(settings), fresh = Rig(settings)
  held.tap(1)
  if rng.below(2) == 0 {
    held.land(1, 20 * mm, 20 * mm)
    held.slide([1], 2 * mm, 0)
    held.lift(1)
  }

  held.wait(rng.below(200) * 1ms)
  fresh.wait_until(held.now)
  delay = if rng.below(4) == 0 { 80ms } else { rng.below(80_000) * 1us }
  (frames, pace) = (1 + rng.below(8), 1 << rng.below(14))
  (x, y) = (rng.below(2 * pace + 1) - pace, rng.below(2 * pace + 1) - pace)
  var rigs = [held, fresh]
  for edit rig in rigs {
    rig.land(1, 20 * mm, 20 * mm)
    landed_at = rig.now
    for _ in 1..frames {
      rig.wait(delay / frames)
      rig.slide([1], x, y)
    }

    _ = rig.new_events()
    rig.wait_until(landed_at + delay)
    rig.shift([1], x, y)
    rig.land(2, 40 * mm, 20 * mm)
    rig.slide([1, 2], x, y, frames: 10)
    rig.lift(1)
    rig.lift(2)
    rig.wait(1s)
  }

  expect rigs[0].new_events() == [Event.release(:left)] + rigs[1].new_events()
}

// The fingers wander at any pace, so some only wobble and others go on to drag.
test "fingers that are reported up to 80 ms after a press move just as if they weren't late" (
  seed: u64,
) {
  var rng = random.new(seed), prompt = Rig()
  prompt.wait(rng.below(1_000) * 1ms)
  var late = copy prompt
  late.press()
  count = 1 + rng.below(3)
  for id in 1..=count {
    late.wait(rng.below(80_000 / count + 1) * 1us)
    late.land(id, id * 20 * mm, rng.below(60 * mm))
  }

  prompt.is_pressed = true
  prompt.land_together(late.contacts)
  prompt.rest()
  late.rest()
  _ = prompt.new_events()
  expect late.new_events() == [:press(:left)]

  pace = 1 << rng.below(11)
  for _ in 0..100 {
    id = 1 + rng.below(count)
    prompt.slide([id], rng.below(2 * pace + 1) - pace, rng.below(2 * pace + 1) - pace)
    late.replace_all(prompt.contacts)
    expect late.new_events() == prompt.new_events()
  }
}

// At the exact pad's gains, every step is a whole number of pixels, so it has no fraction to lose.
test "through any gestures, what's sent stays within a pixel of the exact total" (seed: u64) {
  settings = unusual_settings(seed)
  gain = settings.slow_gain
  var rounded = Rig(Settings { ..settings, fast_gain: gain })
  var exact =
    Rig(Settings { ..settings, slow_gain: 1_000_000, fast_gain: 1_000_000, scroll_gain: 2_000_000 })

  var sent = List<Event>(), due = List<Event>()
  for action in session(seed) {
    act(edit rounded, action)
    act(edit exact, action)
    sent.append(rounded.new_events())
    due.append(exact.new_events())
    expect is_within_a_pixel(total_move(sent), total_move(due), gain, 1_000_000)
    expect is_within_a_pixel(total_scroll(sent), total_scroll(due), settings.scroll_gain, 2_000_000)
  }
}

fn is_within_a_pixel(sent: (Int, Int), due: (Int, Int), gain: Int, exact_gain: Int) -> Bool {
  (sent.0 * exact_gain - due.0 * gain).abs() < exact_gain
    and (sent.1 * exact_gain - due.1 * gain).abs() < exact_gain
}

data Frame { now: Duration, touches: List<(Id, Coordinate, Coordinate)>, is_pressed: Bool }

test "buttons pair up with any settings, times and places" (
  settings: Settings,
  frames: List<Frame>,
) {
  var pad = Touchpad(settings), events = List<Event>()
  for frame in frames {
    contacts = frame.touches.map(((id, x, y)) => Contact { id, x, y })
    events.append(pad.update(frame.now, contacts, frame.is_pressed) catch _ { continue })
  }

  expect button_left_down(events + pad.reset()) is none
}
