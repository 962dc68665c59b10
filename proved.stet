// Rules that span several calls. This file is only here for its proofs, and users can't import it.

part proofs/swapping

import ./src/buttons { Buttons }
import ./src/coast { glide }
import ./src/events { events_join, has_no_motion, leads, pixels_moved, pixels_scrolled }
import ./src/geometry { Point, Step }
import ./src/hand { Fingers, Hand, have_distinct_ids, positions_by_id }
import ./src/motion { Motion, listed }
import ./src/taps { Taps, Verdict }
import ./src/touch { Pin }
import ./touchpad { Button, Contact, Event, Settings, Touchpad }

pub type Call =
  | update(Duration, List<Contact>, Bool)
  | key_typed(Duration)
  | tick(Duration)
  | reset
  | set_buttons_swapped(Bool)

// Whatever a caller does, each release is of the button that's down, and nothing is pressed twice.
// Once the hand has gone and the deadline has come, every button is up.
pub fn use_and_walk_away(settings: Settings, calls: [Call], end: Duration) -> List<Event> {
  claim succeeds and leads(none, result, none)

  var pad = Touchpad(settings), all = List<Event>()
  for call in calls {
    invariant leads(none, all, pad.held_button())

    join(edit all, match call {
      :update(now, contacts, is_pressed) => pad.update(now, contacts, is_pressed) catch _ {
        continue
      }
      :key_typed(now) => pad.key_typed(now)
      :tick(now) => pad.tick(now)
      :reset => pad.reset()
      :set_buttons_swapped(choice) => {
        pad.set_buttons_swapped(choice)
        continue
      }
    })
  }

  join(edit all, pad.update(end, [], false))
  if pad.deadline() is some(deadline) { join(edit all, pad.tick(deadline)) }
  all
}

// Whatever touches the pad while someone types, nothing clicks, scrolls or moves until
// `typing_pause` after the latest key. That leaves out a key in a physical click or in a drag whose
// finger has slid, and ends if the pad is pressed or reset.
pub fn brush_while_typing(edit pad: Touchpad, first_key: Duration, calls: [Call]) -> List<Event> {
  claim succeeds and result == []

  if pad.ignores_keys() { return [] }
  _ = pad.key_typed(first_key)
  var until = first_key + pad.settings.typing_pause, all = List<Event>()
  for call in calls {
    invariant all == [] and pad.is_quiet_until(until)

    all.extend(match call {
      :update(now, contacts, false) if now < until => pad.update(now, contacts, false) catch _ {
        continue
      }
      :key_typed(now) => {
        until = now + pad.settings.typing_pause
        pad.key_typed(now)
      }
      :tick(now) => pad.tick(now)
      :set_buttons_swapped(choice) => {
        pad.set_buttons_swapped(choice)
        continue
      }
      :update(_, _, _) | :reset => break
    })
  }

  all
}

pub data Sample { now: Duration, at: Point }

// Once a lone finger is moving the pointer slowly, the pointer keeps up with it for any distance,
// in a drag too. It's less than two pixels out, since a fraction is carried at each end.
// Returns the events after the first sample, or none if that one didn't move the pointer slowly.
pub fn follow_a_slow_finger(
  edit pad: Touchpad,
  id: Int,
  is_pressed: Bool,
  path: [Sample],
) -> List<Event>? {
  proved require path.size > 0 and every i in 1..path.size { is_slow(path[i - 1], path[i]) }
  spec travel = path[0].at.step_to(path[path.size - 1].at)
  claim succeeds
  claim if succeeds and result is some(events) {
    is_within_two_pixels(pixels_moved(events).x, travel.x, pad.settings.slow_gain)
      and is_within_two_pixels(pixels_moved(events).y, travel.y, pad.settings.slow_gain)
  }

  first = pad.update(path[0].now, [Contact { id, x: path[0].at.x, y: path[0].at.y }], is_pressed)
  if not first.any(event => event is :move(_, _)) or pad.motion.speedometer.speed > 20_000 {
    return none
  }

  spec start = pad
  var all = List<Event>()
  for i in 1..path.size {
    invariant pad.is_tracking(id) and pad.motion.speedometer.speed <= 20_000
    invariant pad.settings == start.settings and pad.hand.is_pressed == is_pressed
    invariant pad.hand.position_of(id) == path[i - 1].at and pad.hand.seen_at == path[i - 1].now
    invariant pad.hand.moved_at_of(id) is some(since) and since <= path[i - 1].now
    invariant pad.motion.moved_since(start.motion, all)
      == pad.motion.move_for(path[0].at.step_to(path[i - 1].at), pad.settings)

    Sample { now, at } = path[i]
    spec before = pad
    events = pad.update(now, [Contact { id, x: at.x, y: at.y }], is_pressed)
    prove pad.hand.travel_since(before.hand, id) == path[i - 1].at.step_to(at)
    prove not pad.hand.has_leaped(before.hand, id)
    prove pad.has_tracked(before, id, events) and pad.motion.speedometer.speed <= 20_000
    all.extend(events)
  }

  all
}

spec fn is_within_two_pixels(pixels: Int, micrometers: Int, gain: Int) -> Bool {
  -2_000_000 < pixels * 1_000_000 - micrometers * gain < 2_000_000
}

// 20 mm/s at most.
spec fn is_slow(from: Sample, to: Sample) -> Bool {
  from.at.distance_to(to.at) * 1_000_000 <= 20_000 * (to.now - from.now).micros()
}

pub data Frame { now: Duration, contacts: List<Contact>, is_pressed: Bool }

// A thumb that trembles on the button is never taken for a finger, however often it lifts and
// lands, and whatever the fingers do above the strip. So it never moves, scrolls or adds to a
// click.
pub fn rest_a_thumb(settings: Settings, thumb: Int, corner: Point, calls: [Call]) -> Touchpad {
  proved require every call in calls {
    if call is :update(_, contacts, _) {
      every contact in contacts {
        settings.button_top is some(top)
          and if contact.id == thumb {
            contact.y >= top and is_near(corner, contact.x, contact.y)
          } else {
            contact.y < top
          }
      }
    }
  }

  claim succeeds and not result.hand.is_finger(thumb)

  var pad = Touchpad(settings)
  for call in calls {
    invariant pad.settings.button_top == settings.button_top
    invariant every id: Int { id == thumb or not pad.hand.is_from_button(id) }
    invariant pad.hand.position_of(thumb) is none or is_resting_near(pad.hand, thumb, corner)

    match call {
      :update(now, contacts, is_pressed) => {
        spec before = pad.hand
        _ = pad.update(now, contacts, is_pressed) catch _ { continue }
        spec positions = positions_by_id(contacts)
        prove if settings.button_top is some(top) { before.leaves_button_to(thumb, positions, top) }
        proof stays_in_square(before, pad.hand, thumb, corner)
        prove pad.hand.position_of(thumb) is none or pad.hand.rests_as_before(before, thumb)
      }
      :key_typed(now) => _ = pad.key_typed(now)
      :tick(now) => _ = pad.tick(now)
      :reset => _ = pad.reset()
      :set_buttons_swapped(choice) => pad.set_buttons_swapped(choice)
    }
  }

  pad
}

// Nor is a palm that was down as a key was typed, for as long as it stays down and only trembles.
pub fn rest_a_palm(edit pad: Touchpad, palm: Int, corner: Point, key: Duration, frames: [Frame]) {
  proved require not pad.ignores_keys()
  proved require pad.hand.position_of(palm) is some(at) and is_near(corner, at.x, at.y)
  proved require every frame in frames {
    any contact in frame.contacts { contact.id == palm and is_near(corner, contact.x, contact.y) }
  }

  claim succeeds and not pad.hand.is_finger(palm)

  _ = pad.key_typed(key)
  for frame in frames {
    invariant pad.hand.is_palm(palm) and is_resting_near(pad.hand, palm, corner)

    spec before = pad.hand
    _ = pad.update(frame.now, frame.contacts, frame.is_pressed) catch _ { continue }
    proof stays_in_square(before, pad.hand, palm, corner)
    prove pad.hand.is_palm(palm) and pad.hand.rests_as_before(before, palm)
  }
}

// A palm that has only trembled since it landed never keeps a button down past a key, whatever the
// fingers did before they left it alone on the pad.
pub fn type_beside_a_palm(
  edit pad: Touchpad,
  palm: Int,
  corner: Point,
  frames: [Frame],
  last: Sample,
  key: Duration,
) {
  proved require pad.hand.position_of(palm) is none and is_near(corner, last.at.x, last.at.y)
  proved require every frame in frames {
    every contact in frame.contacts { contact.id != palm or is_near(corner, contact.x, contact.y) }
  }

  claim succeeds
    and pad.held_button() is none
    and pad.is_quiet_until(key + pad.settings.typing_pause)

  for frame in frames {
    invariant has_stayed_near(pad.hand, palm, corner)

    spec before = pad.hand
    _ = pad.update(frame.now, frame.contacts, frame.is_pressed) catch _ { continue }
    proof reach_in_square(before, pad.hand, palm, corner)
  }

  spec before = pad.hand
  _ = pad.update(last.now, [Contact { id: palm, x: last.at.x, y: last.at.y }], false)
  proof reach_in_square(before, pad.hand, palm, corner)
  _ = pad.key_typed(key)
}

// From the frame that presses the pad, nothing moves or scrolls while its contacts stay within
// 1.5 mm of where they were. The same goes for 200 ms from the frame that lets it up.
pub fn wobble_in_a_click(edit pad: Touchpad, click: Frame, frames: [Frame]) -> List<Event> {
  proved require click.is_pressed != pad.buttons.is_clicked()
  proved require every frame in frames { is_wobble_of(click, frame) }
  claim if succeeds { has_no_motion(result) }
  claim if have_distinct_ids(click.contacts) { succeeds }

  var all = pad.update(click.now, click.contacts, click.is_pressed)
  spec aimed = pad.hand
  for frame in frames {
    invariant has_no_motion(all) and pad.hand.is_pressed == click.is_pressed
    invariant not pad.motion.has_momentum()
    invariant every id: Int { is_pinned_as(aimed, pad.hand, id) }

    spec before = pad.hand
    events = pad.update(frame.now, frame.contacts, frame.is_pressed) catch _ { continue }
    prove every id: Int { has_only_wobbled(aimed, pad.hand, id) }
    prove every id: Int { is_pinned_as(aimed, pad.hand, id) } by {
      wobble_keeps_pin(aimed, before, pad.hand, id)
    }

    all.extend(events)
  }

  all
}

// Nor does it matter if the pad reports some contacts late. From the first frame, which presses the
// pad, nothing moves or scrolls while it stays pressed, if each contact is there within 80 ms and
// stays within 1.5 mm of its aim, which is where it was first seen. Any of them may lift.
pub fn wobble_in_a_late_click(
  edit pad: Touchpad,
  aims: Map<Int, Point>,
  frames: [Frame],
) -> List<Event> {
  proved require not pad.buttons.is_clicked()
  proved require every i in 0..frames.size {
    frames[i].is_pressed
      and have_distinct_ids(frames[i].contacts)
      and every contact in frames[i].contacts { keeps_aim(aims, frames, i, contact) }
  }

  claim succeeds and has_no_motion(result)

  var all = List<Event>()
  for i, frame in frames {
    invariant has_no_motion(all) and pad.hand.is_pressed == (i > 0)
    invariant if i > 0 {
      pad.hand.pressed_at == frames[0].now and every id: Int {
        (pad.hand.position_of(id) is not none) == is_in(frames[i - 1], id)
          and is_held_at_aim(aims, pad.hand, id)
      }
    }

    spec before = pad.hand
    events = pad.update(frame.now, frame.contacts, true)
    prove every id: Int { (pad.hand.position_of(id) is not none) == is_in(frame, id) }
    prove every id: Int { is_held_at_aim(aims, pad.hand, id) } by {
      wobble_keeps_aim(aims, before, pad.hand, id)
    }

    all.extend(events)
  }

  all
}

// A coast that nothing stops scrolls the same whole pixels, however the ticks and frames come, and
// does nothing else. Returns none if a call is a key, a reset or a press, or has a finger down.
pub fn coast_undisturbed(edit pad: Touchpad, calls: [Call], end: Duration) -> List<Event>? {
  proved require pad.motion.coast is some(coast) and end >= coast.end()
  claim if result is some(events) and old pad.motion.coast is some(coast) {
    rest = coast.travel_between(coast.elapsed, coast.duration, pad.settings)
    pixels_scrolled(events) == (old pad.motion).scroll_pixels_in(rest)
      and (every event in events { event is :scroll(_, _) })
      and pad.deadline() is none
  }

  spec start = pad
  var all = List<Event>()
  for call in calls {
    invariant has_only_coasted(start, pad, all)

    spec before = pad
    (now, events) = match call {
      :update(now, contacts, false) => {
        events = pad.update(now, contacts, false) catch _ { continue }
        if pad.motion.pause.finger_count > 0 { return none }
        (now, events)
      }
      :tick(now) => (now, pad.tick(now))
      :set_buttons_swapped(choice) => {
        pad.set_buttons_swapped(choice)
        continue
      }
      :update(_, _, true) | :key_typed(_) | :reset => return none
    }

    proof coast_adds_up(start, before, now)
    all.extend(events)
  }

  spec before = pad
  events = pad.tick(end)
  proof coast_adds_up(start, before, end)
  all + events
}

// A caller that ticks at each deadline is done with any coast within a thousand ticks.
pub fn tick_through_a_coast(edit pad: Touchpad) {
  proved require pad.is_coasting()
  claim not pad.is_coasting() and pad.deadline() is none

  for ticks in 0..1_000 {
    invariant if pad.motion.coast is some(coast) {
      coast.elapsed >= ticks * 10ms and (ticks == 0 or coast.elapsed < coast.duration)
    }

    if pad.deadline() is some(deadline) { _ = pad.tick(deadline) }
  }
}

// A touch that begins before a coast's end time presses no button unless the pad is pressed. The
// touch goes on while any of its fingers stays down, or others replace them within `tap_time` of
// its beginning. The frame that ends it is included.
pub fn catch_the_page(edit pad: Touchpad, first: Frame, frames: [Frame]) -> ProofOnly<Bool> {
  proved require pad.motion.is_coasting_at(first.now)
  proved require not first.is_pressed and every frame in frames { not frame.is_pressed }
  claim if succeeds { result }
  claim if have_distinct_ids(first.contacts) { succeeds }

  landing = pad.update(first.now, first.contacts, first.is_pressed)
  spec has_caught = pad.hand.finger_ids().size > 0
  spec var has_clicked = has_press(landing)
  spec var is_same_touch = true
  for frame in frames {
    invariant not has_clicked and not (is_same_touch and pad.taps.may_click())
    invariant if is_same_touch and has_caught {
      pad.taps.caught_at() == first.now and not pad.is_coasting()
    }

    events = pad.update(frame.now, frame.contacts, frame.is_pressed) catch _ { continue }
    spec has_clicked = has_clicked or (is_same_touch and has_press(events))
    spec may_replace = has_caught and frame.now - first.now <= pad.settings.tap_time
    spec is_same_touch = is_same_touch and any id: Int {
      pad.hand.step_of(id) is not none or (may_replace and pad.hand.is_finger(id))
    }
  }

  proof_only(not has_clicked)
}

// Whenever the switch is set, a pad gives the events and deadlines of one that's never swapped,
// except for the buttons' names. Each press goes by the latest choice, even after a reset.
pub fn swap_at_will(settings: Settings, calls: [Call]) -> ProofOnly<Bool> {
  claim result

  var pad = Touchpad(settings)
  var plain = Touchpad(Settings { ..settings, are_buttons_swapped: false })
  spec var is_swapped = settings.are_buttons_swapped
  spec var have_agreed = true
  for call in calls {
    invariant have_agreed and are_alike(pad, plain)
    invariant pad.are_buttons_swapped() == is_swapped and not plain.are_buttons_swapped()

    (events, expected) = match call {
      :update(now, contacts, is_pressed) => {
        update_both(edit pad, edit plain, now, contacts, is_pressed) catch _ { continue }
      }
      :key_typed(now) => (pad.key_typed(now), plain.key_typed(now))
      :tick(now) => (pad.tick(now), plain.tick(now))
      :reset => (pad.reset(), plain.reset())
      :set_buttons_swapped(choice) => {
        pad.set_buttons_swapped(choice)
        spec is_swapped = choice
        (List<Event>(), List<Event>())
      }
    }

    spec have_agreed = have_agreed
      and are_renamed(events, expected, is_swapped)
      and pad.deadline() == plain.deadline()
  }

  proof_only(have_agreed)
}

// A release only has to come at the same point, since `use_and_walk_away` settles its name.
spec fn are_renamed(events: [Event], plain: [Event], is_swapped: Bool) -> Bool {
  events.size == plain.size and every at, event in plain {
    match event {
      :press(button) => events[at] == :press(if is_swapped { opposite(button) } else { button })
      :release(_) => events[at] is :release(_)
      :move(_, _) | :scroll(_, _) => events[at] == event
    }
  }
}

spec fn opposite(button: Button) -> Button {
  match button {
    :left => :right
    :right => :left
    :middle => :middle
  }
}

spec fn has_press(events: [Event]) -> Bool { events.any(event => event is :press(_)) }

// Whether these events are all that the first pad's coast has sent, on its way to the second.
spec fn has_only_coasted(start: Touchpad, pad: Touchpad, events: [Event]) -> Bool {
  first = start.motion.coast else return false
  elapsed = pad.motion.coast?.elapsed else first.duration
  gone = first.travel_between(first.elapsed, elapsed, start.settings)
  pad.settings.is_same_but_for_swap(start.settings)
    and pad.held_button() is none
    and not pad.taps.is_undecided()
    and not pad.motion.may_flick()
    and (if pad.motion.coast is some(coast) { coast.continues(first) } else { true })
    and elapsed >= first.elapsed
    and pad.motion.scrolled_since(start.motion, events) == gone
    and pixels_scrolled(events) == start.motion.scroll_pixels_in(gone)
    and every event in events { event is :scroll(_, _) }
}

// Rounding toward zero in parts comes to the same as rounding once, since a coast never turns back.
proof fn coast_adds_up(start: Touchpad, before: Touchpad, now: Duration) {
  claim if start.motion.coast is some(first) and before.motion.coast is some(coast) {
    if coast.continues(first) and first.elapsed <= coast.elapsed {
      gone = first.travel_between(first.elapsed, coast.elapsed, start.settings)
      due = coast.travel_between(coast.elapsed, coast.elapsed_at(now), start.settings)
      go_the_same_way(gone.x, due.x) and go_the_same_way(gone.y, due.y)
    }
  }

  first = start.motion.coast else return
  coast = before.motion.coast else return
  gain = start.settings.signed_scroll_gain()
  (from, via, to) = (first.elapsed.micros(), coast.elapsed.micros(), coast.elapsed_at(now).micros())
  glide_goes_one_way(coast.flick.x * gain, from, via, coast.duration.micros())
  glide_goes_one_way(coast.flick.x * gain, via, to, coast.duration.micros())
  glide_goes_one_way(coast.flick.y * gain, from, via, coast.duration.micros())
  glide_goes_one_way(coast.flick.y * gain, via, to, coast.duration.micros())
}

spec fn go_the_same_way(a: Int, b: Int) -> Bool { (a >= 0 and b >= 0) or (a <= 0 and b <= 0) }

proof fn glide_goes_one_way(flicked: Int, from: Int, to: Int, whole: Int) {
  claim if 0 <= from <= to <= whole {
    if flicked >= 0 {
      glide(flicked, from, whole) <= glide(flicked, to, whole)
    } else {
      glide(flicked, from, whole) >= glide(flicked, to, whole)
    }
  }

  if 0 <= from <= to <= whole { prove (to - from) * (2 * whole - to - from) >= 0 }
}

spec fn is_in(frame: Frame, id: Int) -> Bool {
  any contact in frame.contacts { contact.id == id }
}

spec fn keeps_aim(aims: Map<Int, Point>, frames: [Frame], i: Int, contact: Contact) -> Bool {
  require 0 <= i < frames.size

  aim = aims.get(contact.id) else return false
  if i > 0 and is_in(frames[i - 1], contact.id) {
    is_within_wobble(contact.x - aim.x, contact.y - aim.y)
  } else {
    contact.x == aim.x and contact.y == aim.y and frames[i].now - frames[0].now <= 80ms
  }
}

spec fn is_held_at_aim(aims: Map<Int, Point>, hand: Hand, id: Int) -> Bool {
  at = hand.position_of(id) else return true
  aims.get(id) is some(aim)
    and hand.pin_of(id) == Pin { place: aim, until: none }
    and is_within_wobble(at.x - aim.x, at.y - aim.y)
}

proof fn wobble_keeps_aim(aims: Map<Int, Point>, before: Hand, after: Hand, id: Int) {
  claim if aims.get(id) is some(aim)
      and is_held_at_aim(aims, before, id)
      and after.position_of(id) is some(at)
      and is_within_wobble(at.x - aim.x, at.y - aim.y) {
    aim.distance_to(at) <= 1_500 and not after.has_leaped(before, id)
  }

  aim = aims.get(id) else return
  to = after.position_of(id) else return
  wobble_is_short(to.x - aim.x, to.y - aim.y)
  if before.position_of(id) is some(from) { wobble_is_short(from.x - aim.x, from.y - aim.y) }
  short_step(after.travel_since(before, id))
}

spec fn is_wobble_of(click: Frame, frame: Frame) -> Bool {
  frame.is_pressed == click.is_pressed
    and (click.is_pressed or frame.now < click.now + 200ms)
    and (every aim in click.contacts {
      any contact in frame.contacts { contact.id == aim.id }
    })
    and every contact in frame.contacts {
      any aim in click.contacts {
        aim.id == contact.id and is_within_wobble(contact.x - aim.x, contact.y - aim.y)
      }
    }
}

spec fn is_within_wobble(x: Int, y: Int) -> Bool { x * x + y * y <= 1_500 * 1_500 }

spec fn has_only_wobbled(aimed: Hand, hand: Hand, id: Int) -> Bool {
  aim = aimed.position_of(id) else return hand.position_of(id) is none
  hand.position_of(id) is some(at) and is_within_wobble(at.x - aim.x, at.y - aim.y)
}

spec fn is_pinned_as(aimed: Hand, hand: Hand, id: Int) -> Bool {
  hand.pin_of(id) == aimed.pin_of(id) and has_only_wobbled(aimed, hand, id)
}

proof fn wobble_keeps_pin(aimed: Hand, before: Hand, after: Hand, id: Int) {
  claim if has_only_wobbled(aimed, before, id) and has_only_wobbled(aimed, after, id) {
    after.travel_since(aimed, id).length() <= 1_500 and not after.has_leaped(before, id)
  }

  from = before.travel_since(aimed, id)
  to = after.travel_since(aimed, id)
  wobble_is_short(from.x, from.y)
  wobble_is_short(to.x, to.y)
  short_step(after.travel_since(before, id))
}

proof fn wobble_is_short(x: Int, y: Int) {
  claim if is_within_wobble(x, y) { -1_500 <= x <= 1_500 and -1_500 <= y <= 1_500 }
}

// Whether this place is in a square that's 2.8 mm wide, and so under 4 mm from corner to corner.
spec fn is_near(corner: Point, x: Int, y: Int) -> Bool {
  corner.x <= x <= corner.x + 2_800 and corner.y <= y <= corner.y + 2_800
}

spec fn is_resting_near(hand: Hand, id: Int, corner: Point) -> Bool {
  hand.rest_of(id) is some(place)
    and is_near(corner, place.x, place.y)
    and hand.position_of(id) is some(at)
    and is_near(corner, at.x, at.y)
}

proof fn stays_in_square(before: Hand, after: Hand, id: Int, corner: Point) {
  claim if is_resting_near(before, id, corner)
      and after.position_of(id) is some(at)
      and is_near(corner, at.x, at.y) {
    before.stays_at_rest(id, at) and not after.has_leaped(before, id)
  }

  at = after.position_of(id) else return
  if before.rest_of(id) is some(place) { short_step(place.step_to(at)) }
  short_step(after.travel_since(before, id))
}

spec fn has_stayed_near(hand: Hand, id: Int, corner: Point) -> Bool {
  trail = hand.trail_of(id) else return true
  is_near(corner, trail.landing.x, trail.landing.y) and trail.reach <= 4_000
}

proof fn reach_in_square(before: Hand, after: Hand, id: Int, corner: Point) {
  claim if before.trail_of(id) is some(trail)
      and is_near(corner, trail.landing.x, trail.landing.y)
      and after.position_of(id) is some(at)
      and is_near(corner, at.x, at.y) {
    trail.landing.distance_to(at) <= 4_000
  }
}

proof fn short_step(step: Step) {
  claim if -2_800 <= step.x <= 2_800 and -2_800 <= step.y <= 2_800 { step.length() <= 4_000 }
  claim if -3_000 <= step.x <= 3_000 and -3_000 <= step.y <= 3_000 { step.length() <= 20_000 }
}

fn join(edit all: List<Event>, latest: [Event]) {
  proof events_join(:up, all, latest)
  all.extend(latest)
}
