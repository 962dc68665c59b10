// A coast always goes the same distance and ends by itself, and the touch that catches it doesn't
// click.

part of proved

// A coast that nothing stops scrolls the same whole pixels, however the ticks and frames come, and
// does nothing else. Returns none if a call is a key, a reset or a press, or has a finger down.
pub fn coast_undisturbed(edit pad: Touchpad, calls: [Call], end: Duration) -> List<Event>? {
  proved require pad.motion.coast is some(coast) and end >= coast.end()
  claim if result is some(events) and old pad.motion.coast is some(coast) {
    rest = coast.travel_between(coast.elapsed, coast.duration, pad.settings)
    pixels_scrolled(events) == (old pad.motion).scroll_pixels_in(rest)
      and (every event in events { event is :scroll(_, _) })
      and pad.deadline() is none
  }

  spec start = pad
  var all = List<Event>()
  for call in calls {
    invariant has_only_coasted(start, pad, all)

    spec before = pad
    (now, events) = match call {
      :update(now, contacts, false) => {
        events = pad.update(now, contacts, false) catch _ { continue }
        if pad.motion.pause.finger_count > 0 { return none }
        (now, events)
      }
      :tick(now) => (now, pad.tick(now))
      :set_buttons_swapped(choice) => {
        pad.set_buttons_swapped(choice)
        continue
      }
      :update(_, _, true) | :key_typed(_) | :reset => return none
    }

    proof coast_adds_up(start, before, now)
    all.extend(events)
  }

  spec before = pad
  events = pad.tick(end)
  proof coast_adds_up(start, before, end)
  all + events
}

// Whether these events are all that the first pad's coast has sent, on its way to the second.
spec fn has_only_coasted(start: Touchpad, pad: Touchpad, events: [Event]) -> Bool {
  first = start.motion.coast else return false
  elapsed = pad.motion.coast?.elapsed else first.duration
  gone = first.travel_between(first.elapsed, elapsed, start.settings)
  pad.settings.is_same_but_for_swap(start.settings)
    and pad.held_button() is none
    and not pad.taps.is_undecided()
    and not pad.motion.may_flick()
    and (if pad.motion.coast is some(coast) { coast.continues(first) } else { true })
    and elapsed >= first.elapsed
    and pad.motion.scrolled_since(start.motion, events) == gone
    and pixels_scrolled(events) == start.motion.scroll_pixels_in(gone)
    and every event in events { event is :scroll(_, _) }
}

// Rounding toward zero in parts comes to the same as rounding once, since a coast never turns back.
proof fn coast_adds_up(start: Touchpad, before: Touchpad, now: Duration) {
  claim if start.motion.coast is some(first) and before.motion.coast is some(coast) {
    if coast.continues(first) and first.elapsed <= coast.elapsed {
      gone = first.travel_between(first.elapsed, coast.elapsed, start.settings)
      due = coast.travel_between(coast.elapsed, coast.elapsed_at(now), start.settings)
      go_the_same_way(gone.x, due.x) and go_the_same_way(gone.y, due.y)
    }
  }

  first = start.motion.coast else return
  coast = before.motion.coast else return
  gain = start.settings.signed_scroll_gain()
  (from, via, to) = (first.elapsed.micros(), coast.elapsed.micros(), coast.elapsed_at(now).micros())
  glide_goes_one_way(coast.flick.x * gain, from, via, coast.duration.micros())
  glide_goes_one_way(coast.flick.x * gain, via, to, coast.duration.micros())
  glide_goes_one_way(coast.flick.y * gain, from, via, coast.duration.micros())
  glide_goes_one_way(coast.flick.y * gain, via, to, coast.duration.micros())
}

spec fn go_the_same_way(a: Int, b: Int) -> Bool { (a >= 0 and b >= 0) or (a <= 0 and b <= 0) }

proof fn glide_goes_one_way(flicked: Int, from: Int, to: Int, whole: Int) {
  claim if 0 <= from <= to <= whole {
    if flicked >= 0 {
      glide(flicked, from, whole) <= glide(flicked, to, whole)
    } else {
      glide(flicked, from, whole) >= glide(flicked, to, whole)
    }
  }

  if 0 <= from <= to <= whole { prove (to - from) * (2 * whole - to - from) >= 0 }
}

// A caller that ticks at each deadline is done with any coast within a thousand ticks.
pub fn tick_through_a_coast(edit pad: Touchpad) {
  proved require pad.is_coasting()
  claim not pad.is_coasting() and pad.deadline() is none

  for ticks in 0..1_000 {
    invariant if pad.motion.coast is some(coast) {
      coast.elapsed >= ticks * 10ms and (ticks == 0 or coast.elapsed < coast.duration)
    }

    if pad.deadline() is some(deadline) { _ = pad.tick(deadline) }
  }
}

// A touch that begins before a coast's end time presses no button unless the pad is pressed. The
// touch goes on while any of its fingers stays down, or others replace them within `tap_time` of
// its beginning. The frame that ends it is included.
pub fn catch_the_page(edit pad: Touchpad, first: Frame, frames: [Frame]) -> ProofOnly<Bool> {
  proved require pad.motion.is_coasting_at(first.now)
  proved require not first.is_pressed and every frame in frames { not frame.is_pressed }
  claim if succeeds { result }
  claim if have_distinct_ids(first.contacts) { succeeds }

  landing = pad.update(first.now, first.contacts, first.is_pressed)
  spec has_caught = pad.hand.finger_ids().size > 0
  spec var has_clicked = has_press(landing)
  spec var is_same_touch = true
  for frame in frames {
    invariant not has_clicked and not (is_same_touch and pad.taps.may_click())
    invariant if is_same_touch and has_caught {
      pad.taps.caught_at() == first.now and not pad.is_coasting()
    }

    events = pad.update(frame.now, frame.contacts, frame.is_pressed) catch _ { continue }
    spec has_clicked = has_clicked or (is_same_touch and has_press(events))
    spec may_replace = has_caught and frame.now - first.now <= pad.settings.tap_time
    spec is_same_touch = is_same_touch and any id: Int {
      pad.hand.step_of(id) is not none or (may_replace and pad.hand.is_finger(id))
    }
  }

  proof_only(not has_clicked)
}

spec fn has_press(events: [Event]) -> Bool { events.any(event => event is :press(_)) }
