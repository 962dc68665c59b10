// The rules that hold whatever the hand does, tried on generated sessions of every gesture.

import touchpad { Contact, Coordinate, Event, Settings, Touchpad }
import ./generator { Id, act, session, unusual_settings }
import ./rig { Rig, button_left_down, flat, total_move, total_scroll }

test "buttons pair up, and none is down half a second after the hand has gone" (seed: u64) {
  var rig = Rig(), events = List<Event>()
  for action in session(seed) {
    act(edit rig, action)
    events.append(rig.new_events())

    var abandoned = copy rig
    abandoned.is_pressed = false
    abandoned.lift_all()
    abandoned.wait(500ms)
    expect button_left_down(events + abandoned.new_events()) is none
  }
}

test "only a slide moves or scrolls, and by no more than its own length" (seed: u64) {
  var rig = Rig()
  for action in session(seed) {
    act(edit rig, action)
    (x, y) = if action is :slide(_, x, y) { (x.abs(), y.abs()) } else { (0, 0) }
    for event in rig.new_events() {
      if event is :move(right, down) {
        expect right.abs() <= x.ceil_div(250) and down.abs() <= y.ceil_div(250)
      }

      if event is :scroll(right, down) {
        expect right.abs() <= x.ceil_div(125) and down.abs() <= y.ceil_div(125)
      }
    }
  }
}

test "missed ticks and the order of contacts change no event" (seed: u64) {
  var careful = Rig(), careless = Rig()
  for action in session(seed) + [:press_or_release] {
    act(edit careful, action)
    careless.contacts.reverse()
    if action is :wait(time) {
      careless.wait_without_ticks(time)
    } else {
      act(edit careless, action)
    }
  }

  expect careless.new_events() == careful.new_events()
}

// Some pads only send a frame when something changes.
test "frames that only repeat the one before change no event" (seed: u64) {
  settings = each(flat, unusual_settings(seed))
  var silent = Rig(settings), repeating = Rig(settings)
  for action in session(seed) {
    act(edit silent, action)
    if action is :wait(time) {
      repeating.rest(time)
      repeating.wait_until(silent.now)
    } else {
      act(edit repeating, action)
    }

    expect silent.new_events() == repeating.new_events()
  }
}

test "after a reset, the pad acts like a new one with the same settings" (seed: u64) {
  var used = Rig(unusual_settings(seed)), fresh = Rig(unusual_settings(seed))
  for action in session(seed ^ 1) { act(edit used, action) }
  _ = used.pad.reset()

  // The clock starts over too.
  var restarted = Rig()
  restarted.pad = used.pad
  for action in session(seed) {
    act(edit restarted, action)
    act(edit fresh, action)
    expect restarted.new_events() == fresh.new_events()
  }
}

// At the exact pad's gains, every step is a whole number of pixels, so it has no fraction to lose.
test "through any gestures, what's sent stays within a pixel of the exact total" (seed: u64) {
  settings = unusual_settings(seed)
  gain = settings.slow_gain
  var rounded = Rig(Settings { ..settings, fast_gain: gain })
  var exact =
    Rig(Settings { ..settings, slow_gain: 1_000_000, fast_gain: 1_000_000, scroll_gain: 2_000_000 })

  var sent = List<Event>(), due = List<Event>()
  for action in session(seed) {
    act(edit rounded, action)
    act(edit exact, action)
    sent.append(rounded.new_events())
    due.append(exact.new_events())
    expect is_within_a_pixel(total_move(sent), total_move(due), gain, 1_000_000)
    expect is_within_a_pixel(total_scroll(sent), total_scroll(due), settings.scroll_gain, 2_000_000)
  }
}

fn is_within_a_pixel(sent: (Int, Int), due: (Int, Int), gain: Int, exact_gain: Int) -> Bool {
  (sent.0 * exact_gain - due.0 * gain).abs() < exact_gain
    and (sent.1 * exact_gain - due.1 * gain).abs() < exact_gain
}

data Frame { now: Duration, touches: List<(Id, Coordinate, Coordinate)>, is_pressed: Bool }

test "buttons pair up with any settings, times and places" (
  settings: Settings,
  frames: List<Frame>,
) {
  var pad = Touchpad(settings), events = List<Event>()
  for frame in frames {
    contacts = frame.touches.map(((id, x, y)) => Contact { id, x, y })
    events.append(pad.update(frame.now, contacts, frame.is_pressed) catch _ { continue })
  }

  expect button_left_down(events + pad.reset()) is none
}
