// The pad keeps to the caller's settings, whether they're above or below the defaults.

import touchpad { Delay, Event, Settings }
import ./rig { Rig, flat, mm }

// The defaults are between 200 and 500 ms.
fn each_delay() -> Delay { each(30ms, 199ms, 501ms, 5s, 24h) }

fn presses(events: [Event]) -> Int { events.count(event => event is :press(_)) }

test "a tap may last for tap_time, and no longer" {
  tap_time = each_delay()
  (excess, clicks) = each((0us, 1), (1us, 0))
  var rig = Rig(Settings { ..flat, tap_time })
  rig.land(1, 30 * mm, 20 * mm)
  rig.wait(tap_time + excess)
  rig.lift(1)
  expect presses(rig.new_events()) == clicks
}

test "small movements are held back for tap_time, and no longer" {
  tap_time = each_delay()
  var rig = Rig(Settings { ..flat, tap_time })
  rig.land(1, 30 * mm, 20 * mm)
  rig.wait(tap_time)
  rig.slide([1], 500, 0)
  rig.wait(1us)
  rig.slide([1], 250, 0)
  expect rig.new_events() == [:move(1, 0)]
}

test "contacts are ignored for typing_pause, and no longer" {
  typing_pause = each_delay()
  (shortfall, clicks) = each((1us, 0), (0us, 1))
  var rig = Rig(Settings { ..flat, typing_pause })
  rig.type_key()
  rig.wait(typing_pause - shortfall)
  rig.tap(1)
  expect presses(rig.new_events()) == clicks
}

// Expects the left button to wait this long for a finger, which then drags if it came in time.
fn expect_to_wait_for_a_finger(edit rig: Rig, time: Delay) {
  expect rig.pad.deadline() == rig.now + time
  _ = rig.new_events()
  is_in_time = each(true, false)
  rig.wait_without_ticks(if is_in_time { time - 1us } else { time })
  rig.land(2, 60 * mm, 20 * mm)
  rig.slide([2], 2 * mm, 0)
  expect rig.new_events() == if is_in_time { [:move(8, 0)] } else { [:release(:left), :move(8, 0)] }
}

test "a tap waits drag_start_time for a drag" {
  drag_start_time = each_delay()
  var rig = Rig(Settings { ..flat, drag_start_time })
  rig.tap(1)
  expect_to_wait_for_a_finger(edit rig, drag_start_time)
}

test "a drag waits reposition_time for its finger" {
  reposition_time = each_delay()
  var rig = Rig(Settings { ..flat, reposition_time })
  rig.tap(1)
  rig.land(1, 20 * mm, 20 * mm)
  rig.slide([1], 2 * mm, 0)
  rig.lift(1)
  expect_to_wait_for_a_finger(edit rig, reposition_time)
}

test "the defaults are the ones in README.md" {
  expect Settings { button_top: none } == Settings {
    button_top: none,
    slow_gain: 4_000,
    fast_gain: 20_000,
    scroll_gain: 8_000,
    is_scroll_natural: false,
    is_tap_enabled: true,
    tap_time: 200ms,
    drag_start_time: 200ms,
    reposition_time: 500ms,
    typing_pause: 400ms,
    coast_time: 0s,
    are_buttons_swapped: false,
  }
}
