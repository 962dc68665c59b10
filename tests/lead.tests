// Which finger the pointer follows when several are down in a drag.

import random
import touchpad { Settings }
import ./rig {
  Rig, defaults, dragging, flat, mm, past_keep_time, past_report_lag, past_together_time,
  total_move, with_fingers,
}

test "a second finger can take a drag over" {
  var rig = dragging()
  rig.land(2, 80 * mm, 40 * mm)
  rig.slide([2], mm, 0)
  rig.lift(1)
  rig.slide([2], mm, 0)
  expect rig.new_events() == [:move(4, 0), :move(4, 0)]
}

test "a slow drag adds up beside a finger that trembles by more than it moves" {
  (slow, trembling) = each((1, 2), (2, 1))
  var rig = dragging()
  rig.land(2, 80 * mm, 40 * mm)
  rig.slide([slow], mm, 0)
  _ = rig.new_events()
  for frame in 0..500 {
    rig.shift([trembling], 0, if frame % 2 == 0 { 30 } else { -30 })
    rig.slide([slow], 20, 0)
  }

  expect total_move(rig.new_events()) == (40, 0)
}

test "a resting finger's creep is forgotten as the drag goes on, or as another finger lands" {
  var rig = dragging()
  rig.land(2, 80 * mm, 40 * mm)
  rig.slide([2], 0, 400)
  if each(false, true) { rig.slide([1], mm, 0) } else { rig.land(3, 60 * mm, 40 * mm) }
  rig.wait(past_keep_time)
  _ = rig.new_events()
  rig.slide([2], 0, 400)
  expect rig.new_events() == []
}

test "the smallest step drags at once if no other finger that's down has moved in this drag" {
  var rig = dragging()
  rig.land(2, 80 * mm, 40 * mm)
  if each(false, true) {
    rig.lift(1)
    rig.land(1, 20 * mm, 20 * mm)
  } else {
    rig.lift(2)
    rig.press()
    rig.release()
    rig.press()
    rig.wait(past_report_lag)
    rig.land(2, 80 * mm, 40 * mm)
  }

  _ = rig.new_events()
  rig.slide([2], 250, 0)
  expect rig.new_events() == [:move(1, 0)]
}

test "a drag moves the pointer once in a frame, however many fingers move" {
  var rig = dragging()
  for id in 2..=each(2..=10) { rig.land(id, id * 10 * mm, 40 * mm) }
  rig.slide(rig.contacts.map(down => down.id), mm, 0)
  expect rig.new_events() == [:move(4, 0)]
}

// A drag goes on with two fingers, of which neither has moved yet.
fn dragging_with_no_lead() -> Rig {
  var rig = dragging()
  rig.land(2, 80 * mm, 40 * mm)
  rig.lift(1)
  rig.land(1, 20 * mm, 20 * mm)
  rig
}

test "when two fingers drag the same way, their order doesn't choose the one that's followed" {
  var rig = dragging_with_no_lead()
  if each(true, false) { rig.contacts.reverse() }
  rig.slide([1, 2], mm, 0)
  rig.slide([2], 250, 0)
  expect rig.new_events() == [:move(4, 0), :move(1, 0)]
}

test "when two fingers drag equally far, their order doesn't matter" {
  var rig = dragging_with_no_lead()
  if each(true, false) { rig.contacts.reverse() }
  rig.shift([1], 0, mm)
  rig.slide([2], mm, 0)
  expect rig.new_events() == [:move(4, 0)]
}

test "a finger that's still moving keeps the lead, however slowly the frames come" {
  var rig = dragging()
  rig.land(2, 80 * mm, 40 * mm)
  rig.wait(200ms)
  rig.shift([1], mm, 0)
  rig.slide([2], 0, 2 * mm)
  expect rig.new_events() == [:move(4, 0)]
}

test "the first small step of the finger in the lead counts toward keeping it" {
  var rig = dragging_with_no_lead()
  for _ in 0..10 {
    rig.slide([1], 300, 0)
    rig.slide([2], 0, 300)
  }

  expect total_move(rig.new_events()) == (12, 0)
}

test "what another finger travels while the lead is kept doesn't count toward taking over" {
  var rig = dragging_with_no_lead()
  rig.slide([1], mm, 0)
  rig.slide([2], 0, 50, frames: 9)
  rig.slide([2], 0, 500)
  expect rig.new_events() == [:move(4, 0)]
  rig.slide([2], 0, 250)
  expect rig.new_events() == [:move(0, 1)]
}

test "the lead stops being kept when its finger lifts or leaps, but not when a third lands" {
  var rig = dragging_with_no_lead()
  rig.slide([1], mm, 0)
  _ = rig.new_events()
  action = each("lift", "leap", "landing")
  match action {
    "lift" => rig.lift(1)
    "leap" => rig.slide([1], 30 * mm, 0)
    else => rig.land(3, 60 * mm, 40 * mm)
  }

  rig.slide([2], 0, mm)
  expect rig.new_events() == if action == "landing" { [] } else { [:move(0, 4)] }
}

// Two fingers land, and press the pad at 300 ms.
fn pressed_by_two(settings: Settings = flat) -> Rig {
  var rig = with_fingers(2, settings)
  rig.wait_until(300ms)
  rig.press()
  expect rig.new_events() == [:press(:right)]
  rig
}

test "two fingers drag as far when they're reported in turn as together" {
  (settings, pixels) = each((flat, 116), (defaults, 237))
  is_in_turn = each(false, true)
  var rig = pressed_by_two(settings)
  for _ in 0..30 {
    rig.wait(5ms)
    if is_in_turn { rig.slide([1], mm, 0) } else { rig.shift([1], mm, 0) }
    rig.wait(5ms)
    rig.slide([2], mm, 0)
  }

  expect total_move(rig.new_events()) == (pixels, 0)
}

test "a drag doesn't take the longer of two fingers' uneven steps each time" {
  var rig = pressed_by_two()
  for at in 0..30 {
    step = if at % 2 == 0 { 600 } else { 1_400 }
    rig.wait(10ms)
    rig.shift([1], step, 0)
    rig.slide([2], 2 * mm - step, 0)
  }

  expect total_move(rig.new_events()) == (117, 0)
}

test "another finger takes a drag over 100 ms after the first has stopped" {
  var rig = pressed_by_two()
  rig.slide([1], mm, 0, frames: 10)
  expect total_move(rig.new_events()) == (36, 0)
  rig.slide([2], 0, mm, frames: 9)
  expect rig.new_events() == [] and rig.now == 490ms
  rig.slide([2], 0, mm, frames: 11)
  expect rig.new_events() == List.filled(11, :move(0, 4))
}

// Whichever finger moved last may go on as slowly as it likes, or only tremble too.
test "in a drag, fingers that only tremble change nothing that the pointer does" (seed: u64) {
  var rng = random.new(seed), still = Rig()
  ids: List<Int> = if rng.below(2) == 0 { [1, 2] } else { [1, 2, 3] }
  if rng.below(2) == 0 { still.tap(1) } else { still.press() }
  for id in ids {
    still.land(id, id * 20 * mm, 20 * mm)
    still.slide([id], 2 * mm, 0)
    still.wait(past_keep_time)
  }

  mover = 1 + rng.below(ids.size)
  still.slide([mover], 0, 2 * mm)
  _ = still.new_events()

  var trembling = copy still
  (pace, tremble) = (1 << rng.below(11), 1 + rng.below(250))
  for _ in 0..300 {
    still.slide([mover], rng.below(2 * pace) - pace / 2, rng.below(2 * pace + 1) - pace)
    trembling.contacts = copy still.contacts
    for id in ids.filter(id => id != mover) {
      trembling.shift([id], rng.below(2 * tremble) - tremble, rng.below(2 * tremble) - tremble)
    }

    trembling.send_frame()
    expect trembling.new_events() == still.new_events()
  }
}

// Each finger goes its own way, and over 0.5 mm in every round of at most 49 ms. Within a round
// they're reported together or in turn, in any order. At this gain, a micrometer is a pixel.
test "while several fingers keep moving in a drag, the pointer follows just one of them" (
  seed: u64,
) {
  var rng = random.new(seed)
  var rig = Rig(Settings { ..flat, slow_gain: 1_000_000, fast_gain: 1_000_000 })
  ways = [(1, 0), (0, 1), (-1, -1)]
  var ids: List<Int> = if rng.below(2) == 0 { [0, 1] } else { [0, 1, 2] }
  if rng.below(2) == 0 { rig.tap(1) } else { rig.press() }
  for id in ids {
    rig.wait(past_together_time)
    rig.land(id, id * 20 * mm, 20 * mm)
    rig.slide([id], 2 * mm, 0)
  }

  rig.wait(rng.below(200) * 1ms)
  _ = rig.new_events()
  var start = copy rig.contacts
  (pace, parts) = (1 << rng.below(13), 1 + rng.below(3))
  for round in 0..100 {
    for _ in 0..parts {
      rng.shuffle(edit ids)
      for id in ids {
        rig.wait(rng.below(49_000 / (parts * ids.size) + 1) * 1us)
        step = 500 / parts + 1 + rng.below(pace)
        rig.shift([id], ways[id].0 * step, ways[id].1 * step)
        if rng.below(2) == 0 { rig.send_frame() }
      }

      rig.wait(0s)
      rig.send_frame()
    }

    // Which one it will be is settled by the end of the first round.
    if round == 0 {
      start = copy rig.contacts
      _ = rig.new_events()
    }
  }

  travels = ids.map(id => (rig.contacts[id].x - start[id].x, rig.contacts[id].y - start[id].y))
  expect travels.has(total_move(rig.new_events()))
}
