// Which finger the pointer follows when several are down in a drag.

import random
import touchpad { Settings }
import ./rig { Rig, flat, mm, past_keep_time, past_together_time, total_move }

// Whichever finger moved last may go on as slowly as it likes, or only tremble too.
test "in a drag, fingers that only tremble change nothing that the pointer does" (seed: u64) {
  var rng = random.new(seed), still = Rig()
  ids: List<Int> = if rng.below(2) == 0 { [1, 2] } else { [1, 2, 3] }
  if rng.below(2) == 0 { still.tap(1) } else { still.press() }
  for id in ids {
    still.land(id, id * 20 * mm, 20 * mm)
    still.slide([id], 2 * mm, 0)
    still.wait(past_keep_time)
  }

  mover = 1 + rng.below(ids.size)
  still.slide([mover], 0, 2 * mm)
  _ = still.new_events()

  var trembling = copy still
  (pace, tremble) = (1 << rng.below(11), 1 + rng.below(250))
  for _ in 0..300 {
    still.slide([mover], rng.below(2 * pace) - pace / 2, rng.below(2 * pace + 1) - pace)
    trembling.contacts = copy still.contacts
    for id in ids.filter(id => id != mover) {
      trembling.shift([id], rng.below(2 * tremble) - tremble, rng.below(2 * tremble) - tremble)
    }

    trembling.send_frame()
    expect trembling.new_events() == still.new_events()
  }
}

// Each finger goes its own way, and over 0.5 mm in every round of at most 49 ms. Within a round
// they're reported together or in turn, in any order. At this gain, a micrometer is a pixel.
test "while several fingers keep moving in a drag, the pointer follows just one of them" (
  seed: u64,
) {
  var rng = random.new(seed)
  var rig = Rig(Settings { ..flat, slow_gain: 1_000_000, fast_gain: 1_000_000 })
  ways = [(1, 0), (0, 1), (-1, -1)]
  var ids: List<Int> = if rng.below(2) == 0 { [0, 1] } else { [0, 1, 2] }
  if rng.below(2) == 0 { rig.tap(1) } else { rig.press() }
  for id in ids {
    rig.wait(past_together_time)
    rig.land(id, id * 20 * mm, 20 * mm)
    rig.slide([id], 2 * mm, 0)
  }

  rig.wait(rng.below(200) * 1ms)
  _ = rig.new_events()
  var start = copy rig.contacts
  (pace, parts) = (1 << rng.below(13), 1 + rng.below(3))
  for round in 0..100 {
    for _ in 0..parts {
      rng.shuffle(edit ids)
      for id in ids {
        rig.wait(rng.below(49_000 / (parts * ids.size) + 1) * 1us)
        step = 500 / parts + 1 + rng.below(pace)
        rig.shift([id], ways[id].0 * step, ways[id].1 * step)
        if rng.below(2) == 0 { rig.send_frame() }
      }

      rig.wait(0s)
      rig.send_frame()
    }

    // Which one it will be is settled by the end of the first round.
    if round == 0 {
      start = copy rig.contacts
      _ = rig.new_events()
    }
  }

  travels = ids.map(id => (rig.contacts[id].x - start[id].x, rig.contacts[id].y - start[id].y))
  expect travels.has(total_move(rig.new_events()))
}
