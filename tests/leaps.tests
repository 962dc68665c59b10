// A contact that goes too far too fast is taken for a new one, since the pad has reused its id.

import random
import touchpad { Contact, Event, Settings }
import ./generator { send_thumb_frames }
import ./rig { Rig, defaults, mm, total_scroll, with_resting_fingers }

test "the pointer stays put when the pad gives a new finger the old one's id" {
  var rig = with_resting_fingers(1)
  rig.slide([1], 40 * mm, 0)
  expect rig.new_events() == []
  rig.slide([1], 250, 0)
  expect rig.new_events() == [:move(1, 0)]
}

test "a long step counts if a finger could have made it in the time" {
  var rig = with_resting_fingers(1)
  rig.wait(50ms)
  rig.slide([1], 40 * mm, 0)
  expect rig.new_events() == [:move(160, 0)]
}

test "an id that turns up far away after a long rest is still a leap" {
  var rig = Rig(defaults)
  rig.land(1, 10 * mm, 20 * mm)
  rig.rest(300ms)
  rig.slide([1], 30 * mm, 0)
  expect rig.new_events() == []
}

test "a hard flick goes as far when its fingers are reported in turn as together" {
  is_in_turn = each(false, true)
  var rig = Rig(Settings { button_top: none, coast_time: 800ms })
  rig.wait_until(300ms)
  rig.land(1, 30 * mm, 5 * mm)
  rig.wait(0s)
  rig.land(2, 50 * mm, 5 * mm)
  for _ in 0..4 {
    rig.wait(16ms)
    if is_in_turn { rig.slide([1], 0, 21 * mm) } else { rig.shift([1], 0, 21 * mm) }
    rig.wait(0s)
    rig.slide([2], 0, 21 * mm)
  }

  rig.wait_until(380ms)
  rig.lift_all()
  rig.wait(1s)
  expect total_scroll(rig.new_events()) == (0, 3_872)
}

// The steps are at most 100 ms apart, and over 1.5 mm so that none is held back.
test "a step counts unless it's over 20 mm at over 2 m/s, whatever frames come before it" (
  seed: u64,
) {
  var rng = random.new(seed), rig = Rig()
  ids: List<Int> = if rng.below(2) == 0 { [1] } else { [1, 2] }
  rig.land_together(ids.map(id => Contact { id, x: 0, y: id * 20 * mm }))
  for _ in 0..100 {
    time = if rng.below(10) == 0 { 100ms } else { rng.below(30_000) * 1us }
    (step, way) = ((2 + rng.below(40)) * mm, 2 * rng.below(2) - 1)
    until = rig.now + time
    send_thumb_frames(edit rig, edit rng, until)
    for id in ids {
      rig.wait_until(until)
      rig.slide([id], way * step, 0)
    }

    pixels = way * step / 250
    event: Event = if ids.size == 1 { :move(pixels, 0) } else { :scroll(pixels, 0) }
    is_leap = step > 20 * mm and step > 2 * time.micros()
    expect rig.new_events() == if is_leap { [] } else { List.filled(ids.size, event) }
  }
}
