// A contact that goes too far too fast is taken for a new one, since the pad has reused its id.

import random
import touchpad { Contact, Event }
import ./generator { send_thumb_frames }
import ./rig { Rig, mm }

// The steps are at most 100 ms apart, and over 1.5 mm so that none is held back.
test "a step counts unless it's over 20 mm at over 2 m/s, whatever frames come before it" (
  seed: u64,
) {
  var rng = random.new(seed), rig = Rig()
  ids: List<Int> = if rng.below(2) == 0 { [1] } else { [1, 2] }
  rig.land_together(ids.map(id => Contact { id, x: 0, y: id * 20 * mm }))
  for _ in 0..100 {
    time = if rng.below(10) == 0 { 100ms } else { rng.below(30_000) * 1us }
    (step, way) = ((2 + rng.below(40)) * mm, 2 * rng.below(2) - 1)
    until = rig.now + time
    send_thumb_frames(edit rig, edit rng, until)
    for id in ids {
      rig.wait_until(until)
      rig.slide([id], way * step, 0)
    }

    pixels = way * step / 250
    event: Event = if ids.size == 1 { :move(pixels, 0) } else { :scroll(pixels, 0) }
    is_leap = step > 20 * mm and step > 2 * time.micros()
    expect rig.new_events() == if is_leap { [] } else { List.filled(ids.size, event) }
  }
}
