// Slow movement adds up.

part of proved

// Once a lone finger is moving the pointer slowly, the pointer keeps up with it for any distance,
// in a drag too. It's less than two pixels out, since a fraction is carried at each end.
// Returns the events after the first sample, or none if that one didn't move the pointer slowly.
pub fn follow_a_slow_finger(
  edit pad: Touchpad,
  id: Int,
  is_pressed: Bool,
  path: [Sample],
) -> List<Event>? {
  proved require path.size > 0 and every i in 1..path.size { is_slow(path[i - 1], path[i]) }
  spec travel = path[0].at.step_to(path[path.size - 1].at)
  claim succeeds
  claim if succeeds and result is some(events) {
    is_within_two_pixels(pixels_moved(events).x, travel.x, pad.settings.slow_gain)
      and is_within_two_pixels(pixels_moved(events).y, travel.y, pad.settings.slow_gain)
  }

  first = pad.update(path[0].now, [Contact { id, x: path[0].at.x, y: path[0].at.y }], is_pressed)
  if not first.any(event => event is :move(_, _)) or pad.motion.speedometer.speed > 20_000 {
    return none
  }

  spec start = pad
  var all = List<Event>()
  for i in 1..path.size {
    invariant pad.is_tracking(id) and pad.motion.speedometer.speed <= 20_000
    invariant pad.settings == start.settings and pad.hand.is_pressed == is_pressed
    invariant pad.hand.position_of(id) == path[i - 1].at and pad.hand.seen_at == path[i - 1].now
    invariant pad.hand.moved_at_of(id) is some(since) and since <= path[i - 1].now
    invariant pad.motion.moved_since(start.motion, all)
      == pad.motion.move_for(path[0].at.step_to(path[i - 1].at), pad.settings)

    Sample { now, at } = path[i]
    spec before = pad
    events = pad.update(now, [Contact { id, x: at.x, y: at.y }], is_pressed)
    prove pad.hand.travel_since(before.hand, id) == path[i - 1].at.step_to(at)
    prove not pad.hand.has_leaped(before.hand, id)
    prove pad.has_tracked(before, id, events) and pad.motion.speedometer.speed <= 20_000
    all.extend(events)
  }

  all
}

// 20 mm/s at most.
spec fn is_slow(from: Sample, to: Sample) -> Bool {
  from.at.distance_to(to.at) * 1_000_000 <= 20_000 * (to.now - from.now).micros()
}

spec fn is_within_two_pixels(pixels: Int, micrometers: Int, gain: Int) -> Bool {
  -2_000_000 < pixels * 1_000_000 - micrometers * gain < 2_000_000
}
