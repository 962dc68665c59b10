// Wobble in a click moves nothing.

part of proved

// From the frame that presses the pad, nothing moves or scrolls while its contacts stay within
// 1.5 mm of where they were. The same goes for 200 ms from the frame that lets it up.
pub fn wobble_in_a_click(edit pad: Touchpad, click: Frame, frames: [Frame]) -> List<Event> {
  proved require click.is_pressed != pad.buttons.is_clicked()
  proved require every frame in frames { is_wobble_of(click, frame) }
  claim if succeeds { has_no_motion(result) }
  claim if have_distinct_ids(click.contacts) { succeeds }

  var all = pad.update(click.now, click.contacts, click.is_pressed)
  spec aimed = pad.hand
  for frame in frames {
    invariant has_no_motion(all) and pad.hand.is_pressed == click.is_pressed
    invariant not pad.motion.has_momentum()
    invariant every id: Int { is_pinned_as(aimed, pad.hand, id) }

    spec before = pad.hand
    events = pad.update(frame.now, frame.contacts, frame.is_pressed) catch _ { continue }
    prove every id: Int { has_only_wobbled(aimed, pad.hand, id) }
    prove every id: Int { is_pinned_as(aimed, pad.hand, id) } by {
      wobble_keeps_pin(aimed, before, pad.hand, id)
    }

    all.extend(events)
  }

  all
}

spec fn is_wobble_of(click: Frame, frame: Frame) -> Bool {
  frame.is_pressed == click.is_pressed
    and (click.is_pressed or frame.now < click.now + 200ms)
    and (every aim in click.contacts {
      any contact in frame.contacts { contact.id == aim.id }
    })
    and every contact in frame.contacts {
      any aim in click.contacts {
        aim.id == contact.id and is_within_wobble(contact.x - aim.x, contact.y - aim.y)
      }
    }
}

spec fn is_within_wobble(x: Int, y: Int) -> Bool { x * x + y * y <= 1_500 * 1_500 }

spec fn has_only_wobbled(aimed: Hand, hand: Hand, id: Int) -> Bool {
  aim = aimed.position_of(id) else return hand.position_of(id) is none
  hand.position_of(id) is some(at) and is_within_wobble(at.x - aim.x, at.y - aim.y)
}

spec fn is_pinned_as(aimed: Hand, hand: Hand, id: Int) -> Bool {
  hand.pin_of(id) == aimed.pin_of(id) and has_only_wobbled(aimed, hand, id)
}

proof fn wobble_keeps_pin(aimed: Hand, before: Hand, after: Hand, id: Int) {
  claim if has_only_wobbled(aimed, before, id) and has_only_wobbled(aimed, after, id) {
    after.travel_since(aimed, id).length() <= 1_500 and not after.has_leaped(before, id)
  }

  from = before.travel_since(aimed, id)
  to = after.travel_since(aimed, id)
  wobble_is_short(from.x, from.y)
  wobble_is_short(to.x, to.y)
  wobble_is_no_leap(after.travel_since(before, id))
}

proof fn wobble_is_short(x: Int, y: Int) {
  claim if is_within_wobble(x, y) { -1_500 <= x <= 1_500 and -1_500 <= y <= 1_500 }
}

// A step from one side of a wobble to the other is far short of a leap's 20 mm.
proof fn wobble_is_no_leap(step: Step) {
  claim if -3_000 <= step.x <= 3_000 and -3_000 <= step.y <= 3_000 { step.length() <= 20_000 }
}

// Nor does it matter if the pad reports some contacts late. From the first frame, which presses the
// pad, nothing moves or scrolls while it stays pressed, if each contact is there within 80 ms and
// stays within 1.5 mm of its aim, which is where it was first seen. Any of them may lift.
pub fn wobble_in_a_late_click(
  edit pad: Touchpad,
  aims: Map<Int, Point>,
  frames: [Frame],
) -> List<Event> {
  proved require not pad.buttons.is_clicked()
  proved require every i in 0..frames.size {
    frames[i].is_pressed
      and have_distinct_ids(frames[i].contacts)
      and every contact in frames[i].contacts { keeps_aim(aims, frames, i, contact) }
  }

  claim succeeds and has_no_motion(result)

  var all = List<Event>()
  for i, frame in frames {
    invariant has_no_motion(all) and pad.hand.is_pressed == (i > 0)
    invariant if i > 0 {
      pad.hand.pressed_at == frames[0].now and every id: Int {
        (pad.hand.position_of(id) is not none) == is_in(frames[i - 1], id)
          and is_held_at_aim(aims, pad.hand, id)
      }
    }

    spec before = pad.hand
    events = pad.update(frame.now, frame.contacts, true)
    prove every id: Int { (pad.hand.position_of(id) is not none) == is_in(frame, id) }
    prove every id: Int { is_held_at_aim(aims, pad.hand, id) } by {
      wobble_keeps_aim(aims, before, pad.hand, id)
    }

    all.extend(events)
  }

  all
}

spec fn keeps_aim(aims: Map<Int, Point>, frames: [Frame], i: Int, contact: Contact) -> Bool {
  require 0 <= i < frames.size

  aim = aims.get(contact.id) else return false
  if i > 0 and is_in(frames[i - 1], contact.id) {
    is_within_wobble(contact.x - aim.x, contact.y - aim.y)
  } else {
    contact.x == aim.x and contact.y == aim.y and frames[i].now - frames[0].now <= 80ms
  }
}

spec fn is_in(frame: Frame, id: Int) -> Bool {
  any contact in frame.contacts { contact.id == id }
}

spec fn is_held_at_aim(aims: Map<Int, Point>, hand: Hand, id: Int) -> Bool {
  at = hand.position_of(id) else return true
  aims.get(id) is some(aim)
    and hand.pin_of(id) == Pin { place: aim, until: none }
    and is_within_wobble(at.x - aim.x, at.y - aim.y)
}

proof fn wobble_keeps_aim(aims: Map<Int, Point>, before: Hand, after: Hand, id: Int) {
  claim if aims.get(id) is some(aim)
      and is_held_at_aim(aims, before, id)
      and after.position_of(id) is some(at)
      and is_within_wobble(at.x - aim.x, at.y - aim.y) {
    aim.distance_to(at) <= 1_500 and not after.has_leaped(before, id)
  }

  aim = aims.get(id) else return
  to = after.position_of(id) else return
  wobble_is_short(to.x - aim.x, to.y - aim.y)
  if before.position_of(id) is some(from) { wobble_is_short(from.x - aim.x, from.y - aim.y) }
  wobble_is_no_leap(after.travel_since(before, id))
}
