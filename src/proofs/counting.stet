// Shows that if no finger has landed, counting them is enough to tell that none has lifted.

part of hand

spec fn is_finger_in(touches: Map<Int, Touch>, id: Int) -> Bool {
  touches.get(id) is some(touch) and touch.acts_as_finger()
}

spec fn step_in(touches: Map<Int, Touch>, id: Int) -> Step? {
  touch = touches.get(id) else return none
  if touch.acts_as_finger() and touch.change is not :landed { touch.change.step() } else { none }
}

spec fn finger_ids_in(touches: Map<Int, Touch>) -> [Int] {
  claim every id: Int { result.has(id) == is_finger_in(touches, id) }
  claim result.all_distinct(id => id)

  touches.entry_list().filter(entry => entry.value.acts_as_finger()).map(entry => entry.key)
}

spec fn has_landing_in(touches: Map<Int, Touch>) -> Bool {
  any id: Int { is_finger_in(touches, id) and step_in(touches, id) is none }
}

spec fn have_same_fingers(before: Map<Int, Touch>, after: Map<Int, Touch>) -> Bool {
  every id: Int {
    is_finger_in(after, id) == is_finger_in(before, id)
      and is_finger_in(after, id) == (step_in(after, id) is not none)
  }
}

proof fn counts_show_same_fingers(before: Map<Int, Touch>, after: Map<Int, Touch>) {
  require every id: Int { step_in(after, id) is none or is_finger_in(before, id) }
  claim have_same_fingers(before, after)
    == (finger_ids_in(after).size == finger_ids_in(before).size and not has_landing_in(after))

  if not has_landing_in(after) {
    pigeonhole(finger_ids_in(after), id => id, finger_ids_in(before))
  }

  if have_same_fingers(before, after) {
    pigeonhole(finger_ids_in(before), id => id, finger_ids_in(after))
  }
}

pub proof fn lone_contact(hand: Hand, id: Int) {
  claim if hand.has_only(id) {
    hand.finger_ids() == if hand.is_finger(id) { [id] } else { [] }
  }

  if hand.has_only(id) { pigeonhole(hand.finger_ids(), other => other, [id]) }
}
