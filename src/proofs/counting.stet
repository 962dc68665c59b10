// Shows that counting the fingers and their steps is enough to tell that none has landed or lifted.

part of hand

spec fn is_finger_in(touches: Map<Int, Touch>, id: Int) -> Bool {
  touches.get(id) is some(touch) and touch.acts_as_finger()
}

spec fn step_in(touches: Map<Int, Touch>, id: Int) -> Step? {
  if touches.get(id) is some(touch) { touch.finger_step() } else { none }
}

spec fn finger_ids_in(touches: Map<Int, Touch>) -> [Int] {
  claim every id: Int { result.has(id) == is_finger_in(touches, id) }
  claim result.all_distinct(id => id)

  touches.entry_list().filter(entry => entry.value.acts_as_finger()).map(entry => entry.key)
}

spec fn stepping_ids_in(touches: Map<Int, Touch>) -> [Int] {
  claim every id: Int { result.has(id) == (step_in(touches, id) is not none) }
  claim result.all_distinct(id => id)

  touches.entry_list()
    .filter(entry => entry.value.finger_step() is not none)
    .map(entry => entry.key)
}

spec fn have_same_fingers(before: Map<Int, Touch>, after: Map<Int, Touch>) -> Bool {
  every id: Int {
    is_finger_in(after, id) == is_finger_in(before, id)
      and is_finger_in(after, id) == (step_in(after, id) is not none)
  }
}

proof fn counts_show_same_fingers(before: Map<Int, Touch>, after: Map<Int, Touch>) {
  require every id: Int { step_in(after, id) is none or is_finger_in(before, id) }
  claim have_same_fingers(before, after)
    == (stepping_ids_in(after).size == finger_ids_in(after).size
      and finger_ids_in(after).size == finger_ids_in(before).size)
  claim if have_same_fingers(before, after) { stepping_ids_in(after) == finger_ids_in(after) }

  pigeonhole(stepping_ids_in(after), id => id, finger_ids_in(after))
  pigeonhole(stepping_ids_in(after), id => id, finger_ids_in(before))
  if have_same_fingers(before, after) {
    pigeonhole(finger_ids_in(before), id => id, stepping_ids_in(after))
    filter_same(
      after.entry_list(),
      entry => entry.value.finger_step() is not none,
      entry => entry.value.acts_as_finger(),
    )
  }
}

proof fn counts_show_landing(touches: Map<Int, Touch>) {
  claim (stepping_ids_in(touches).size < finger_ids_in(touches).size)
    == any id: Int { is_finger_in(touches, id) and step_in(touches, id) is none }

  pigeonhole(stepping_ids_in(touches), id => id, finger_ids_in(touches))
  if every id: Int {
    not is_finger_in(touches, id) or step_in(touches, id) is not none
  } {
    pigeonhole(finger_ids_in(touches), id => id, stepping_ids_in(touches))
  }
}

pub proof fn lone_contact(hand: Hand, id: Int) {
  claim if hand.has_only(id) {
    hand.finger_ids() == if hand.is_finger(id) { [id] } else { [] }
  }

  if hand.has_only(id) { pigeonhole(hand.finger_ids(), other => other, [id]) }
}
