// Chooses the finger that the pointer follows in a drag, where one finger often rests or holds the
// pad down while another moves. A tremble can be longer than a slow step, but it never gets
// anywhere. So the pointer stays with one finger until another has gone farther than a tremble.

import ./geometry { Step }
import ./hand { Fingers }

// A finger that's at rest trembles by up to this many micrometers along each axis.
const tremble = 500

type Tremble = Int where -tremble <= it <= tremble
data Slack { x: Tremble = 0, y: Tremble = 0 }

pub type Lead {
  // The id of the finger that the pointer follows, once one has moved.
  pub readonly finger: Int? = none,

  // How far each finger has got since the lead was last taken.
  slack: Map<Int, Slack> = Map(),
}

pub fn Lead.new() -> Lead { Lead {} }

pub fn Lead.follow(edit self, fingers: Fingers) {
  claim if @finger is some(id) {
    fingers.ids.has(id)
  } else {
    every step in fingers.steps { step == Step {} }
  }

  // A finger only loses the lead by lifting, or to one that has moved.
  claim if old @finger is some(id) and fingers.ids.has(id) and @finger != id {
    any at, step in fingers.steps { @finger == fingers.ids[at] and step != Step {} }
  }

  if @finger is some(id) and not fingers.ids.has(id) { @finger = none }
  if fingers.steps.is_empty() { @slack.clear() }

  var takers = List<(Int, Step)>()
  for at, step in fingers.steps {
    id = fingers.ids[at]
    is_first_to_move = @finger is none and step != Step {}
    if not is_first_to_move and @slack_after(id, step) is some(slack) {
      @slack[id] = slack
    } else {
      takers.push((id, step))
    }
  }

  // Ties go by direction and id, so that the order of the contacts doesn't matter.
  if takers.max_by(((id, step)) => (step.length(), step.x, step.y, id)) is some((id, _)) {
    @finger = id
    @slack.clear()
  }
}

// It's none if this step takes the finger farther than a tremble.
fn Lead.slack_after(self, id: Int, step: Step) -> Slack? {
  slack = @slack.get(id) else Slack {}
  Slack { x: try Tremble.of(slack.x + step.x), y: try Tremble.of(slack.y + step.y) }
}
