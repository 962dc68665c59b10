// Chooses the finger that the pointer follows in a drag, where one finger often rests or holds the
// pad down while another moves. A tremble can be longer than a slow step, but it never gets
// anywhere. So the pointer stays with one finger until another has gone farther than a tremble.

import ./geometry { Step }
import ./hand { Fingers }

// A finger that's at rest trembles by up to this many micrometers along each axis.
const tremble = 500

// Fingers that move together would each take the lead in turn, and their travel would add up. So
// the one in the lead keeps it for this long, each time that it has gone farther than a tremble.
const keep_time = 100ms

type Tremble = Int where -tremble <= it <= tremble
data Slack { x: Tremble = 0, y: Tremble = 0 }

pub type Lead {
  // The id of the finger that the pointer follows, once one has moved.
  pub readonly finger: Int? = none,

  // No other finger takes over before this time.
  kept_until: Duration? = none,

  // How far each finger has got since the one in the lead last took it or kept it.
  slack: Map<Int, Slack> = Map(),
}

pub fn Lead.new() -> Lead { Lead {} }

// Takes each frame of a drag. If its steps aren't followed, they don't count toward the lead.
pub fn Lead.follow(edit self, now: Duration, fingers: Fingers, are_followed: Bool) {
  claim if @finger is some(id) {
    fingers.change_of(id) is not none
  } else {
    not are_followed or every finger in fingers.down { finger.change.step() == Step {} }
  }

  // A finger only loses the lead by lifting, or to one that has moved.
  claim if old @finger is some(id) and fingers.change_of(id) is not none and @finger != id {
    are_followed
      and any finger in fingers.down { @finger == finger.id and finger.change.step() != Step {} }
  }

  // It doesn't lose it to another for 100 ms after it has gone farther than a tremble.
  claim if old @finger is some(id) and fingers.change_of(id) is some(change) and change != :landed {
    if are_followed and (old self).slack_after(id, change.step()) is none {
      @finger == id and @kept_until == now + 100ms
    } else if old @kept_until is some(until) and now < until {
      @finger == id and @kept_until == until
    } else {
      true
    }
  }

  if @finger is some(id) {
    match fingers.change_of(id) {
      none => self = Lead()

      // After a leap, the finger that was keeping the lead has lifted, though its id is still here.
      some(:landed) => @kept_until = none
      some(_) => {}
    }
  }

  if not are_followed {
    @slack.clear()
    return
  }

  // The one in the lead goes first. While it keeps the lead, the others' travel is dropped.
  if @finger is some(id) and fingers.change_of(id) is some(change) {
    slack = @slack_after(id, change.step()) else return @give_to(id, now, change.step())
    if @kept_until is some(until) and now < until {
      @slack[id] = slack
      return
    }
  }

  var takers = List<(Int, Step)>()
  for finger in fingers.down {
    invariant every taker in takers {
      taker.1 != Step {} and any other in fingers.down { taker == (other.id, other.change.step()) }
    }

    (id, step) = (finger.id, finger.change.step())
    is_first_to_move = @finger is none and step != Step {}
    if not is_first_to_move and @slack_after(id, step) is some(slack) {
      @slack[id] = slack
    } else {
      takers.push((id, step))
    }
  }

  // Ties go by direction and id, so that the order of the contacts doesn't matter.
  if takers.max_by(((id, step)) => (step.length(), step.x, step.y, id)) is some((id, step)) {
    @give_to(id, now, step)
  }
}

// The first finger to move takes the lead with any step, but has to go farther to keep it.
fn Lead.give_to(edit self, id: Int, now: Duration, step: Step) {
  short_start = @slack_after(id, step)
  @finger = id
  @slack.clear()
  if short_start is some(slack) { @slack[id] = slack } else { @kept_until = now + keep_time }
}

// It's none if this step takes the finger farther than a tremble.
fn Lead.slack_after(self, id: Int, step: Step) -> Slack? {
  slack = @slack.get(id) else Slack {}
  Slack { x: try Tremble.of(slack.x + step.x), y: try Tremble.of(slack.y + step.y) }
}
