// Rules that span several calls. This file is only here for its proofs, and users can't import it.

import ./src/events { events_join, leads }
import ./touchpad { Contact, Event, Settings, Touchpad }

pub type Call = update(Duration, List<Contact>, Bool) | key_typed(Duration) | tick(Duration) | reset

// Whatever a caller does, each release is of the button that's down, and nothing is pressed twice.
// Once the hand has gone and the deadline has come, every button is up.
pub fn use_and_walk_away(settings: Settings, calls: [Call], end: Duration) -> List<Event> {
  claim succeeds and leads(none, result, none)

  var pad = Touchpad(settings), all = List<Event>()
  for call in calls {
    invariant leads(none, all, pad.held_button())

    join(edit all, match call {
      :update(now, contacts, is_pressed) => pad.update(now, contacts, is_pressed) catch _ {
        continue
      }
      :key_typed(now) => pad.key_typed(now)
      :tick(now) => pad.tick(now)
      :reset => pad.reset()
    })
  }

  join(edit all, pad.update(end, [], false))
  if pad.deadline() is some(deadline) { join(edit all, pad.tick(deadline)) }
  all
}

// Whatever touches the pad while someone types, nothing clicks, scrolls or moves until
// `typing_pause` after the latest key. That leaves out a key in the middle of a drag, and ends if
// the pad is pressed or reset.
pub fn brush_while_typing(edit pad: Touchpad, first_key: Duration, calls: [Call]) -> List<Event> {
  claim succeeds and result == []

  if pad.buttons.is_gripped() { return [] }
  _ = pad.key_typed(first_key)
  var until = first_key + pad.settings.typing_pause, all = List<Event>()
  for call in calls {
    invariant all == [] and pad.is_quiet_until(until)

    all.extend(match call {
      :update(now, contacts, false) if now < until => pad.update(now, contacts, false) catch _ {
        continue
      }
      :key_typed(now) => {
        until = now + pad.settings.typing_pause
        pad.key_typed(now)
      }
      :tick(now) => pad.tick(now)
      :update(_, _, _) | :reset => break
    })
  }

  all
}

fn join(edit all: List<Event>, latest: [Event]) {
  proof events_join(:up, all, latest)
  all.extend(latest)
}
