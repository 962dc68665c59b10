// Buttons pair up, and none sticks.

part of proved

// Whatever a caller does, each release is of the button that's down, and nothing is pressed twice.
// Once the hand has gone and the deadline has come, every button is up.
pub fn use_and_walk_away(settings: Settings, calls: [Call], end: Duration) -> List<Event> {
  claim succeeds and leads(none, result, none)

  var pad = Touchpad(settings), all = List<Event>()
  for call in calls {
    invariant leads(none, all, pad.held_button())

    join(edit all, match call {
      :update(now, contacts, is_pressed) => pad.update(now, contacts, is_pressed) catch _ {
        continue
      }
      :key_typed(now) => pad.key_typed(now)
      :tick(now) => pad.tick(now)
      :reset => pad.reset()
      :set_buttons_swapped(choice) => {
        pad.set_buttons_swapped(choice)
        continue
      }
    })
  }

  join(edit all, pad.update(end, [], false))
  if pad.deadline() is some(deadline) { join(edit all, pad.tick(deadline)) }
  all
}

fn join(edit all: List<Event>, latest: [Event]) {
  proof events_join(:up, all, latest)
  all.extend(latest)
}
