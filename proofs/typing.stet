// Brushing the pad while typing does nothing.

part of proved

// Whatever touches the pad while someone types, nothing clicks, scrolls or moves until
// `typing_pause` after the latest key. That leaves out a key in a physical click or in a drag whose
// finger has slid, and ends if the pad is pressed or reset.
pub fn brush_while_typing(edit pad: Touchpad, first_key: Duration, calls: [Call]) -> List<Event> {
  claim succeeds and result == []

  if pad.ignores_keys() { return [] }
  _ = pad.key_typed(first_key)
  var until = first_key + pad.settings.typing_pause, all = List<Event>()
  for call in calls {
    invariant all == [] and pad.is_quiet_until(until)

    all.extend(match call {
      :update(now, contacts, false) if now < until => pad.update(now, contacts, false) catch _ {
        continue
      }
      :key_typed(now) => {
        until = now + pad.settings.typing_pause
        pad.key_typed(now)
      }
      :tick(now) => pad.tick(now)
      :set_buttons_swapped(choice) => {
        pad.set_buttons_swapped(choice)
        continue
      }
      :update(_, _, _) | :reset => break
    })
  }

  all
}
