# touchpad
A Stet package that turns finger contacts on a one-button touchpad into the events of an ordinary
mouse. You give it contacts, the physical click, typing and the time. It gives you motion, buttons,
scrolling and its next deadline. It reads no clock or device itself.

| The hand | The mouse |
|-|-|
| Moves one finger | Moves, and farther when the finger is fast |
| Moves two fingers | Scrolls |
| Taps or presses with one, two or three fingers | Clicks the left, right or middle button |
| Taps, lands again and moves | Drags. The finger may lift and come back, and a tap ends the drag |
| Rests a thumb on the button, wobbles in a click, or brushes the pad while typing | Does nothing |

## Using it
Add the package with `stet add PATH_TO_THIS_FOLDER input/touchpad`.

```stet
import input/touchpad { Contact, Settings, Touchpad }

fn main() {
  // Positions are in micrometers, with y growing toward the user. The button begins at 50 mm.
  var pad = Touchpad(Settings { button_top: 50_000 })

  // Each frame has the time, everything that's touching, and whether the pad is pressed.
  finger = Contact { id: 1, x: 30_000, y: 20_000 }
  Console.print("{pad.update(0ms, [finger], false)}")  // []
  Console.print("{pad.update(60ms, [], false)}")  // [press(left)]

  // A real program waits for the deadline, unless another frame comes first.
  if pad.deadline() is some(deadline) { Console.print("{pad.tick(deadline)}") }  // [release(left)]
}
```

demo/main.stet has a whole event loop, and plays a recording of each gesture through it.

| Call | When |
|-|-|
| `update(now, contacts, is_pressed)` | For each frame. It fails with `DuplicateContact`, and changes nothing, if two contacts share an id |
| `key_typed(now)` | For each key that goes down or repeats, apart from modifiers. Deliver its events before the key |
| `deadline()` | After each call. If it gives a time, call `tick` then, or a tap's button stays down until the next frame |
| `tick(now)` | At the deadline. Extra ticks do no harm |
| `reset()` | When the pad is unplugged, its connection drops or your clock starts over |
| `held_button()` | To see which button the events have left down |

The calls that change the pad return a list of events: `:move(x, y)`, `:scroll(x, y)`,
`:press(button)` and `:release(button)`. Distances are whole pixels, to the right and down.

`now` is a Duration since any moment that you choose, such as `Clock.monotonic() - start`. Use one
clock for all calls. A contact keeps its id until it lifts. A coordinate has to be within a
kilometer of 0, so check one that comes from a network with `Coordinate.of(n)`.

| Setting | Default | Meaning |
|-|-|-|
| `button_top` | (required) | The y at which the button's strip begins, or `none` if thumbs have nowhere to rest, as on a phone |
| `slow_gain`, `fast_gain` | 4,000 and 20,000 | Pixels per meter of finger travel, up to 20 mm/s and from 300 mm/s |
| `scroll_gain` | 8,000 | Pixels scrolled per meter |
| `is_scroll_natural` | false | Whether the page follows the fingers |
| `is_tap_enabled` | true | Whether taps click |
| `tap_time` | 200 ms | The longest that a tap may last |
| `drag_start_time` | 200 ms | How soon after a tap a finger has to land to drag |
| `reposition_time` | 500 ms | How long a drag goes on with no finger down |
| `typing_pause` | 400 ms | How long contacts are ignored after a key |

NOTES.md has the finer rules.

## What's proved
For any settings and any calls:
- **A button is released as the same button that was pressed,** and none is pressed while one is
  down. A physical click holds one button from start to finish, unless you call `reset`.
- **No button sticks.** After a frame with no contact and no click, either every button is up or
  there's a deadline, and a tick at that deadline releases it. A deadline is never set further off
  than the longer of `drag_start_time` and `reposition_time`.
- **A finger that lands or lifts never moves the pointer.** The pointer only moves when a contact
  that was also in the frame before has moved. It goes no farther than that contact's own step at
  the higher gain, plus a carried fraction of a pixel.
- **Rounding to whole pixels loses nothing.** What's sent and what's carried add up to exactly what
  was to be rounded. That each finger's step reaches the rounding is only tested.
- No call panics.

## What's only tested
Examples test which button a gesture chooses, tap-and-drag, scrolling, the gain at each speed, and
the suppression of wobble, including the shift of other fingers as one lands or lifts. Generated
sessions also test that a resting thumb changes no event, that nothing happens during typing, that
the pointer stays within a pixel of a slow finger, and that missed ticks change no event.

The distances and times have only been tried on made-up input, and not on a real pad.
