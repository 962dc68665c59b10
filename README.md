# touchpad
This Stet package turns finger contacts on a one-button touchpad into the events of an ordinary
mouse. It's for a program that has finger positions and needs a mouse, such as a remote-control app
or the driver of a custom laptop.

You give it the contacts, the physical click, typing and the time. It gives you motion, buttons,
scrolling and its next deadline. It reads no clock or device itself.

| The hand | The mouse |
|-|-|
| Moves one finger | Moves, and farther when the finger is fast |
| Moves two fingers | Scrolls |
| Flicks two fingers, if you've set `coast_time` | Goes on scrolling, and slows to a stop. A touch catches the page, and doesn't click |
| Taps or presses with one, two or three fingers | Clicks the left, right or middle button. You can swap the first two |
| Taps, lands again and moves | Drags. The finger may lift and come back, and a tap ends the drag |
| Rests a thumb on the button, wobbles in a click, or brushes the pad while typing | Does nothing |

## Using it
In your own project, add the package with `stet add PATH_TO_THIS_FOLDER input/touchpad`. Then save
this program as src/main.stet, and run it with `stet run`. The comments show what it prints.

```stet
import input/touchpad { Contact, Settings, Touchpad }

fn main() {
  // Positions are in micrometers, with y growing toward the user. The strip of the pad that's its
  // button, where a thumb may rest, begins at 50 mm.
  var pad = Touchpad(Settings { button_top: 50_000 })

  // Each frame has the time, everything that's touching, and whether the pad is pressed.
  landed = Contact { id: 1, x: 30_000, y: 20_000 }
  Console.print("{pad.update(0ms, [landed], false)}")  // []

  // The finger slides 5 mm to the right, which moves the pointer, and then it lifts.
  slid = Contact { ..landed, x: 35_000 }
  Console.print("{pad.update(300ms, [slid], false)}")  // [move(20, 0)]
  Console.print("{pad.update(310ms, [], false)}")  // []

  // Later it taps. The button stays down for a moment, in case the finger comes back to drag.
  Console.print("{pad.update(1_000ms, [slid], false)}")  // []
  Console.print("{pad.update(1_060ms, [], false)}")  // [press(left)]

  // A real program waits until each deadline before it ticks, unless another frame comes first.
  while pad.deadline() is some(deadline) {
    Console.print("{deadline}: {pad.tick(deadline)}")  // 1.26s: [release(left)]
  }
}
```

demo/main.stet has a whole event loop, and plays a recording of each gesture through it. To see it,
run `stet run demo/main.stet` in this folder.

These are all of the pad's calls.

| Call | When |
|-|-|
| `update(now, contacts, is_pressed)` | For each frame. It fails with `DuplicateContact`, and changes nothing, if two contacts share an id |
| `key_typed(now)` | For each key that goes down or repeats, apart from modifiers. Deliver its events before the key |
| `deadline()` | After each call. If it gives a time, call `tick` then, or a tap's button stays down and a coast stalls until the next frame |
| `tick(now)` | At the deadline, which comes every 10 ms in a coast. Extra or late ticks do no harm |
| `reset()` | When the pad is unplugged, its connection drops or your clock starts over |
| `held_button()` | To see which button the events have left down |
| `set_buttons_swapped(choice)` | At any moment, to turn the swap of left and right on or off. It gives no event |
| `are_buttons_swapped()` | To see which way that's set |

`update`, `key_typed`, `tick` and `reset` return a list of events: `:move(x, y)`, `:scroll(x, y)`,
`:press(button)` and `:release(button)`. Distances are whole pixels, to the right and down.

`now` is a Duration since any moment that you choose, such as `Clock.monotonic() - start`. Use one
clock for all calls. A contact keeps its id until it lifts. Don't give that id to another until
a frame has gone without it, or the pointer may jump. A coordinate has to be within a kilometer of
0, so check one that comes from a network with `Coordinate.of(n)`.

These are the settings.

| Setting | Default | Meaning |
|-|-|-|
| `button_top` | (required) | The y at which the button's strip begins, or `none` if thumbs have nowhere to rest, as on a phone |
| `slow_gain`, `fast_gain` | 4,000 and 20,000 | Pixels per meter of finger travel, up to 20 mm/s and from 300 mm/s |
| `scroll_gain` | 8,000 | Pixels scrolled per meter |
| `is_scroll_natural` | false | Whether the page follows the fingers |
| `is_tap_enabled` | true | Whether taps click |
| `tap_time` | 200 ms | The longest that a tap may last |
| `drag_start_time` | 200 ms | How soon after a tap a finger has to land to drag |
| `reposition_time` | 500 ms | How long a drag goes on with no finger down |
| `typing_pause` | 400 ms | How long contacts are ignored after a key |
| `coast_time` | 0 | How long the page coasts after a flick, up to 10 s. At 0 it doesn't |
| `are_buttons_swapped` | false | Whether the left and right buttons trade places, in taps, drags and physical clicks |

NOTES.md has the finer rules.

### Swapping the buttons
For a computer that's set up for a left-handed mouse, make the pad with `are_buttons_swapped: true`,
or flip it while it's in use. It keeps its fingers, its typing pause and any coast, and `reset`
keeps your latest choice.

```stet
import input/touchpad { Contact, Settings, Touchpad }

fn main() {
  var pad = Touchpad(Settings { button_top: 50_000 })
  finger = Contact { id: 1, x: 30_000, y: 20_000 }
  Console.print("{pad.update(0ms, [finger], false)}")  // []

  // The very next press goes by the switch, even if the finger has already landed.
  pad.set_buttons_swapped(true)
  Console.print("{pad.are_buttons_swapped()}")  // true
  Console.print("{pad.update(60ms, [], false)}")  // [press(right)]

  // A button that's already down stays as it is, until its click or drag is over.
  pad.set_buttons_swapped(false)
  Console.print("{pad.tick(260ms)}")  // [release(right)]
}
```

## Known limits
The input can't always say what the hand meant. Each group has its likeliest limits first, and the
buttons are named as they are before any swap.

### Pointing and scrolling
- **Motion that's held back is dropped,** as in a possible tap or a click's wobble, since making up
  for it would be a jump.
- **The first step after a rest is measured as slower,** since it's timed from when that finger last
  moved.
- **Frames that are timed in bunches speed the pointer up,** by half in one test. So time each frame
  by when it was made, and not by when it came over a network.
- **An id that's reused with no frame in between can throw the pointer** by hundreds of pixels. It's
  only noticed as a leap of over 20 mm at over 2 m/s. That misses a finger that lands anywhere after
  a silence, or up to 200 mm away if the old one landed or moved in the last 100 ms.
- **A first step of over 20 mm may be taken for a leap,** and move nothing, after a rest of over
  100 ms. It's timed from the frame before, even if that was only a thumb's.

### Taps and clicks
- **A click can slip.** Wobble isn't suppressed before the press is reported, so a roll of 1 mm
  clicks 4 pixels off. Nor is it for a finger that's reported over 80 ms after the press.
- **A finger that's reported after the press doesn't help choose the button,** so two of them give a
  left click. Within 80 ms, it also loses the first 1.5 mm of a drag that it meant.
- **A contact that flickers clicks,** since a tap has no shortest time. It may go on to drag, and
  two that flicker after a scroll give a right click.
- **A quick click can become a double click,** if its finger is only reported after the pad is let
  up, and so taps too.
- **A right click just after a tap can be lost.** If the first finger has rested for long enough to
  drag, the second joins it, and the press only ends that drag.
- **A reset can lead to a click.** A finger that was resting seems to have just landed, so it can
  tap. A pad that's still pressed clicks again, perhaps with another button.

### Drags
- **A scroll just after a tap or a drag can drag.** The first finger drags until the second lands,
  and it stays a drag if that takes over 80 ms and the first has gone over 1.5 mm. The other way
  round, a second finger within 80 ms ends a drag that was meant, unless the pad is pressed.
- **A drag is dropped if its finger comes back on the strip,** unless it slides over 4 mm in time.
  The other way round, a thumb that rolls that far keeps a waiting drag going until it lifts.
- **Changing fingers loses up to 0.5 mm of the new one's travel,** and up to 100 ms more unless the
  old one lifts.
- **Two dragging fingers can take turns,** so that their travel adds up, if each takes over 100 ms
  to go 0.5 mm or rests that long between steps.
- **A drag keeps its tap's button,** even if the swap is flipped after the tap.

### Thumbs and the strip
- **One finger can't tap on the strip,** or catch a coast by resting there, since it's taken for a
  thumb.
- **Fingers on both sides of the strip's edge are miscounted.** Two of them point instead of
  scrolling, and their tap is a left click. A tap by three may be a left or a right click.
- **A thumb and a finger that land on the strip together scroll and right-click,** until the finger
  has gone over 4 mm, and the pointer then waits 100 ms. A thumb that has gone over 1.5 mm by then
  goes on counting as a finger. The other way round, a scroll from the strip turns into pointing if
  one finger goes over 4 mm before the other has gone over 1.5 mm.
- **Two thumbs count as fingers if they land within 80 ms of each other.** A press is then a right
  click, however much later it comes. If they land during a finger's tap, that tap is lost.

### Typing and palms
- **Fingers that landed in the typing pause don't count until they slide,** so a click with two of
  them is a left click.
- **A brush that outlasts the pause points,** once it has slid over 4 mm more.
- **A palm that lands just after a tap or a drag is taken for a dragging finger** until the next
  key. If it has slid over 4 mm by then, keys are ignored and it drags until it lifts. The other way
  round, a key ends a real drag whose finger hasn't yet gone over 4 mm since it last landed.
- **A palm that creeps over 4 mm becomes a finger,** however slowly it goes. A real finger beside it
  then can't tap, scrolls instead of pointing, and right-clicks.
- **A key in a physical click starts no pause,** even just before the pad is let up, so a brush that
  follows can click.
- **A `typing_pause` of 0 doesn't turn the pause off.** Each key still makes a finger slide over
  4 mm afresh, so a key that repeats can all but stop the pointer.
- **A key that's reported out of order shortens the pause,** which is timed from the key that was
  reported last.

### Coasting
- **A tap in a coast's last slow moments doesn't click,** even if the page seems to have stopped.
  Tap again, or press the pad.
- **A catch that bounces clicks.** If its finger is missing for one frame, it can tap as it returns.
- **A thumb's frame acts as a tick,** so a coast that's stopped between two ticks may have gone up
  to 10 ms farther beside a thumb.
- **A finger that replaces a catch over `tap_time` after it began can tap.** That happens if two
  contacts stop the page from the strip, and a third lands above it that late. The other way round,
  a real tap doesn't click if it comes sooner, or replaces fingers that are still being held.
- **With coasting on, a scroll's memory grows while your clock is stuck,** by about 50 bytes a
  frame. The pad keeps the last 80 ms of a scroll, in case it ends in a flick.

## What's proved
Stet has proved the rules below for any settings, and `stet prove` checks them again. The claims
about one call are in touchpad.stet. Those about many are in proofs/, with a file for each subject.

Here a finger is a contact that the pad counts, and not one that it takes for a thumb or a palm.
That an ordinary contact does count is only tested.

### Buttons
- **A button is released as the same button that was pressed,** and none is pressed while one is
  down. A physical click holds one button from start to finish, unless you call `reset`. The number
  of fingers and the swap choose that button, unless the click comes in the middle of a drag. All
  this holds if the swap is flipped while a button is down.
- **Swapping changes only which button an event names.** However often the switch is set, each call
  gives the same events and deadline as on a pad that's never swapped, except that left and right
  trade places in a press made while the swap is on, and so in its release. The latest choice is
  the one that counts and that the pad reports, even after a reset.
- **No button goes down by itself.** In a frame, it takes the physical click, or the last finger
  lifting within `tap_time` of when the touch began. That `tick`, `key_typed` and `reset` never
  click is only tested.
- **No button sticks.** After a frame with no contact and no click, either every button is up or
  there's a deadline, and a tick at that deadline releases it. The deadline is `drag_start_time`
  after a tap, and otherwise `reposition_time` after the fingers have gone. Empty frames don't move
  it.

### Motion
- **Nothing moves or scrolls in a frame in which a finger lands or lifts,** a contact turns back
  into a thumb, or the physical button changes. If the pad gives a new finger the old one's id,
  that's only noticed when it seems to leap over 20 mm at over 2 m/s, timed as NOTES.md says.
- **The pointer never jumps.** A frame moves or scrolls once at most, and `tick`, `key_typed` and
  `reset` never do, except that a tick scrolls in a coast. A move takes a finger, and not a thumb or
  a palm, that has moved since the frame before. It goes no farther than that finger's step at the
  higher gain, plus a carried fraction of a pixel. Outside a coast, a scroll takes two fingers and
  no button, and their average limits it in the same way.
- **No fraction of a pixel is lost,** in pointing, dragging, scrolling or coasting. Each step that
  the pad follows counts in full, times the gain, and the fraction that's left is carried until a
  `reset`. Steps are skipped in a possible tap, a click's wobble or the pause after a finger lifts.
  In a drag, each frame follows one finger's step.
- **Slow movement adds up.** Once a finger has moved the pointer at a measured 20 mm/s or less, and
  while every step stays that slow, the pointer is within two pixels of its travel at `slow_gain`.
  That's for any distance, in a drag too, until a key is typed or the physical button changes. It's
  proved with nothing else on the pad, not even a thumb.

### Coasting
- **A coast that nothing stops goes the same number of pixels,** however often, late or out of order
  the ticks and frames come. Each sends what the formula in NOTES.md has made due, in one scroll at
  most, whatever thumbs or palms are down.
- **It ends by itself,** at the first tick or frame that reaches its end time. If you tick at each
  deadline, that takes 1,000 ticks at most.
- **The page never coasts while a finger or a button is down, and a coast never moves the pointer.**
  A key, a press, a reset or a finger stops it, and that call scrolls nothing.
- **A coast only starts as the last finger lifts,** after two fingers have been down and moving with
  no key, button or landing since. With a `coast_time` of 0, none does.
- **The fingers that catch a coast don't click,** even as they lift, unless the pad is pressed. Nor
  do any that replace them, with no frame or key in between and within `tap_time` of the catch's
  beginning, however they've moved.
- **A flick follows the rules in NOTES.md about its slant and its length.** Adding up the fingers'
  travel is only tested, and so is giving the coast the flick's speed and direction.

### What's ignored
- **Wobble in a click.** From the frame that presses the pad, nothing moves or scrolls while the
  same contacts stay within 1.5 mm of where they were. The same holds for 200 ms from the release.
  While the pad stays pressed, it also holds if contacts lift, or land up to 80 ms after the press
  and stay within 1.5 mm of where they landed.
- **Brushing the pad while typing.** A key releases any button that's down. Then there's no event
  until `typing_pause` after the latest key, unless the pad is pressed or reset. But a key does
  nothing in a physical click, or in a drag with a finger down that has been over 4 mm from where it
  landed.
- **A resting palm never keeps a tap's button down past a key.** That's proved if the pad isn't
  pressed, and the palm is its only contact and has stayed in a square 2.8 mm wide since it landed.
- **A resting thumb or palm never counts as a finger,** while it stays in a square 2.8 mm wide. For
  a thumb, that's proved if it's the only contact to have touched the strip since the pad was new.
  For a palm, it's proved if it was down as a key started the pause, and stays down.
- **Nor does a contact that has stayed within 1.5 mm of where it landed on the strip,** while a
  finger that's down has ever been over 4 mm from where it landed.

### Every call
No call changes the settings, except `set_buttons_swapped`, which changes its one setting and
nothing else in the pad. `reset` leaves the pad just like a new one with the settings that it has
then. A touch is held back as a possible tap for `tap_time` at most. No call panics.

## What's only tested
The rest is checked by the tests in tests/, which `stet test` runs, and isn't proved.
- Tests check which touches are taps, which button a tap chooses, and which landings start, resume
  or end a drag.
- They check which of several fingers a drag follows, that it's just one while they keep moving, and
  that the others' trembling changes nothing.
- They check how fast a finger is measured to go above 20 mm/s, and so which gain it gets.
- They check that a contact which lands above the strip counts as a finger, and when a thumb or a
  palm becomes one. That includes the other rules for several contacts on the strip, such as that
  two which slide or rest there together stay fingers.
- They check that when a lift leaves fewer fingers, the rest pause for 100 ms and no longer.
- A plain model of coasting is compared with the pad on generated sessions. That checks which frames
  count toward a flick, that a flick does start a coast, and the 100 ms between the two lifts.
- Tests check that a catch is held still, that a finger which replaces it meanwhile doesn't click
  even after the first `tap_time`, and that the next touch can tap, even before the coast's end.
- With coasting off, generated sessions check that a resting thumb changes no event at all, even
  with frames of its own. Nor do missed ticks, the order of contacts, or leaving out frames in which
  nothing changed. Their steps are under 20 mm, though longer ones are also tried beside a thumb's
  frames, up to 100 ms apart.

The tests try each distance and time at its limit and just past it, and each of the caller's times
both above and below its default. The values have only been tried on made-up input, and not on a
real pad.
