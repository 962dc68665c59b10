# Notes

## Rules that must always hold
README.md has the known limits, where the input can't say what the hand meant.

1. Adding or lifting a finger never makes the pointer jump, and neither does a contact turning back
   into a thumb.
2. A button is released as the same button that was pressed, even if the finger count changed or
   the buttons were swapped in between.
3. No button stays down after I've taken my hand away.
4. Slow movement adds up: once the pointer is following my finger, no fraction of a pixel is lost.
5. A thumb resting on the button changes nothing that my fingers do, even when it has frames of its
   own, apart from a first step of over 20 mm after a rest.
6. A click lands where I aimed it. It doesn't move the pointer while my finger only wobbles, even if
   the pad reports the finger up to 80 ms after the press.
7. Brushing the pad while I type never clicks, scrolls or moves the pointer, and a resting palm
   never keeps a tap's button down past a key.
8. A coast that nothing stops goes the same distance however often or late the ticks and frames
   come, and it ends by itself.
9. The page never coasts while a finger or a button is down, and a coast never moves the pointer.
10. The touch that stops a coast never clicks, unless I press the pad.
11. Swapping the buttons changes only which button an event names. Motion, scrolling, deadlines and
    the moments at which buttons go down and up are all as they would have been.
12. No call changes the settings, except the switch that swaps the buttons, which changes only that.
13. While two fingers keep moving in a drag, the pointer follows just one of them.

## Other rules
These are the ones that SPEC.md and README.md don't give. "Left" is the button that one finger
presses on a pad that isn't swapped.

Landing and lifting
- A contact that starts to count as a finger has landed, and one that stops counting has lifted.
- A contact that goes over 20 mm in one frame, at over 2 m/s, has leaped. It's taken to have lifted
  as a new one landed, which can't tap. The step is timed from when that contact last landed or
  moved, if that was at most 100 ms ago, and otherwise from the frame before.
- When a frame has fewer fingers than the one before, there's a pause of 100 ms in which no finger
  points or scrolls, though one may drag. So there's none if as many land in that very frame. A
  later landing doesn't end the pause, but a key or the last finger's lifting does.

Pointing and scrolling
- For the pointer's speed, a finger's step is timed from the latest frame in which that finger
  landed or moved. It keeps its speed while it stays put, even if another finger lands or lifts. It
  starts from rest after a move that the pointer didn't follow, and when the pointer turns to it
  from another finger.
- Scrolling is by the two fingers' average, on both axes, with no acceleration.
- Three or more fingers neither point nor scroll.

Taps and clicks
- A tap's fingers stay within 1.5 mm of where they landed. Nothing moves while a touch may be a tap.
- A tap counts the most fingers that were down at once. Four or more don't click.
- A one-finger tap presses as the finger lifts, and releases `drag_start_time` later. A tap with two
  or three presses and releases at once, so only the left button drags by tapping.
- A physical click with no finger is a left click, and with four or more it's a middle click.
- A click holds each contact still by itself, so one that has gone over 1.5 mm moves while the
  others are still held.

Drags
- When a finger lands after a tap, or while a drag is waiting, a second that lands up to and
  including 80 ms later releases the left button, even if the first has moved. So does a later one,
  while the first may still be a tap. They then scroll or tap as usual. Any other second finger
  joins the drag, as does one in a physical click.
- A physical click during a tap-and-drag keeps the drag, and ends it on release. If the finger is
  off the pad, or has only just landed and may still tap, it's a click of its own instead.
- While a button is down, the first finger to move takes the lead, and the pointer follows it.
  Another takes over once it has gone over 0.5 mm along an axis before that one has. The step that
  takes over counts in full.
- Each time the finger in the lead has gone over 0.5 mm along an axis, as it has in taking over, it
  keeps the lead for 100 ms, unless it lifts. What the others travel meanwhile doesn't count toward
  taking over.

Coasting
- When either of two scrolling fingers lifts, their flick is their average travel in the frames at
  most 80 ms before that one. Only motion that scrolling followed counts, and none from before the
  latest key, press or finger's landing.
- An axis with less than half the other's travel counts as 0. Each then counts as 80 mm at most,
  and one has to be over 4 mm.
- The coast starts in the frame in which the last finger lifts, which scrolls nothing. That has to
  be less than 100 ms after the first lifted.
- By time t, a coast has gone speed × (t − t² / 2T), where the speed is the flick per 80 ms and T is
  `coast_time`. It has the gain, the direction and the carried fraction of ordinary scrolling.
- A tick or a frame whose time has gone backward sends nothing. The deadline is the next multiple of
  10 ms from the start that no call has reached, or the end if that's sooner.
- When a coast is stopped, what's unsent is dropped, even if its end time has passed.
- A touch that begins before a coast's end time is a catch. It's held still like a possible tap,
  even when taps are off, but doesn't start a drag. It may go on to point, scroll or flick afresh.
- A finger that replaces a catch's fingers, with no frame or key in between, is part of that catch
  if it comes within `tap_time` of the catch's beginning, or while they're being held still. It's
  then held still for a `tap_time` of its own, so a chain of still replacements can keep a catch
  going for any time.

Thumbs
- A thumb is a contact that lands on the strip. It becomes a finger once it's over 4 mm above the
  strip. A finger that slides onto the strip stays a finger.
- If no finger is down, a contact on the strip acts as one after it slides over 4 mm, or if it
  landed within 80 ms of another there. It's a thumb again when a finger lands.
- One that landed with another, and has never gone over 1.5 mm from there, is also an ordinary thumb
  again whenever a finger that's down has ever been over 4 mm from where it landed. If such a finger
  is already there as it lands, it never counts, so there's no pause.

Typing
- Whatever touches the pad during the typing pause is a palm, which isn't counted until it slides
  over 4 mm after the pause. It then goes back to being a finger or a thumb, as it was before. So a
  lone contact from the strip has to slide another 4 mm to point.
- Typing never blocks the physical click, and pressing the pad ends the pause.
