# Notes

## Open questions about the spec
- Should a catch always end `tap_time` after it began? A finger that replaces it is held still for a
  `tap_time` of its own, and one that replaces that one meanwhile doesn't click either. That's on
  the safe side of rule 11, but a chain of still replacements can go on for any time.

## Rules that must always hold
README.md has the known limits, where the input can't say what the hand meant.

1. Adding or lifting a finger never makes the pointer jump, and neither does a contact turning back
   into a thumb.
2. A button is released as the same button that was pressed, even if the finger count changed or
   the buttons were swapped in between.
3. No button stays down after I've taken my hand away.
4. Slow movement adds up: once the pointer is following my finger, no fraction of a pixel is lost.
5. A thumb resting on the button changes nothing that my fingers do, even when it has frames of its
   own, apart from a first step of over 20 mm after a rest.
6. A click lands where I aimed it. It doesn't move the pointer while my finger only wobbles, even if
   the pad reports the finger up to 80 ms after the press.
7. Brushing the pad while I type never clicks, scrolls or moves the pointer.
8. A resting palm never keeps a tap's button down past a key.
9. A coast that nothing stops goes the same distance however often or late the ticks and frames
   come, and it ends by itself.
10. The page never coasts while a finger or a button is down, and a coast never moves the pointer.
11. The touch that stops a coast never clicks, unless I press the pad.
12. Swapping the buttons changes only which button an event names. Motion, scrolling, deadlines and
    the moments at which buttons go down and up are all as they would have been.
13. No call changes the settings, except the switch that swaps the buttons, which changes only that.
14. While two fingers keep moving in a drag, the pointer follows just one of them.

## Other rules
"Left" and "right" are the buttons of a pad that isn't swapped.

Motion
- Nothing moves or scrolls in a frame in which a finger lands or lifts, or the physical button changes.
- When one of several fingers lifts, the rest do nothing for 100 ms, unless they're dragging.
- A contact that goes over 20 mm in one frame, at over 2 m/s, has leaped. It's taken for a new one,
  which can't tap. The step is timed from when that contact last landed or moved, if that was at
  most 100 ms ago, and otherwise from the frame before.
- For the pointer's speed, a finger's step is timed from the latest frame in which that finger
  landed or moved. A frame in which it stays put doesn't change its speed, even if another finger
  lands or lifts.
- A finger's speed starts from rest after a move that the pointer didn't follow, and when the
  pointer turns to it from another finger.
- Scrolling is by the two fingers' average, on both axes, with no acceleration.
- Motion that's held back, in a possible tap or a click's wobble, is dropped. Making up for it later
  would be a jump.
- Three or more fingers neither point nor scroll.
- While a button is down, the pointer follows the first finger to move. Another takes over once it
  has gone over 0.5 mm along an axis before that one has. The step that takes over counts in full,
  and its earlier ones are dropped.
- Each time the finger that's followed has gone over 0.5 mm along an axis, as it has in taking over,
  no other takes over until 100 ms later, unless it lifts or leaps. What the others travel meanwhile
  is dropped, and doesn't count toward taking over.

Coasting
- When either of two scrolling fingers lifts, their flick is their average travel in the frames at
  most 80 ms before that one. Only motion that scrolling followed counts, and none from before the
  latest key, press or finger's landing.
- An axis with less than half the other's travel counts as 0. Each then counts as 80 mm at most,
  and one has to be over 4 mm.
- The coast starts in the frame in which the last finger lifts, which scrolls nothing. That has to
  be less than 100 ms after the first lifted, with no key, press or finger's landing in between.
- For these rules, any contact that starts to count as a finger has landed, as has one that leaps.
- By time t, a coast has gone speed × (t − t² / 2T), where the speed is the flick per 80 ms and T is
  `coast_time`. It has the gain, the direction and the carried fraction of ordinary scrolling.
- Each tick or frame sends all that's due in one event, and nothing if its time has gone backward.
  The deadline is the next multiple of 10 ms from the start that no call has reached, or the end if
  that's sooner.
- A key, a press, a reset or a finger's landing stops a coast. That call scrolls nothing, and what's
  unsent is dropped, even if the end time has passed. A thumb or a palm changes nothing.
- A touch that begins before a coast's end time only catches the page. It's held still like a
  possible tap, even when taps are off, but doesn't click or start a drag. It may go on to point,
  scroll or flick afresh.
- A finger that replaces a catch's fingers, with no frame in between, is part of that catch if it
  comes within `tap_time` of the catch's beginning, whether or not they've moved. So is a later one,
  if those that it replaces are being held still. A key ends a catch.

Clicks
- A physical click with no finger is a left click, and with four or more it's a middle click.
- At a press, each contact that's down is held still until it has gone 1.5 mm. At a release it's the
  same, but for 200 ms at most. Wobble that comes before the press is reported isn't suppressed.
- A contact that lands up to and including 80 ms after the press, while the pad is still pressed, is
  held in the same way from where it landed. One that lands later isn't. Neither changes the button.
- A physical click during a tap-and-drag keeps the drag, and ends it on release. If the finger is
  off the pad, or has only just landed and may still tap, it's a click of its own instead.

Taps and drags
- A tap's fingers stay within 1.5 mm of where they landed. Nothing moves while a touch may be a tap.
- A tap counts the most fingers that were down at once. Four or more don't click.
- A one-finger tap presses as the finger lifts, and releases `drag_start_time` later. A tap with two
  or three presses and releases at once, so only the left button drags by tapping.
- When a finger lands after a tap, or while a drag is waiting, a second that lands up to and
  including 80 ms later releases the left button, even if the first has moved. So does a later one,
  while the first may still be a tap. They then scroll or tap as usual, and motion that was sent
  stays. Any other second finger joins the drag, as does one in a physical click.

Swapped buttons
- The swap trades left for right in taps, drags and physical clicks. The middle button stays, and
  each gesture keeps its timing.
- A button is chosen as it goes down, by how the swap is set then, even if the fingers landed before
  the switch. The switch gives no event, and a reset keeps the latest choice.
- A button that's down at the switch stays down as that button until its gesture ends. So a drag
  that follows a tap, or is repositioned, or turns into a physical click, keeps the tap's button.

Thumbs
- The caller says where the strip begins, and a thumb is a contact that lands on it.
- A thumb becomes a finger once it's 4 mm above the strip. A finger that slides onto the strip stays
  a finger.
- If no finger is down, a contact on the strip acts as one after it slides 4 mm, or if it landed
  within 80 ms of another there. It's a thumb again when a finger lands.
- One that landed with another, and has never gone over 1.5 mm from there, is also a thumb again
  whenever a finger that's down has ever been over 4 mm from where it landed. That counts as its
  lifting, with the 100 ms pause, and it's then like any other thumb. If such a finger is already
  there as it lands, it never counts, and there's no pause.

Typing
- Whatever touches the pad during the typing pause isn't counted, even in a physical click, until it
  slides 4 mm after the pause.
- It then goes back to being a finger or a thumb, as it was before. So a lone contact from the strip
  has to slide another 4 mm to point.
- Keys are ignored during a physical click, and in a tap-and-drag if a finger that's down has ever
  been over 4 mm from where it landed. Any other key releases the button and starts the pause.
- Typing never blocks the physical click, and pressing the pad ends the pause.
