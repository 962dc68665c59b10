# Reviews

## 2027-01-09, at 092d0ab
Places are in mm and times in ms. The strip begins at y = 50, and both pointer gains are 4,000, so
1 mm is 4 pixels. Other settings are the defaults, and there's a tick at each deadline.

### What I tried
I called the package from a separate program, and ran README.md's two examples.
- Gestures with a known answer, places where two rules meet, and most of README.md's known limits.
- 5,000 random sessions, of 765,000 calls. Buttons paired up and none stuck. No answer changed with
  the clock's origin (negative, or decades on), the pad's origin, the ids, the contacts' order or
  refused frames in between. Flipping the swap changed only the buttons' names.
- Ten frames of 100,000 contacts took half a second, also with ids that differ only in high bits.

I found no panic, and nothing wrong in the swap.

### Bugs, worst first
**1. A drag with two moving fingers goes up to twice as far as either finger.**
- Input: fingers land at (20, 20) and (40, 20) at 0, and the pad is pressed at 300. Both go 30 mm to
  the right, at 1 mm each 10 ms. They're updated in turn, as by an app that sends a frame for each
  finger's event: the first at 305, the second at 310, and so on. Every frame lists both.
- Right answer: 116 pixels, as when they move in the same frames. No finger went over 30 mm, which
  is 120 pixels, and the pointer is meant to follow one finger. Without the press, the page scrolls
  240 pixels either way.
- What it did: 232 pixels. With the default gains it's 782, against 237.
- It also happens when both move in every frame, but unevenly. If one steps 0.6, 1.4, 0.6… and the
  other 1.4, 0.6, 1.4…, their 30 mm gives 162 pixels.

**2. A scroll just after a tap or a drag turns into a drag if the second finger is 20 ms late.**
- Input: a tap at (30, 20) from 0 to 60. At 150 a finger lands at (30, 10), and goes 1 mm down each
  10 ms until 350. At 170 a second lands at (50, 12), and moves with it. Both lift at 360.
- Right answer: the left button is released at 170, and the page scrolls 144 pixels, as it does with
  no tap before. NOTES.md says that two fingers that land after a tap "release the left button, and
  then scroll or tap as usual". Neither it nor the known limits make an exception for a first finger
  that's already moving, and the pointer hasn't moved yet when the second lands.
- What it did: no scroll. The pointer went 72 pixels down with the left button held, which would
  select or move what was tapped. The same happens 340 ms after a drag. With the second finger
  10 ms late, it scrolls.

**3. A touch that catches a coast from the strip can click.** This one is rare.
- Input: `coast_time` is 800, and two fingers flick as in the swap ticket's case 8, so the page
  coasts from 410 to 1,210. At 600, contacts land at (30, 55) and (50, 55), which stops it. At 620
  the first is at (30, 53). At 640 a third lands at (70, 20). All three lift at 700.
- Right answer: no button. Rule 11 says that the touch that stops a coast never clicks. There's none
  if the first contact slips 1 mm and not 2, or if all three land above the strip.
- What it did: pressed the left button at 700.

Two more answers differ from NOTES.md, but do little harm:
- When one of two scrolling fingers lifts in the very frame in which another lands, there's no
  100 ms pause. A step of 3 mm, 10 ms later, scrolled 24 pixels. With a frame between the lift and
  the landing, it scrolled none.
- A finger that takes over a drag with one step of 3 mm moves 12 pixels, so its first 0.5 mm isn't
  dropped.

### For the owner to decide
These follow the written rules, but could hurt a user. README.md's known limits don't have the
first six.
- **A quick click can become a double click.** The pad is pressed at 0 and let up at 60, and its
  finger is reported from 70 to 130. That's within rule 6's 80 ms, but it also counts as a tap.
- **A thumb can keep a drag going.** While a drag waits for its finger, a thumb lands on the strip
  and rolls 4.1 mm. The button was still down a minute later.
- **A `typing_pause` of 0 doesn't turn the pause off.** Each key still makes a finger slide 4 mm
  afresh. With a key repeating every 30 ms, 50 mm of travel moved 6 pixels and not 200.
- **A catch that bounces clicks.** A finger stops a coast at 600, is missing at 610, and is back
  from 620 to 680. That's a left click.
- **Two thumbs count as fingers if they land within 80 ms.** A press five seconds later is a right
  click. If they land during a finger's tap, the tap is lost.
- **A reset can lead to a click.** A finger that was already resting, and lifts 90 ms after the
  first frame since the reset, taps.
- **A drag can have the old button after the swap is flipped,** if its tap came before the switch.
  The ticket says "at once", and NOTES.md settles it this way.
- **A palm that lands after a tap and slides 5 mm drags through typing,** for as long as it's down.
- **A brush that outlasts the typing pause points.** One of 30 mm, from 300 to 600 ms after a key,
  moved 64 pixels.
- **A click can have the wrong button.** Two fingers that are reported 10 ms after the press, or
  that landed in the typing pause, give a left click. A thumb that lands on the strip with a finger,
  and rolls 1.6 mm, turns pointing into scrolling and the click into a right click.
- **A click can slip by 4 pixels,** if the finger rolls 1 mm before the press is reported, or is
  reported 90 ms after it.
- **A reused id throws the pointer.** A finger that lands 19 mm away moved it 380 pixels, with the
  default gains.

### What's called proved
I made each of these slips in a scratch copy, and all 205 claims were still proved. The tests caught
all four, and README.md now calls them only tested.
- Every contact that lands above the strip starts as a palm, so that nothing ever taps.
- There's no pause after one of two fingers lifts.
- A coast goes sideways after a downward flick.
- `reset` clicks the middle button.

README.md also said that any touch which begins before a coast's end time presses no button. That's
only proved for the fingers that stop the coast, and it now says so.

## 2027-01-09, a second review, at a6de669
The code is the same as in the review above, so its three bugs are still open. The units and
settings are as there, except that **the pointer gains are the defaults** unless a case says
otherwise.

### What I tried
I added the package to a separate program, and looked where the first review didn't.
- Speed and leaps when frames come unevenly: one for each contact's event, repeated, or in bunches.
- 4,000 random sessions, of about 490,000 calls, with varied settings and mostly with coasting on.
  No answer changed when each call was made twice, when stale ticks were added, or when a thumb or a
  palm trembled in the fingers' own frames. Mirroring the pad and natural scrolling only changed
  signs.
- Times of 0 and of forever, the largest gains and coordinates, and a coast of 1 ms and of 10 s.
- Ten minutes at 1 µm a frame gave exactly its 2,400 pixels. A drag with 80,000 contacts, and
  500,000 scrolling frames with the clock stopped, each took under 0.2 s.

I found no panic. I didn't check what README.md calls proved. All input was made up.

### Bugs, worst first
Both need an app that sends a frame for each contact's event, with every contact listed in each.

**4. A resting thumb makes the pointer go half as far again.**
- Input: a finger lands at (10, 20) at 0, and a thumb at (50, 55). They rest, with a frame at 300.
  The finger then goes 1.6 mm to the right at each of 316, 332… 780, which is 48 mm at 100 mm/s.
  The thumb trembles between x = 50 and 50.01. At each of those times there's a frame with the
  thumb's change, and then one with the finger's.
- Right answer: 399 pixels, as with no thumb, or with both changes in one frame. Rule 5 says that a
  resting thumb changes nothing that my fingers do.
- What it did: 610 pixels. It's 577 if the thumb's frame comes 1 ms before the finger's, and 446 if
  it comes halfway between two.
- It spoils fine aim too. In 150 steps of 0.32 mm, which is 20 mm/s, 48 mm gives 235 pixels, where
  `slow_gain` makes it 192.
- A still finger that holds the pad down for a drag does the same as the thumb: 610 against 399.

**5. A resting thumb makes a fast stroke vanish.**
- Input: as in bug 4, but the finger makes three steps of 21 mm, at 316, 332 and 348.
- Right answer: 1,260 pixels, as with no thumb. That's rule 5 again, and at 1.3 m/s the finger is
  well under the 2 m/s of a leap.
- What it did: no event at all. It's the same with the thumb's frames halfway between the finger's,
  with both gains at 4,000, or with the steps 33 ms apart, which is only 0.64 m/s. Steps of 20 mm
  are fine.
- A hard flick is lost in the same way, with no thumb. There's no strip, and `coast_time` is 800.
  Fingers land at (30, 5) and (50, 5) at 0, go 21 mm down at each of 316, 332, 348 and 364, and lift
  at 380. With a frame for each finger, the page goes 336 pixels and doesn't coast. With shared
  frames it goes 3,872.

### For the owner to decide
These follow the written rules, but could hurt a user. None is among README.md's known limits.
- **Frames that arrive in bunches speed the pointer up,** as when an app times them by their arrival
  over a network. Bug 4's stroke, with no thumb, goes 601 pixels and not 399 if its frames come in
  threes, every 48 ms. Repeating the latest frame every 1 ms makes it 511. README.md only says that
  a step after a silence is measured as slower.
- **A contact that flickers clicks,** since a tap has no shortest time. A pointing finger lifts at
  310, and is seen again only at 320. That's a left click, and if it's back for good at 340, it goes
  on to drag. Two fingers that flicker like that after a scroll give a right click.
- **A palm that creeps becomes a finger.** One that was down at a key creeps 4.1 mm in 41 s. A
  finger's tap beside it then does nothing, its pointing scrolls, and its press is a right click.
- **A drag is dropped if its finger comes back on the strip.** It lands at (30, 52), 400 ms after it
  lifted, and goes up at 30 mm/s. The button is released 100 ms later, with the finger down and
  moving. From (30, 49) the drag goes on.
- **Fingers on both sides of the strip's edge are miscounted.** Two at y = 49 and 51 point instead
  of scrolling sideways, and their tap is a left click. A tap by three, at y = 45, 51 and 51, is a
  left click, or a right click if the upper one lifts at 60 and the others at 70.
- **A right click just after a tap can be lost.** After a tap from 0 to 60, a finger lands at 150
  and rests, and a second lands at 400. A press from 500 to 600 only releases the left button.
- **A key that overlaps the end of a click starts no pause.** The key is at 390, and the pad is let
  up at 400. A brush from 450 to 510 clicks.
- **A key that's reported out of order shortens the pause.** After keys timed 500 and then 300, a
  brush from 720 to 780 clicks.
- **A reset in a physical click presses again,** perhaps as another button. A two-finger press that
  has one finger left gives right down, right up at the reset, and left down in the next frame.
