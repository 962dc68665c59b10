// Rules that span several calls. This is only here for its proofs, and users can't import it.
//
// Each part has the rules on one subject. A rule is a pub function that makes the calls, and the
// helpers that it needs come just after it. The rules about one call are in touchpad.stet.

part proofs/buttons   // Buttons pair up, and none sticks.
part proofs/pointer   // Slow movement adds up.
part proofs/clicking  // Wobble in a click moves nothing.
part proofs/typing    // Brushing the pad while typing does nothing.
part proofs/resting   // A resting thumb or palm isn't a finger, and keeps no button past a key.
part proofs/coasting  // A coast's distance and its end, and the touch that catches it.
part proofs/swapping  // The swap changes only which button an event names.

import ./src/buttons { Buttons }
import ./src/coast { glide }
import ./src/events { events_join, has_no_motion, leads, pixels_moved, pixels_scrolled }
import ./src/geometry { Point, Step }
import ./src/hand { Fingers, Hand, have_distinct_ids, positions_by_id }
import ./src/motion { Motion, listed }
import ./src/taps { Taps, Verdict }
import ./src/touch { Pin }
import ./touchpad { Button, Contact, Event, Settings, Touchpad }

// Any call that changes a pad.
pub type Call =
  | update(Duration, List<Contact>, Bool)
  | key_typed(Duration)
  | tick(Duration)
  | reset
  | set_buttons_swapped(Bool)

// Where one contact is at one time.
pub data Sample { now: Duration, at: Point }

// The arguments of one `update`.
pub data Frame { now: Duration, contacts: List<Contact>, is_pressed: Bool }
