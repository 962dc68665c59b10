// Turns finger contacts on a one-button touchpad into the events of an ordinary mouse.
//
// It never reads a clock. Each call takes `now`, the time since any moment that the caller chooses.

pub module

must not panic

import ./src/events
import ./src/geometry
import ./src/hand { Hand, positions_by_id }
import ./src/motion { Motion }
import ./src/settings

pub type Contact = hand.Contact
pub type Coordinate = geometry.Coordinate
pub type DuplicateContact = hand.DuplicateContact
pub type Event = events.Event
pub type PixelsPerMeter = settings.PixelsPerMeter
pub type Settings = settings.Settings

pub type Touchpad { settings: Settings, hand: Hand, motion: Motion }

pub fn Touchpad.new(settings: Settings) -> Touchpad {
  Touchpad { settings, hand: Hand(), motion: Motion() }
}

// Takes one frame from the pad, with everything that's touching it, in any order.
pub fn Touchpad.update(edit self, now: Duration, contacts: [Contact]) -> List<Event>
    fails DuplicateContact {
  fingers = @hand.follow(now, positions_by_id(contacts))
  if @motion.follow(now, fingers, @settings) is some(event) { [event] } else { [] }
}
