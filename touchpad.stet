// Turns finger contacts on a one-button touchpad into the events of an ordinary mouse.

pub module

must not panic

import ./src/carry { Carry }
import ./src/events
import ./src/geometry
import ./src/hand { Hand, positions_by_id }
import ./src/settings

pub type Contact = hand.Contact
pub type Coordinate = geometry.Coordinate
pub type DuplicateContact = hand.DuplicateContact
pub type Event = events.Event
pub type PixelsPerMeter = settings.PixelsPerMeter
pub type Settings = settings.Settings

pub type Touchpad { settings: Settings, hand: Hand, carry: Carry }

pub fn Touchpad.new(settings: Settings) -> Touchpad {
  Touchpad { settings, hand: Hand(), carry: Carry() }
}

// Takes one frame from the pad, with everything that's touching it, in any order.
pub fn Touchpad.update(edit self, contacts: [Contact]) -> List<Event> fails DuplicateContact {
  fingers = @hand.follow(positions_by_id(contacts))
  [step] = fingers.steps else return []
  (x, y) = @carry.add(step.x * @settings.pointer_gain, step.y * @settings.pointer_gain)
  if x == 0 and y == 0 { [] } else { [:move(x, y)] }
}
