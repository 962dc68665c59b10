import ./events { Button }
import ./geometry { Coordinate }

// How many pixels one meter of finger travel is worth. 4_000 is four pixels for each millimeter.
pub type PixelsPerMeter = Int where 0 <= it <= 1_000_000_000

pub type Delay = Duration where it >= 0s
pub type CoastTime = Duration where 0s <= it <= 10s

pub data Settings {
  // The button is the strip of the pad from this y on, and a contact that lands there is taken for
  // a thumb. Give none if thumbs have nowhere to rest, as on a phone's screen.
  button_top: Coordinate?,

  // The pointer's gain up to 20 mm/s, and from 300 mm/s. It changes evenly in between.
  slow_gain: PixelsPerMeter = 4_000,
  fast_gain: PixelsPerMeter = 20_000,

  scroll_gain: PixelsPerMeter = 8_000,

  // If true, the page follows the fingers, so moving them down scrolls up.
  is_scroll_natural: Bool = false,

  is_tap_enabled: Bool = true,

  // The longest that a tap may last.
  tap_time: Delay = 200ms,

  // How long a tap keeps its button down, in case a finger lands again to drag.
  drag_start_time: Delay = 200ms,

  // How long a drag goes on with no finger on the pad.
  reposition_time: Delay = 500ms,

  // How long the pad ignores contacts after a key is typed.
  typing_pause: Delay = 400ms,

  // How long the page goes on scrolling after a flick. At 0, it stops as the fingers lift.
  coast_time: CoastTime = 0s,

  // If true, what would press the left button presses the right one, and the other way round.
  are_buttons_swapped: Bool = false,
}

// The button that one finger presses.
pub fn Settings.primary_button(self) -> Button {
  if @are_buttons_swapped { :right } else { :left }
}

// The button that two fingers press.
pub fn Settings.secondary_button(self) -> Button {
  if @are_buttons_swapped { :left } else { :right }
}

pub spec fn Settings.is_same_but_for_swap(self, other: Settings) -> Bool {
  self == Settings { ..other, are_buttons_swapped: @are_buttons_swapped }
}

// The scroll gain, with the sign that gives the page's direction.
pub fn Settings.signed_scroll_gain(self) -> Int {
  if @is_scroll_natural { -@scroll_gain } else { @scroll_gain }
}

// Whether this many pixels could come from this many micrometers, with a fraction carried over.
pub spec fn Settings.allows(self, pixels: Int, micrometers: Int) -> Bool {
  (max(pixels, -pixels) - 1) * 1_000_000
    < max(micrometers, -micrometers) * max(@slow_gain, @fast_gain)
}

// The same for scrolling, which goes by the average of two fingers' distances.
pub spec fn Settings.allows_scroll(self, pixels: Int, first: Int, second: Int) -> Bool {
  (max(pixels, -pixels) - 1) * 2_000_000
    < (max(first, -first) + max(second, -second)) * @scroll_gain
}
