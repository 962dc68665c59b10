// The page's glide after a flick. It sets off at the flick's speed, and slows evenly to a stop.

import ./carry { Subpixels }
import ./flick { Flick, FlickLength, flick_time }
import ./settings { CoastTime, Settings }

// A coast asks for a tick this often.
const tick_interval = 10ms

pub type Coast {
  pub readonly flick: Flick,
  pub readonly start: Duration,
  pub readonly duration: CoastTime,

  // How far into the coast the calls have got. All that was due by then has been sent.
  pub readonly elapsed: CoastTime = 0s,
} where duration > 0s and elapsed <= duration

// It's none if coasting is off.
pub fn Coast.starting(now: Duration, flick: Flick, duration: CoastTime) -> Coast? {
  if duration > 0s { Coast { flick, start: now, duration } } else { none }
}

pub fn Coast.end(self) -> Duration { @start + @duration }

pub fn Coast.deadline(self) -> Duration {
  @start + min(@elapsed.round_down(tick_interval) + tick_interval, @duration)
}

// Returns what has come due on each axis since the last call. It's the difference of two totals, so
// that no rounding builds up.
pub fn Coast.advance(edit self, now: Duration, settings: Settings) -> (Subpixels, Subpixels) {
  (x, y) = (@distance(@flick.x, settings), @distance(@flick.y, settings))
  @elapsed = if now >= @end() { @duration } else { max(@elapsed, now - @start) }
  (@distance(@flick.x, settings) - x, @distance(@flick.y, settings) - y)
}

// By time t of a coast that lasts for T, the fingers would have gone speed × (t - t² / 2T).
fn Coast.distance(self, length: FlickLength, settings: Settings) -> Int {
  (t, whole) = (@elapsed.micros(), @duration.micros())
  flicked = i128(length * settings.signed_scroll_gain())
  Int(flicked * (t * (2 * whole - t)) / (2 * whole * flick_time.micros()))
}
