// The page's glide after a flick. It sets off at the flick's speed, and slows evenly to a stop.

import ./carry { Subpixels, Travel }
import ./flick { Flick, FlickLength, flick_time }
import ./settings { CoastTime, Settings }

// A coast asks for a tick this often.
const tick_interval = 10ms

pub type Coast {
  pub readonly flick: Flick,
  pub readonly start: Duration,
  pub readonly duration: CoastTime,

  // How far into the coast the calls have got. All that was due by then has been sent.
  pub readonly elapsed: CoastTime = 0s,
} where duration > 0s and elapsed <= duration

// It's none if coasting is off.
pub fn Coast.starting(now: Duration, flick: Flick, duration: CoastTime) -> Coast? {
  if duration > 0s { Coast { flick, start: now, duration } } else { none }
}

pub fn Coast.end(self) -> Duration { @start + @duration }

pub spec fn Coast.continues(self, before: Coast) -> Bool {
  @flick == before.flick and @start == before.start and @duration == before.duration
}

// How far into the coast the calls have got, after one at this time.
pub spec fn Coast.elapsed_at(self, now: Duration) -> Duration {
  if now >= @start + @duration { return @duration }
  if now - @start > @elapsed { now - @start } else { @elapsed }
}

// How far the page goes from one time in the coast to another.
pub spec fn Coast.travel_between(self, from: Duration, to: Duration, settings: Settings) -> Travel {
  gain = if settings.is_scroll_natural { -settings.scroll_gain } else { settings.scroll_gain }
  (x, y, whole) = (@flick.x * gain, @flick.y * gain, @duration.micros())
  Travel {
    x: glide(x, to.micros(), whole) - glide(x, from.micros(), whole),
    y: glide(y, to.micros(), whole) - glide(y, from.micros(), whole),
  }
}

// flicked / 80 ms × (t - t² / 2T), with the times in microseconds.
pub spec fn glide(flicked: Int, t: Int, whole: Int) -> Int {
  opaque
  if whole <= 0 { 0 } else { flicked * (2 * whole * t - t * t) / (2 * whole * 80_000) }
}

pub fn Coast.deadline(self) -> Duration {
  claim result == min(@start + (@elapsed / 10ms + 1) * 10ms, @start + @duration)

  @start + min(@elapsed.round_down(tick_interval) + tick_interval, @duration)
}

// Returns what has come due on each axis since the last call. It's the difference of two totals, so
// that no rounding builds up.
pub fn Coast.advance(edit self, now: Duration, settings: Settings) -> (Subpixels, Subpixels) {
  claim @continues(old self) and @elapsed == (old self).elapsed_at(now)
  claim Travel { x: result.0, y: result.1 } == @travel_between(old @elapsed, @elapsed, settings)

  (x, y) = (@distance(@flick.x, settings), @distance(@flick.y, settings))
  @elapsed = if now >= @end() { @duration } else { max(@elapsed, now - @start) }
  (@distance(@flick.x, settings) - x, @distance(@flick.y, settings) - y)
}

// By time t of a coast that lasts for T, the fingers would have gone speed × (t - t² / 2T).
fn Coast.distance(self, length: FlickLength, settings: Settings) -> Int {
  claim result
    == glide(length * settings.signed_scroll_gain(), @elapsed.micros(), @duration.micros())
  claim -(1 << 60) <= result <= 1 << 60

  (t, whole) = (@elapsed.micros(), @duration.micros())
  flicked = i128(length * settings.signed_scroll_gain())
  Int(flicked * (t * (2 * whole - t)) / (2 * whole * flick_time.micros()))
}
