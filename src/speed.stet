// Measures how fast the finger is going, and chooses a gain for that speed.

import ./geometry { Step }
import ./settings { PixelsPerMeter, Settings }

// Speeds are in micrometers per second. The gain changes only between these two.
const slow_speed = 20_000
const fast_speed = 300_000

// The speed is averaged over about this long, since frames don't arrive evenly.
const smoothing_micros = 20_000

pub type Speed = Int where 0 <= it <= fast_speed

pub type Speedometer { pub readonly speed: Speed = 0, pub readonly measured_at: Duration }

pub fn Speedometer.at_rest(now: Duration) -> Speedometer { Speedometer { measured_at: now } }

// Whether the speed is still 20 mm/s at most, if it was before and this step was no faster.
pub spec fn Speedometer.stays_slow(self, before: Speedometer, step: Step) -> Bool {
  micros = (@measured_at - before.measured_at).micros()
  @speed <= 20_000 or before.speed > 20_000 or step.length() * 1_000_000 > 20_000 * micros
}

pub fn Speedometer.measure(edit self, now: Duration, step: Step) -> Speed {
  claim result == @speed and @measured_at == now and @stays_slow(old self, step)

  // A frame that's out of order counts as having arrived together with the one before.
  elapsed_micros = max(now - @measured_at, 0s).micros()
  travel = @speed * smoothing_micros + step.length() * 1_000_000
  @speed = min(travel / (smoothing_micros + elapsed_micros), fast_speed)
  @measured_at = now
  @speed
}

pub fn gain_at(speed: Speed, settings: Settings) -> PixelsPerMeter {
  claim if speed <= slow_speed { result == settings.slow_gain }
  claim if speed == fast_speed { result == settings.fast_gain }
  claim min(settings.slow_gain, settings.fast_gain) <= result
  claim result <= max(settings.slow_gain, settings.fast_gain)

  if speed <= slow_speed { return settings.slow_gain }
  rise = settings.fast_gain - settings.slow_gain
  settings.slow_gain + rise * (speed - slow_speed) / (fast_speed - slow_speed)
}
