// Measures how fast the finger is going, and chooses a gain for that speed.

import ./geometry { Step }
import ./hand { Finger, Fingers }
import ./settings { PixelsPerMeter, Settings }
import ./touch { Change }

// Speeds are in micrometers per second. The gain changes only between these two.
const slow_speed = 20_000
const fast_speed = 300_000

// The speed is averaged over about this long, since frames don't arrive evenly.
const smoothing_micros = 20_000

pub type Speed = Int where 0 <= it <= fast_speed

pub type Speedometer {
  pub readonly speed: Speed = 0,
  finger: Int? = none,  // Whose speed it is.
}

pub fn Speedometer.new() -> Speedometer { Speedometer {} }

// Whether the speed is still 20 mm/s at most, if it was before and this change was no faster.
pub spec fn Speedometer.stays_slow(self, before: Speedometer, change: Change) -> Bool {
  @speed <= 20_000
    or before.speed > 20_000
    or change is :moved(step, time) and step.length() * 1_000_000 > 20_000 * time.micros()
}

// Takes each frame, with the finger that the pointer follows in it, if any. A finger keeps its
// speed while it stays put, but starts from rest after a move that the pointer didn't follow.
pub fn Speedometer.follow(edit self, fingers: Fingers, followed: Finger?) {
  if followed is some(Finger { id, change: :moved(step, time) }) {
    speed = speed_after(if @finger == id { @speed } else { 0 }, step, time)
    self = Speedometer { speed, finger: id }
  } else if @finger is some(id) and fingers.change_of(id) != :stayed_put {
    self = Speedometer()
  }
}

fn speed_after(speed: Speed, step: Step, time: Duration) -> Speed {
  claim result <= 20_000 or speed > 20_000 or step.length() * 1_000_000 > 20_000 * time.micros()

  // A frame that's out of order counts as having arrived together with the one before.
  elapsed_micros = max(time, 0s).micros()
  travel = speed * smoothing_micros + step.length() * 1_000_000
  min(travel / (smoothing_micros + elapsed_micros), fast_speed)
}

pub fn gain_at(speed: Speed, settings: Settings) -> PixelsPerMeter {
  claim if speed <= slow_speed { result == settings.slow_gain }
  claim if speed == fast_speed { result == settings.fast_gain }
  claim min(settings.slow_gain, settings.fast_gain) <= result
  claim result <= max(settings.slow_gain, settings.fast_gain)

  if speed <= slow_speed { return settings.slow_gain }
  rise = settings.fast_gain - settings.slow_gain
  settings.slow_gain + rise * (speed - slow_speed) / (fast_speed - slow_speed)
}
