// The pause after one of several fingers lifts. Fingers seldom lift together, so the rest are taken
// to be on their way up, and the end of a scroll doesn't throw the pointer.

const lift_time = 100ms

pub type LiftPause {
  pub readonly finger_count: Size = 0,  // In the latest frame.
  pub readonly until: Duration? = none,
}

pub fn LiftPause.new() -> LiftPause { LiftPause {} }

pub fn LiftPause.is_on(self) -> Bool { @until is not none }

// Takes the number of fingers in each frame. Returns whether a pause ran out before this frame,
// which `is_on` can't tell afterward, since the frame may itself end a pause or start another.
pub fn LiftPause.follow(edit self, now: Duration, finger_count: Size) -> Bool {
  had_run_out = @has_run_out(now)
  if finger_count < @finger_count {
    @until = if finger_count > 0 { now + lift_time } else { none }
  }

  @finger_count = finger_count
  if @has_run_out(now) { @until = none }
  had_run_out
}

fn LiftPause.has_run_out(self, now: Duration) -> Bool { @until is some(until) and now >= until }
