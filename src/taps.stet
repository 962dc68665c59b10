// Recognizes taps: fingers that land and lift quickly, without moving or pressing the pad.

import ./hand { Fingers }
import ./settings { Settings }

// A tap that has just ended holds the most fingers that it had down at once.
pub type Verdict = no_tap | undecided | tap(Size)

// A touch that may still turn out to be a tap. One that caught a coasting page is held back in the
// same way, but never taps.
data Attempt { since: Duration, most_fingers: Size, is_catch: Bool }

pub type Taps {
  attempt: Attempt? = none,

  // When a touch caught a coasting page, if there has been a finger down ever since.
  pub readonly caught_at: Duration? = none,
}

pub fn Taps.new() -> Taps { Taps {} }

// When the touch that may still be a tap began.
pub spec fn Taps.since(self) -> Duration? { @attempt?.since }

// Whether the fingers that are down may still turn out to be a tap.
pub spec fn Taps.is_undecided(self) -> Bool { @attempt is not none }

// Whether the touch has lasted too long to be a tap, though no frame has come to show it yet.
pub fn Taps.is_overdue(self, now: Duration, settings: Settings) -> Bool {
  @attempt is some(attempt) and now - attempt.since > settings.tap_time
}

pub fn Taps.is_catching(self) -> Bool { @attempt is some(attempt) and attempt.is_catch }

// Whether the fingers that are down would click if they lifted now.
pub spec fn Taps.may_click(self) -> Bool { @is_undecided() and not @is_catching() }

// Whether fingers that replace the ones that are down are part of a catch. That happens when two on
// the strip turn into thumbs because a third lands above it.
fn Taps.is_catch_open(self, now: Duration, settings: Settings) -> Bool {
  (@caught_at is some(caught_at) and now - caught_at <= settings.tap_time)
    or (@is_catching() and not @is_overdue(now, settings))
}

pub fn Taps.cancel(edit self) { self = Taps() }

pub fn Taps.follow(
  edit self,
  now: Duration,
  fingers: Fingers,
  is_coasting: Bool,
  settings: Settings,
) -> Verdict {
  claim (result is :undecided) == @is_undecided()
  claim if fingers.ids.size == 0 { not @is_undecided() }
  claim if result is :tap(_) {
    fingers.ids.size == 0 and (old self).since() is some(since) and now - since <= settings.tap_time
  }

  claim if result is not :no_tap { (old self).is_undecided() or fingers.are_new }

  // A touch that begins in a coast never comes to click.
  claim if result is :tap(_) { (old self).may_click() }
  claim if @may_click() {
    if fingers.are_new { not is_coasting } else { (old self).may_click() }
  }

  // Nor does one that replaces it within `tap_time`.
  claim if @may_click() and fingers.are_new and old @caught_at is some(caught_at) {
    now - caught_at > settings.tap_time
  }

  claim if fingers.ids.size > 0 {
    @caught_at == if fingers.are_new and is_coasting { now } else { old @caught_at }
  }

  // Only new fingers start the time again.
  claim if @is_undecided() and not fingers.are_new { @since() == (old self).since() }

  // A touch that has begun stays a tap for just as long as it's calm and within `tap_time`.
  claim if (old self).since() is some(since) and (fingers.ids.size == 0 or not fingers.are_new) {
    (result is not :no_tap)
      == (fingers.are_calm
        and now - since <= settings.tap_time
        and not (fingers.ids.size == 0 and (old self).is_catching()))
  }

  if fingers.ids.size == 0 { @caught_at = none }
  if fingers.ids.size > 0 and fingers.are_new {
    if is_coasting { @caught_at = now }
    is_catch = @is_catch_open(now, settings)
    if settings.is_tap_enabled or is_catch {
      @attempt = Attempt { since: now, most_fingers: 0, is_catch }
    }
  }

  attempt = @attempt.take() else return :no_tap
  if not fingers.are_calm or now - attempt.since > settings.tap_time { return :no_tap }
  if fingers.ids.size == 0 {
    return if attempt.is_catch { :no_tap } else { :tap(attempt.most_fingers) }
  }

  @attempt = Attempt { ..attempt, most_fingers: max(attempt.most_fingers, fingers.ids.size) }
  :undecided
}
