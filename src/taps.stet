// Recognizes taps: fingers that land and lift quickly, without moving or pressing the pad.
//
// A touch that catches a coasting page is held still in the same way, but never taps.

import ./hand { Fingers }
import ./settings { Settings }

// A tap that has just ended holds the most fingers that it had down at once.
pub type Verdict = no_tap | undecided | tap(Size)

// A touch that may still turn out to be a tap.
data Attempt { since: Duration, most_fingers: Size = 0 }

// A touch that caught a coasting page. It's remembered until no finger is down, since others can
// replace its fingers in a single frame, as when two on the strip turn into thumbs because a third
// lands above it.
data Catch {
  began_at: Duration,

  // When its latest fingers landed, for as long as they're being held still.
  held_since: Duration?,
}

// Whether fingers that replace the catch's at this time are part of it. The first test covers a
// catch that has moved, and so isn't held. The second covers fingers that are held still, and may
// themselves have come as replacements long after it began.
fn Catch.is_open(self, now: Duration, settings: Settings) -> Bool {
  now - @began_at <= settings.tap_time
    or (@held_since is some(since) and now - since <= settings.tap_time)
}

pub type Taps { attempt: Attempt? = none, caught: Catch? = none }
  // The fingers that are down are held still for one reason at most.
  claim @attempt is none or @caught?.held_since is none

pub fn Taps.new() -> Taps { Taps {} }

// When the fingers that are being held still landed, whether they may tap or are a catch.
pub spec fn Taps.since(self) -> Duration? {
  if @attempt is some(attempt) { attempt.since } else { @caught?.held_since }
}

// Whether the fingers that are down are being held still.
pub spec fn Taps.is_undecided(self) -> Bool { @since() is not none }

// Whether the touch has lasted too long to be a tap, though no frame has come to show it yet.
pub fn Taps.is_overdue(self, now: Duration, settings: Settings) -> Bool {
  @held_since() is some(since) and now - since > settings.tap_time
}

// Whether the fingers that are down would click if they lifted now.
pub spec fn Taps.may_click(self) -> Bool { @attempt is not none }

// When a touch caught a coasting page, if there has been a finger down ever since.
pub spec fn Taps.caught_at(self) -> Duration? { @caught?.began_at }

pub fn Taps.cancel(edit self) { self = Taps() }

pub fn Taps.follow(
  edit self,
  now: Duration,
  fingers: Fingers,
  is_coasting: Bool,
  settings: Settings,
) -> Verdict {
  claim (result is :undecided) == @is_undecided()
  claim if fingers.count() == 0 { not @is_undecided() }
  claim if result is :tap(_) {
    fingers.count() == 0 and (old self).since() is some(since) and now - since <= settings.tap_time
  }

  claim if result is not :no_tap { (old self).is_undecided() or fingers.are_new }

  // A touch that begins in a coast never comes to click.
  claim if result is :tap(_) { (old self).may_click() }
  claim if @may_click() {
    if fingers.are_new { not is_coasting } else { (old self).may_click() }
  }

  // Nor does one that replaces it within `tap_time`.
  claim if @may_click() and fingers.are_new and (old self).caught_at() is some(caught_at) {
    now - caught_at > settings.tap_time
  }

  claim if fingers.count() > 0 {
    @caught_at() == if fingers.are_new and is_coasting { now } else { (old self).caught_at() }
  }

  // Only new fingers start the time again.
  claim if @is_undecided() and not fingers.are_new { @since() == (old self).since() }

  // A touch that has begun stays a tap for just as long as it's calm and within `tap_time`.
  claim if (old self).since() is some(since) and (fingers.count() == 0 or not fingers.are_new) {
    (result is not :no_tap)
      == (fingers.are_calm
        and now - since <= settings.tap_time
        and (fingers.count() > 0 or (old self).may_click()))
  }

  count = fingers.count()
  if count > 0 and fingers.are_new { @hold_new_fingers(now, is_coasting, settings) }
  if not fingers.are_calm or @is_overdue(now, settings) { @stop_holding() }
  if count == 0 { return @finish() }

  if edit @attempt is some(attempt) { attempt.most_fingers = max(attempt.most_fingers, count) }
  if @held_since() is none { :no_tap } else { :undecided }
}

fn Taps.held_since(self) -> Duration? { @attempt?.since else @caught?.held_since }

fn Taps.hold_new_fingers(edit self, now: Duration, is_coasting: Bool, settings: Settings) {
  if is_coasting {
    self = Taps { caught: Catch { began_at: now, held_since: now } }
  } else if @caught is some(caught) and caught.is_open(now, settings) {
    self = Taps { caught: Catch { ..caught, held_since: now } }
  } else {
    @stop_holding()
    if settings.is_tap_enabled { @attempt = Attempt { since: now } }
  }
}

fn Taps.stop_holding(edit self) {
  @attempt = none
  if edit @caught is some(caught) { caught.held_since = none }
}

// The last finger has lifted.
fn Taps.finish(edit self) -> Verdict {
  ended = replace(edit self, Taps())
  if ended.attempt is some(attempt) { :tap(attempt.most_fingers) } else { :no_tap }
}
