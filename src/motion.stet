// Turns the fingers' steps into pointer motion or scrolling, and a flick into a coast.

import ./carry { Carry, Subpixels, Travel }
import ./coast { Coast }
import ./events { Event, Pixels, pixels_moved, pixels_scrolled }
import ./flick { Flick, Stroke }
import ./geometry { Step }
import ./hand { Finger, Fingers }
import ./lead { Lead }
import ./pause { LiftPause }
import ./settings { Settings }
import ./speed { Speedometer, gain_at }

// What a frame's steps are used for.
type Gesture = nothing | point(Finger) | scroll(Step, Step)

pub type Motion {
  pub readonly pause: LiftPause = LiftPause(),
  pub readonly lead: Lead = Lead(),
  pub readonly speedometer: Speedometer = Speedometer(),
  pointer_carry: Carry = Carry(),
  scroll_carry: Carry = Carry(),

  // A stroke becomes a flick as its first finger lifts, and a coast as its last one does.
  stroke: Stroke = Stroke(),
  flick: Flick? = none,
  pub readonly coast: Coast? = none,
}

pub fn Motion.new() -> Motion { Motion {} }

// Whether one of several fingers has only just lifted.
pub spec fn Motion.is_lifting(self) -> Bool { @pause.until is not none }

// Whether the page is coasting, and isn't yet due to have stopped.
pub fn Motion.is_coasting_at(self, now: Duration) -> Bool {
  @coast is some(coast) and now < coast.end()
}

// Whether fingers that are down have scrolled in a way that may become a coast.
pub spec fn Motion.may_flick(self) -> Bool { not @stroke.is_empty() or @flick is not none }

pub spec fn Motion.has_momentum(self) -> Bool { @may_flick() or @coast is not none }

// The whole pixels that this much more scrolling comes to, with the fraction that's carried.
pub spec fn Motion.scroll_pixels_in(self, travel: Travel) -> Pixels {
  @scroll_carry.pixels_in(travel)
}

// Whether the coast has gone on to this time, and these events send just what came due.
pub spec fn Motion.has_coasted(
  self,
  before: Motion,
  now: Duration,
  events: [Event],
  settings: Settings,
) -> Bool {
  was = before.coast else return false
  due = was.travel_between(was.elapsed, was.elapsed_at(now), settings)
  @scrolled_since(before, events) == due
    and pixels_scrolled(events) == before.scroll_pixels_in(due)
    and (@coast is none) == (now >= was.end())
    and if @coast is some(coast) {
      coast.continues(was) and coast.elapsed == was.elapsed_at(now)
    } else {
      true
    }
}

// How far the pointer has gone, counting both what these events sent and what's still carried.
pub spec fn Motion.moved_since(self, before: Motion, events: [Event]) -> Travel {
  sent = pixels_moved(events)
  @pointer_carry.travel_since(before.pointer_carry, sent.x, sent.y)
}

// The same for the page.
pub spec fn Motion.scrolled_since(self, before: Motion, events: [Event]) -> Travel {
  sent = pixels_scrolled(events)
  @scroll_carry.travel_since(before.scroll_carry, sent.x, sent.y)
}

// What a step is worth, at the speed that was last measured.
pub spec fn Motion.move_for(self, step: Step, settings: Settings) -> Travel {
  gain = gain_at(@speedometer.speed, settings)
  Travel { x: 2 * step.x * gain, y: 2 * step.y * gain }
}

pub spec fn scroll_for(first: Step, second: Step, settings: Settings) -> Travel {
  gain = if settings.is_scroll_natural { -settings.scroll_gain } else { settings.scroll_gain }
  Travel { x: (first.x + second.x) * gain, y: (first.y + second.y) * gain }
}

spec fn two_steps(fingers: Fingers) -> (Step, Step)? {
  [first, second] = fingers.down else return none
  (first.change.step(), second.change.step())
}

pub spec fn listed(event: Event?) -> [Event] {
  if event is some(only) { [only] } else { [] }
}

// The fingers have stopped counting, so the next frame mustn't take them to have just lifted.
pub fn Motion.forget_fingers(edit self) {
  @pause = LiftPause()
  @lead = Lead()
  @drop_momentum()
}

fn Motion.drop_momentum(edit self) {
  @stroke.clear()
  @flick = none
  @coast = none
}

// Takes each frame. Its fingers are held still while they may be a tap, or are a catch. A button
// can be down with no finger at all, as when a drag is waiting for one.
pub fn Motion.follow(
  edit self,
  now: Duration,
  fingers: Fingers,
  is_held_still: Bool,
  is_button_down: Bool,
  settings: Settings,
) -> Event? {
  proved require @coast is none
    or (not @may_flick() and fingers.has_landing == (fingers.count() > 0))
  spec is_coasting = old @coast is not none and fingers.count() == 0 and not is_button_down
  spec is_followed = fingers.are_steady and not is_held_still
  claim result is none | some(:move(_, _) | :scroll(_, _))
  claim if result is some(:move(x, y)) {
    is_followed and (is_button_down or not @is_lifting()) and any finger in fingers.down {
      step = finger.change.step()
      step != Step {} and settings.allows(x, step.x) and settings.allows(y, step.y)
    }
  }

  claim if result is some(:scroll(x, y)) and not is_coasting {
    not is_button_down
      and is_followed
      and two_steps(fingers) is some((first, second))
      and (first != Step {} or second != Step {})
      and settings.allows_scroll(x, first.x, second.x)
      and settings.allows_scroll(y, first.y, second.y)
  }

  claim if is_followed
      and fingers.count() > 0
      and (is_button_down or fingers.count() == 1 and not @is_lifting()) {
    any finger in fingers.down {
      @moved_since(old self, listed(result)) == @move_for(finger.change.step(), settings)
        and (not is_button_down or @lead.finger is none or @lead.finger == finger.id)
    }
  } else {
    @moved_since(old self, listed(result)) == Travel {}
  }

  claim if is_coasting {
    @has_coasted(old self, now, listed(result), settings)
  } else if not is_button_down
      and not @is_lifting()
      and is_followed
      and two_steps(fingers) is some((first, second)) {
    @scrolled_since(old self, listed(result)) == scroll_for(first, second, settings)
  } else {
    @scrolled_since(old self, listed(result)) == Travel {}
  }

  // Only scrolling gives momentum, and it only becomes a coast as the last finger lifts.
  claim if @may_flick() { fingers.count() > 0 and not is_button_down }
  claim if @may_flick() and (fingers.has_landing or not (old self).may_flick()) {
    settings.coast_time > 0s
      and is_followed
      and two_steps(fingers) is some((first, second))
      and (first != Step {} or second != Step {})
  }

  claim if @coast is some(coast) and not is_coasting {
    (old self).may_flick()
      and fingers.count() == 0
      and not is_button_down
      and coast.start == now
      and coast.duration == settings.coast_time
      and coast.elapsed == 0s
  }

  claim @pause.finger_count == fingers.count()
  claim if @is_lifting() {
    (old self).is_lifting() or fingers.count() < old @pause.finger_count
  }

  claim if fingers.down is [finger] { @speedometer.stays_slow(old @speedometer, finger.change) }

  if fingers.has_landing or is_button_down { @drop_momentum() }
  has_outstayed_pause = @pause.follow(now, fingers.count())

  // A coast that has got this far has no finger on the pad, so the frame only acts as a tick.
  if @coast is not none { return @follow_time(now, settings) }

  // This may start a coast, which sends nothing until the next call.
  @follow_flick(now, fingers.count(), has_outstayed_pause, settings)
  @follow_steps(now, fingers, fingers.are_steady and not is_held_still, is_button_down, settings)
}

// Points or scrolls. The lead chooses the finger, whose speed then chooses the gain. Both also
// need the frames whose steps aren't followed, since those make them start afresh.
fn Motion.follow_steps(
  edit self,
  now: Duration,
  fingers: Fingers,
  are_followed: Bool,
  is_button_down: Bool,
  settings: Settings,
) -> Event? {
  if is_button_down { @lead.follow(now, fingers, are_followed) } else { @lead = Lead() }
  gesture = if are_followed { @gesture_of(fingers, is_button_down) } else { :nothing }
  @speedometer.follow(fingers, if gesture is :point(finger) { finger } else { none })

  match gesture {
    :nothing => none
    :point(finger) => @point(finger.change.step(), settings)
    :scroll(first, second) => @scroll(now, first, second, settings)
  }
}

fn Motion.gesture_of(self, fingers: Fingers, is_button_down: Bool) -> Gesture {
  // A drag doesn't pause, and has no finger in the lead until one has moved.
  if is_button_down {
    leader = fingers.down.first_where(finger => @lead.finger == finger.id) else return :nothing
    return :point(leader)
  }

  if @pause.is_on() { return :nothing }
  match fingers.down {
    [only] => :point(only)
    [first, second] => :scroll(first.change.step(), second.change.step())
    else => :nothing
  }
}

// Sends what a coast has come to owe by this time.
pub fn Motion.follow_time(edit self, now: Duration, settings: Settings) -> Event? {
  claim result is none | some(:scroll(_, _))
  claim identical(self, Motion { ..old self, scroll_carry: @scroll_carry, coast: @coast })
  claim if old @coast is none {
    result is none and identical(self, old self)
  } else {
    @has_coasted(old self, now, listed(result), settings)
  }

  edit coast = @coast else return none
  (x, y) = coast.advance(now, settings)
  if now >= coast.end() { @coast = none }
  @scroll_by(x, y)
}

fn Motion.follow_flick(
  edit self,
  now: Duration,
  count: Size,
  has_outstayed_pause: Bool,
  settings: Settings,
) {
  // A finger that stays down after the pause is there to point.
  if has_outstayed_pause { @flick = none }
  if count < 2 and not @stroke.is_empty() {
    @flick = @stroke.flick_at(now)
    @stroke.clear()
  }

  if count == 0 and @flick.take() is some(flick) {
    @coast = Coast.starting(now, flick, settings.coast_time)
  }
}

fn Motion.point(edit self, step: Step, settings: Settings) -> Event? {
  claim result is none | some(:move(_, _))
  claim if result is some(:move(x, y)) {
    step != Step {} and settings.allows(x, step.x) and settings.allows(y, step.y)
  }

  claim @moved_since(old self, listed(result)) == @move_for(step, settings)

  gain = gain_at(@speedometer.speed, settings)
  (x, y) = @pointer_carry.add(2 * step.x * gain, 2 * step.y * gain)
  if x == 0 and y == 0 { none } else { :move(x, y) }
}

// Scrolls by the average of two steps.
fn Motion.scroll(
  edit self,
  now: Duration,
  first: Step,
  second: Step,
  settings: Settings,
) -> Event? {
  claim result is none | some(:scroll(_, _))
  claim if result is some(:scroll(x, y)) {
    (first != Step {} or second != Step {})
      and settings.allows_scroll(x, first.x, second.x)
      and settings.allows_scroll(y, first.y, second.y)
  }

  claim @scrolled_since(old self, listed(result)) == scroll_for(first, second, settings)

  if settings.coast_time > 0s { @stroke.add(now, first, second) }
  gain = settings.signed_scroll_gain()
  @scroll_by((first.x + second.x) * gain, (first.y + second.y) * gain)
}

fn Motion.scroll_by(edit self, right: Subpixels, down: Subpixels) -> Event? {
  (x, y) = @scroll_carry.add(right, down)
  if x == 0 and y == 0 { none } else { :scroll(x, y) }
}
