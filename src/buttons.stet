// Decides which mouse button is down. There's never more than one.

import ./events { Button, Event, events_join, has_no_motion, leads, mouse_holding }
import ./settings { Settings }
import ./taps { Verdict }
import ./touch { together_time }

// Why a button is down.
type Hold =
  | nothing
  | click
  | waiting(After, Duration)  // For a finger to land, until this deadline.
  | touched(After, Duration)  // By a finger that landed at this time, and may either tap or drag.
  | dragging(Duration?)       // With the time that its finger landed, until a second one joins it.

type After = tap | drag

pub type Buttons {
  hold: Hold,

  // The one that went down last. It's chosen then, and stays the same through all of its holds.
  button: Button = :left,
}

pub fn Buttons.new() -> Buttons { Buttons { hold: :nothing } }

pub fn Buttons.held(self) -> Button? {
  if @hold is :nothing { none } else { @button }
}

pub fn Buttons.is_clicked(self) -> Bool { @hold is :click }

// Whether a hand is keeping a button down, in a click or a drag.
pub fn Buttons.is_gripped(self) -> Bool { @hold is :click | :dragging(_) }

// Whether a finger has landed in time to drag, but may still only tap.
pub fn Buttons.is_touched(self) -> Bool { @hold is :touched(_, _) }

pub spec fn Buttons.has_same_hold(self, other: Buttons) -> Bool { @hold == other.hold }

pub fn Buttons.rule_out_tap(edit self) {
  if @hold is :touched(_, landed_at) { @hold = :dragging(landed_at) }
}

pub fn Buttons.deadline(self) -> Duration? {
  if @hold is :waiting(_, deadline) { deadline } else { none }
}

pub spec fn Buttons.has_right_deadline(
  self,
  before: Buttons,
  now: Duration,
  has_tapped: Bool,
  settings: Settings,
) -> Bool {
  deadline = @deadline() else return true
  if has_tapped { return deadline == now + settings.drag_start_time }
  deadline == (before.deadline() else (now + settings.reposition_time))
}

// A click with no finger at all counts as one finger's, since something pressed the pad.
fn button_for(finger_count: Size, settings: Settings) -> Button {
  match finger_count {
    0..=1 => settings.primary_button()
    2 => settings.secondary_button()
    else => :middle
  }
}

pub fn Buttons.follow_frame(
  edit self,
  now: Duration,
  is_pressed: Bool,
  count: Size,
  verdict: Verdict,
  settings: Settings,
) -> List<Event> {
  claim leads((old self).held(), result, @held())
  claim has_no_motion(result)
  claim @is_clicked() == is_pressed
  claim if (old self).is_clicked() and is_pressed { result == [] and @held() == (old self).held() }

  claim if count > 0 and verdict is :no_tap {
    @is_gripped()
      or (@held() is none
        and (not (old self).is_gripped()
          or (old self).is_clicked() != is_pressed
          or count > 1 and old @hold is :dragging(some(landed_at)) and now - landed_at <= 80ms))
  }

  claim if result.any(event => event is :press(_)) { is_pressed or verdict is :tap(_) }
  claim if is_pressed and not (old self).is_gripped() { @held() == button_for(count, settings) }
  claim @has_right_deadline(old self, now, result.has(:press(settings.primary_button())), settings)
  claim if count == 0 and not is_pressed and (old self).deadline() is some(deadline) {
    now >= deadline or (result == [] and self == old self)
  }

  spec start = mouse_holding(@held())
  expired = @follow_time(now)
  clicked = @follow_click(is_pressed, count, settings)
  touched = @follow_fingers(now, count, verdict, settings)
  proof events_join(start, expired, clicked)
  proof events_join(start, expired + clicked, touched)
  expired + clicked + touched
}

pub fn Buttons.follow_time(edit self, now: Duration) -> List<Event> {
  claim leads((old self).held(), result, @held())

  if @deadline() is some(deadline) and now >= deadline { @release() } else { [] }
}

fn Buttons.follow_click(
  edit self,
  is_pressed: Bool,
  finger_count: Size,
  settings: Settings,
) -> List<Event> {
  claim leads((old self).held(), result, @held())

  match @hold {
    :click => if is_pressed { [] } else { @release() }
    _ if not is_pressed => []

    // Leaning on the pad in the middle of a drag mustn't drop what's being dragged.
    :dragging(_) => @keep_down_as(:click)
    :nothing | :waiting(_, _) | :touched(_, _) => @press(button_for(finger_count, settings), :click)
  }
}

fn Buttons.follow_fingers(
  edit self,
  now: Duration,
  count: Size,
  verdict: Verdict,
  settings: Settings,
) -> List<Event> {
  claim leads((old self).held(), result, @held())

  lone_since = @hold.lone_since(now)
  came_together = count > 1 and lone_since is some(since) and now - since <= together_time

  match (@hold, verdict) {
    (:click, _) => []
    (:nothing | :touched(:tap, _), :tap(fingers)) => @tap(now, fingers, settings)
    (:nothing, _) => []

    // A tap is how to end a drag without waiting, so it isn't a click as well.
    (:touched(:drag, _) | :dragging(_), :tap(_)) => @release()
    (:waiting(_, _), _) if count == 0 => []

    // Several fingers have come to scroll or to tap, and not to drag.
    _ if came_together => @release()
    (:touched(_, _), :undecided) if count > 1 => @release()

    // One finger may still only tap.
    (:waiting(after, _), :undecided) => @keep_down_as(:touched(after, now))
    (:touched(_, _), :undecided) => []

    _ if count > 1 => @keep_down_as(:dragging(none))
    _ if count == 1 => @keep_down_as(:dragging(lone_since))
    else => @keep_down_as(:waiting(:drag, now + settings.reposition_time))
  }
}

// When the first of a frame's fingers landed to drag, if no other had joined it before that frame.
fn Hold.lone_since(self, now: Duration) -> Duration? {
  match self {
    :waiting(_, _) => now
    :touched(_, landed_at) => landed_at
    :dragging(landed_at) => landed_at
    :nothing | :click => none
  }
}

fn Buttons.tap(edit self, now: Duration, fingers: Size, settings: Settings) -> List<Event> {
  match fingers {
    1 => @press(button_for(fingers, settings), :waiting(:tap, now + settings.drag_start_time))
    2..=3 => {
      events = @press(button_for(fingers, settings), :click)
      events + @release()
    }

    // Any more are likely a hand being put down.
    else => @release()
  }
}

// Releases whatever is down first.
fn Buttons.press(edit self, button: Button, hold: Hold) -> List<Event> {
  var events = @release()
  self = Buttons { hold, button }
  events.push(:press(button))
  events
}

pub fn Buttons.release(edit self) -> List<Event> {
  button = @held() else return []
  @hold = :nothing
  [:release(button)]
}

// Changes why the button is down, which a mouse has no event for.
fn Buttons.keep_down_as(edit self, hold: Hold) -> List<Event> {
  @hold = hold
  []
}
