// Turns finger contacts on a one-button touchpad into the events of an ordinary mouse.
//
// It never reads a clock. Each call takes `now`, the time since any moment that the caller chooses.

pub module

must not panic

import ./src/buttons { Buttons }
import ./src/carry { Travel }
import ./src/events { has_no_motion, is_motion, leads, pixels_moved, pixels_scrolled }
import ./src/geometry { Point, Step }
import ./src/hand { Hand, have_distinct_ids, lone_contact, positions_by_id }
import ./src/motion { Motion, listed, scroll_for }
import ./src/settings
import ./src/taps { Taps }

pub type Button = events.Button
pub type CoastTime = settings.CoastTime
pub type Contact = hand.Contact
pub type Coordinate = geometry.Coordinate
pub type Delay = settings.Delay
pub type DuplicateContact = hand.DuplicateContact
pub type Event = events.Event
pub type PixelsPerMeter = settings.PixelsPerMeter
pub type Settings = settings.Settings

pub type Touchpad {
  // Only proved.stet and its parts read these from outside.
  internal readonly settings: Settings,
  internal readonly hand: Hand,
  internal readonly taps: Taps,
  internal readonly buttons: Buttons,
  internal readonly motion: Motion,
}
  claim @hand.is_pressed == @buttons.is_clicked()

  // The page never coasts while a finger or a button is down.
  claim if @motion.coast is some(coast) {
    @hand.finger_ids().size == 0
      and @buttons.held() is none
      and not @taps.is_undecided()
      and coast.duration == @settings.coast_time
  }

  claim if @motion.may_flick() {
    @hand.finger_ids().size > 0 and @buttons.held() is none and @settings.coast_time > 0s
  }

  claim every method except [set_buttons_swapped] { @settings == old @settings }

pub fn Touchpad.new(settings: Settings) -> Touchpad {
  claim result.settings == settings

  Touchpad { settings, hand: Hand(), taps: Taps(), buttons: Buttons(), motion: Motion() }
}

// Takes one frame from the pad: everything that's touching it, in any order, and whether its
// physical button is down.
pub fn Touchpad.update(
  edit self,
  now: Duration,
  contacts: [Contact],
  is_pressed: Bool,
) -> List<Event> fails DuplicateContact {
  // --- The frame ---

  // It's only refused for a repeated id, and then nothing changes.
  claim succeeds == have_distinct_ids(contacts)
  claim if fails { identical(self, old self) }

  // The positions that these claims go by are the frame's own.
  claim if succeeds {
    every id: Int {
      if @hand.position_of(id) is some(at) { contacts.has(Contact { id, x: at.x, y: at.y }) }
    }
  }

  claim if succeeds {
    every contact in contacts {
      @hand.position_of(contact.id) == Point { x: contact.x, y: contact.y }
    }
  }

  // So all that `after_frame` claims about thumbs, palms and pins holds here too.
  claim if succeeds {
    identical(@hand, (old @hand).after_frame(now, positions_by_id(contacts), is_pressed, @settings))
  }

  claim if succeeds { @motion.pause.finger_count == @hand.finger_ids().size }

  // --- Buttons ---

  // A release is of the button that's down, and none is pressed while one is.
  claim if succeeds { leads((old self).held_button(), result, @held_button()) }

  // The number of fingers chooses a physical click's button, and thumbs and palms aren't counted.
  claim if succeeds and is_pressed and not (old self).is_gripped(now) {
    @held_button() == match @hand.finger_ids().size {
      0 | 1 => if @settings.are_buttons_swapped { Button.right } else { :left }
      2 => if @settings.are_buttons_swapped { :left } else { :right }
      else => :middle
    }
  }

  // The physical click holds one button from start to finish, whatever the fingers do.
  claim if succeeds { @buttons.is_clicked() == is_pressed }
  claim if succeeds and is_pressed and (old @buttons).is_clicked() {
    every event in result { is_motion(event) }
  }

  claim if succeeds and is_pressed { @held_button() is not none and @deadline() is none }

  // --- Taps and catches ---

  // Without the physical click, a button only goes down as the last finger of a possible tap lifts.
  claim if succeeds and not is_pressed and result.any(event => event is :press(_)) {
    @hand.finger_ids().size == 0
      and (old @taps).may_click()
      and (old @taps).since() is some(since)
      and now - since <= @settings.tap_time
  }

  // A touch only becomes a possible tap as it begins, and not if the page is coasting then.
  claim if succeeds and @taps.may_click() and not (old @taps).may_click() {
    not (old @motion).is_coasting_at(now) and every id: Int { @hand.step_of(id) is none }
  }

  // Nor within `tap_time` of a catch's beginning, which is remembered while any finger is down.
  claim if succeeds and @taps.may_click() and not (old @taps).may_click() {
    if (old @taps).caught_at() is some(caught_at) { now - caught_at > @settings.tap_time }
  }

  claim if succeeds and @hand.finger_ids().size > 0 {
    @taps.caught_at()
      == if (old @motion).is_coasting_at(now) { now } else { (old @taps).caught_at() }
  }

  // Motion is held back for `tap_time` at most, in case the touch is a tap. That time only starts
  // again if no finger has stayed down.
  claim if succeeds and @taps.since() is some(since) {
    now - since <= @settings.tap_time
      and (since == (old @taps).since()
        or since == now and every id: Int { @hand.step_of(id) is none })
  }

  // --- Deadlines ---

  // Letting go of the pad starts a countdown.
  claim if succeeds and contacts.size == 0 and not is_pressed {
    @held_button() is none or @deadline() is not none
  }

  // A new deadline is never farther off than a coast's next tick, or a button's longest wait.
  claim if @deadline() is some(deadline) and @deadline() != (old self).deadline() {
    deadline
      <= now
        + if @is_coasting() {
          10ms
        } else {
          max(@settings.drag_start_time, @settings.reposition_time)
        }
  }

  // A tap waits `drag_start_time` and a drag `reposition_time`, and neither is ever put off.
  claim if succeeds {
    has_tapped = result.has(:press(@settings.primary_button()))
    @buttons.has_right_deadline(old @buttons, now, has_tapped, @settings)
  }

  // Nor is it cut short while the pad is left alone.
  claim if succeeds and contacts.size == 0 and not is_pressed and not (old self).is_coasting() {
    if (old self).deadline() is some(deadline) and now < deadline {
      result == [] and @deadline() == deadline
    }
  }

  // --- Pointing and scrolling ---

  // A frame moves or scrolls at most once, after any button has changed.
  claim if succeeds {
    every at, event in result { not is_motion(event) or at == result.size - 1 }
  }

  // Nothing moves or scrolls as a finger lands or lifts, or as the physical button changes.
  claim if succeeds and not has_no_motion(result) {
    is_pressed == (old @buttons).is_clicked()
      and every id: Int { @hand.is_finger(id) == (old @hand).is_finger(id) }
  }

  // Nor while a click is holding every finger still.
  claim if succeeds and not has_no_motion(result) and not @lets_coast(old self) {
    any id in @hand.finger_ids() { @hand.pin_of(id) is none }
  }

  // The pointer never jumps. It only moves when a finger that was in the frame before has moved,
  // and no farther than that finger's own movement allows.
  claim if succeeds {
    every event in result {
      if event is :move(x, y) {
        any contact in contacts {
          @hand.is_finger(contact.id)
            and (old @hand).position_of(contact.id) is some(from)
            and (contact.x != from.x or contact.y != from.y)
            and @settings.allows(x, contact.x - from.x)
            and @settings.allows(y, contact.y - from.y)
        }
      }
    }
  }

  // Nor does the page. Apart from a coast, it takes just two fingers and no button, and goes no
  // farther than they do.
  claim if succeeds and not @lets_coast(old self) {
    every event in result {
      if event is :scroll(x, y) {
        @held_button() is none and @fingers_allow_scroll(old self, x, y)
      }
    }
  }

  // No fraction is lost. What's sent and what's carried grow by just what the fingers' steps are
  // worth if the pad is following them, and otherwise by nothing.
  claim if succeeds { @has_moved_exactly(old self, result) }
  claim if succeeds and not @lets_coast(old self) { @has_scrolled_exactly(old self, result) }

  // Once a lone contact has moved the pointer, it's followed until a leap, a click or a key.
  claim if succeeds
      and contacts is [contact]
      and not has_no_motion(result)
      and not @lets_coast(old self) {
    @is_tracking(contact.id)
  }

  claim if succeeds and contacts is [contact] and (old self).is_tracking(contact.id) {
    if is_pressed == old @hand.is_pressed and not @hand.has_leaped(old @hand, contact.id) {
      @is_tracking(contact.id) and @has_tracked(old self, contact.id, result)
    }
  }

  // --- Flicks and coasts ---

  // A flick takes two fingers that have scrolled since the latest landing.
  claim if succeeds and @motion.may_flick() {
    every id in @hand.finger_ids() { @hand.step_of(id) is not none }
  }

  claim if succeeds and @motion.may_flick() and not (old @motion).may_flick() {
    @hand.finger_ids().size == 2 and any id in @hand.finger_ids() { @hand.pin_of(id) is none }
  }

  // A frame with no finger and no press sends what a coast owes, and nothing else.
  claim if succeeds and @lets_coast(old self) { @has_coasted(old self, now, result) }

  // Any other frame only leaves a coast by starting it, as the last finger of a flick lifts.
  claim if succeeds and @motion.coast is some(coast) and not @lets_coast(old self) {
    (old @motion).may_flick() and coast.start == now and coast.elapsed == 0s
  }

  // --- Typing ---

  // Nothing happens during the pause after a key, unless the pad is pressed.
  claim if old @hand.typing_until is some(until) and (old self).is_quiet_until(until) {
    if succeeds and now < until and not is_pressed { result == [] and @is_quiet_until(until) }
  }

  // --- The work ---

  fingers = @hand.follow(now, positions_by_id(contacts), is_pressed, @settings)
  proof if contacts is [contact] { lone_contact(@hand, contact.id) }

  // This keeps the proof about typing quick.
  prove if @hand.is_all_palms() { fingers.count() == 0 }

  // A finger that holds still starts its drag after `tap_time`, even if the pad sent no frame then.
  if @taps.is_overdue(now, @settings) { @buttons.rule_out_tap() }
  verdict = @taps.follow(now, fingers, @motion.is_coasting_at(now), @settings)
  var events = @buttons.follow_frame(now, is_pressed, fingers.count(), verdict, @settings)

  // This keeps the proof about a click's one button quick.
  prove if is_pressed and (old @buttons).is_clicked() { events == [] }

  // A tap has to click where the pointer was before the finger landed.
  is_held_still = verdict is :undecided
  is_button_down = @buttons.held() is not none
  motion = @motion.follow(now, fingers, is_held_still, is_button_down, @settings)

  // A move comes from one finger's own travel, which keeps the proof about jumps quick.
  prove every finger in fingers.down {
    if finger.change is :moved(step, _) { step == @hand.travel_since(old @hand, finger.id) }
  }

  prove if motion is some(:move(x, y)) {
    any contact in contacts {
      step = @hand.travel_since(old @hand, contact.id)
      @hand.is_finger(contact.id)
        and step != Step {}
        and @settings.allows(x, step.x)
        and @settings.allows(y, step.y)
    }
  }

  // The buttons' events add nothing to the totals.
  prove pixels_moved(events + listed(motion)) == pixels_moved(listed(motion))
  prove pixels_scrolled(events + listed(motion)) == pixels_scrolled(listed(motion))
  if motion is some(event) { events.push(event) }
  events
}

// Reports that a key went down or repeated. Leave out Shift, Control and the like, which people
// hold while they point. Deliver the events before the key, since they may finish a click.
pub fn Touchpad.key_typed(edit self, now: Duration) -> List<Event> {
  claim leads((old self).held_button(), result, @held_button())
  claim has_no_motion(result) and @deadline() is none and not @motion.has_momentum()
  claim @motion.moved_since(old @motion, result) == Travel {}
  claim @motion.scrolled_since(old @motion, result) == Travel {}
  claim every id: Int { @hand.position_of(id) == (old @hand).position_of(id) }
  claim every id: Int { @hand.is_from_button(id) == (old @hand).is_from_button(id) }
  claim every id: Int { @hand.trail_of(id) == (old @hand).trail_of(id) }
  claim if (old self).ignores_keys() {
    result == [] and identical(self, old self)
  } else {
    @is_quiet_until(now + @settings.typing_pause) and @hand.is_all_palms()
  }

  if @ignores_keys() { return [] }
  @hand.ignore_until(now + @settings.typing_pause)
  @taps.cancel()
  @motion.forget_fingers()
  @buttons.release()
}

// Returns the button that the events so far have left down.
pub fn Touchpad.held_button(self) -> Button? { @buttons.held() }

// Turns the swap of the left and right buttons on or off, from the next press on. A button that's
// down stays down, and is released as the one that was pressed.
pub fn Touchpad.set_buttons_swapped(edit self, are_buttons_swapped: Bool) {
  claim @are_buttons_swapped() == are_buttons_swapped
  claim @settings == Settings { ..old @settings, are_buttons_swapped }
  claim identical(self, Touchpad { ..old self, settings: @settings })

  @settings.are_buttons_swapped = are_buttons_swapped
}

// Returns the latest choice, which is the one in the settings until it's changed.
pub fn Touchpad.are_buttons_swapped(self) -> Bool { @settings.are_buttons_swapped }

// Returns when to call `tick`, unless a frame comes first. It's none if nothing is waiting for the
// time to pass. Any other call may change it.
pub fn Touchpad.deadline(self) -> Duration? { @buttons.deadline() else @motion.coast?.deadline() }

// Lets time pass with no frame, which may release a button or scroll a coasting page. It does no
// harm to call it early, late or often.
pub fn Touchpad.tick(edit self, now: Duration) -> List<Event> {
  claim leads((old self).held_button(), result, @held_button())
  claim if (old self).is_coasting() {
    @has_coasted(old self, now, result)
      and identical(self, Touchpad { ..old self, motion: @motion })
  } else {
    has_no_motion(result) and identical(self, Touchpad { ..old self, buttons: @buttons })
  }

  claim if not (old self).is_coasting() {
    if (old self).deadline() is some(deadline) and now >= deadline {
      @held_button() is none and @deadline() is none
    } else {
      result == [] and identical(self, old self)
    }
  }

  var events = @buttons.follow_time(now)
  if @motion.follow_time(now, @settings) is some(event) { events.push(event) }
  events
}

// Releases any button that's down, and starts afresh. Call it when the pad stops sending frames,
// as when it's unplugged or its connection drops. The buttons stay swapped if they were.
pub fn Touchpad.reset(edit self) -> List<Event> {
  claim leads((old self).held_button(), result, none) and @held_button() is none
  claim @deadline() is none
  claim has_no_motion(result) and every id: Int { @hand.position_of(id) is none }
  claim identical(self, Touchpad(old @settings))

  events = @buttons.release()
  self = Touchpad(@settings)
  events
}

// A key in the middle of a click or a drag is part of it, and isn't typing. But until a finger has
// slid, what seems to be a drag may only be a palm that landed after a tap.
internal fn Touchpad.ignores_keys(self) -> Bool {
  claim result
    == (@hand.is_pressed or @buttons.is_gripped() and any id: Int { @hand.is_slid_finger(id) })

  @buttons.is_clicked() or (@buttons.is_gripped() and @hand.has_slid_finger())
}

// Whether a hand is keeping a button down by this time, in a click or a drag.
spec fn Touchpad.is_gripped(self, now: Duration) -> Bool {
  @buttons.is_gripped() or (@buttons.is_touched() and @taps.is_overdue(now, @settings))
}

internal spec fn Touchpad.is_coasting(self) -> Bool { @motion.coast is not none }

// Whether the page was coasting, and the latest frame has no finger and no press to stop it.
spec fn Touchpad.lets_coast(self, before: Touchpad) -> Bool {
  before.is_coasting() and @hand.finger_ids().size == 0 and not @hand.is_pressed
}

spec fn Touchpad.has_coasted(self, before: Touchpad, now: Duration, events: [Event]) -> Bool {
  events is [] | [:scroll(_, _)]
    and @motion.has_coasted(before.motion, now, events, @settings)
    and @motion.moved_since(before.motion, events) == Travel {}
}

spec fn Touchpad.fingers_allow_scroll(self, before: Touchpad, x: Int, y: Int) -> Bool {
  [first_id, second_id] = @hand.finger_ids() else return false
  first = @hand.travel_since(before.hand, first_id)
  second = @hand.travel_since(before.hand, second_id)
  (first != Step {} or second != Step {})
    and @settings.allows_scroll(x, first.x, second.x)
    and @settings.allows_scroll(y, first.y, second.y)
}

// The pointer follows a lone finger, or in a drag, the one in the lead.
spec fn Touchpad.has_moved_exactly(self, before: Touchpad, events: [Event]) -> Bool {
  moved = @motion.moved_since(before.motion, events)
  count = @hand.finger_ids().size
  is_pointing = if @held_button() is none { count == 1 } else { count > 0 }
  if not (is_pointing and @is_following_since(before)) { return moved == Travel {} }
  any id in @hand.finger_ids() {
    @hand.step_of(id) is some(step)
      and (@held_button() is none or @motion.lead.finger is none or @motion.lead.finger == id)
      and moved == @motion.move_for(step, @settings)
  }
}

spec fn Touchpad.has_scrolled_exactly(self, before: Touchpad, events: [Event]) -> Bool {
  scrolled = @motion.scrolled_since(before.motion, events)
  ids = @hand.finger_ids()
  is_scrolling = @held_button() is none and ids.size == 2
  if not (is_scrolling and @is_following_since(before)) { return scrolled == Travel {} }
  @hand.step_of(ids[0]) is some(first)
    and @hand.step_of(ids[1]) is some(second)
    and scrolled == scroll_for(first, second, @settings)
}

// Whether the latest frame's steps count, since they aren't part of a landing, a lift or a tap.
spec fn Touchpad.is_following_since(self, before: Touchpad) -> Bool {
  @hand.is_steady_since(before.hand)
    and not @taps.is_undecided()
    and (@held_button() is not none or not @motion.is_lifting())
}

internal spec fn Touchpad.is_quiet_until(self, until: Duration) -> Bool {
  @hand.typing_until == until
    and @held_button() is none
    and not @taps.is_undecided()
    and not @motion.has_momentum()
}

// Whether the pointer is following the only contact, with nothing to hold it back.
internal spec fn Touchpad.is_tracking(self, id: Int) -> Bool {
  @hand.has_only(id)
    and @hand.is_finger(id)
    and @hand.pin_of(id) is none
    and @hand.typing_until is none
    and not @taps.is_undecided()
    and (@buttons.is_gripped() or not @motion.is_lifting())
    and @motion.pause.finger_count == 1
}

internal spec fn Touchpad.has_tracked(self, before: Touchpad, id: Int, events: [Event]) -> Bool {
  step = @hand.travel_since(before.hand, id)
  @motion.moved_since(before.motion, events) == @motion.move_for(step, @settings)
    and @hand.change_of(id) is some(change)
    and change.step() == step
    and @motion.speedometer.stays_slow(before.motion.speedometer, change)
}
