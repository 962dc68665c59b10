// Swapping the buttons changes only which button an event names.

part of proved

// Whenever the switch is set, a pad gives the events and deadlines of one that's never swapped,
// except for the buttons' names. Each press goes by the latest choice, even after a reset.
pub fn swap_at_will(settings: Settings, calls: [Call]) -> ProofOnly<Bool> {
  claim result

  var pad = Touchpad(settings)
  var plain = Touchpad(Settings { ..settings, are_buttons_swapped: false })
  spec var is_swapped = settings.are_buttons_swapped
  spec var have_agreed = true
  for call in calls {
    invariant have_agreed and are_alike(pad, plain)
    invariant pad.are_buttons_swapped() == is_swapped and not plain.are_buttons_swapped()

    (events, expected) = match call {
      :update(now, contacts, is_pressed) => {
        update_both(edit pad, edit plain, now, contacts, is_pressed) catch _ { continue }
      }
      :key_typed(now) => (pad.key_typed(now), plain.key_typed(now))
      :tick(now) => (pad.tick(now), plain.tick(now))
      :reset => (pad.reset(), plain.reset())
      :set_buttons_swapped(choice) => {
        pad.set_buttons_swapped(choice)
        spec is_swapped = choice
        (List<Event>(), List<Event>())
      }
    }

    spec have_agreed = have_agreed
      and are_renamed(events, expected, is_swapped)
      and pad.deadline() == plain.deadline()
  }

  proof_only(have_agreed)
}

// A release only has to come at the same point, since `use_and_walk_away` settles its name.
spec fn are_renamed(events: [Event], plain: [Event], is_swapped: Bool) -> Bool {
  events.size == plain.size and every at, event in plain {
    match event {
      :press(button) => events[at] == :press(if is_swapped { opposite(button) } else { button })
      :release(_) => events[at] is :release(_)
      :move(_, _) | :scroll(_, _) => events[at] == event
    }
  }
}

spec fn opposite(button: Button) -> Button {
  match button {
    :left => :right
    :right => :left
    :middle => :middle
  }
}

// Whether two pads differ only in the swap, and in which button they pressed last.
spec fn are_alike(a: Touchpad, b: Touchpad) -> Bool {
  a.settings.is_same_but_for_swap(b.settings)
    and identical(a.hand, b.hand)
    and identical(a.taps, b.taps)
    and identical(a.motion, b.motion)
    and a.buttons.has_same_hold(b.buttons)
}

// One frame keeps a swapped pad in step with a plain one. Two whole updates are too much to compare
// at once, so they're compared a stage at a time, by a dry run of each.
fn update_both(
  edit pad: Touchpad,
  edit plain: Touchpad,
  now: Duration,
  contacts: [Contact],
  is_pressed: Bool,
) -> (List<Event>, List<Event>) {
  proved require are_alike(pad, plain) and not plain.are_buttons_swapped()
  claim succeeds == have_distinct_ids(contacts)
  claim are_alike(pad, plain)
    and pad.settings == old pad.settings
    and plain.settings == old plain.settings
  claim if succeeds { are_renamed(result.0, result.1, pad.are_buttons_swapped()) }

  positions = positions_by_id(contacts)
  run = dry_run(pad, now, positions, is_pressed)
  plain_run = dry_run(plain, now, positions, is_pressed)
  proof dry_runs_are_alike(pad, plain, now, positions, is_pressed)
  proof renamed_before_motion(run.clicks, plain_run.clicks, run.moved, pad.are_buttons_swapped())
  events = update_as_in_dry_run(edit pad, now, contacts, is_pressed)
  expected = update_as_in_dry_run(edit plain, now, contacts, is_pressed)
  (events, expected)
}

// This ties the dry run to the real `update`, so it fails if only one of them is changed.
fn update_as_in_dry_run(
  edit pad: Touchpad,
  now: Duration,
  contacts: [Contact],
  is_pressed: Bool,
) -> List<Event> {
  claim succeeds == have_distinct_ids(contacts)
  claim if fails { identical(pad, old pad) }
  claim pad.settings == old pad.settings
  claim if succeeds {
    run = dry_run(old pad, now, positions_by_id(contacts), is_pressed)
    identical(pad.hand, run.hand)
      and pad.taps == run.taps
      and pad.buttons == run.buttons
      and identical(pad.motion, run.motion)
      and result == run.clicks + listed(run.moved)
  }

  pad.update(now, contacts, is_pressed)
}

proof fn renamed_before_motion(events: [Event], plain: [Event], moved: Event?, is_swapped: Bool) {
  require are_renamed(events, plain, is_swapped) and moved is not some(:press(_))
  claim are_renamed(events + listed(moved), plain + listed(moved), is_swapped)
}

// The values inside one `update`, so that lemmas can name them.
data DryRun {
  hand: Hand,
  taps: Taps,
  ready: Buttons,  // Just before they follow the frame.
  fingers: Fingers,
  verdict: Verdict,
  buttons: Buttons,
  clicks: List<Event>,
  motion: Motion,
  moved: Event?,
}

fn dry_run(pad: Touchpad, now: Duration, positions: Map<Int, Point>, is_pressed: Bool) -> DryRun {
  claim result.moved is not some(:press(_))
  claim pad.motion.coast is none or result.fingers.has_landing == (result.fingers.count() > 0)

  var hand = copy pad.hand, taps = copy pad.taps, ready = copy pad.buttons
  fingers = hand.follow(now, positions, is_pressed, pad.settings)
  if taps.is_overdue(now, pad.settings) { ready.rule_out_tap() }
  verdict = taps.follow(now, fingers, pad.motion.is_coasting_at(now), pad.settings)
  (buttons, clicks) = buttons_after(ready, now, is_pressed, fingers.count(), verdict, pad.settings)
  is_held_still = verdict is :undecided
  (motion, moved) =
    motion_after(pad.motion, now, fingers, is_held_still, buttons.held() is not none, pad.settings)
  DryRun { hand, taps, ready, fingers, verdict, buttons, clicks, motion, moved }
}

proof fn dry_runs_are_alike(
  a: Touchpad,
  b: Touchpad,
  now: Duration,
  positions: Map<Int, Point>,
  is_pressed: Bool,
) {
  require are_alike(a, b) and not b.are_buttons_swapped()

  spec p = dry_run(a, now, positions, is_pressed)
  spec q = dry_run(b, now, positions, is_pressed)
  claim identical(p.hand, q.hand) and p.taps == q.taps and p.buttons.has_same_hold(q.buttons)
  claim are_renamed(p.clicks, q.clicks, a.are_buttons_swapped())
  claim identical(p.motion, q.motion) and p.moved == q.moved

  prove identical(p.fingers, q.fingers) and p.verdict == q.verdict
  prove p.ready.has_same_hold(q.ready)
  buttons_ignore_swap(
    p.ready,
    q.ready,
    now,
    is_pressed,
    p.fingers.count(),
    p.verdict,
    a.settings,
    b.settings,
  )

  // The motion only asks whether a button is down, and never which.
  motion_ignores_swap(
    a.motion,
    now,
    p.fingers,
    p.verdict is :undecided,
    p.buttons.held() is not none,
    a.settings,
    b.settings,
  )
}

proof fn buttons_ignore_swap(
  x: Buttons,
  y: Buttons,
  now: Duration,
  is_pressed: Bool,
  count: Size,
  verdict: Verdict,
  a: Settings,
  b: Settings,
) {
  require x.has_same_hold(y) and a.is_same_but_for_swap(b) and not b.are_buttons_swapped

  spec p = buttons_after(x, now, is_pressed, count, verdict, a)
  spec q = buttons_after(y, now, is_pressed, count, verdict, b)
  claim p.0.has_same_hold(q.0) and are_renamed(p.1, q.1, a.are_buttons_swapped)
}

proof fn motion_ignores_swap(
  motion: Motion,
  now: Duration,
  fingers: Fingers,
  is_held_still: Bool,
  is_button_down: Bool,
  a: Settings,
  b: Settings,
) {
  require a.is_same_but_for_swap(b)
  require motion.coast is none
    or (not motion.may_flick() and fingers.has_landing == (fingers.count() > 0))
  claim identical(
    motion_after(motion, now, fingers, is_held_still, is_button_down, a),
    motion_after(motion, now, fingers, is_held_still, is_button_down, b),
  )
}

fn buttons_after(
  buttons: Buttons,
  now: Duration,
  is_pressed: Bool,
  count: Size,
  verdict: Verdict,
  settings: Settings,
) -> (Buttons, List<Event>) {
  var after = copy buttons
  events = after.follow_frame(now, is_pressed, count, verdict, settings)
  (after, events)
}

fn motion_after(
  motion: Motion,
  now: Duration,
  fingers: Fingers,
  is_held_still: Bool,
  is_button_down: Bool,
  settings: Settings,
) -> (Motion, Event?) {
  proved require motion.coast is none
    or (not motion.may_flick() and fingers.has_landing == (fingers.count() > 0))

  var after = copy motion
  event = after.follow(now, fingers, is_held_still, is_button_down, settings)
  (after, event)
}
