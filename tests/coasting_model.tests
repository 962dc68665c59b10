// Compares the pad with a plain model of coasting, on generated sessions that are full of flicks.

import random { Rng }
import touchpad { Contact, Event, Settings, Touchpad }
import ./rig { mm }

// Distances are the sum of both fingers' micrometers.
data Scrolled { at: Duration, x: Int, y: Int }

// What was sent is in the units of `Model.carry`.
data Glide { start: Duration, x: Int, y: Int, reached: Duration = 0s, sent: (Int, Int) = (0, 0) }

// The model leaves it to the pad to say when ordinary scrolling follows the fingers.
type Model {
  settings: Settings,
  scrolled: List<Scrolled> = [],
  first_lift: Duration? = none,
  glide: Glide? = none,
  carry: (Int, Int) = (0, 0),  // 2,000,000 make a pixel.
  is_catch: Bool = false,
}

fn Model.gain(self) -> Int {
  @settings.scroll_gain * if @settings.is_scroll_natural { -1 } else { 1 }
}

fn Model.scroll(edit self, x: Int, y: Int) -> List<Event> {
  (right, down) = ((@carry.0 + x) / 2_000_000, (@carry.1 + y) / 2_000_000)
  @carry = (@carry.0 + x - right * 2_000_000, @carry.1 + y - down * 2_000_000)
  if right == 0 and down == 0 { [] } else { [:scroll(right, down)] }
}

fn Model.interrupt(edit self) {
  @scrolled.clear()
  @first_lift = none
  @glide = none
}

fn Model.lift(edit self, now: Duration, fingers_left: Int) {
  first_lift = @first_lift else now
  if fingers_left == 1 { @first_lift = first_lift }
  if fingers_left > 0 { return }

  recent = @scrolled.filter(frame => first_lift - frame.at <= 80ms)
  var x = recent.sum(frame => frame.x), y = recent.sum(frame => frame.y)
  if 2 * x.abs() < y.abs() { x = 0 }
  if 2 * y.abs() < x.abs() { y = 0 }
  x = x.clamp(-160 * mm, 160 * mm)
  y = y.clamp(-160 * mm, 160 * mm)
  @interrupt()
  is_fast = x.abs() > 8 * mm or y.abs() > 8 * mm
  if is_fast and now - first_lift < 100ms and @settings.coast_time > 0s {
    @glide = Glide { start: now, x, y }
  }
}

// travel / 80 ms × (t - t² / 2T), over one denominator.
fn Model.gone(self, travel: Int, time: Duration) -> Int {
  (t, whole) = (i128(time.micros()), i128(@settings.coast_time.micros()))
  Int((2 * whole * t - t * t) * travel * @gain() / (2 * whole * 80_000))
}

fn Model.pass_time(edit self, now: Duration) -> List<Event> {
  glide = @glide else return []
  reached = min(now - glide.start, @settings.coast_time)
  if reached <= glide.reached { return [] }
  sent = (@gone(glide.x, reached), @gone(glide.y, reached))
  @glide = if reached < @settings.coast_time { Glide { ..glide, reached, sent } } else { none }
  @scroll(sent.0 - glide.sent.0, sent.1 - glide.sent.1)
}

fn Model.deadline(self) -> Duration? {
  glide = try @glide
  var next = 0s
  while next <= glide.reached { next += 10ms }
  glide.start + min(next, @settings.coast_time)
}

// Makes each call on both the pad and the model, and compares them.
type Bench {
  pad: Touchpad,
  model: Model,
  rng: Rng,
  now: Duration = 0s,
  fingers: List<Contact> = [],
  is_pressed: Bool = false,
  coasts: Int = 0,
  catches: Int = 0,
}

fn Bench.new(seed: u64) -> Bench {
  var rng = random.new(seed)
  settings = Settings {
    button_top: 900 * mm * mm,
    scroll_gain: 8_000 + rng.below(30_000),
    is_scroll_natural: rng.below(2) == 0,
    is_tap_enabled: rng.below(4) > 0,
    typing_pause: 0s,
    coast_time: rng.below([1, 20_000, 1_000_000, 1_000_000, 10_000_001][rng.below(5)]) * 1us,
  }

  Bench { pad: Touchpad(settings), model: Model { settings }, rng }
}

// Times are often round, so that they meet the limits exactly.
fn Bench.time_up_to(edit self, most: Duration) -> Duration {
  unit = if @rng.below(4) == 0 { 1us } else { 10ms }
  @rng.below(most / unit + 1) * unit
}

// A thumb comes and goes, which the model knows nothing of.
fn Bench.send_frame(edit self) -> List<Event> {
  var contacts = copy @fingers
  if @rng.below(3) > 0 {
    contacts.push(Contact { id: 0, x: @rng.below(mm), y: 900 * mm * mm })
  }

  events = @pad.update(@now, contacts, @is_pressed) catch _ { panic("the ids are distinct") }
  if @model.is_catch and not @is_pressed { expect not events.any(event => event is :press(_)) }
  events
}

fn Bench.expect_coast(self, events: [Event], scrolls: [Event]) {
  expect events.filter(event => event is :scroll(_, _) | :move(_, _)) == scrolls

  // While a button is down, any deadline is that button's.
  expect @model.deadline() == if @pad.held_button() is none { @pad.deadline() } else { none }
}

fn Bench.land(edit self, count: Int) {
  if @model.glide is some(glide) and @now < glide.start + @model.settings.coast_time {
    @model.is_catch = true
    @catches += 1
  }

  for _ in 0..count {
    @fingers.push(Contact { id: 1 + (@fingers.last()?.id else 0), x: 0, y: 0 })
  }

  @model.interrupt()
  @expect_coast(@send_frame(), [])
}

fn Bench.lift(edit self, count: Int) {
  for _ in 0..count { @fingers.remove(@rng.below(@fingers.size)) }
  @model.lift(@now, @fingers.size)
  @expect_coast(@send_frame(), [])
  if @fingers.is_empty() { @model.is_catch = false }
  if @model.glide is not none { @coasts += 1 }
}

// Each step is long enough to scroll if it's followed, and too short to be a leap.
fn Bench.slide(edit self) {
  pace = [300, mm, 13 * mm][@rng.below(3)]
  (x, y) = (@rng.below(2 * pace) - pace, (600 + @rng.below(pace)) * (2 * @rng.below(2) - 1))
  is_sideways = @rng.below(2) == 0
  for _ in 0..=@rng.below(14) {
    @now += @time_up_to(20ms)
    var sum = Scrolled { at: @now, x: 0, y: 0 }
    for edit finger in @fingers {
      (right, down) = if is_sideways { (y, x + @rng.below(50)) } else { (x + @rng.below(50), y) }
      finger.x += right
      finger.y += down
      sum.x += right
      sum.y += down
    }

    events = @send_frame()
    if events.any(event => event is :scroll(_, _)) {
      expect @fingers.size == 2
      @model.scrolled.push(sum)
      @expect_coast(events, @model.scroll(sum.x * @model.gain(), sum.y * @model.gain()))
    }
  }
}

// Ticks and frames come on time, late or out of order.
fn Bench.leave_alone(edit self) {
  for _ in 0..@rng.below(12) {
    @now = match @rng.below(8) {
      0 => @now - @time_up_to(50ms)
      1..=3 => @now + @time_up_to(300ms)
      else => @pad.deadline() else @now
    }

    events = if @rng.below(2) == 0 { @pad.tick(@now) } else { @send_frame() }
    @expect_coast(events, @model.pass_time(@now))
  }
}

fn Bench.click(edit self) {
  @model.interrupt()
  for is_pressed in [true, false] {
    @is_pressed = is_pressed
    @expect_coast(@send_frame(), [])
  }

  // A click holds fingers still one by one, which the model doesn't follow.
  @now += 200ms
}

fn Bench.type_key(edit self) {
  @model.interrupt()
  @expect_coast(@pad.key_typed(@now), [])

  // Nor does it follow palms. This frame also ends the pause, before the time can go back into it.
  @lift(@fingers.size)
}

fn Bench.act(edit self) {
  @now += @time_up_to(if @rng.below(3) == 0 { 110ms } else { 10ms })
  count = @fingers.size
  match @rng.below(20) {
    0 => @click()
    1 => @type_key()
    2..=3 if count < 3 => @land(1)
    _ if count == 0 => {
      @leave_alone()
      @land(2)
    }
    4..=11 => @slide()
    else => @lift(1 + @rng.below(count))
  }
}

fn played(seed: u64) -> Bench {
  var bench = Bench(seed)
  for _ in 0..500 { bench.act() }
  bench
}

test "coasts start, run and stop as the model says, and a catch never clicks" (seed: u64) {
  bench = played(seed)
  expect bench.model.settings.coast_time > 0s or bench.coasts == 0
}

test "the sessions reach many coasts and catches" {
  benches = [1, 2, 3, 4, 5].map(seed => played(u64(seed)))
  expect benches.sum(bench => bench.coasts) > 50 and benches.sum(bench => bench.catches) > 20
}
