pub type Button = left | right | middle

// What a mouse would report. Distances are in whole pixels, to the right and then down.
pub type Event = move(Int, Int) | scroll(Int, Int) | press(Button) | release(Button)

// A mouse that's fed these events. It's confused for good by a release of a button that isn't
// down, or by a press while one is.
pub type Mouse = up | down(Button) | confused

pub spec fn mouse_holding(button: Button?) -> Mouse {
  if button is some(held) { :down(held) } else { :up }
}

pub spec fn mouse_after(start: Mouse, events: [Event]) -> Mouse {
  last = events.last() else return start
  before = mouse_after(start, events[..events.size - 1])
  match last {
    :press(button) => if before == :up { :down(button) } else { :confused }
    :release(button) => if before == :down(button) { :up } else { :confused }
    :move(_, _) | :scroll(_, _) => before
  }
}

// Whether these events take a mouse from holding one button, or none, to holding the other.
pub spec fn leads(from: Button?, events: [Event], to: Button?) -> Bool {
  mouse_after(mouse_holding(from), events) == mouse_holding(to)
}

pub proof fn events_join(start: Mouse, first: [Event], second: [Event]) {
  claim mouse_after(start, first + second) == mouse_after(mouse_after(start, first), second)

  if second.size > 0 { events_join(start, first, second[..second.size - 1]) }
}

pub spec fn is_motion(event: Event) -> Bool { event is :move(_, _) | :scroll(_, _) }

pub spec fn has_no_motion(events: [Event]) -> Bool {
  every event in events { not is_motion(event) }
}

pub spec data Pixels { x: Int, y: Int }

pub spec fn pixels_moved(events: [Event]) -> Pixels {
  Pixels {
    x: events.sum(event => if event is :move(x, _) { x } else { 0 }),
    y: events.sum(event => if event is :move(_, y) { y } else { 0 }),
  }
}

pub spec fn pixels_scrolled(events: [Event]) -> Pixels {
  Pixels {
    x: events.sum(event => if event is :scroll(x, _) { x } else { 0 }),
    y: events.sum(event => if event is :scroll(_, y) { y } else { 0 }),
  }
}
