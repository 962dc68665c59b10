// Decides which mouse button is down. There's never more than one.

import ./events { Button, Event }

// Why a button is down.
type Hold = nothing | click(Button)

pub type Buttons { hold: Hold }

pub fn Buttons.new() -> Buttons { Buttons { hold: :nothing } }

pub fn Buttons.held(self) -> Button? {
  match @hold {
    :nothing => none
    :click(button) => button
  }
}

// A click with no finger at all is a left click, since something pressed the pad.
table button_for(finger_count: Size) -> Button {
  0..=1 => :left
  2     => :right
  else  => :middle
}

pub fn Buttons.follow_click(edit self, is_pressed: Bool, finger_count: Size) -> List<Event> {
  match @hold {
    :nothing if is_pressed => @change_to(:click(button_for(finger_count)))
    :click(_) if not is_pressed => @release()
    else => []
  }
}

pub fn Buttons.tap(edit self, finger_count: Size) -> List<Event> {
  // That many is more likely a hand being put down.
  if finger_count > 3 { return [] }
  events = @change_to(:click(button_for(finger_count)))
  events + @release()
}

pub fn Buttons.release(edit self) -> List<Event> { @change_to(:nothing) }

// Releases whatever is down, and presses what the new hold needs. Every button event comes from
// here.
fn Buttons.change_to(edit self, hold: Hold) -> List<Event> {
  var events = List<Event>()
  if @held() is some(button) { events.push(:release(button)) }
  @hold = hold
  if @held() is some(button) { events.push(:press(button)) }
  events
}
