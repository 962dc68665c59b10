pub type Button = left | right | middle

// What a mouse would report. Distances are in whole pixels, to the right and then down.
pub type Event = move(Int, Int) | scroll(Int, Int) | press(Button) | release(Button)
