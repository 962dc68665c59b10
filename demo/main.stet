// Plays a short recording of a hand on a 100 by 60 mm pad, and prints what the mouse does.
//
// A real program has the same loop. It waits for the next frame or key, but no later than the
// deadline, and passes on whatever events come back.

import touchpad { Contact, Event, Settings, Touchpad }

type Input = frame(List<Contact>, Bool) | key | caption(Text)

fn main() {
  var pad = Touchpad(Settings { button_top: 50_000, coast_time: 800ms })
  for (now, input) in recording() {
    while pad.deadline() is some(deadline) and deadline <= now {
      show(deadline, pad.tick(deadline))
    }

    match input {
      :frame(contacts, is_pressed) => show(now, pad.update(now, contacts, is_pressed))
      :key => show(now, pad.key_typed(now))
      :caption(text) => Console.print(text)
    }
  }

  show(7s, pad.reset())
}

fn show(now: Duration, events: [Event]) {
  for event in events { Console.print("{"{now.ms()}".pad_start(6)} ms  {event}") }
}

fn at(id: Int, x_mm: u8, y_mm: u8) -> Contact {
  Contact { id, x: Int(x_mm) * 1_000, y: Int(y_mm) * 1_000 }
}

fn touching(contacts: [Contact]) -> Input { :frame(contacts, false) }

fn pressing(contacts: [Contact]) -> Input { :frame(contacts, true) }

fn recording() -> List<(Duration, Input)> {
  thumb = at(1, 50, 55)
  [
    (0ms, :caption("A finger speeds up, while a thumb rests on the button")),
    (0ms, touching([thumb, at(2, 20, 20)])),
    (250ms, touching([thumb, at(2, 21, 20)])),
    (300ms, touching([thumb, at(2, 22, 20)])),
    (310ms, touching([thumb, at(2, 24, 20)])),
    (320ms, touching([thumb, at(2, 28, 20)])),

    (1_000ms, :caption("Two fingers click and wobble, and one lifts early")),
    (1_000ms, touching([thumb, at(2, 28, 20), at(3, 45, 20)])),
    (1_050ms, pressing([thumb, at(2, 28, 20), at(3, 45, 20)])),
    (1_060ms, pressing([thumb, at(2, 28, 21), at(3, 45, 21)])),
    (1_100ms, pressing([thumb, at(2, 28, 21)])),
    (1_200ms, touching([])),

    (2_000ms, :caption("A tap, and a drag in two strokes")),
    (2_000ms, touching([at(4, 80, 20)])),
    (2_060ms, touching([])),
    (2_150ms, touching([at(5, 80, 20)])),
    (2_250ms, touching([at(5, 90, 20)])),
    (2_300ms, touching([])),
    (2_600ms, touching([at(6, 20, 20)])),
    (2_700ms, touching([at(6, 30, 20)])),
    (2_750ms, touching([])),

    (4_000ms, :caption("Two fingers scroll, and rest before they lift")),
    (4_000ms, touching([at(7, 30, 10), at(8, 50, 10)])),
    (4_050ms, touching([at(7, 30, 15), at(8, 50, 15)])),
    (4_200ms, touching([])),

    (5_000ms, :caption("Two fingers flick, and the page coasts until a touch catches it")),
    (5_000ms, touching([at(9, 30, 10), at(10, 50, 10)])),
    (5_040ms, touching([at(9, 30, 18), at(10, 50, 18)])),
    (5_080ms, touching([at(9, 30, 26), at(10, 50, 26)])),
    (5_090ms, touching([])),
    (5_175ms, touching([at(11, 40, 20)])),
    (5_235ms, touching([])),

    (6_000ms, :caption("A palm brushes the pad during typing, and nothing happens")),
    (6_000ms, :key),
    (6_100ms, touching([at(12, 5, 5)])),
    (6_150ms, touching([])),
  ]
}
