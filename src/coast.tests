import ./carry { subpixels_per_pixel }

const defaults = Settings { button_top: none }

// Each finger went 8 mm to the left and 16 mm down.
const slanted = Flick { x: -16_000, y: 32_000 }

fn pixels(x: Int, y: Int) -> (Subpixels, Subpixels) {
  (x * subpixels_per_pixel, y * subpixels_per_pixel)
}

test "a coast goes three quarters of its way in half its time, and never back" {
  var coast = Coast { flick: slanted, start: 1s, duration: 800ms }
  expect coast.advance(1_400ms, defaults) == pixels(-240, 480)
  expect coast.advance(each(0ms, 1_300ms, 1_400ms), defaults) == (0, 0)
  expect coast.advance(each(1_800ms, 24h), defaults) == pixels(-80, 160)
}

test "the deadline is the next multiple of 10 ms from the start, or the end if that's sooner" {
  var coast = Coast { flick: slanted, start: 3ms, duration: 25ms }
  for (now, deadline) in [(3ms, 13ms), (12_999us, 13ms), (13ms, 23ms), (5ms, 23ms), (24ms, 28ms)] {
    _ = coast.advance(now, defaults)
    expect coast.deadline() == deadline
  }
}

test "the longest coast at the highest gain is exact" {
  settings = Settings { ..defaults, scroll_gain: 1_000_000_000 }
  var coast = Coast { flick: Flick { x: 160_000, y: -160_000 }, start: 0s, duration: 10s }
  expect coast.advance(10s, settings) == pixels(5_000_000_000, -5_000_000_000)
}

test "there's no coast if its time is 0" {
  expect Coast.starting(0s, slanted, 0s) is none
  expect Coast.starting(0s, slanted, 1us)?.deadline() == 1us
}
