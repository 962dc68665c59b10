import ./geometry { Offset }

// The flick of two fingers that both make this one step, as their average.
fn flick_for(x: Offset, y: Offset) -> (Int, Int)? {
  var stroke = Stroke()
  stroke.add(0ms, Step { x, y }, Step { x, y })
  stroke.flick_at(10ms).map(flick => (flick.x / 2, flick.y / 2))
}

test "one axis has to be over 4 mm" {
  sign = each(1, -1)
  expect flick_for(sign * 4_000, 4_000) is none
  expect flick_for(sign * 4_001, 0) == (sign * 4_001, 0)
  expect flick_for(3_000, sign * 4_001) == (3_000, sign * 4_001)
}

test "an axis with less than half the other's travel counts as 0" {
  sign = each(1, -1)
  expect flick_for(sign * 4_999, -10_000) == (0, -10_000)
  expect flick_for(sign * 5_000, -10_000) == (sign * 5_000, -10_000)
  expect flick_for(10_000, sign * 4_999) == (10_000, 0)
}

test "each axis counts as 80 mm at most, once the slant has been judged" {
  sign = each(1, -1)
  expect flick_for(sign * 80_001, 79_999) == (sign * 80_000, 79_999)
  expect flick_for(90_000, sign * 200_000) == (0, sign * 80_000)
}

test "a frame counts for 80 ms, and both fingers count alike" {
  var stroke = Stroke()
  stroke.add(0ms, Step { y: 1_000 }, Step {})
  stroke.add(80ms, Step { y: -1_000 }, Step { y: 10_001 })
  expect stroke.flick_at(80ms) == Flick { x: 0, y: 10_001 }
  expect stroke.flick_at(80_001us) == Flick { x: 0, y: 9_001 }
  expect stroke.flick_at(160_001us) is none
}

test "a long stroke only keeps its last 80 ms" {
  var stroke = Stroke()
  for frame in 0..1_000 { stroke.add(frame * 10ms, Step { y: 1 }, Step {}) }
  expect stroke.strides.size == 9
}
