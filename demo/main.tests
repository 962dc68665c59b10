import system { FakeLog, FakeStdout }

test "the demo prints each gesture's events" {
  var stdout = FakeStdout.new()
  code = with Console = edit stdout, Log = FakeLog.new() { main() }
  expect code == 0
  expect stdout.out.utf8_lossy().trim() == """
    A finger speeds up, while a thumb rests on the button
       250 ms  move(4, 0)
       300 ms  move(4, 0)
       310 ms  move(14, 0)
       320 ms  move(54, 0)
    Two fingers click and wobble, and one lifts early
      1050 ms  press(right)
      1200 ms  release(right)
    A tap, and a drag in two strokes
      2060 ms  press(left)
      2250 ms  move(76, 0)
      2700 ms  move(76, 0)
      3250 ms  release(left)
    Two fingers scroll, and rest before they lift
      4050 ms  scroll(0, 40)
    Two fingers flick, and the page coasts until a touch catches it
      5040 ms  scroll(0, 64)
      5080 ms  scroll(0, 64)
      5100 ms  scroll(0, 15)
      5110 ms  scroll(0, 16)
      5120 ms  scroll(0, 16)
      5130 ms  scroll(0, 15)
      5140 ms  scroll(0, 15)
      5150 ms  scroll(0, 15)
      5160 ms  scroll(0, 15)
      5170 ms  scroll(0, 14)
    A palm brushes the pad during typing, and nothing happens
    """
}
