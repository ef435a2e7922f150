test "a beat waits for the one before it, and quick presses keep their own pace" {
  start = Clock.monotonic()
  var beats = BeatQueue(start)
  expect beats.add_timed(start + 500ms) == start + 500ms
  rings = [200ms, 230ms, 230ms].map(press => beats.add_pressed(start + press) - start)
  expect rings == [600ms, 630ms, 640ms]
  expect beats.add_timed(start + 650ms) == start + 740ms
}

test "the clocks are lined up only once they're more than 30 ms apart" {
  start = Clock.monotonic()
  var clock = AudioClock(start)
  (now, expected) = each((1030ms, "2.000"), (1031ms, "1.969"))
  clock.line_up(start + now, 1.0)
  expect clock.add(start + 2s, 1.0).to_fixed(3) == expected
}

test "a note stays behind an earlier one after the audio's clock has stood still" {
  start = Clock.monotonic()
  var clock = AudioClock(start)
  expect clock.add(start + 500ms, 0.0) == 0.5
  clock.line_up(start + 1s, 0.0)
  starts = [1000ms, 1030ms, 1010ms].map(due => clock.add(start + due, 0.0).to_fixed(2))
  expect starts == ["0.60", "0.63", "0.01"]
}
