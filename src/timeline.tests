const noon = Moment.from_seconds(1_800_014_400)

test "time goes on when the date is set back, and still counts a later sleep" {
  boot = Clock.monotonic()
  var timeline = Timeline(noon, boot)
  expect timeline.advance(noon + 5s, boot + 5s) == noon + 5s
  expect timeline.advance(noon - 1h + 6s, boot + 6s) == noon + 6s
  expect timeline.advance(noon - 30m + 7s, boot + 7s) == noon + 30m + 7s
}

test "time doesn't follow the date back after a jump forward" {
  boot = Clock.monotonic()
  var timeline = Timeline(noon, boot)
  expect timeline.advance(noon + 1h + 1s, boot + 1s) == noon + 1h + 1s
  expect timeline.advance(noon + 2s, boot + 2s) == noon + 1h + 2s
}

test "jitter between the clocks doesn't add up" {
  boot = Clock.monotonic()
  var timeline = Timeline(noon, boot)
  for second in 1..=1000 {
    time = timeline.advance(noon + 1s * second + 1ms * (second % 2), boot + 1s * second)
    expect time == noon + 1s * second + 1ms
  }
}

test "a later process goes on from the last mark, unless the date is before it" {
  boot = Clock.monotonic()
  last = Mark { date: noon, time: noon + 5h }
  var later = Timeline(noon + 1m, boot, last), set_back = Timeline(noon - 1s, boot, last)
  expect later.advance(noon + 2m, boot + 1m) == noon + 5h + 2m
  expect set_back.advance(noon, boot + 1s) == noon + 5h + beyond_any_answer + 1s
}

test "each jump forward of the date counts once, and no jump back does" (jumps: List<i16>) {
  boot = Clock.monotonic()
  var timeline = Timeline(noon, boot), date = noon, expected = noon
  for at, jump in jumps {
    date += 1s + 1m * Int(jump)
    expected += 1s + 1m * max(Int(jump), 0)
    expect timeline.advance(date, boot + 1s * (at + 1)) == expected
  }
}

// Two clocks that agree, in a process that's held up for a second after one of its readings.
shared type HeldUp { boot: MonotonicTime, readings_left: Int, passed: Duration = 0s }

fn HeldUp.read(edit self) -> Duration {
  passed = @passed
  @readings_left -= 1
  if @readings_left == 0 { @passed += 1s }
  passed
}

HeldUp is Clock {
  fn now(edit self) -> Moment { noon + @read() }

  fn monotonic(edit self) -> MonotonicTime { @boot + @read() }

  fn monotonic_micros(edit self) -> Int { @read().micros() }
}

test "being held up between reading one clock and the other doesn't add to the time" {
  boot = Clock.monotonic()
  with Clock = HeldUp { boot, readings_left: each(1..=6) }, Time = Timeline(noon, boot) {
    for _ in 0..4 { _ = now() }
    expect now() == noon + 1s
  }
}
