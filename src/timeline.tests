const noon = Moment.from_seconds(1_800_014_400)
const up = 3h  // the uptime at noon

test "time goes on when the date is set back, and still counts a later sleep" {
  var timeline = Timeline(noon, up)
  expect timeline.advance(noon + 5s, up + 5s) == noon + 5s
  expect timeline.advance(noon - 1h + 6s, up + 6s) == noon + 6s
  expect timeline.advance(noon - 30m + 7s, up + 7s) == noon + 30m + 7s
}

test "time doesn't follow the date back after a jump forward" {
  var timeline = Timeline(noon, up)
  expect timeline.advance(noon + 1h + 1s, up + 1s) == noon + 1h + 1s
  expect timeline.advance(noon + 2s, up + 2s) == noon + 1h + 2s
}

test "jitter between the clocks doesn't add up" {
  var timeline = Timeline(noon, up)
  for second in 1..=1000 {
    time = timeline.advance(noon + 1s * second + 1ms * (second % 2), up + 1s * second)
    expect time == noon + 1s * second + 1ms
  }
}

test "a later process goes on from the last mark, unless the date is before it" {
  last = Mark { date: noon, time: noon + 5h }
  var later = Timeline(noon + 1m, up, last), set_back = Timeline(noon - 1s, up, last)
  expect later.advance(noon + 2m, up + 1m) == noon + 5h + 2m
  expect set_back.advance(noon, up + 1s) == noon + 5h + beyond_any_answer + 1s
}

test "a later process counts the date or the uptime, whichever shows that more time has passed" {
  (date, uptime, passed) = each(
    (noon + 1m, up + 2h, 2h),  // The date was set back.
    (noon + 2h, up + 1m, 2h),  // It was set forward.
    (noon + 2h, 1m, 2h),       // The machine was off.
    (noon + 1m, 2h, 2h),       // It has booted since, and the date was set back.
    (noon, up, 0s),
  )
  last = Mark { date: noon, time: noon + 5h, uptime: up }
  expect Timeline(date, uptime, last).time == noon + 5h + passed
}

test "ageing by the uptime is only warned of if it's over a minute more than the date shows" {
  last = Mark { date: noon, time: noon + 5h, uptime: up }
  expect last.excess_ageing(noon + 10s, up + 70s) is none
  expect last.excess_ageing(noon + 10s, up + 70_001ms) == 60_001ms
  expect last.excess_ageing(noon + 10s, 1h) == 1h - 10s
  expect last.excess_ageing(noon + 5h, 1h) is none
  expect Mark { date: noon, time: noon }.excess_ageing(noon, up) is none
}

test "a mark that has no uptime goes by the date" {
  expect Timeline(noon + 1m, up, Mark { date: noon, time: noon }).time == noon + 1m
}

test "each jump forward of the date counts once, and no jump back does" (jumps: List<i16>) {
  var timeline = Timeline(noon, up), date = noon, expected = noon
  for at, jump in jumps {
    date += 1s + 1m * Int(jump)
    expected += 1s + 1m * max(Int(jump), 0)
    expect timeline.advance(date, up + 1s * (at + 1)) == expected
  }
}

// Two clocks that agree, in a process that's held up for a second after one of its readings.
shared type HeldUp { boot: MonotonicTime, readings_left: Int, passed: Duration = 0s }

fn HeldUp.read(edit self) -> Duration {
  passed = @passed
  @readings_left -= 1
  if @readings_left == 0 { @passed += 1s }
  passed
}

HeldUp is Clock {
  fn now(edit self) -> Moment { noon + @read() }

  fn monotonic(edit self) -> MonotonicTime { @boot + @read() }

  fn monotonic_micros(edit self) -> Int { @read().micros() }
}

HeldUp is Process {
  forward pid,
    user,
    group,
    identity,
    groups,
    is_alive,
    resource_limit,
    priority,
    host_name,
    program_name,
    program_path,
    system,
    uname,
    cpu_count,
    cpus,
    resource_usage

  fn read_clock(edit self, _which: unix.SystemClock) -> Int { (up + @read()).micros() * 1000 }
}

test "being held up between reading one clock and the other doesn't add to the time" {
  boot = Clock.monotonic()
  with Clock, Process = HeldUp { boot, readings_left: each(1..=6) }, Time = Timeline(noon, up) {
    for _ in 0..4 { _ = now() }
    expect now() == noon + 1s
  }
}
