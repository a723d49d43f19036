// These scenes change the machine's date or its uptime, during an outage.
import server/scenarios { checkpoint, kill, move_clock, send_sigterm, set_disk_fault, wait }
import ./office {
  Directory, FakeDirectory, Stop, Uptime, UptimeShift, ask, begin_outage, expect_cap, fail_to_start,
  learn, lines_with, reboot, restart, sleep_machine, stop, timed_stop, with_office,
}

with scenarios, Directory = FakeDirectory(), Uptime = UptimeShift()

// ## The date

test "setting the date back doesn't lengthen an answer's life" {
  with_office(["--stale-hours", "1"], () => {
    begin_outage()
    move_clock(-5h)
    wait(30s)
    expect ask("printer") == "fresh 29 is 10.0.0.7"
    wait(1h)
    expect ask("printer") == "stale is 10.0.0.7"
    wait(30s)
    expect ask("printer") == "unavailable"
  })
}

test "a date that was set back is still allowed for after a restart" {
  how = each(Stop.all)
  with_office(["--stale-hours", "1"], () => {
    begin_outage()
    move_clock(-20m)
    wait(2s)
    stop(how)
    wait(1h)
    if each(false, true) { reboot() }
    restart(["--stale-hours", "1"])
    expect ask("printer") == "stale is 10.0.0.7"
    wait(1m)
    expect ask("printer") == "unavailable"
  })
}

test "even a small change of the date is saved within a second" {
  running = each(0s, 500ms, 1s, 1500ms)
  with_office(() => {
    begin_outage()
    wait(10s + running)
    move_clock(-1s)
    wait(1050ms)
    kill()
    wait(5s - running)
    if each(false, true) { reboot() }
    restart()
    expect ask("printer") == "fresh 43 is 10.0.0.7"
  })
}

test "setting the date back while it's stopped doesn't extend the cap" {
  how = each(Stop.all)
  with_office(["--stale-hours", "1"], () => {
    begin_outage()
    wait(1s)
    stop(how)
    wait(2h)
    move_clock(-90m)
    restart(["--stale-hours", "1"])
    expect ask("printer") == "unavailable"
  })
}

test "a date that's set back just before a crash doesn't make an answer younger" {
  with_office(() => {
    begin_outage()
    move_clock(-20s)
    kill()
    wait(29s)
    restart()
    expect ask("printer") == "fresh 30 is 10.0.0.7"
  })
}

test "a date that's set back while the disk is failing doesn't extend the cap" {
  with_office(["--stale-hours", "1"], () => {
    begin_outage()
    set_disk_fault(:full)
    wait(2h)
    move_clock(-90m)
    wait(1m)
    expect ask("printer") == "unavailable"
    expect timed_stop().0 == 1
    restart(["--stale-hours", "1"])
    expect ask("printer") == "unavailable"
  })
}

test "the date is saved every minute, so a crash doesn't hide a longer change of it" {
  running = each(60s, 120s, 2h)
  with_office(() => {
    begin_outage()
    wait(running)
    kill()
    move_clock(-61s)
    restart()
    expect ask("printer") == "unavailable"
  })
}

test "if the date was set back while it was stopped, no saved answer is served again" {
  how = each(Stop.all)
  with_office(["--stale-hours", "1"], () => {
    begin_outage()
    wait(9m)
    stop(how)
    wait(2h)
    move_clock(-2h - 2m)
    since = checkpoint()
    restart(["--stale-hours", "8760"])
    expect ask("printer") == "unavailable"
    expect since.was_logged("its answers can't be used")

    kill()
    wait(10m)
    restart(["--stale-hours", "1"])
    expect ask("printer") == "unavailable"

    wait(4s)  // The refresh that went unanswered ends.
    Directory.set_silent(false)
    expect ask("printer") == "fresh 59 is 10.0.0.7"
  })
}

test "a date that was set back isn't forgotten if the start that noticed it fails" {
  how = each(Stop.all)
  with_office(["--stale-hours", "1"], () => {
    begin_outage()
    wait(1s)
    stop(how)
    wait(2h)
    move_clock(-2h - 2m)
    fail_to_start()

    wait(5m)  // The date is after the last saved record's again.
    restart(["--stale-hours", "8760"])
    expect ask("printer") == "unavailable"
  })
}

test "answers still expire on a machine that has often started with its date in 1970" {
  decades = 24h * 365 * 57
  with_office(["--stale-hours", "1"], () => {
    for _ in 0..320 {
      kill()
      move_clock(-decades)
      restart(["--stale-hours", "1"])
      move_clock(decades)
      wait(1100ms)
    }

    begin_outage()
    wait(1s)
    kill()
    restart(["--stale-hours", "1"])
    expect_cap(1h - 1s)
  })
}

test "when the time starts over, the answers from before don't come back" {
  centuries = 24h * 365 * 200
  with_office(() => {
    begin_outage()
    for _ in 0..40 {
      for jump in [centuries, -centuries] {
        move_clock(jump)
        wait(2s)
      }
    }

    since = checkpoint()
    restart()
    expect ask("printer") == "unavailable"
    expect since.was_logged("the cache starts again empty")

    // The log still has the old answer, before this process's records.
    Directory.set_silent(false)
    expect ask("scanner") == "fresh 29 unknown"
    Directory.set_silent(true)
    wait(1m)
    restart()
    expect ask("printer") == "unavailable"
    expect ask("scanner") == "stale unknown"
  })
}

test "time that the machine spends asleep counts" {
  with_office(["--stale-hours", "1"], () => {
    begin_outage()
    move_clock(30s)
    expect ask("printer") == "fresh 29 is 10.0.0.7"
    move_clock(2h)
    expect ask("printer") == "unavailable"
  })
}

test "a sleep counts once, even if the date is set back as the machine wakes" {
  set_back = each(0s, 20s, 1h)
  with_office(() => {
    begin_outage()
    sleep_machine(30s)
    move_clock(-set_back)
    expect ask("printer") == "fresh 29 is 10.0.0.7"
  })
}

// ## Moving the data folder to a machine with another uptime

const day = 24h

// Runs a scene in which the resolver has just been stopped, with a new answer for a, on a machine
// that had been up for this long when it started.
fn after_a_stop(uptime: Duration, ttl: Int = 3600, scene: fn()) {
  Uptime.move_by(uptime)
  with_office(() => {
    learn("a", ttl)
    Directory.set_silent(true)
    send_sigterm()
    scene()
  })
}

// Starts the resolver, and returns the seconds in any line with `aged by uptime`.
fn start_and_read_warning() -> Int? {
  since = checkpoint()
  restart()
  lines = lines_with("aged by uptime", since)
  expect lines.size <= 1
  [seconds] = (try lines.first()).words().filter_map(word => word.to_int())
    else panic("the line should have one number")
  seconds
}

fn move_to_machine(uptime: Duration) {
  reboot()
  Uptime.move_by(uptime)
}

test "a start says so if the new machine's uptime ages the answers, and the next start doesn't" {
  uptime = each(2 * day, 102 * day)
  after_a_stop(uptime: 100 * day, () => {
    wait(1m)
    move_to_machine(uptime)
    expect start_and_read_warning() is some(seconds) and 172_735 <= seconds <= 172_740
    expect ask("a") == "unavailable"
    expect start_and_read_warning() is none
  })
}

test "an ordinary restart ages nothing early, and nor does a machine that booted after the stop" {
  is_moved = each(false, true)
  after_a_stop(uptime: 100 * day, () => {
    wait(1m)
    if is_moved { move_to_machine(uptime: 50s) }
    expect start_and_read_warning() is none
    expect ask("a") == "fresh 3539 is 10.0.0.7"
  })
}

type Count = Int where 0 <= it <= 150

table Unit | length: Duration {
  second   | 1s
  minute   | 1m
  day      | 24h
}

type Span { count: Count, unit: Unit }

fn Span.length(self) -> Duration { @unit.length * @count }

test "no start takes over a minute more from an answer than the date shows, without saying so" (
  old_uptime: Span,
  stopped: Span,
  new_uptime: Span,
) {
  ttl = 365 * 86_400
  after_a_stop(old_uptime.length(), ttl, () => {
    move_clock(stopped.length())
    move_to_machine(new_uptime.length())
    warning = start_and_read_warning()
    left = ask("a").words().get(1)?.to_int() else panic("it's still fresh")

    // Both numbers are rounded, so they can differ by a second.
    lost = ttl - 1 - stopped.length().seconds() - left
    if warning is some(seconds) {
      expect seconds >= 60 and (seconds - lost).abs() <= 1
    } else {
      expect 0 <= lost <= 60
    }
  })
}
