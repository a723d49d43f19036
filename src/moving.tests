// In these scenes the data folder moves to a machine with another uptime, during an outage.
import server/scenarios { checkpoint, move_clock, send_sigterm, wait }
import ./office {
  Directory, FakeDirectory, Uptime, UptimeShift, ask, learn, lines_with, reboot, restart,
  with_office,
}

with scenarios, Directory = FakeDirectory(), Uptime = UptimeShift()

const day = 24h

// Runs a scene in which the resolver has just been stopped, with a new answer for a, on a machine
// that had been up for this long when it started.
fn after_a_stop(uptime: Duration, ttl: Int = 3600, scene: fn()) {
  Uptime.move_by(uptime)
  with_office(() => {
    learn("a", ttl)
    Directory.set_silent(true)
    send_sigterm()
    scene()
  })
}

// Starts the resolver, and returns the seconds in any line with `aged by uptime`.
fn start_and_read_warning() -> Int? {
  since = checkpoint()
  restart()
  lines = lines_with("aged by uptime", since)
  expect lines.size <= 1
  [seconds] = (try lines.first()).words().filter_map(word => word.to_int())
    else panic("the line should have one number")
  seconds
}

fn move_to_machine(uptime: Duration) {
  reboot()
  Uptime.move_by(uptime)
}

test "a start says so if the new machine's uptime ages the answers, and the next start doesn't" {
  uptime = each(2 * day, 102 * day)
  after_a_stop(uptime: 100 * day, () => {
    wait(1m)
    move_to_machine(uptime)
    expect start_and_read_warning() is some(seconds) and 172_735 <= seconds <= 172_740
    expect ask("a") == "unavailable"
    expect start_and_read_warning() is none
  })
}

test "an ordinary restart ages nothing early, and nor does a machine that booted after the stop" {
  is_moved = each(false, true)
  after_a_stop(uptime: 100 * day, () => {
    wait(1m)
    if is_moved { move_to_machine(uptime: 50s) }
    expect start_and_read_warning() is none
    expect ask("a") == "fresh 3539 is 10.0.0.7"
  })
}

type Count = Int where 0 <= it <= 150

table Unit | length: Duration {
  second   | 1s
  minute   | 1m
  day      | 24h
}

type Span { count: Count, unit: Unit }

fn Span.length(self) -> Duration { @unit.length * @count }

test "no start takes over a minute more from an answer than the date shows, without saying so" (
  old_uptime: Span,
  stopped: Span,
  new_uptime: Span,
) {
  ttl = 365 * 86_400
  after_a_stop(old_uptime.length(), ttl, () => {
    move_clock(stopped.length())
    move_to_machine(new_uptime.length())
    warning = start_and_read_warning()
    left = ask("a").words().get(1)?.to_int() else panic("it's still fresh")

    // Both numbers are rounded, so they can differ by a second.
    lost = ttl - 1 - stopped.length().seconds() - left
    if warning is some(seconds) {
      expect seconds >= 60 and (seconds - lost).abs() <= 1
    } else {
      expect 0 <= lost <= 60
    }
  })
}
