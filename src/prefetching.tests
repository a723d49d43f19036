// These scenes have names become popular, and watch when they're refreshed.
import server/scenarios { wait }
import ./office {
  Directory, FakeDirectory, Uptime, UptimeShift, ask, ask_many, command, timed_ask, with_admin,
  with_office,
}

with scenarios, Directory = FakeDirectory(), Uptime = UptimeShift()

fn make_popular(name: Str) {
  Directory.set(name, 60, "10.0.0.7")
  for _ in 0..4 { expect ask(name) == "fresh 59 is 10.0.0.7" }
}

test "a popular name is refreshed shortly before it expires, and a rare one isn't" {
  with_office(() => {
    Directory.set("plotter", 60, "10.0.0.9")
    for _ in 0..3 { _ = ask("plotter") }
    make_popular("printer")

    Directory.set("printer", 60, "10.0.0.8")
    wait(53s)
    expect Directory.count("printer") == 1
    wait(3s)
    expect Directory.count("printer") == 2

    Directory.set_silent(true)
    wait(10s)
    expect ask("printer", limit: 50ms) == "fresh 48 is 10.0.0.8"

    // Nobody much wants it any more.
    wait(5m)
    expect Directory.count("printer") == 2 and Directory.count("plotter") == 1
  })
}

test "a prefetch that fails is tried again until the answer expires, and costs it nothing" {
  with_office(() => {
    // Its last 12 seconds have room for two refreshes.
    Directory.set("printer", 120, "10.0.0.7")
    for _ in 0..4 { expect ask("printer") == "fresh 119 is 10.0.0.7" }

    Directory.set_silent(true)
    wait(118s)
    expect ask("printer") == "fresh 1 is 10.0.0.7"
    wait(5m)
    expect Directory.count("printer") == 5
  })
}

test "prefetches keep to the limit, and go on through a flood of misses" {
  with_office(["--rate", "2"], () => {
    make_popular("printer")
    make_popular("scanner")
    wait(50s)
    for round in 0..3 { _ = ask_many("junk-{round}", 10) }

    expect Directory.count("printer") == 2 and Directory.count("scanner") == 2
    expect Directory.peak_rate() == 2
  })
}

// ## After a refresh fails

// Runs a scene in which p has just become popular, and the upstream now declines it.
fn with_declined_name(ttl: Int = 200, scene: fn()) {
  with_office(with_admin, () => {
    Directory.set("p", ttl, "10.0.0.7")
    for _ in 0..4 { expect ask("p").ends_with(" is 10.0.0.7") }

    Directory.set_script("p", [(10ms, "unavailable ID NAME")])
    scene()
  })
}

// When each request but the first arrived, counting from the first.
fn request_times() -> List<Duration> {
  heard = Directory.heard()
  heard[1..].map(request => 1ms * (request.at - heard[0].at))
}

fn wait_until(time: Duration) {
  wait(time - 1ms * (scenarios.now() - Directory.heard()[0].at))
}

test "a declined prefetch isn't repeated for 5 seconds" {
  with_declined_name(() => {
    wait_until(5m)
    times = request_times()
    expect times.size == 4 and times.all(time => 180s <= time <= 200s)
    for i in 1..4 { expect times[i] - times[i - 1] >= 5s }
  })
}

test "the prefetch after a backoff gets the new answer" {
  with_declined_name(() => {
    wait_until(188s)
    Directory.set("p", 3600, "10.0.0.8")
    wait_until(192s)
    expect command("show 1 p").ends_with(" is 10.0.0.8")
  })
}

test "a backoff doesn't hold back a renew, whose answer ends it" {
  with_declined_name(() => {
    wait_until(182s)
    Directory.set("p", 2, "10.0.0.8")
    expect command("renew 5 p", limit: 50ms) == "renewed 5 p is 10.0.0.8"

    // The new answer is due for a prefetch in a second, when the backoff would still have had a
    // while.
    for _ in 0..3 { expect ask("p") == "fresh 1 is 10.0.0.8" }

    wait(2s)
    expect request_times() is [_, _, prefetched_at] and 183s <= prefetched_at < 184s
  })
}

test "a backoff doesn't hold back a query" {
  with_declined_name(ttl: 10, () => {
    wait_until(10_100ms)
    expect request_times().size == 1
    Directory.set("p", 3600, "10.0.0.8")
    expect timed_ask("p") == ("fresh 3599 is 10.0.0.8", 0s)
  })
}

// Each way for a refresh to end with no fresh answer, and what it costs.
table Failure | delay: Duration | line: Str                     | requests: Int | lasts: Duration {
  unavailable | 0s              | "unavailable ID NAME"         | 1             | 0s
  stale       | 300ms           | "stale ID NAME is 10.0.0.8"   | 1             | 300ms
  unreadable  | 800ms           | "fresh ID NAME sixty unknown" | 1             | 800ms
  slow        | 1500ms          | "unavailable ID NAME"         | 2             | 2500ms
  unheard     | 0s              | "hello"                       | 2             | 6s
}

type Ttl = Int where 30 <= it <= 400
type Lead = Int where 1 <= it <= 12

test "however a refresh fails, the next prefetch is 5 seconds later, and no later than it must be" (
  failure: Failure,
  ttl: Ttl,
  renew_lead: Lead?,
) {
  set_time_limit(120s)
  with_declined_name(ttl, () => {
    Directory.set_script("p", [(failure.delay, failure.line)])
    var earliest = 900ms * ttl
    if renew_lead is some(seconds) {
      wait_until(earliest - 1s * seconds)
      expect command("renew 1 p", limit: 7s) == "unrenewed 1 p"
      earliest = max(earliest, request_times()[0] + failure.lasts + 5s)
    }

    // Prefetches are looked for twice a second.
    wait_until(1s * ttl + 10s)
    refreshes = request_times().chunks(failure.requests).map(requests => requests[0])
    for started_at in refreshes[if renew_lead is none { 0 } else { 1 }..] {
      expect earliest <= started_at <= earliest + 520ms
      earliest = started_at + failure.lasts + 5s
    }

    expect earliest + 520ms >= 1s * ttl
  })
}
