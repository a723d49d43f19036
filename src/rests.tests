import server/scenarios { wait }
import ./office {
  Directory, FakeDirectory, Uptime, UptimeShift, ask, command, timed_ask, with_admin, with_office,
}

with scenarios, Directory = FakeDirectory(), Uptime = UptimeShift()

const noon = Moment.from_seconds(1_800_014_400)

test "a rest lasts for 5 seconds, is only for its own name, and leaves nothing behind" {
  var rests = Rests()
  rests.note_refresh_start("p")
  rests.note_refresh_end("p", noon)
  rests.forget_ended(noon + 4999ms)
  expect rests.is_resting("p", noon + 4999ms) and not rests.is_resting("q", noon)
  expect not rests.is_resting("p", noon + 5s)

  rests.forget_ended(noon + 5s)
  expect rests.ends.is_empty() and rests.unanswered.is_empty()
}

// Runs a scene in which p has just become popular, and the upstream now declines it.
fn with_declined_name(ttl: Int = 200, scene: fn()) {
  with_office(with_admin, () => {
    Directory.set("p", ttl, "10.0.0.7")
    for _ in 0..4 { expect ask("p").ends_with(" is 10.0.0.7") }

    Directory.set_script("p", [(10ms, "unavailable ID NAME")])
    scene()
  })
}

// When each request but the first arrived, counting from the first.
fn request_times() -> List<Duration> {
  heard = Directory.heard()
  heard[1..].map(request => 1ms * (request.at - heard[0].at))
}

fn wait_until(time: Duration) {
  wait(time - 1ms * (scenarios.now() - Directory.heard()[0].at))
}

test "a declined prefetch isn't repeated for 5 seconds" {
  with_declined_name(() => {
    wait_until(5m)
    times = request_times()
    expect times.size == 4 and times.all(time => 180s <= time <= 200s)
    for i in 1..4 { expect times[i] - times[i - 1] >= 5s }
  })
}

test "the prefetch after a rest gets the new answer" {
  with_declined_name(() => {
    wait_until(188s)
    Directory.set("p", 3600, "10.0.0.8")
    wait_until(192s)
    expect command("show 1 p").ends_with(" is 10.0.0.8")
  })
}

test "a rest doesn't hold back a renew, whose answer ends it" {
  with_declined_name(() => {
    wait_until(182s)
    Directory.set("p", 2, "10.0.0.8")
    expect command("renew 5 p", limit: 50ms) == "renewed 5 p is 10.0.0.8"

    // The new answer is due for a prefetch in a second, when the rest would still have had a while.
    for _ in 0..3 { expect ask("p") == "fresh 1 is 10.0.0.8" }

    wait(2s)
    expect request_times() is [_, _, prefetched_at] and 183s <= prefetched_at < 184s
  })
}

test "a rest doesn't hold back a query" {
  with_declined_name(ttl: 10, () => {
    wait_until(10_100ms)
    expect request_times().size == 1
    Directory.set("p", 3600, "10.0.0.8")
    expect timed_ask("p") == ("fresh 3599 is 10.0.0.8", 0s)
  })
}

// Each way for a refresh to end with no fresh answer, and what it costs.
table Failure | delay: Duration | line: Str                     | requests: Int | lasts: Duration {
  unavailable | 0s              | "unavailable ID NAME"         | 1             | 0s
  stale       | 300ms           | "stale ID NAME is 10.0.0.8"   | 1             | 300ms
  unreadable  | 800ms           | "fresh ID NAME sixty unknown" | 1             | 800ms
  slow        | 1500ms          | "unavailable ID NAME"         | 2             | 2500ms
  unheard     | 0s              | "hello"                       | 2             | 6s
}

type Ttl = Int where 30 <= it <= 400
type Lead = Int where 1 <= it <= 12

test "however a refresh fails, the next prefetch is 5 seconds later, and no later than it must be" (
  failure: Failure,
  ttl: Ttl,
  renew_lead: Lead?,
) {
  set_time_limit(120s)
  with_declined_name(ttl, () => {
    Directory.set_script("p", [(failure.delay, failure.line)])
    var earliest = 900ms * ttl
    if renew_lead is some(seconds) {
      wait_until(earliest - 1s * seconds)
      expect command("renew 1 p", limit: 7s) == "unrenewed 1 p"
      earliest = max(earliest, request_times()[0] + failure.lasts + 5s)
    }

    // Prefetches are looked for twice a second.
    wait_until(1s * ttl + 10s)
    refreshes = request_times().chunks(failure.requests).map(requests => requests[0])
    for started_at in refreshes[if renew_lead is none { 0 } else { 1 }..] {
      expect earliest <= started_at <= earliest + 520ms
      earliest = started_at + failure.lasts + 5s
    }

    expect earliest + 520ms >= 1s * ttl
  })
}
