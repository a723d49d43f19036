// These scenes wake a waiting client for no reason, as the library may.
import server/scenarios { wait }
import ./office {
  Directory, FakeDirectory, Uptime, UptimeShift, command, timed_ask, with_admin, with_office,
}

with scenarios, Directory = FakeDirectory(), Uptime = UptimeShift()

// Asks for the printer, and wakes its client after each of these pauses.
fn ask_and_wake(pauses: [Duration]) -> (Text, Duration) {
  (reply, _) = tasks.all(
    () => timed_ask("printer"),
    () => {
      for pause in pauses {
        wait(pause)
        refresh_ended("printer").wake_all()
      }
    },
  )
  reply
}

test "a client that gets a stray wake still gets the upstream's answer" {
  with_office(() => {
    Directory.answer_after(800ms, "printer", 60, "10.0.0.7")
    expect ask_and_wake([300ms]) == ("fresh 59 is 10.0.0.7", 800ms)
  })
}

test "a client that gets a stray wake still waits 4 seconds for a silent upstream" {
  with_office(() => {
    Directory.set_silent(true)
    expect ask_and_wake([300ms]) == ("unavailable", 4s)
  })
}

test "a renew that gets a stray wake still gets the upstream's answer" {
  with_office(with_admin, () => {
    Directory.answer_after(800ms, "printer", 60, "10.0.0.7")
    (reply, _) = tasks.all(
      () => command("renew 1 printer"),
      () => {
        wait(300ms)
        refresh_ended("printer").wake_all()
      },
    )
    expect reply == "renewed 1 printer is 10.0.0.7"
  })
}

type Millis = Int where 0 <= it <= 1500
type Wakes = List<Millis> where it.size <= 6

// When the refresh ends, if the upstream sends this line after this delay.
table Ending | delay: Duration | line: Str                      | ends_at: Duration {
  quick      | 800ms           | "fresh ID NAME 60 is 10.0.0.7" | 800ms
  slow       | 2200ms          | "fresh ID NAME 60 is 10.0.0.7" | 3200ms
  declined   | 600ms           | "unavailable ID NAME"          | 600ms
  unheard    | 5500ms          | "fresh ID NAME 60 is 10.0.0.7" | 6s
}

test "a client waits until its refresh ends or its time is up, however it's woken" (
  wakes: Wakes,
  ending: Ending,
  has_stale: Bool,
) {
  with_office(() => {
    if has_stale {
      expect timed_ask("printer").0 == "fresh 29 unknown"
      wait(30s)
    }

    Directory.set_script("printer", [(ending.delay, ending.line)])
    (reply, waited) = ask_and_wake(wakes.map(millis => 1ms * millis))
    limit = if has_stale { 1500ms } else { 4s }
    expect waited == min(ending.ends_at, limit)
    expect reply.starts_with("fresh") == (ending is not :declined and ending.ends_at < limit)
  })
}
