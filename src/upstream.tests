// These scenes wake a waiting client for no reason, as the library may.
import server/scenarios { wait }
import ./office { Directory, FakeDirectory, Uptime, UptimeShift, timed_ask, with_office }

with scenarios, Directory = FakeDirectory(), Uptime = UptimeShift()

// Asks for the printer, and wakes its client after each of these pauses.
fn ask_and_wake(pauses: [Duration]) -> (Text, Duration) {
  (reply, _) = tasks.all(
    () => timed_ask("printer"),
    () => {
      for pause in pauses {
        wait(pause)
        refresh_ended("printer").wake_all()
      }
    },
  )
  reply
}

test "a client that gets a stray wake still gets the upstream's answer" {
  with_office(() => {
    Directory.set_script("printer", [(800ms, "fresh ID NAME 60 is 10.0.0.7")])
    expect ask_and_wake([300ms]) == ("fresh 59 is 10.0.0.7", 800ms)
  })
}

test "a client that gets a stray wake still waits 4 seconds for a silent upstream" {
  with_office(() => {
    Directory.set_silent(true)
    expect ask_and_wake([300ms]) == ("unavailable", 4s)
  })
}
