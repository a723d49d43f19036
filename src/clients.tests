// These scenes send queries to the real main while the upstream is healthy.
import sim
import tasks
import server/scenarios { wait }
import ./office { Directory, FakeDirectory, Uptime, UptimeShift, ask, learn, send, with_office }

with scenarios, Directory = FakeDirectory(), Uptime = UptimeShift()

test "a query gets a reply, and nothing else does" {
  with_office(() => {
    expect send("unavailable 7 printer\n") == ""
    expect send("ask 7 {"n".repeat(2000)}\n") == ""
    expect send("ask 7 Printer\n") == "fresh 7 printer 29 unknown\n"
  })
}

test "an answer is kept for its TTL, and counts down" {
  with_office(() => {
    learn("printer")

    Directory.set("printer", 100, "10.0.0.8")
    wait(59s)
    expect ask("printer") == "fresh 0 is 10.0.0.7"
    expect Directory.count("printer") == 1

    wait(1s)
    expect ask("printer") == "fresh 99 is 10.0.0.8"
  })
}

test "a name that has been removed stays unknown for the TTL" {
  with_office(() => {
    learn("printer", ttl: 10)

    Directory.set_script("printer", [(10ms, "fresh ID NAME 30 unknown")])
    wait(10s)
    expect ask("printer") == "fresh 29 unknown"
    expect ask("printer") == "fresh 29 unknown"
    expect Directory.count("printer") == 2
  })
}

test "clients that ask for a name at once share one request" {
  with_office(() => {
    Directory.set("printer", 60, "10.0.0.7")
    sim.set_max_delay(50ms)  // A task that resumed seconds late would rightly report less.
    replies = simulate(only: [], () => tasks.map_index(4, i => ask("printer", "desk-{i}")))
    expect replies.all(reply => reply == "fresh 59 is 10.0.0.7")
    expect Directory.count("printer") == 1
  })
}
