// These tests run the real main on a simulated network and clock.
import tasks
import server/scenarios { checkpoint, send_sigterm, wait }
import ./office { Directory, FakeDirectory, ask, send, with_office }

with scenarios, Directory = FakeDirectory()

// ## Queries

test "a query gets a reply, and nothing else does" {
  with_office(() => {
    expect send("unavailable 7 printer\n") == ""
    expect send("ask 7 {"n".repeat(2000)}\n") == ""
    expect send("ask 7 Printer\n") == "fresh 7 printer 29 unknown\n"
  })
}

test "an answer is kept for its TTL, and counts down" {
  with_office(() => {
    Directory.set("printer", 60, "10.0.0.7")
    expect ask("printer") == "fresh 59 is 10.0.0.7"

    Directory.set("printer", 100, "10.0.0.8")
    wait(59s)
    expect ask("printer") == "fresh 0 is 10.0.0.7"
    expect Directory.count("printer") == 1

    wait(1s)
    expect ask("printer") == "fresh 99 is 10.0.0.8"
  })
}

test "a name that has been removed stays unknown for the TTL" {
  with_office(() => {
    Directory.set("printer", 10, "10.0.0.7")
    expect ask("printer") == "fresh 9 is 10.0.0.7"

    Directory.set_script("printer", [(10ms, "fresh ID NAME 30 unknown")])
    wait(10s)
    expect ask("printer") == "fresh 29 unknown"
    expect ask("printer") == "fresh 29 unknown"
    expect Directory.count("printer") == 2
  })
}

test "clients that ask for a name at once share one request" {
  with_office(() => {
    Directory.set("printer", 60, "10.0.0.7")
    replies = simulate(only: [], () => tasks.map_index(4, i => ask("printer", "desk-{i}")))
    expect replies.all(reply => reply == "fresh 59 is 10.0.0.7")
    expect Directory.count("printer") == 1
  })
}

// ## The upstream's replies

test "only the reply to the request counts" {
  with_office(() => {
    Directory.set_script("printer", [
      (10ms, "fresh 1 NAME 60 is wrong-id"),
      (10ms, "fresh ID scanner 60 is wrong-name"),
      (10ms, "fresh ID NAME sixty is malformed"),
      (10ms, "fresh ID NAME 60 is 10.0.0.7"),
      (10ms, "fresh ID NAME 60 is too-late"),
    ])
    expect ask("printer") == "fresh 59 is 10.0.0.7"
    expect ask("printer") == "fresh 59 is 10.0.0.7"
    expect ask("scanner") == "fresh 29 unknown"
  })
}

test "an upstream that has no fresh answer isn't believed" {
  with_office(() => {
    reply = each("unavailable ID NAME", "stale ID NAME is 10.0.0.7")
    Directory.set_script("printer", [(10ms, reply)])
    expect ask("printer", limit: 500ms) == "unavailable"
    expect Directory.count("printer") == 1
  })
}

// ## Stopping

test "SIGTERM stops it cleanly" {
  with_office(() => {
    since = checkpoint()
    send_sigterm()
    expect since.exit_codes() == [0] and checkpoint().at - since.at < 1000
  })
}
