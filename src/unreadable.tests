// In these scenes the upstream sends replies that are outside the protocol.
import server/scenarios { checkpoint, wait }
import ./office {
  Directory, FakeDirectory, Uptime, UptimeShift, ask, command, learn, lines_with, link_news,
  link_state, timed_ask, timed_command, with_admin, with_office,
}

with scenarios, Directory = FakeDirectory(), Uptime = UptimeShift()

const too_long = "fresh ID NAME 3600 is {"v".repeat(513)}"

test "an unreadable reply is unavailable at once, and isn't an outage" {
  line: Text = each(
    "fresh ID NAME 2147483647 is 10.0.0.8",
    too_long,
    "fresh ID NAME 3600 is caBADe",
    "fresh ID NAME sixty is 10.0.0.8",
  )
  with_office(with_admin, () => {
    learn("e", ttl: 1)
    Directory.set("e", 3600, "10.0.0.8")
    wait(2s)
    since = checkpoint()
    Directory.set_script("big", [(10ms, line)])
    expect timed_ask("big") == ("unavailable", 0s)

    wait(10s)
    expect Directory.count("big") == 1 and link_state() == "up"
    expect lines_with("unreadable reply", since) is [logged] and logged.contains("big")
    expect link_news(since).is_empty()
    expect ask("e") == "fresh 3599 is 10.0.0.8"
  })
}

test "an unreadable reply fails a renew, and is logged once a minute at most, over all names" {
  with_office(with_admin, () => {
    learn("a", ttl: 3600)
    since = checkpoint()
    for name in ["a", "b"] { Directory.set_script(name, [(10ms, too_long)]) }

    for _ in 0..11 {
      expect command("renew 4 a", limit: 50ms) == "unrenewed 4 a"
      wait(3s)
    }

    wait(26s)
    expect ask("b") == "unavailable" and lines_with("unreadable reply", since).size == 1

    wait(2s)
    expect command("renew 4 a") == "unrenewed 4 a"
    expect lines_with("unreadable reply", since).size == 2
    expect ask("a") == "fresh 3538 is 10.0.0.7"
  })
}

test "an unreadable datagram that isn't a reply to the request is ignored" {
  with_office(() => {
    since = checkpoint()
    Directory.set_script("d", [
      (10ms, "fresh 1 NAME sixty is 10.0.0.7"),
      (10ms, "fresh ID other sixty is 10.0.0.7"),
      (10ms, "hello"),
      (10ms, "fresh ID NAME 3600 is 10.0.0.8"),
    ])
    expect ask("d") == "fresh 3599 is 10.0.0.8" and Directory.count("d") == 1
    expect lines_with("unreadable reply", since).is_empty()
  })
}

test "a datagram is ignored if it has over 1024 bytes, or a tab after the name" {
  (odd, reply, warnings) = each(
    ("fresh ID NAME\t60 is 10.0.0.9", "fresh 3599 is 10.0.0.7", 0),
    ("fresh ID NAME PAD1025", "fresh 3599 is 10.0.0.7", 0),
    ("fresh ID NAME PAD1024", "unavailable", 1),
  )
  with_office(() => {
    since = checkpoint()
    Directory.set_script("d", [(0s, odd), (50ms, "fresh ID NAME 3600 is 10.0.0.7")])
    expect ask("d") == reply and lines_with("unreadable reply", since).size == warnings
  })
}

test "an unreadable reply ends an outage" {
  with_office(with_admin, () => {
    learn("a", ttl: 3600)
    since = checkpoint()
    Directory.set_silent(true)
    expect timed_command("renew 1 a") == ("unrenewed 1 a", 6s) and link_state() == "down"

    Directory.set_silent(false)
    Directory.set_script("a", [(0s, "fresh ID NAME sixty is 10.0.0.8")])
    expect timed_command("renew 2 a") == ("unrenewed 2 a", 0s) and link_state() == "up"
    expect ask("a") == "fresh 3593 is 10.0.0.7"
    for words in ["upstream back", "unreadable reply"] { expect lines_with(words, since).size == 1 }
  })
}

// ## Whatever follows the name

type Verb = fresh | stale | unavailable

table Ttl | words: Str              | is_valid: Bool {
  missing | ""                      | false
  usual   | " 60"                   | true
  longest | " 31536000"             | true
  too_big | " 31536001"             | false
  huge    | " 99999999999999999999" | false
  signed  | " -1"                   | false
  spelled | " sixty"                | false
}

table Rest | words: Str       | is_valid: Bool {
  missing  | ""               | false
  known    | " is 10.0.0.8"   | true
  unknown  | " unknown"       | true
  blank    | " "              | false
  empty    | " is "           | false
  bare     | " 10.0.0.8"      | false
  extra    | " unknown today" | false
  control  | " is a\tb"       | false
  binary   | " is BAD"        | false
  new_line | "\nunknown"      | false
}

test "any reply ends its refresh and shows that the link is up, and only a good one is stored" (
  verb: Verb,
  ttl: Ttl,
  rest: Rest,
  has_line_ending: Bool,
  is_for_retry: Bool,
) {
  is_readable = match verb {
    :fresh => ttl.is_valid and rest.is_valid
    :stale => ttl is :missing and rest.is_valid
    :unavailable => ttl is :missing and rest is :missing
  }

  line = "{verb.name} ID NAME{ttl.words}{rest.words}{if has_line_ending { "\r\n" } else { "" }}"
  with_office(with_admin, () => {
    learn("a", ttl: 3600)
    since = checkpoint()
    Directory.set_script("a", [(if is_for_retry { 1500ms } else { 10ms }, line)])
    reply = command("renew 1 a", limit: if is_for_retry { 2600ms } else { 100ms })

    wait(10s)
    expect Directory.count("a") == if is_for_retry { 3 } else { 2 }
    expect command("status 2").starts_with("link 2 up ") and link_news(since).is_empty()
    expect lines_with("unreadable reply", since).size == if is_readable { 0 } else { 1 }
    if is_readable and verb is :fresh {
      expect reply == "renewed 1 a{rest.words}" and ask("a").ends_with(rest.words)
    } else {
      expect reply == "unrenewed 1 a"
      expect ask("a") == "fresh {if is_for_retry { 3587 } else { 3589 }} is 10.0.0.7"
    }
  })
}
