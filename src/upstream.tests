// These scenes have the upstream reply wrongly, late or not at all.
import server/scenarios { wait }
import ./cache { Cache }
import ./resolver { Resolver }
import ./timeline { Time, Timeline }
import ./office {
  Directory, FakeDirectory, Uptime, UptimeShift, ask, begin_outage, learn, restart, timed_ask,
  with_office,
}

with scenarios, Directory = FakeDirectory(), Uptime = UptimeShift()

// ## The upstream's replies

test "only the reply to the request counts" {
  with_office(() => {
    Directory.set_script("printer", [
      (10ms, "fresh 1 NAME 60 is wrong-id"),
      (10ms, "fresh ID scanner 60 is wrong-name"),
      (10ms, "Fresh ID NAME 60 is wrong-verb"),
      (10ms, "fresh ID NAME 60 is 10.0.0.7"),
      (10ms, "fresh ID NAME 60 is too-late"),
    ])
    expect ask("printer") == "fresh 59 is 10.0.0.7"
    expect ask("printer") == "fresh 59 is 10.0.0.7"
    expect ask("scanner") == "fresh 29 unknown"
  })
}

test "an upstream that has no fresh answer isn't believed" {
  with_office(() => {
    reply = each("unavailable ID NAME", "stale ID NAME is 10.0.0.7")
    Directory.set_script("printer", [(10ms, reply)])
    expect ask("printer", limit: 500ms) == "unavailable"
    expect Directory.count("printer") == 1
  })
}

test "a lost request is sent again, once" {
  with_office(() => {
    Directory.set_silent(true)
    (reply, _) = tasks.all(
      () => ask("printer"),
      () => {
        wait(500ms)
        Directory.set_silent(false)
      },
    )
    expect reply == "fresh 29 unknown" and Directory.count("printer") == 2

    Directory.set_silent(true)
    expect ask("scanner") == "unavailable"
    wait(1m)
    expect Directory.count("scanner") == 2
  })
}

test "a request has a second to be answered, and its retry is heard while the client waits" {
  (delay, reply, requests) = each(
    (990ms, "fresh 59 is 10.0.0.7", 1),
    (1010ms, "fresh 58 is 10.0.0.7", 2),
    (1990ms, "fresh 58 is 10.0.0.7", 2),
    (2010ms, "fresh 57 is 10.0.0.7", 2),
    (2990ms, "fresh 57 is 10.0.0.7", 2),
    (3010ms, "unavailable", 2),
  )
  with_office(() => {
    Directory.answer_after(delay, "printer", 60, "10.0.0.7")
    expect ask("printer") == reply and Directory.count("printer") == requests
  })
}

test "the time that a slow reply took counts against its TTL" {
  with_office(() => {
    Directory.answer_after(1500ms, "printer", 60, "10.0.0.7")
    expect ask("printer") == "fresh 58 is 10.0.0.7"
  })
}

test "a datagram is a reply just if it has the request's id and name, whatever bytes follow" (
  query: Query,
  other: Query,
  rest: List<u8>,
) {
  verb = each("fresh", "stale", "unavailable")
  for named in [query, other, Query { ..query, id: other.id }, Query { ..other, id: query.id }] {
    datagram = concat(["{verb} {named.id} {named.name} ", rest])
    expect (response_to(query, Moment.epoch(), datagram) is not none) == (named == query)
  }
}

// ## A slow upstream

test "an upstream that always takes 2.2 seconds is heard" {
  with_office(() => {
    Directory.answer_after(2200ms, "printer.office", 60, "10.0.0.7")
    expect timed_ask("printer.office") == ("fresh 57 is 10.0.0.7", 3200ms)
    expect Directory.count("printer.office") == 2
  })
}

test "an answer that comes after its client has been replied to is stored" {
  with_office(() => {
    Directory.answer_after(4500ms, "printer.office", 60, "10.0.0.7")
    expect timed_ask("printer.office") == ("unavailable", 4s)
    wait(2500ms)
    expect timed_ask("printer.office") == ("fresh 54 is 10.0.0.7", 0s)
    expect Directory.count("printer.office") == 2
  })
}

test "the retry has 5 seconds to be answered" {
  (delay, reply) = each((4990ms, "fresh 54 is 10.0.0.7"), (5010ms, "unavailable"))
  with_office(() => {
    Directory.answer_after(delay, "printer.office", 60, "10.0.0.7")
    expect ask("printer.office") == "unavailable"
    wait(2500ms)
    expect ask("printer.office") == reply
  })
}

test "a reply that takes over 5 seconds is never heard" {
  with_office(() => {
    Directory.answer_after(5500ms, "printer.office", 60, "10.0.0.7")
    expect timed_ask("printer.office") == ("unavailable", 4s)
    wait(3s)
    expect timed_ask("printer.office") == ("unavailable", 4s)
  })
}

test "an outage is noticed while the second request is still waiting, and no more are sent" {
  with_office(() => {
    for name in ["a", "b"] { learn(name) }

    wait(1m)
    Directory.set_silent(true)
    earlier = Directory.count("a")
    expect timed_ask("a") == ("stale is 10.0.0.7", 1500ms)
    wait(2s)
    for name in ["a", "b"] { expect timed_ask(name) == ("stale is 10.0.0.7", 0s) }

    wait(2400ms)
    expect Directory.count("a") == earlier + 2
  })
}

test "an outage counts from when the second request has had 2 seconds, for half a minute" {
  (at, waited) = each((2900ms, 1500ms), (3100ms, 0s), (32_900ms, 0s), (33_100ms, 1500ms))
  with_office(() => {
    begin_outage()
    wait(1m)
    expect ask("scanner", "other-desk", limit: 1s) == ""
    wait(at - 1s)
    expect timed_ask("printer") == ("stale is 10.0.0.7", waited)
  })
}

test "a slow name isn't an outage if another gets a reply meanwhile" {
  with_office(() => {
    learn("printer")
    wait(1m)
    Directory.answer_after(4500ms, "printer.office", 60, "10.0.0.7")
    expect ask("printer.office", "other-desk", limit: 500ms) == ""
    expect ask("scanner") == "fresh 29 unknown"
    wait(3s)
    expect ask("printer") == "fresh 59 is 10.0.0.7"
  })
}

test "nobody waits for an upstream whose port is closed" {
  with_office(() => {
    restart(upstream_port: 9001)
    wait(2s)
    expect timed_ask("printer") == ("unavailable", 0s)
  })
}

test "160 refreshes a second can go unanswered without holding up another" {
  with_office(["--rate", "1000"], () => {
    Directory.set_silent(true)
    :ok(crowd) = Udp.connect("127.0.0.1", 8090) else panic("the resolver isn't there")
    for id in 0..1120 {
      expect Udp.write(crowd, "ask {id} host-{id}\n") is :sent
      if id % 16 == 15 { wait(100ms) }
    }

    Directory.set_silent(false)
    expect timed_ask("scanner") == ("fresh 29 unknown", 0s)
  })
}

// ## The end of a refresh

test "a client doesn't go on to wait for the name's next refresh"
    with Time = Timeline(Moment.epoch(), 0s),
      Shared = Resolver(rate: 1, stale_hours: 1, cache: Cache(), started_at: Moment.epoch()) {
  _ = Shared.look_up("printer", Clock.now())
  began = Clock.monotonic()
  _ = tasks.all(
    () => {
      waits.wait_for_refresh("printer", 4s)
      expect (Clock.monotonic() - began).seconds() == 1
    },
    () => {
      expect Shared.start_refresh() == "printer"
      _ = tasks.sleep(1s)
      end_refresh("printer")

      // Another query comes before the client's task has run.
      _ = Shared.look_up("printer", Clock.now())
    },
  )
}

// A scene can't show this. There the pool of workers happens to give a stray wake as each refresh
// ends, which it doesn't promise to.
test "the end of a refresh wakes the queue, for a renew that was behind it"
    with Time = Timeline(Moment.epoch(), 0s),
      Shared = Resolver(rate: 1, stale_hours: 1, cache: Cache(), started_at: Moment.epoch()) {
  _ = Shared.look_up("printer", Clock.now())
  expect Shared.start_refresh() == "printer" and Shared.begin_renew("printer") is not none
  began = Clock.monotonic()
  _ = tasks.all(
    () => {
      next = tasks.limit_waits(4s, () => refresh_queued.wait_for_item(() => Shared.start_refresh()))
      expect next is :ok("printer") and (Clock.monotonic() - began).seconds() == 1
    },
    () => {
      _ = tasks.sleep(1s)
      end_refresh("printer")
    },
  )
}
