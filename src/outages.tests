// In these scenes the upstream goes silent, and the resolver serves what it holds.
import server/scenarios { checkpoint, send_sigterm, wait }
import ./office {
  Directory, FakeDirectory, Uptime, UptimeShift, ask, begin_outage, expect_cap, learn, link_news,
  restart, with_office,
}

with scenarios, Directory = FakeDirectory(), Uptime = UptimeShift()

test "in an outage an answer is fresh, then stale until the cap, and then gone" {
  with_office(["--stale-hours", "2"], () => {
    begin_outage()
    wait(30s)
    expect ask("printer") == "fresh 29 is 10.0.0.7"
    wait(30s)
    expect ask("printer") == "stale is 10.0.0.7"
    wait(2h - 5s)
    expect ask("printer") == "stale is 10.0.0.7"
    wait(2s)
    expect ask("printer") == "unavailable"
  })
}

test "the cap is the one that was set, up to a year" {
  hours = each(1, 3, 25, 8760)
  with_office(["--stale-hours", "{hours}"], () => {
    begin_outage()
    expect_cap(1h * hours)
  })
}

test "the cap is 24 hours unless it's set" {
  with_office(() => {
    begin_outage()
    expect_cap(24h)
  })
}

test "an answer that passes the cap while its client waits isn't served" {
  with_office(["--stale-hours", "1"], () => {
    begin_outage()
    wait(1h + 59s)
    expect ask("printer") == "unavailable"
  })
}

test "with a cap of 0, nothing stale is served" {
  with_office(["--stale-hours", "0"], () => {
    begin_outage()
    wait(60s)
    expect ask("printer") == "unavailable"
  })
}

test "once an outage is noticed nobody waits for a stale answer, and its end is noticed too" {
  with_office(() => {
    begin_outage()
    wait(2m)
    expect ask("printer", limit: 1600ms) == "stale is 10.0.0.7"
    wait(2s)
    expect ask("printer", limit: 50ms) == "stale is 10.0.0.7"

    wait(5s)
    Directory.set_silent(false)
    Directory.set("printer", 60, "10.0.0.8")
    expect ask("printer", limit: 50ms) == "stale is 10.0.0.7"
    wait(20ms)  // The directory takes 10 ms to reply.
    expect ask("printer", limit: 50ms) == "fresh 59 is 10.0.0.8"
  })
}

test "an outage is logged once as it begins, and once as it ends" {
  with_office(() => {
    since = checkpoint()
    begin_outage()
    for _ in 0..3 {
      wait(1m)
      expect ask("printer") == "stale is 10.0.0.7"
    }

    wait(1m)
    expect link_news(since) == ["down"]

    Directory.set_silent(false)
    for name in ["printer", "scanner"] { expect ask(name).starts_with("fresh") }

    expect link_news(since) == ["down", "back"]
  })
}

test "a stop in the middle of a refresh isn't logged as an outage" {
  with_office(() => {
    since = checkpoint()
    Directory.set_silent(true)
    expect ask("printer", limit: each(500ms, 1500ms)) == ""
    send_sigterm()
    expect link_news(since).is_empty()
  })
}

test "once the upstream has replied, clients wait for it again" {
  with_office(() => {
    begin_outage()
    wait(2m)
    expect ask("scanner") == "unavailable"
    wait(3s)  // The refresh that went unanswered ends.
    Directory.set_silent(false)
    expect ask("scanner") == "fresh 29 unknown"
    expect ask("printer") == "fresh 59 is 10.0.0.7"
  })
}

test "a crowd of waiting clients doesn't hold up an answer from the cache" {
  with_office(() => {
    begin_outage()
    :ok(crowd) = Udp.connect("127.0.0.1", 8090) else panic("the resolver isn't there")
    for id in 0..2100 {
      expect Udp.write(crowd, "ask {id} scanner\n") is :sent
      if id % 50 == 0 { wait(1ms) }  // Otherwise the socket would drop them.
    }

    expect ask("printer", limit: 50ms) == "fresh 59 is 10.0.0.7"
    expect ask("scanner", limit: 50ms) == "unavailable"

    // Once they've been answered, there's room to wait again. The refresh takes 6 seconds to end.
    wait(7s)
    Directory.set_silent(false)
    expect ask("scanner") == "fresh 29 unknown"
  })
}

test "an upstream that declines leaves the stale answer in use" {
  with_office(() => {
    begin_outage()
    Directory.set_silent(false)
    Directory.set_script("printer", [(10ms, "unavailable ID NAME")])
    wait(2m)
    expect ask("printer", limit: 50ms) == "stale is 10.0.0.7"
  })
}

test "a name that was removed before an outage doesn't come back in it" {
  with_office(() => {
    learn("printer", ttl: 10)
    Directory.set_script("printer", [(10ms, "fresh ID NAME 0 unknown")])
    wait(10s)
    expect ask("printer") == "stale unknown"

    Directory.set_silent(true)
    expect ask("printer") == "stale unknown"
    restart()
    expect ask("printer") == "stale unknown"
  })
}
