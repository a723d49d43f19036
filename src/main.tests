// These tests run the real main on a simulated network and clock.
import sim
import tasks
import server/scenarios {
  checkpoint, kill, move_clock, power_loss, send_sigterm, set_disk_fault, wait,
}
import ./office {
  Directory, FakeDirectory, Stop, Uptime, UptimeShift, ask, fail_to_start, learn, link_news, reboot,
  restart, send, sleep_machine, stop, timed_ask, timed_stop, with_office,
}

with scenarios, Directory = FakeDirectory(), Uptime = UptimeShift()

// ## Queries

test "a query gets a reply, and nothing else does" {
  with_office(() => {
    expect send("unavailable 7 printer\n") == ""
    expect send("ask 7 {"n".repeat(2000)}\n") == ""
    expect send("ask 7 Printer\n") == "fresh 7 printer 29 unknown\n"
  })
}

test "an answer is kept for its TTL, and counts down" {
  with_office(() => {
    learn("printer")

    Directory.set("printer", 100, "10.0.0.8")
    wait(59s)
    expect ask("printer") == "fresh 0 is 10.0.0.7"
    expect Directory.count("printer") == 1

    wait(1s)
    expect ask("printer") == "fresh 99 is 10.0.0.8"
  })
}

test "a name that has been removed stays unknown for the TTL" {
  with_office(() => {
    learn("printer", ttl: 10)

    Directory.set_script("printer", [(10ms, "fresh ID NAME 30 unknown")])
    wait(10s)
    expect ask("printer") == "fresh 29 unknown"
    expect ask("printer") == "fresh 29 unknown"
    expect Directory.count("printer") == 2
  })
}

test "clients that ask for a name at once share one request" {
  with_office(() => {
    Directory.set("printer", 60, "10.0.0.7")
    sim.set_max_delay(50ms)  // A task that resumed seconds late would rightly report less.
    replies = simulate(only: [], () => tasks.map_index(4, i => ask("printer", "desk-{i}")))
    expect replies.all(reply => reply == "fresh 59 is 10.0.0.7")
    expect Directory.count("printer") == 1
  })
}

// ## The upstream's replies

test "only the reply to the request counts" {
  with_office(() => {
    Directory.set_script("printer", [
      (10ms, "fresh 1 NAME 60 is wrong-id"),
      (10ms, "fresh ID scanner 60 is wrong-name"),
      (10ms, "Fresh ID NAME 60 is wrong-verb"),
      (10ms, "fresh ID NAME 60 is 10.0.0.7"),
      (10ms, "fresh ID NAME 60 is too-late"),
    ])
    expect ask("printer") == "fresh 59 is 10.0.0.7"
    expect ask("printer") == "fresh 59 is 10.0.0.7"
    expect ask("scanner") == "fresh 29 unknown"
  })
}

test "an upstream that has no fresh answer isn't believed" {
  with_office(() => {
    reply = each("unavailable ID NAME", "stale ID NAME is 10.0.0.7")
    Directory.set_script("printer", [(10ms, reply)])
    expect ask("printer", limit: 500ms) == "unavailable"
    expect Directory.count("printer") == 1
  })
}

test "a lost request is sent again, once" {
  with_office(() => {
    Directory.set_silent(true)
    (reply, _) = tasks.all(
      () => ask("printer"),
      () => {
        wait(500ms)
        Directory.set_silent(false)
      },
    )
    expect reply == "fresh 29 unknown" and Directory.count("printer") == 2

    Directory.set_silent(true)
    expect ask("scanner") == "unavailable"
    wait(1m)
    expect Directory.count("scanner") == 2
  })
}

test "a request has a second to be answered, and its retry is heard while the client waits" {
  (delay, reply, requests) = each(
    (990ms, "fresh 59 is 10.0.0.7", 1),
    (1010ms, "fresh 58 is 10.0.0.7", 2),
    (1990ms, "fresh 58 is 10.0.0.7", 2),
    (2010ms, "fresh 57 is 10.0.0.7", 2),
    (2990ms, "fresh 57 is 10.0.0.7", 2),
    (3010ms, "unavailable", 2),
  )
  with_office(() => {
    Directory.answer_after(delay, "printer", 60, "10.0.0.7")
    expect ask("printer") == reply and Directory.count("printer") == requests
  })
}

test "the time that a slow reply took counts against its TTL" {
  with_office(() => {
    Directory.answer_after(1500ms, "printer", 60, "10.0.0.7")
    expect ask("printer") == "fresh 58 is 10.0.0.7"
  })
}

// ## A slow upstream

test "an upstream that always takes 2.2 seconds is heard" {
  with_office(() => {
    Directory.answer_after(2200ms, "printer.office", 60, "10.0.0.7")
    expect timed_ask("printer.office") == ("fresh 57 is 10.0.0.7", 3200ms)
    expect Directory.count("printer.office") == 2
  })
}

test "an answer that comes after its client has been replied to is stored" {
  with_office(() => {
    Directory.answer_after(4500ms, "printer.office", 60, "10.0.0.7")
    expect timed_ask("printer.office") == ("unavailable", 4s)
    wait(2500ms)
    expect timed_ask("printer.office") == ("fresh 54 is 10.0.0.7", 0s)
    expect Directory.count("printer.office") == 2
  })
}

test "the retry has 5 seconds to be answered" {
  (delay, reply) = each((4990ms, "fresh 54 is 10.0.0.7"), (5010ms, "unavailable"))
  with_office(() => {
    Directory.answer_after(delay, "printer.office", 60, "10.0.0.7")
    expect ask("printer.office") == "unavailable"
    wait(2500ms)
    expect ask("printer.office") == reply
  })
}

test "a reply that takes over 5 seconds is never heard" {
  with_office(() => {
    Directory.answer_after(5500ms, "printer.office", 60, "10.0.0.7")
    expect timed_ask("printer.office") == ("unavailable", 4s)
    wait(3s)
    expect timed_ask("printer.office") == ("unavailable", 4s)
  })
}

test "an outage is noticed while the second request is still waiting, and no more are sent" {
  with_office(() => {
    for name in ["a", "b"] { learn(name) }

    wait(1m)
    Directory.set_silent(true)
    earlier = Directory.count("a")
    expect timed_ask("a") == ("stale is 10.0.0.7", 1500ms)
    wait(2s)
    for name in ["a", "b"] { expect timed_ask(name) == ("stale is 10.0.0.7", 0s) }

    wait(2400ms)
    expect Directory.count("a") == earlier + 2
  })
}

test "an outage counts from when the second request has had 2 seconds, for half a minute" {
  (at, waited) = each((2900ms, 1500ms), (3100ms, 0s), (32_900ms, 0s), (33_100ms, 1500ms))
  with_office(() => {
    begin_outage()
    wait(1m)
    expect ask("scanner", "other-desk", limit: 1s) == ""
    wait(at - 1s)
    expect timed_ask("printer") == ("stale is 10.0.0.7", waited)
  })
}

test "a slow name isn't an outage if another gets a reply meanwhile" {
  with_office(() => {
    learn("printer")
    wait(1m)
    Directory.answer_after(4500ms, "printer.office", 60, "10.0.0.7")
    expect ask("printer.office", "other-desk", limit: 500ms) == ""
    expect ask("scanner") == "fresh 29 unknown"
    wait(3s)
    expect ask("printer") == "fresh 59 is 10.0.0.7"
  })
}

test "nobody waits for an upstream whose port is closed" {
  with_office(() => {
    scenarios.start([
      "--listen", "127.0.0.1:8090", "--upstream", "127.0.0.1:9001", "--data", "data",
    ])
    wait(2s)
    expect timed_ask("printer") == ("unavailable", 0s)
  })
}

test "160 refreshes a second can go unanswered without holding up another" {
  with_office(["--rate", "1000"], () => {
    Directory.set_silent(true)
    :ok(crowd) = Udp.connect("127.0.0.1", 8090) else panic("the resolver isn't there")
    for id in 0..1120 {
      expect Udp.write(crowd, "ask {id} host-{id}\n") is :sent
      if id % 16 == 15 { wait(100ms) }
    }

    Directory.set_silent(false)
    expect timed_ask("scanner") == ("fresh 29 unknown", 0s)
  })
}

// ## The upstream's limit

fn ask_many(prefix: Str, count: Int) -> List<Text> {
  tasks.map_index(count, i => ask("{prefix}-{i}", "{prefix}-{i}"))
}

test "misses wait for their turn, and those that would wait too long are turned away" {
  with_office(["--rate", "3"], () => {
    replies = ask_many("host", 30)
    answered = replies.count(reply => reply == "fresh 29 unknown")
    expect answered >= 6 and replies.count(reply => reply == "unavailable") == 30 - answered
    expect Directory.heard().size == answered and Directory.peak_rate() == 3
  })
}

test "retries count toward the limit" {
  with_office(["--rate", "3"], () => {
    Directory.set_silent(true)
    _ = ask_many("host", 6)
    wait(10s)
    expect Directory.heard().size == 12 and Directory.peak_rate() == 3
  })
}

test "a restart doesn't give the resolver a new allowance" {
  with_office(["--rate", "3"], () => {
    expect ask_many("before", 3).all(reply => reply == "fresh 29 unknown")
    kill()
    restart(["--rate", "3"])
    expect ask_many("after", 3).all(reply => reply == "fresh 29 unknown")
    expect Directory.peak_rate() == 3
  })
}

test "the limit is kept if requests take up to 100 ms longer to arrive than the next" {
  is_restarted = each(false, true)
  with_office(["--rate", "3"], () => {
    Directory.set_lag(99ms)
    _ = ask_many("slow", 3)
    Directory.set_lag(0s)
    if is_restarted {
      kill()
      restart(["--rate", "3"])
    }

    expect ask_many("quick", 3).all(reply => reply == "fresh 29 unknown")
    expect Directory.peak_rate() == 3
  })
}

test "the limit is the one that was set, or else 20, and all of it can be used" {
  (options, rate): (List<Text>, Int) = each((["--rate", "1"], 1), ([], 20), (["--rate", "70"], 70))
  with_office(options, () => {
    expect ask_many("host", 2 * rate).all(reply => reply == "fresh 29 unknown")
    expect Directory.peak_within(1099ms) == rate and Directory.peak_within(1120ms) == 2 * rate
  })
}

// ## Prefetching

fn make_popular(name: Str) {
  Directory.set(name, 60, "10.0.0.7")
  for _ in 0..4 { expect ask(name) == "fresh 59 is 10.0.0.7" }
}

test "a popular name is refreshed shortly before it expires, and a rare one isn't" {
  with_office(() => {
    Directory.set("plotter", 60, "10.0.0.9")
    for _ in 0..3 { _ = ask("plotter") }
    make_popular("printer")

    Directory.set("printer", 60, "10.0.0.8")
    wait(53s)
    expect Directory.count("printer") == 1
    wait(3s)
    expect Directory.count("printer") == 2

    Directory.set_silent(true)
    wait(10s)
    expect ask("printer", limit: 50ms) == "fresh 48 is 10.0.0.8"

    // Nobody much wants it any more.
    wait(5m)
    expect Directory.count("printer") == 2 and Directory.count("plotter") == 1
  })
}

test "a prefetch that fails is tried again until the answer expires, and costs it nothing" {
  with_office(() => {
    // Its last 12 seconds have room for two refreshes.
    Directory.set("printer", 120, "10.0.0.7")
    for _ in 0..4 { expect ask("printer") == "fresh 119 is 10.0.0.7" }

    Directory.set_silent(true)
    wait(118s)
    expect ask("printer") == "fresh 1 is 10.0.0.7"
    wait(5m)
    expect Directory.count("printer") == 5
  })
}

test "prefetches keep to the limit, and go on through a flood of misses" {
  with_office(["--rate", "2"], () => {
    make_popular("printer")
    make_popular("scanner")
    wait(50s)
    for round in 0..3 { _ = ask_many("junk-{round}", 10) }

    expect Directory.count("printer") == 2 and Directory.count("scanner") == 2
    expect Directory.peak_rate() == 2
  })
}

// ## Outages

// Has the resolver learn the printer's address, which expires a minute later, and drops the link.
fn begin_outage() {
  learn("printer")
  Directory.set_silent(true)
}

test "in an outage an answer is fresh, then stale until the cap, and then gone" {
  with_office(["--stale-hours", "2"], () => {
    begin_outage()
    wait(30s)
    expect ask("printer") == "fresh 29 is 10.0.0.7"
    wait(30s)
    expect ask("printer") == "stale is 10.0.0.7"
    wait(2h - 5s)
    expect ask("printer") == "stale is 10.0.0.7"
    wait(2s)
    expect ask("printer") == "unavailable"
  })
}

// Expects the answer from `begin_outage` to be served until this long after its expiry.
fn expect_cap(cap: Duration) {
  move_clock(60s + cap - 3s)
  expect ask("printer") == "stale is 10.0.0.7"
  wait(2s)
  expect ask("printer") == "unavailable"
}

test "the cap is the one that was set, up to a year" {
  hours = each(1, 3, 25, 8760)
  with_office(["--stale-hours", "{hours}"], () => {
    begin_outage()
    expect_cap(1h * hours)
  })
}

test "the cap is 24 hours unless it's set" {
  with_office(() => {
    begin_outage()
    expect_cap(24h)
  })
}

test "an answer that passes the cap while its client waits isn't served" {
  with_office(["--stale-hours", "1"], () => {
    begin_outage()
    wait(1h + 59s)
    expect ask("printer") == "unavailable"
  })
}

test "with a cap of 0, nothing stale is served" {
  with_office(["--stale-hours", "0"], () => {
    begin_outage()
    wait(60s)
    expect ask("printer") == "unavailable"
  })
}

test "once an outage is noticed nobody waits for a stale answer, and its end is noticed too" {
  with_office(() => {
    begin_outage()
    wait(2m)
    expect ask("printer", limit: 1600ms) == "stale is 10.0.0.7"
    wait(2s)
    expect ask("printer", limit: 50ms) == "stale is 10.0.0.7"

    wait(5s)
    Directory.set_silent(false)
    Directory.set("printer", 60, "10.0.0.8")
    expect ask("printer", limit: 50ms) == "stale is 10.0.0.7"
    wait(20ms)  // The directory takes 10 ms to reply.
    expect ask("printer", limit: 50ms) == "fresh 59 is 10.0.0.8"
  })
}

test "an outage is logged once as it begins, and once as it ends" {
  with_office(() => {
    since = checkpoint()
    begin_outage()
    for _ in 0..3 {
      wait(1m)
      expect ask("printer") == "stale is 10.0.0.7"
    }

    wait(1m)
    expect link_news(since) == ["down"]

    Directory.set_silent(false)
    for name in ["printer", "scanner"] { expect ask(name).starts_with("fresh") }

    expect link_news(since) == ["down", "back"]
  })
}

test "a stop in the middle of a refresh isn't logged as an outage" {
  with_office(() => {
    since = checkpoint()
    Directory.set_silent(true)
    expect ask("printer", limit: each(500ms, 1500ms)) == ""
    send_sigterm()
    expect link_news(since).is_empty()
  })
}

test "once the upstream has replied, clients wait for it again" {
  with_office(() => {
    begin_outage()
    wait(2m)
    expect ask("scanner") == "unavailable"
    wait(3s)  // The refresh that went unanswered ends.
    Directory.set_silent(false)
    expect ask("scanner") == "fresh 29 unknown"
    expect ask("printer") == "fresh 59 is 10.0.0.7"
  })
}

test "a crowd of waiting clients doesn't hold up an answer from the cache" {
  with_office(() => {
    begin_outage()
    :ok(crowd) = Udp.connect("127.0.0.1", 8090) else panic("the resolver isn't there")
    for id in 0..2100 {
      expect Udp.write(crowd, "ask {id} scanner\n") is :sent
      if id % 50 == 0 { wait(1ms) }  // Otherwise the socket would drop them.
    }

    expect ask("printer", limit: 50ms) == "fresh 59 is 10.0.0.7"
    expect ask("scanner", limit: 50ms) == "unavailable"

    // Once they've been answered, there's room to wait again. The refresh takes 6 seconds to end.
    wait(7s)
    Directory.set_silent(false)
    expect ask("scanner") == "fresh 29 unknown"
  })
}

test "an upstream that declines leaves the stale answer in use" {
  with_office(() => {
    begin_outage()
    Directory.set_silent(false)
    Directory.set_script("printer", [(10ms, "unavailable ID NAME")])
    wait(2m)
    expect ask("printer", limit: 50ms) == "stale is 10.0.0.7"
  })
}

test "a name that was removed before an outage doesn't come back in it" {
  with_office(() => {
    learn("printer", ttl: 10)
    Directory.set_script("printer", [(10ms, "fresh ID NAME 0 unknown")])
    wait(10s)
    expect ask("printer") == "stale unknown"

    Directory.set_silent(true)
    expect ask("printer") == "stale unknown"
    restart()
    expect ask("printer") == "stale unknown"
  })
}

// ## Restarts

test "answers come back after a restart, older by the time that it was stopped" {
  how = each(Stop.all)
  with_office(() => {
    begin_outage()
    wait(1s)
    stop(how)
    wait(29s)
    if each(false, true) { reboot() }
    restart()
    expect ask("printer") == "fresh 29 is 10.0.0.7"
  })
}

test "restarts don't extend the cap" {
  how = each(Stop.all)
  is_reboot = each(false, true)
  with_office(() => {
    begin_outage()
    for _ in 0..3 {
      wait(1m)
      stop(how)
      wait(19m)
      if is_reboot { reboot() }
      restart(["--stale-hours", "1"])
      expect ask("printer") == "stale is 10.0.0.7"
    }

    wait(1m)
    stop(how)
    restart(["--stale-hours", "1"])
    expect ask("printer") == "unavailable"
  })
}

test "restarting with a shorter cap applies it to the saved answers" {
  with_office(["--stale-hours", "48"], () => {
    begin_outage()
    restart(["--stale-hours", "3"])
    expect_cap(3h)
  })
}

test "restarting with a longer cap brings an answer back" {
  with_office(["--stale-hours", "1"], () => {
    begin_outage()
    wait(3h)
    expect ask("printer") == "unavailable"
    restart(["--stale-hours", "4"])
    expect ask("printer") == "stale is 10.0.0.7"
  })
}

test "the latest answer is the one that comes back, before or after a checkpoint" {
  running = each(1m, 2h)
  with_office(() => {
    Directory.set("printer", 5, "10.0.0.1")
    expect ask("printer") == "fresh 4 is 10.0.0.1"
    wait(5s)
    begin_outage()
    wait(running)
    kill()
    restart()
    expect ask("printer") == "stale is 10.0.0.7"
  })
}

// ## A bad disk

test "answers are served while the disk is failing, and saved once it works again" {
  fault = each(scenarios.DiskFault.full, :error)
  how = each(Stop.all)
  with_office(() => {
    set_disk_fault(fault)
    expect ask("scanner") == "fresh 29 unknown"
    wait(2s)
    begin_outage()
    wait(10s)
    expect ask("printer") == "fresh 49 is 10.0.0.7"

    // A clean stop catches up by itself. Otherwise that takes up to a minute.
    set_disk_fault(:ok)
    wait(if how is :sigterm { 5s } else { 1m })
    stop(how)
    wait(1m)
    restart()
    expect ask("printer") == "stale is 10.0.0.7"
    expect ask("scanner") == "stale unknown"
  })
}

// Expects a disk that has refused an answer to be given it once, if each sync then takes this long.
fn expect_catch_up(sync_time: Duration) {
  with_office(() => {
    since = checkpoint()
    set_disk_fault(:full)
    begin_outage()
    set_disk_fault(:slow(sync_time))
    wait(5m)
    writes = scenarios.count_writes_containing("10.0.0.7")
    wait(5m)
    expect writes > 0 and scenarios.count_writes_containing("10.0.0.7") == writes
    expect since.was_logged("the cache has been saved again")

    power_loss()
    set_disk_fault(:ok)
    restart()
    expect ask("printer") == "stale is 10.0.0.7"
  })
}

test "a slow disk catches up once, and isn't rewritten every minute" { expect_catch_up(4s) }

type SyncMillis = Int where 1 <= it <= 20_000

test "a disk catches up however slow it is" (millis: SyncMillis) { expect_catch_up(1ms * millis) }

test "it starts on a full disk, and serves what it had saved" {
  how = each(Stop.all)
  with_office(() => {
    begin_outage()
    wait(1m)
    stop(how)
    set_disk_fault(:full)
    restart()
    expect ask("printer") == "stale is 10.0.0.7"
  })
}

// ## The date

test "setting the date back doesn't lengthen an answer's life" {
  with_office(["--stale-hours", "1"], () => {
    begin_outage()
    move_clock(-5h)
    wait(30s)
    expect ask("printer") == "fresh 29 is 10.0.0.7"
    wait(1h)
    expect ask("printer") == "stale is 10.0.0.7"
    wait(30s)
    expect ask("printer") == "unavailable"
  })
}

test "a date that was set back is still allowed for after a restart" {
  how = each(Stop.all)
  with_office(["--stale-hours", "1"], () => {
    begin_outage()
    move_clock(-20m)
    wait(2s)
    stop(how)
    wait(1h)
    if each(false, true) { reboot() }
    restart(["--stale-hours", "1"])
    expect ask("printer") == "stale is 10.0.0.7"
    wait(1m)
    expect ask("printer") == "unavailable"
  })
}

test "even a small change of the date is saved within a second" {
  running = each(0s, 500ms, 1s, 1500ms)
  with_office(() => {
    begin_outage()
    wait(10s + running)
    move_clock(-1s)
    wait(1050ms)
    kill()
    wait(5s - running)
    if each(false, true) { reboot() }
    restart()
    expect ask("printer") == "fresh 43 is 10.0.0.7"
  })
}

test "setting the date back while it's stopped doesn't extend the cap" {
  how = each(Stop.all)
  with_office(["--stale-hours", "1"], () => {
    begin_outage()
    wait(1s)
    stop(how)
    wait(2h)
    move_clock(-90m)
    restart(["--stale-hours", "1"])
    expect ask("printer") == "unavailable"
  })
}

test "a date that's set back just before a crash doesn't make an answer younger" {
  with_office(() => {
    begin_outage()
    move_clock(-20s)
    kill()
    wait(29s)
    restart()
    expect ask("printer") == "fresh 30 is 10.0.0.7"
  })
}

test "a date that's set back while the disk is failing doesn't extend the cap" {
  with_office(["--stale-hours", "1"], () => {
    begin_outage()
    set_disk_fault(:full)
    wait(2h)
    move_clock(-90m)
    wait(1m)
    expect ask("printer") == "unavailable"
    expect timed_stop().0 == 1
    restart(["--stale-hours", "1"])
    expect ask("printer") == "unavailable"
  })
}

test "the date is saved every minute, so a crash doesn't hide a longer change of it" {
  running = each(60s, 120s, 2h)
  with_office(() => {
    begin_outage()
    wait(running)
    kill()
    move_clock(-61s)
    restart()
    expect ask("printer") == "unavailable"
  })
}

test "if the date was set back while it was stopped, no saved answer is served again" {
  how = each(Stop.all)
  with_office(["--stale-hours", "1"], () => {
    begin_outage()
    wait(9m)
    stop(how)
    wait(2h)
    move_clock(-2h - 2m)
    since = checkpoint()
    restart(["--stale-hours", "8760"])
    expect ask("printer") == "unavailable"
    expect since.was_logged("its answers can't be used")

    kill()
    wait(10m)
    restart(["--stale-hours", "1"])
    expect ask("printer") == "unavailable"

    wait(4s)  // The refresh that went unanswered ends.
    Directory.set_silent(false)
    expect ask("printer") == "fresh 59 is 10.0.0.7"
  })
}

test "a date that was set back isn't forgotten if the start that noticed it fails" {
  how = each(Stop.all)
  with_office(["--stale-hours", "1"], () => {
    begin_outage()
    wait(1s)
    stop(how)
    wait(2h)
    move_clock(-2h - 2m)
    fail_to_start()

    wait(5m)  // The date is after the last saved record's again.
    restart(["--stale-hours", "8760"])
    expect ask("printer") == "unavailable"
  })
}

test "answers still expire on a machine that has often started with its date in 1970" {
  decades = 24h * 365 * 57
  with_office(["--stale-hours", "1"], () => {
    for _ in 0..320 {
      kill()
      move_clock(-decades)
      restart(["--stale-hours", "1"])
      move_clock(decades)
      wait(1100ms)
    }

    begin_outage()
    wait(1s)
    kill()
    restart(["--stale-hours", "1"])
    expect_cap(1h - 1s)
  })
}

test "when the time starts over, the answers from before don't come back" {
  centuries = 24h * 365 * 200
  with_office(() => {
    begin_outage()
    for _ in 0..40 {
      for jump in [centuries, -centuries] {
        move_clock(jump)
        wait(2s)
      }
    }

    since = checkpoint()
    restart()
    expect ask("printer") == "unavailable"
    expect since.was_logged("the cache starts again empty")

    // The log still has the old answer, before this process's records.
    Directory.set_silent(false)
    expect ask("scanner") == "fresh 29 unknown"
    Directory.set_silent(true)
    wait(1m)
    restart()
    expect ask("printer") == "unavailable"
    expect ask("scanner") == "stale unknown"
  })
}

test "time that the machine spends asleep counts" {
  with_office(["--stale-hours", "1"], () => {
    begin_outage()
    move_clock(30s)
    expect ask("printer") == "fresh 29 is 10.0.0.7"
    move_clock(2h)
    expect ask("printer") == "unavailable"
  })
}

test "a sleep counts once, even if the date is set back as the machine wakes" {
  set_back = each(0s, 20s, 1h)
  with_office(() => {
    begin_outage()
    sleep_machine(30s)
    move_clock(-set_back)
    expect ask("printer") == "fresh 29 is 10.0.0.7"
  })
}

// ## Stopping

test "SIGTERM stops it cleanly" {
  with_office(() => {
    since = checkpoint()
    send_sigterm()
    expect since.exit_codes() == [0] and checkpoint().at - since.at < 1000
  })
}

test "a client that's waiting at a shutdown gets the stale answer" {
  with_office(() => {
    begin_outage()
    wait(1m)
    (reply, _) = tasks.all(
      () => ask("printer", limit: 1s),
      () => {
        wait(200ms)
        send_sigterm()
      },
    )
    expect reply == "stale is 10.0.0.7"
  })
}
