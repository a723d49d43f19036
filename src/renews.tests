import tasks
import server/scenarios { checkpoint, send_sigterm, set_disk_fault, wait }
import ./office {
  Directory, FakeDirectory, Script, Uptime, UptimeShift, after_a_move, ask, command,
  has_one_refresh_per_name, link_news, restart, restart_keeping, send, timed_ask, timed_command,
  with_admin, with_office,
}

with scenarios, Directory = FakeDirectory(), Uptime = UptimeShift()

// ## Stages

const old_answer: Answer = :known("10.0.0.7")
const new_answer: Answer = :known("10.0.0.8")

// The stage of a renew that has seen these events.
fn stage_following(events: [Event], is_in_flight: Bool = false) -> Stage? {
  var renews = Renews()
  ticket = renews.add("a", is_in_flight)
  for event in events { renews.note("a", event) }

  renews.stage(ticket)
}

test "only the answer to a request that came after the command renews a name" {
  expect stage_following([:store(old_answer)]) == :unasked
  expect stage_following([:request, :store(new_answer), :end(false)]) == :renewed(new_answer)
  expect stage_following([:request, :request, :store(new_answer)]) == :renewed(new_answer)
}

test "a refresh that ends with no answer leaves it unrenewed, whatever comes next" {
  expect stage_following([:request, :end(false), :request, :store(new_answer)]) == :unrenewed
  expect stage_following([:end(false)]) == :unrenewed
}

test "a renew that's behind a refresh gets one more, if there's room" {
  expect stage_following([:store(old_answer), :end(true)], is_in_flight: true) == :unasked
  expect stage_following([:store(old_answer), :end(false)], is_in_flight: true) == :unrenewed
  expect stage_following([:end(true), :end(true)], is_in_flight: true) == :unrenewed
  expect stage_following([:request, :end(true)], is_in_flight: true) == :unrenewed
}

test "an answer that's dropped before the reply isn't reported" {
  expect stage_following([:request, :store(old_answer), :end(false), :drop]) == :unrenewed
  expect stage_following([:request, :drop, :request, :store(new_answer)]) == :renewed(new_answer)
}

test "each renew has a stage of its own, and leaves nothing behind" {
  var renews = Renews()
  first = renews.add("a", is_in_flight: false)
  other = renews.add("b", is_in_flight: false)
  renews.note("a", :request)
  second = renews.add("a", is_in_flight: true)
  expect [first, second, other].map(each => renews.stage(each)) == [:asked, :behind, :unasked]
  expect renews.has_any_behind("a") and not renews.has_any_behind("b")

  renews.remove(first)
  expect renews.stage(first) is none and renews.stage(second) == :behind
  for ticket in [second, other] { renews.remove(ticket) }

  expect renews.stages.is_empty() and renews.ticket_count == 0
}

// ## The command

test "a renew replaces a fresh answer, and the new one outlasts a restart" {
  after_a_move(() => {
    expect timed_command("renew 1 A") == ("renewed 1 a is 10.0.0.8", 0s)
      and Directory.count("a") == 2
    wait(500ms)
    expect send("ask 2 a\n") == "fresh 2 a 3599 is 10.0.0.8\n"

    Directory.set_silent(true)
    restart(with_admin)
    expect ask("a").ends_with("is 10.0.0.8")
  })
}

test "a stale or lapsed answer is renewed, and so is one that hasn't changed" {
  (stale_hours, held) = each(("1", "stale 3598 is 10.0.0.7"), ("0", "lapsed"))
  after_a_move(options: ["--stale-hours", stale_hours], ttl: 1, () => {
    expect command("show 1 a") == "held 1 a {held}"
    for _ in 0..2 { expect command("renew 2 a") == "renewed 2 a is 10.0.0.8" }

    expect Directory.count("a") == 3
  })
}

test "queries and other commands don't wait for a renew" {
  after_a_move(() => {
    Directory.answer_after(800ms, "a", 3600, "10.0.0.8")
    (renewed, _) = tasks.all(
      () => timed_command("renew 3 a"),
      () => {
        wait(400ms)
        expect timed_ask("a") == ("fresh 3597 is 10.0.0.7", 0s)
        expect timed_command("status 4")
          == ("link 4 up fresh 1 stale 0 lapsed 0 kept 0 missing 0", 0s)
      },
    )
    expect renewed == ("renewed 3 a is 10.0.0.8", 800ms)
  })
}

test "a renew in an outage leaves the answer as it was, and the next finds the link back" {
  after_a_move(() => {
    since = checkpoint()
    Directory.set_silent(true)
    expect timed_command("renew 4 a") == ("unrenewed 4 a", 6s) and Directory.count("a") == 3
    expect command("status 1").starts_with("link 1 down ")
    expect ask("a") == "fresh 3591 is 10.0.0.7"

    Directory.set_silent(false)
    expect timed_command("renew 5 a") == ("renewed 5 a is 10.0.0.8", 0s)
    expect command("status 1").starts_with("link 1 up ") and link_news(since) == ["down", "back"]
  })
}

test "a reply with no fresh answer fails a renew at once, but `unknown` is an answer" {
  refusal = each("unavailable ID NAME", "stale ID NAME is 10.0.0.8")
  after_a_move(() => {
    Directory.set_script("a", [(0s, refusal)])
    expect timed_command("renew 6 a") == ("unrenewed 6 a", 0s) and Directory.count("a") == 2
    expect ask("a") == "fresh 3597 is 10.0.0.7"

    Directory.set_script("a", [(0s, "fresh ID NAME 3600 unknown")])
    expect command("renew 7 a") == "renewed 7 a unknown"
    wait(500ms)
    expect ask("a") == "fresh 3599 unknown"
  })
}

test "a name that isn't held is renewed, whatever its TTL" {
  with_office(with_admin, () => {
    Directory.answer_after(0s, "c", 3600, "10.0.0.8")
    expect command("renew 8 c") == "renewed 8 c is 10.0.0.8"
    wait(500ms)
    expect command("show 9 c") == "held 9 c fresh 3599 is 10.0.0.8"

    Directory.set("d", 0, "10.0.0.8")
    expect command("renew 10 d") == "renewed 10 d is 10.0.0.8"
    wait(500ms)
    expect command("show 11 d") == "held 11 d stale 86399 is 10.0.0.8"

    restart(with_admin + ["--stale-hours", "0"])
    expect command("renew 12 d") == "renewed 12 d is 10.0.0.8"
  })
}

test "a kept name is renewed during its rest, which then begins again" {
  with_office(() => {
    Directory.set("p", 1, "10.0.0.8")
    restart_keeping("p\n")
    wait(20s)
    expect command("renew 12 p") == "renewed 12 p is 10.0.0.8" and Directory.count("p") == 2
    wait(59_900ms)
    expect Directory.count("p") == 2
    wait(1s)
    expect Directory.count("p") == 3
  })
}

test "a renew that's at the wrong address or badly written is ignored" {
  after_a_move(() => {
    expect send("renew 13 a\n") == ""
    expect command("renew 13") == "" and command("renew 13 a b") == ""
    expect Directory.heard().size == 1
  })
}

test "renewing a name doesn't make it popular" {
  after_a_move(ttl: 60, () => {
    Directory.set_script("a", [(0s, "unavailable ID NAME")])
    for _ in 0..5 { expect command("renew 1 a") == "unrenewed 1 a" }

    wait(2m)
    expect Directory.count("a") == 6
  })
}

test "a renew doesn't wait for the disk" {
  fault = each(scenarios.DiskFault.full, :error, :slow(3s))
  after_a_move(() => {
    set_disk_fault(fault)
    expect timed_command("renew 1 a") == ("renewed 1 a is 10.0.0.8", 0s)
    expect ask("a").ends_with("is 10.0.0.8")
  })
}

test "a renew that's waiting at a stop is unrenewed then" {
  after_a_move(() => {
    Directory.set_silent(true)
    (reply, _) = tasks.all(
      () => timed_command("renew 1 a"),
      () => {
        wait(300ms)
        send_sigterm()
      },
    )
    expect reply == ("unrenewed 1 a", 300ms)
    restart(with_admin)
    expect ask("a").ends_with("is 10.0.0.7")
  })
}

test "a renew queues as a query's refresh would, and fails at once if there's no room" {
  after_a_move(options: ["--rate", "1"], () => {
    // One is sent, one waits for the limit, and two fill the queue for new names.
    names = ["b", "c", "d", "e", "f", "a"]
    replies =
      tasks.map_index(names.size, i => timed_command("renew 1 {names[i]}", pause: 100ms * i))
    expect replies[3] == ("renewed 1 e unknown", 4100ms)
    expect replies[4] == ("unrenewed 1 f", 0s) and Directory.count("f") == 0
    expect replies[5] == ("renewed 1 a is 10.0.0.8", 1700ms)
    expect Directory.peak_rate() == 1
  })
}

test "once 2000 renews are waiting, another fails at once and queues nothing" {
  after_a_move(() => {
    Directory.set_silent(true)
    :ok(script) = Udp.connect("127.0.0.1", 8091) else panic("the resolver isn't there")
    for id in 0..2000 {
      expect Udp.write(script, "renew {id} a\n") is :sent
      if id % 50 == 49 { wait(1ms) }  // Otherwise the socket would drop them.
    }

    expect timed_command("renew 6 z") == ("unrenewed 6 z", 0s)
    expect timed_command("status 1") == ("link 1 up fresh 1 stale 0 lapsed 0 kept 0 missing 0", 0s)
    expect timed_ask("a") == ("fresh 3597 is 10.0.0.7", 0s)

    wait(15s)
    expect Directory.count("z") == 0
    Directory.set_silent(false)
    Directory.answer_after(0s, "z", 3600, "10.0.0.8")
    expect command("renew 7 z") == "renewed 7 z is 10.0.0.8"
  })
}

// ## Behind another refresh

// A client asks for c, whose request gets this script. The name then moves, and is renewed.
fn renew_during_query(script: Script, pause: Duration) -> ((Text, Duration), (Text, Duration)) {
  Directory.set_script("c", script)
  always(
    has_one_refresh_per_name,
    () => tasks.all(
      () => timed_ask("c"),
      () => {
        wait(pause)
        Directory.answer_after(200ms, "c", 3600, "10.0.0.8")
        timed_command("renew 1 c")
      },
    ),
  )
}

test "a renew doesn't report an answer that was already on its way, and has it asked for again" {
  (line, reply) = each(
    ("fresh ID NAME 60 is 10.0.0.7", "fresh 59 is 10.0.0.7"),
    ("unavailable ID NAME", "unavailable"),
  )
  with_office(with_admin, () => {
    (asked, renewed) = renew_during_query([(800ms, line)], pause: 300ms)
    expect asked == (reply, 800ms) and renewed == ("renewed 1 c is 10.0.0.8", 700ms)
    wait(10s)
    expect Directory.count("c") == 2
  })
}

test "a second request will do if it's sent after the command, and not if it's sent before" {
  (pause, waited, requests) = each((900ms, 300ms, 2), (1100ms, 5100ms, 3))
  with_office(with_admin, () => {
    expect renew_during_query([], pause).1 == ("renewed 1 c is 10.0.0.8", waited)
    wait(10s)
    expect Directory.count("c") == requests
  })
}

test "renews share a request that's sent after all of them" {
  after_a_move(() => {
    Directory.answer_after(800ms, "a", 3600, "10.0.0.8")
    replies = always(has_one_refresh_per_name, () => {
      tasks.map_index(4, i => timed_command("renew {i} a", pause: 200ms * i))
    })

    expect replies[0] == ("renewed 0 a is 10.0.0.8", 800ms)
    for i in 1..4 {
      expect replies[i] == ("renewed {i} a is 10.0.0.8", 1600ms - 200ms * i)
    }

    wait(10s)
    expect Directory.count("a") == 3
  })
}

test "a renew shares a refresh that's queued or waiting for the limit" {
  name = each("c", "d")
  with_office(with_admin + ["--rate", "1"], () => {
    names = ["b", "c", "d"]
    (_, (reply, _)) = tasks.all(
      () => tasks.map_index(names.size, i => timed_command("renew 1 {names[i]}", pause: 100ms * i)),
      () => timed_command("renew 2 {name}", pause: 500ms),
    )
    wait(10s)
    expect reply == "renewed 2 {name} unknown" and Directory.count(name) == 1
  })
}

test "in an outage each renew fails with the first refresh that asks after it" {
  after_a_move(() => {
    Directory.set_silent(true)
    pauses = [0s, 500ms, 2s]
    waits = tasks.map_index(3, i => timed_command("renew {i} a", pauses[i]))
    expect waits == [("unrenewed 0 a", 6s), ("unrenewed 1 a", 5500ms), ("unrenewed 2 a", 10s)]
    wait(1m)
    expect Directory.count("a") == 5 and ask("a").ends_with("is 10.0.0.7")
  })
}

test "a renew that finds no room when the earlier refresh ends fails then" {
  with_office(with_admin + ["--rate", "1"], () => {
    Directory.set_script("c", [(800ms, "unavailable ID NAME")])
    names = ["c", "c", "d", "e", "f"]
    replies =
      tasks.map_index(names.size, i => timed_command("renew {i} {names[i]}", pause: 100ms * i))
    expect replies[1] == ("unrenewed 1 c", 700ms) and Directory.count("c") == 1
  })
}

test "a renew gives up after 15 seconds, and its answer is still stored" {
  with_office(() => {
    // Each of these needs a retry, and the kept ones take every other turn at the limit.
    for name in ["k1", "k2", "k3", "k4", "k5", "b", "c", "d"] {
      Directory.answer_after(4800ms, name, 3600, "10.0.0.8")
    }

    restart_keeping("k1\nk2\nk3\nk4\nk5\n", ["--rate", "1"])
    renews = [("b", 700ms), ("c", 800ms), ("d", 1300ms)]
    replies = tasks.map(renews, ((name, pause)) => timed_command("renew 1 {name}", pause))
    expect replies[2] == ("unrenewed 1 d", 15s) and command("show 2 d") == "held 2 d nothing"
    wait(5s)
    expect command("show 3 d").ends_with("is 10.0.0.8")
  })
}

test "nobody waits for a renew if the upstream's port is closed" {
  with_office(() => {
    restart(with_admin, upstream_port: 9001)
    wait(2s)
    expect timed_command("renew 1 a") == ("unrenewed 1 a", 0s)
  })
}

// ## With a drop

test "a renew fails if a drop throws its answer away, but not if it asks again after the drop" {
  (delay, expected, held) = each(
    (800ms, ("unrenewed 1 a", 800ms), "nothing"),
    (1500ms, ("renewed 1 a is 10.0.0.8", 2500ms), "fresh 3598 is 10.0.0.8"),
  )
  after_a_move(() => {
    Directory.answer_after(delay, "a", 3600, "10.0.0.8")
    (reply, dropped) =
      tasks.all(() => timed_command("renew 1 a"), () => timed_command("drop 2 a", pause: 300ms))
    expect reply == expected and dropped == ("dropped 2 a", 0s)
    expect command("show 3 a") == "held 3 a {held}"
  })
}

test "a renew that comes after a drop doesn't bring back the answer that was on its way" {
  after_a_move(() => {
    Directory.answer_after(800ms, "a", 60, "10.0.0.7")
    (_, _, reply, shown) = tasks.all(
      () => timed_command("renew 1 a"),
      () => timed_command("drop 2 a", pause: 200ms),
      () => {
        wait(400ms)
        Directory.answer_after(500ms, "a", 3600, "10.0.0.8")
        timed_command("renew 3 a")
      },
      () => timed_command("show 4 a", pause: 1s),
    )
    expect shown.0 == "held 4 a nothing" and reply == ("renewed 3 a is 10.0.0.8", 900ms)
  })
}
