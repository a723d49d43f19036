// These scenes send the administrator's commands to the real main.
import server/scenarios { checkpoint, power_loss, send_sigterm, set_disk_fault, wait }
import ./office {
  Directory, FakeDirectory, Stop, Uptime, UptimeShift, ask, command, learn, link_news, link_state,
  restart, run_to_exit, send, stop, timed, timed_ask, with_admin, with_office,
}

with scenarios, Directory = FakeDirectory(), Uptime = UptimeShift()

// ## The address

test "commands and queries are only taken at their own addresses" {
  with_office(with_admin, () => {
    learn("a")
    expect send(each("status 7\n", "show 7 a\n", "drop 7 a\n")) == ""
    expect command("ask 7 a") == ""
    expect command("show 7 a") == "held 7 a fresh 49 is 10.0.0.7"
  })
}

test "there's no second address unless it's asked for" {
  with_office(() => { expect command("status 1") == "" })
}

test "it exits with 1 if the address can't be opened" {
  address = each("127.0.0.1:9000", "127.0.0.1:8090")
  with_office(with_admin, () => {
    since = checkpoint()
    send_sigterm()
    expect since.exit_codes() == [0]

    ended = run_to_exit(["--admin", address])
    expect ended.exit_code == 1 and ended.stdout == ""
  })
}

// ## Looking

test "status counts the answers, and show gives one with the time that it has left" {
  with_office(with_admin, () => {
    expect command("status 1") == "link 1 untried fresh 0 stale 0 lapsed 0 kept 0 missing 0"
    learn("a")
    Directory.set_script("b", [(10ms, "fresh ID NAME 60 unknown")])
    expect ask("b") == "fresh 59 unknown"
    expect command("status 2") == "link 2 up fresh 2 stale 0 lapsed 0 kept 0 missing 0"

    wait(10_500ms)
    expect command("show 3 A") == "held 3 a fresh 49 is 10.0.0.7"
    expect command("show 4 c") == "held 4 c nothing"

    wait(90s)
    expect command("show 5 a") == "held 5 a stale 86359 is 10.0.0.7"
    expect command("show 5 b") == "held 5 b stale 86359 unknown"
    expect command("status 5") == "link 5 up fresh 0 stale 2 lapsed 0 kept 0 missing 0"
    wait(1s)
    expect Directory.heard().size == 2

    restart(with_admin + ["--stale-hours", "0"])
    expect command("show 5 a") == "held 5 a lapsed"
    expect command("status 6") == "link 6 untried fresh 0 stale 0 lapsed 2 kept 0 missing 0"
  })
}

test "showing a name doesn't make it popular" {
  with_office(with_admin, () => {
    learn("a")
    for _ in 0..5 {
      expect command("show 1 a") == "held 1 a fresh 59 is 10.0.0.7"
    }

    wait(2m)
    expect Directory.count("a") == 1
  })
}

test "the link is down from when an outage is noticed until the upstream next replies" {
  with_office(with_admin, () => {
    since = checkpoint()
    learn("a")
    wait(1m)
    Directory.set_silent(true)
    expect ask("a") == "stale is 10.0.0.7"  // That takes 1.5 seconds.
    for (pause, state) in [(1s, "up"), (1s, "down"), (1m, "down")] {
      wait(pause)
      expect link_state() == state
    }

    expect ask("a") == "stale is 10.0.0.7"
    wait(10s)
    Directory.set_silent(false)
    expect link_state() == "down"
    _ = ask("a")
    wait(20ms)  // The directory takes 10 ms to reply.
    expect link_state() == "up" and link_news(since) == ["down", "back"]
  })
}

test "a reply with no answer in it shows that the link is up" {
  with_office(with_admin, () => {
    Directory.set_script("a", [(10ms, "unavailable ID NAME")])
    expect ask("a") == "unavailable" and link_state() == "up"
  })
}

// ## Dropping

fn restart_in_outage() {
  Directory.set_silent(true)
  restart(with_admin)
}

test "a name that has been dropped stays gone, even if the power fails at once" {
  with_office(with_admin, () => {
    for name in ["a", "b"] { learn(name) }

    for _ in 0..each(1, 2) { expect command("drop 7 A") == "dropped 7 a" }

    power_loss()
    restart_in_outage()
    expect ask("a") == "unavailable" and ask("b").ends_with("is 10.0.0.7")
  })
}

test "a final dot makes another name, which a drop leaves alone" {
  with_office(with_admin, () => {
    for name in ["files.office", "files.office."] { learn(name, ttl: 3600) }

    expect command("drop 1 files.office") == "dropped 1 files.office"
    expect command("show 2 files.office") == "held 2 files.office nothing"
    expect ask("files.office.") == "fresh 3599 is 10.0.0.7" and Directory.heard().size == 2
  })
}

test "the next query treats a dropped name as new" {
  with_office(with_admin, () => {
    for _ in 0..4 { learn("a") }

    expect command("drop 7 a") == "dropped 7 a" and command("show 8 a") == "held 8 a nothing"
    Directory.set("a", 60, "10.0.0.8")
    expect ask("a") == "fresh 59 is 10.0.0.8"

    // It isn't popular any more, and its new answer outlasts a restart.
    wait(2m)
    expect Directory.count("a") == 2
    restart_in_outage()
    expect ask("a") == "stale is 10.0.0.8"
  })
}

test "a drop that the disk doesn't take is unsaved, and can be repeated once it does" {
  fault = each(scenarios.DiskFault.full, :error)
  how = each(Stop.all)
  with_office(with_admin, () => {
    learn("a")
    wait(1s)
    Directory.set_silent(true)
    set_disk_fault(fault)
    for _ in 0..2 {
      (reply, took) = timed(() => command("drop 8 a"))
      expect reply == "unsaved 8 a" and took <= 4s
    }

    expect ask("a") == "unavailable"

    set_disk_fault(:ok)
    wait(each(5s, 1m))
    expect command("drop 9 a") == "dropped 9 a"
    stop(how)
    restart_in_outage()
    expect ask("a") == "unavailable"
  })
}

test "an unsaved drop is saved when the resolver catches up" {
  with_office(with_admin, () => {
    learn("a")
    wait(1s)
    set_disk_fault(:full)
    expect command("drop 8 a") == "unsaved 8 a"
    set_disk_fault(:ok)
    wait(1m)
    power_loss()
    restart_in_outage()
    expect command("show 9 a") == "held 9 a nothing"
  })
}

test "a drop waits up to 4 seconds for a slow disk, and nobody else waits with it" {
  (sync_time, expected, due) = each((3900ms, "dropped 1 a", 3900ms), (4100ms, "unsaved 1 a", 4s))
  with_office(with_admin, () => {
    for name in ["a", "b"] { learn(name) }

    wait(1s)
    set_disk_fault(:slow(sync_time))
    ((reply, took), _) = tasks.all(
      () => timed(() => command("drop 1 a")),
      () => {
        wait(100ms)
        expect timed_ask("b") == ("fresh 58 is 10.0.0.7", 0s)
        (shown, waited) = timed(() => command("show 2 a", "other-admin"))
        expect shown == "held 2 a nothing" and waited < 10ms
      },
    )
    expect reply == expected and due <= took < due + 100ms
  })
}

test "a drop that's waiting at a stop is still confirmed" {
  with_office(with_admin, () => {
    wait(1s)
    set_disk_fault(:slow(1s))
    (reply, _) = tasks.all(
      () => command("drop 1 a"),
      () => {
        wait(100ms)
        send_sigterm()
      },
    )
    expect reply == "dropped 1 a"
  })
}

// Asks for c, which is dropped meanwhile.
fn ask_and_drop_after(pause: Duration) -> (Text, Duration) {
  (reply, _) = tasks.all(
    () => timed_ask("c"),
    () => {
      wait(pause)
      expect command("drop 1 c") == "dropped 1 c"
    },
  )
  reply
}

test "an answer that was asked for before a drop is thrown away" {
  with_office(with_admin, () => {
    Directory.answer_after(800ms, "c", 60, "10.0.0.7")
    (first, second) = tasks.all(
      () => ask_and_drop_after(300ms),
      () => {
        wait(500ms)
        timed_ask("c", "other-desk")
      },
    )
    expect first == ("unavailable", 800ms) and second == ("unavailable", 300ms)
    expect Directory.count("c") == 1 and link_state() == "up"

    wait(200ms)
    expect timed_ask("c") == ("fresh 59 is 10.0.0.7", 800ms)
  })
}

test "a second request counts if it's sent after the drop, and not if it's sent before" {
  (dropped_at, reply) = each((900ms, "fresh 58 is 10.0.0.7"), (1100ms, "unavailable"))
  with_office(with_admin, () => {
    Directory.answer_after(1500ms, "c", 60, "10.0.0.7")
    expect ask_and_drop_after(dropped_at) == (reply, 2500ms)
    expect Directory.count("c") == 2
  })
}

test "a request that's waiting for the limit at a drop counts" {
  with_office(with_admin + ["--rate", "1"], () => {
    learn("a")
    Directory.set("c", 60, "10.0.0.7")
    expect ask_and_drop_after(300ms) == ("fresh 59 is 10.0.0.7", 1100ms)
  })
}

test "a client that's waiting at a drop doesn't get the stale answer" {
  with_office(with_admin, () => {
    learn("c")
    wait(1m)
    Directory.set_silent(true)
    expect ask_and_drop_after(300ms) == ("unavailable", 1500ms)
  })
}
