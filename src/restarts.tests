// These scenes stop the resolver in each way, and check what the next start serves.
import tasks
import server/scenarios { kill, wait }
import ./office {
  Directory, FakeDirectory, Stop, Uptime, UptimeShift, ask, begin_outage, command, expect_cap,
  is_fresh, learn, reboot, restart, run_directory, stop, with_admin, with_office,
}

with scenarios, Directory = FakeDirectory(), Uptime = UptimeShift()

test "answers come back after a restart, older by the time that it was stopped" {
  how = each(Stop.all)
  with_office(() => {
    begin_outage()
    wait(1s)
    stop(how)
    wait(29s)
    if each(false, true) { reboot() }
    restart()
    expect ask("printer") == "fresh 29 is 10.0.0.7"
  })
}

test "restarts don't extend the cap" {
  how = each(Stop.all)
  is_reboot = each(false, true)
  with_office(() => {
    begin_outage()
    for _ in 0..3 {
      wait(1m)
      stop(how)
      wait(19m)
      if is_reboot { reboot() }
      restart(["--stale-hours", "1"])
      expect ask("printer") == "stale is 10.0.0.7"
    }

    wait(1m)
    stop(how)
    restart(["--stale-hours", "1"])
    expect ask("printer") == "unavailable"
  })
}

test "restarting with a shorter cap applies it to the saved answers" {
  with_office(["--stale-hours", "48"], () => {
    begin_outage()
    restart(["--stale-hours", "3"])
    expect_cap(3h)
  })
}

test "restarting with a longer cap brings an answer back" {
  with_office(["--stale-hours", "1"], () => {
    begin_outage()
    wait(3h)
    expect ask("printer") == "unavailable"
    restart(["--stale-hours", "4"])
    expect ask("printer") == "stale is 10.0.0.7"
  })
}

test "the latest answer is the one that comes back, before or after a checkpoint" {
  running = each(1m, 2h)
  with_office(() => {
    Directory.set("printer", 5, "10.0.0.1")
    expect ask("printer") == "fresh 4 is 10.0.0.1"
    wait(5s)
    begin_outage()
    wait(running)
    kill()
    restart()
    expect ask("printer") == "stale is 10.0.0.7"
  })
}

test "a restart with another upstream keeps the old one's answers, until they're renewed" {
  with_office(() => {
    learn("a", ttl: 3600)
    with Directory = FakeDirectory() {
      Directory.set("a", 3600, "10.0.0.8")
      tasks.cancel_when(
        () => {
          restart(with_admin, upstream_port: 9001)
          wait(2s)
          expect is_fresh(ask("a"), "10.0.0.7")
          wait(10s)
          expect Directory.heard().is_empty()
          expect command("renew 1 a") == "renewed 1 a is 10.0.0.8"
        },
        () => run_directory(9001),
      )
    }
  })
}
