// These scenes send the administrator's commands to the real main.
import server/scenarios { checkpoint, send_sigterm, wait }
import ./office {
  Directory, FakeDirectory, Uptime, UptimeShift, ask, command, link_news, restart, run_to_exit,
  send, with_admin, with_office,
}

with scenarios, Directory = FakeDirectory(), Uptime = UptimeShift()

fn learn(name: Str) {
  Directory.set(name, 60, "10.0.0.7")
  expect ask(name) == "fresh 59 is 10.0.0.7"
}

// ## The address

test "commands and queries are only taken at their own addresses" {
  with_office(with_admin, () => {
    learn("a")
    expect send(each("status 7\n", "show 7 a\n")) == ""
    expect command("ask 7 a") == ""
    expect command("show 7 a") == "held 7 a fresh 49 is 10.0.0.7"
  })
}

test "there's no second address unless it's asked for" {
  with_office(() => { expect command("status 1") == "" })
}

test "it exits with 1 if the address can't be opened" {
  address = each("127.0.0.1:9000", "127.0.0.1:8090")
  with_office(with_admin, () => {
    since = checkpoint()
    send_sigterm()
    expect since.exit_codes() == [0]

    ended = run_to_exit(["--admin", address])
    expect ended.exit_code == 1 and ended.stdout == ""
  })
}

// ## Looking

test "status counts the answers, and show gives one with the time that it has left" {
  with_office(with_admin, () => {
    expect command("status 1") == "link 1 untried fresh 0 stale 0 lapsed 0 kept 0 missing 0"
    learn("a")
    Directory.set_script("b", [(10ms, "fresh ID NAME 60 unknown")])
    expect ask("b") == "fresh 59 unknown"
    expect command("status 2") == "link 2 up fresh 2 stale 0 lapsed 0 kept 0 missing 0"

    wait(10_500ms)
    expect command("show 3 A") == "held 3 a fresh 49 is 10.0.0.7"
    expect command("show 4 c") == "held 4 c nothing"

    wait(90s)
    expect command("show 5 a") == "held 5 a stale 86359 is 10.0.0.7"
    expect command("show 5 b") == "held 5 b stale 86359 unknown"
    expect command("status 5") == "link 5 up fresh 0 stale 2 lapsed 0 kept 0 missing 0"
    wait(1s)
    expect Directory.heard().size == 2

    restart(with_admin + ["--stale-hours", "0"])
    expect command("show 5 a") == "held 5 a lapsed"
    expect command("status 6") == "link 6 untried fresh 0 stale 0 lapsed 2 kept 0 missing 0"
  })
}

test "showing a name doesn't make it popular" {
  with_office(with_admin, () => {
    learn("a")
    for _ in 0..5 {
      expect command("show 1 a") == "held 1 a fresh 59 is 10.0.0.7"
    }

    wait(2m)
    expect Directory.count("a") == 1
  })
}

fn link_state() -> Text {
  command("status 1").words().get(2) else panic("there's no status")
}

test "the link is down from when an outage is noticed until the upstream next replies" {
  with_office(with_admin, () => {
    since = checkpoint()
    learn("a")
    wait(1m)
    Directory.set_silent(true)
    expect ask("a") == "stale is 10.0.0.7"  // That takes 1.5 seconds.
    for (pause, state) in [(1s, "up"), (1s, "down"), (1m, "down")] {
      wait(pause)
      expect link_state() == state
    }

    expect ask("a") == "stale is 10.0.0.7"
    wait(10s)
    Directory.set_silent(false)
    expect link_state() == "down"
    _ = ask("a")
    wait(20ms)  // The directory takes 10 ms to reply.
    expect link_state() == "up" and link_news(since) == ["down", "back"]
  })
}

test "a reply with no answer in it shows that the link is up" {
  with_office(with_admin, () => {
    Directory.set_script("a", [(10ms, "unavailable ID NAME")])
    expect ask("a") == "unavailable" and link_state() == "up"
  })
}
