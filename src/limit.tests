// These scenes count the requests that the upstream gets, against its limit.
import server/scenarios { kill, wait }
import ./office { Directory, FakeDirectory, Uptime, UptimeShift, ask_many, restart, with_office }

with scenarios, Directory = FakeDirectory(), Uptime = UptimeShift()

test "misses wait for their turn, and those that would wait too long are turned away" {
  with_office(["--rate", "3"], () => {
    replies = ask_many("host", 30)
    answered = replies.count(reply => reply == "fresh 29 unknown")
    expect answered >= 6 and replies.count(reply => reply == "unavailable") == 30 - answered
    expect Directory.heard().size == answered and Directory.peak_rate() == 3
  })
}

test "retries count toward the limit" {
  with_office(["--rate", "3"], () => {
    Directory.set_silent(true)
    _ = ask_many("host", 6)
    wait(10s)
    expect Directory.heard().size == 12 and Directory.peak_rate() == 3
  })
}

test "a restart doesn't give the resolver a new allowance" {
  with_office(["--rate", "3"], () => {
    expect ask_many("before", 3).all(reply => reply == "fresh 29 unknown")
    kill()
    restart(["--rate", "3"])
    expect ask_many("after", 3).all(reply => reply == "fresh 29 unknown")
    expect Directory.peak_rate() == 3
  })
}

test "the limit is kept if requests take up to 100 ms longer to arrive than the next" {
  is_restarted = each(false, true)
  with_office(["--rate", "3"], () => {
    Directory.set_lag(99ms)
    _ = ask_many("slow", 3)
    Directory.set_lag(0s)
    if is_restarted {
      kill()
      restart(["--rate", "3"])
    }

    expect ask_many("quick", 3).all(reply => reply == "fresh 29 unknown")
    expect Directory.peak_rate() == 3
  })
}

test "the limit is the one that was set, or else 20, and all of it can be used" {
  (options, rate): (List<Text>, Int) = each((["--rate", "1"], 1), ([], 20), (["--rate", "70"], 70))
  with_office(options, () => {
    expect ask_many("host", 2 * rate).all(reply => reply == "fresh 29 unknown")
    expect Directory.peak_within(1099ms) == rate and Directory.peak_within(1120ms) == 2 * rate
  })
}
