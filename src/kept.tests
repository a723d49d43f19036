import server/scenarios { wait, write_file }
import ./grant { Grant }
import ./protocol { Seconds }
import ./office {
  Directory, FakeDirectory, Uptime, UptimeShift, ask, command, restart_keeping, run_to_exit,
  timed_ask, with_new_office, with_office,
}

with scenarios, Directory = FakeDirectory(), Uptime = UptimeShift()

// ## The file

// The lines of a file that lists k1, k2 and so on.
fn numbered(count: Int) -> Text { List.filled_by(count, i => "k{i + 1}\n").join("") }

test "comments, empty lines and repeats are skipped, and case is ignored" {
  text =
    ["# printers", "P2", "", "p1", "p2", "p3"].join(each("\n", "\r\n")) + each("", "\n", "\r\n")
  expect parse_list(text).keys() == ["p2", "p1", "p3"]
  expect parse_list("").is_empty()
  expect parse_list(concat(["# b", [0xfc], "ro\np1"])).keys() == ["p1"]
}

test "a bad name is reported by its line" {
  line: List<u8> =
    each(concat(["two words"]), concat([" "]), concat([" # a"]), [0xfc], List.filled(254, 'n'))
  expect parse_list(concat(["# printers\n\n", line, "\np1\n"])) fails :bad_name(3)
}

test "there may be 500 different names" {
  expect parse_list(numbered(500) + numbered(500)).size == 500
  expect parse_list(numbered(501)) fails :too_many
}

test "a file that can't be used stops the start, before the data folder is touched" {
  (file, complaint) =
    each(("missing.txt", "missing.txt"), ("long.txt", "more than 500"), ("bad.txt", "line 3"))
  with_office(() => {
    write_file("long.txt", numbered(501))
    write_file("bad.txt", "k1\nk2\ntwo words\n")

    // The running resolver has the folder, so opening that would exit with 3.
    ended = run_to_exit(["--keep", file])
    expect ended.exit_code == 2 and ended.stderr.contains(complaint)
  })
}

test "the file is read at each start, and a kept name is missing if it has no answer to serve" {
  with_office(() => {
    Directory.set("a", 3600, "10.0.0.7")
    for name in ["a", "b"] { expect ask(name).starts_with("fresh") }

    Directory.set_silent(true)
    wait(1m)
    restart_keeping("a\nb\nc\n")
    expect command("status 1") == "link 1 untried fresh 1 stale 1 lapsed 0 kept 3 missing 1"
    restart_keeping("a\nb\nc\nd\n", ["--stale-hours", "0"])
    expect command("status 2") == "link 2 untried fresh 1 stale 0 lapsed 1 kept 4 missing 3"
    expect command("drop 3 a") == "dropped 3 a"
    expect command("status 4") == "link 4 untried fresh 0 stale 0 lapsed 1 kept 4 missing 4"
  })
}

// ## Being due

const noon = Moment.from_seconds(1_800_014_400)

// The answers were asked for at noon, with these TTLs.
fn cache_of(ttls: [(Name, Seconds)]) -> Cache {
  var cache = Cache()
  for (name, ttl) in ttls {
    _ = cache.store(name, Grant { answer: :unknown, asked_at: noon, ttl })
  }

  cache
}

const abcd: List<Name> = ["a", "b", "c", "d"]

test "the name that has been due longest goes first, with ties in the file's order" {
  var schedule = Schedule(Set.of(abcd), started_at: noon + 10s)
  cache = cache_of([("a", 30), ("b", 20), ("d", 5), ("unkept", 5)])
  expect schedule.due(cache, noon + 19s) == ["c", "d"]
  expect schedule.due(cache, noon + 30s) == ["c", "d", "b", "a"]

  schedule.note_refresh_end("c", noon + 30s)
  schedule.note_refresh_end("unkept", noon + 30s)
  expect schedule.due(cache, noon + 89s) == ["d", "b", "a"]
  expect schedule.due(cache, noon + 90s) == ["d", "b", "a", "c"]
}

test "a fresh name is due from when it's dropped, and one that had expired keeps its place" {
  var schedule = Schedule(Set.of(abcd), started_at: noon)
  var cache = cache_of([("a", 100), ("b", 20), ("c", 10), ("d", 100)])
  schedule.note_refresh_end("d", noon)
  for name in abcd {
    schedule.note_drop(name, cache, noon + 30s)
    cache.remove(name)
  }

  expect schedule.due(cache, noon + 30s) == ["c", "b", "a"]
}

test "kept names are refreshed without anyone asking, and rest for a minute after each refresh" {
  (ttl, requests, status) = each(
    (some(60), 3, "up fresh 2 stale 0 lapsed 0 kept 2 missing 0"),
    (some(1), 3, "up fresh 0 stale 2 lapsed 0 kept 2 missing 0"),
    (some(3600), 1, "up fresh 2 stale 0 lapsed 0 kept 2 missing 0"),
    (none, 6, "down fresh 0 stale 0 lapsed 0 kept 2 missing 2"),
  )
  with_office(() => {
    for name in ["p1", "p2"] {
      if ttl is some(seconds) {
        Directory.set(name, seconds, "10.0.0.7")
      } else {
        Directory.set_silent(true)
      }
    }

    restart_keeping("# printers\nP1\n\np2\np1\n")
    wait(150s)
    expect Directory.count("p1") == requests and Directory.count("p2") == requests
    expect command("status 1") == "link 1 {status}"
  })
}

test "a kept name is refreshed within a second of its expiry or its drop, and not before" {
  with_office(() => {
    Directory.set("a", 100, "10.0.0.7")
    restart_keeping("a\n")
    wait(101s)  // It was asked for at 1.1 seconds.
    expect Directory.count("a") == 1
    wait(1100ms)
    expect Directory.count("a") == 2

    wait(70s)
    expect command("drop 1 a") == "dropped 1 a"
    wait(1s)
    expect Directory.count("a") == 3

    // This time it has only just been refreshed.
    expect command("drop 2 a") == "dropped 2 a"
    wait(58s)
    expect command("show 3 a") == "held 3 a nothing"
    wait(3s)
    expect Directory.count("a") == 4
  })
}

test "kept names that are dropped are refreshed in the order of their drops" {
  with_new_office(() => {
    for name in ["a", "b", "c", "d", "e"] { Directory.set(name, 3600, "10.0.0.7") }

    restart_keeping("a\nb\nc\nd\ne\n", ["--rate", "1"])
    wait(70s)
    dropped: List<Text> = ["e", "d", "c", "b", "a"]
    for name in dropped {
      expect command("drop 1 {name}") == "dropped 1 {name}"
      wait(50ms)
    }

    wait(10s)
    expect Directory.heard()[5..].map(heard => heard.name) == dropped
  })
}

test "a client's refresh starts a kept name's minute of rest too" {
  with_office(() => {
    Directory.set("a", 1, "10.0.0.7")
    restart_keeping("a\n")
    wait(30s)
    expect ask("a") == "fresh 0 is 10.0.0.7"
    wait(59s)
    expect Directory.count("a") == 2
    wait(2s)
    expect Directory.count("a") == 3
  })
}

test "a popular kept name is still prefetched" {
  with_office(() => {
    Directory.set("a", 60, "10.0.0.7")
    restart_keeping("a\n")
    wait(2s)
    for _ in 0..3 { expect ask("a") == "fresh 59 is 10.0.0.7" }

    wait(55s)
    expect Directory.count("a") == 2
  })
}

test "500 kept names keep to the limit, and a client doesn't wait behind them" {
  name = each("k500", "unkept")
  with_office(() => {
    for i in 1..=500 { Directory.set("k{i}", 60, "10.0.0.7") }

    restart_keeping(numbered(500))
    wait(3s)
    (reply, waited) = timed_ask(name)
    expect reply.starts_with("fresh") and waited <= 2s

    wait(37s - waited)
    others = Directory.heard().map(heard => heard.name).filter(heard => heard != name)
    expect others == numbered(500).lines().filter(kept => kept != name).map(kept => Text(kept))
    expect Directory.count(name) == 1 and Directory.peak_rate() == 20
    expect command("status 1").ends_with("kept 500 missing 0")
  })
}
