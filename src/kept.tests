import server/scenarios { send_sigterm, wait, write_file }
import ./office {
  Directory, FakeDirectory, Uptime, UptimeShift, ask, command, restart, run_to_exit, with_admin,
  with_office,
}

with scenarios, Directory = FakeDirectory(), Uptime = UptimeShift()

// ## The file

// The lines of a file that lists k1, k2 and so on.
fn numbered(count: Int) -> Text { List.filled_by(count, i => "k{i + 1}\n").join("") }

test "comments, empty lines and repeats are skipped, and case is ignored" {
  text =
    ["# printers", "P2", "", "p1", "p2", "p3"].join(each("\n", "\r\n")) + each("", "\n", "\r\n")
  expect parse_list(text).keys() == ["p2", "p1", "p3"]
  expect parse_list("").is_empty()
  expect parse_list(concat(["# b", [0xfc], "ro\np1"])).keys() == ["p1"]
}

test "a bad name is reported by its line" {
  line: List<u8> =
    each(concat(["two words"]), concat([" "]), concat([" # a"]), [0xfc], List.filled(254, 'n'))
  expect parse_list(concat(["# printers\n\n", line, "\np1\n"])) fails :bad_name(3)
}

test "there may be 500 different names" {
  expect parse_list(numbered(500) + numbered(500)).size == 500
  expect parse_list(numbered(501)) fails :too_many
}

test "a file that can't be used stops the start, before the data folder is touched" {
  (file, complaint) =
    each(("missing.txt", "missing.txt"), ("long.txt", "more than 500"), ("bad.txt", "line 3"))
  with_office(() => {
    write_file("long.txt", numbered(501))
    write_file("bad.txt", "k1\nk2\ntwo words\n")

    // The running resolver has the folder, so opening that would exit with 3.
    ended = run_to_exit(["--keep", file])
    expect ended.exit_code == 2 and ended.stderr.contains(complaint)
  })
}

fn restart_keeping(names: Str, options: [Text] = []) {
  write_file("kept.txt", names)
  restart(with_admin + ["--keep", "kept.txt"] + options)
}

test "the file is read at each start, and a kept name is missing if it has no answer to serve" {
  with_office(() => {
    Directory.set("a", 3600, "10.0.0.7")
    for name in ["a", "b"] { expect ask(name).starts_with("fresh") }

    Directory.set_silent(true)
    wait(1m)
    restart_keeping("a\nb\nc\n")
    expect command("status 1") == "link 1 untried fresh 1 stale 1 lapsed 0 kept 3 missing 1"
    restart_keeping("a\nb\nc\nd\n", ["--stale-hours", "0"])
    expect command("status 2") == "link 2 untried fresh 1 stale 0 lapsed 1 kept 4 missing 3"
    expect command("drop 3 a") == "dropped 3 a"
    expect command("status 4") == "link 4 untried fresh 0 stale 0 lapsed 1 kept 4 missing 4"
  })
}
