// These scenes give the real main options or a data folder that it has to refuse.
import server/scenarios { wait }
import ./office {
  Directory, FakeDirectory, Uptime, UptimeShift, command, learn, restart, run_to_exit, timed_stop,
  with_admin, with_new_office, with_office,
}

with scenarios, Directory = FakeDirectory(), Uptime = UptimeShift()

fn has_data_folder() -> Bool {
  scenarios.main_host().edit_disk(disk => disk.is_folder("data"))
}

fn remove_data_folder() {
  scenarios.main_host().edit_disk(disk => {
    disk.files.retain((path, _) => not path.starts_with("data/"))
    disk.folders.retain((path, _) => path != "data")
  })

  expect not has_data_folder()
}

test "an option that's out of range exits with 2, before the data folder is created" {
  option: List<Text> = each(["--rate", "0"], ["--rate", "1001"], ["--stale-hours", "8761"])
  with_new_office(() => {
    remove_data_folder()  // A scene's disk begins with an empty one.
    expect run_to_exit(option).exit_code == 2 and not has_data_folder()

    restart()
    wait(1s)
    expect has_data_folder()
  })
}

test "a cache that's damaged exits with 4, and removing its folder starts again empty" {
  with_office(() => {
    learn("a", ttl: 3600)
    expect timed_stop().0 == 0
    scenarios.main_host().edit_disk(disk => {
      for _, edit contents in disk.files { contents = contents.replace("10.0.0.7", "10.0.0.9") }
    })

    expect run_to_exit([]).exit_code == 4

    remove_data_folder()
    restart(with_admin)
    expect command("show 1 a") == "held 1 a nothing"
  })
}
