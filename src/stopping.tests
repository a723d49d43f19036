// These scenes stop the real main, make its disk fail, or do both.
import tasks
import server/scenarios { DiskFault, checkpoint, power_loss, send_sigterm, set_disk_fault, wait }
import ./office {
  Directory, FakeDirectory, Stop, Uptime, UptimeShift, after_a_move, ask, begin_outage, command,
  is_fresh, lines_with, restart, restart_as_process, stop, timed, timed_stop, with_admin,
  with_office,
}

with scenarios, Directory = FakeDirectory(), Uptime = UptimeShift()

// ## A stop

test "SIGTERM stops it cleanly" {
  with_office(() => {
    since = checkpoint()
    send_sigterm()
    expect since.exit_codes() == [0] and checkpoint().at - since.at < 1000
  })
}

test "a client that's waiting at a shutdown gets the stale answer" {
  with_office(() => {
    begin_outage()
    wait(1m)
    (reply, _) = tasks.all(
      () => ask("printer", limit: 1s),
      () => {
        wait(200ms)
        send_sigterm()
      },
    )
    expect reply == "stale is 10.0.0.7"
  })
}

// ## A bad disk

test "answers are served while the disk is failing, and saved once it works again" {
  fault = each(scenarios.DiskFault.full, :error)
  how = each(Stop.all)
  with_office(() => {
    set_disk_fault(fault)
    expect ask("scanner") == "fresh 29 unknown"
    wait(2s)
    begin_outage()
    wait(10s)
    expect ask("printer") == "fresh 49 is 10.0.0.7"

    // A clean stop catches up by itself. Otherwise that takes up to a minute.
    set_disk_fault(:ok)
    wait(if how is :sigterm { 5s } else { 1m })
    stop(how)
    wait(1m)
    restart()
    expect ask("printer") == "stale is 10.0.0.7"
    expect ask("scanner") == "stale unknown"
  })
}

// Expects a disk that has refused an answer to be given it once, if each sync then takes this long.
fn expect_catch_up(sync_time: Duration) {
  with_office(() => {
    since = checkpoint()
    set_disk_fault(:full)
    begin_outage()
    set_disk_fault(:slow(sync_time))
    wait(5m)
    writes = scenarios.count_writes_containing("10.0.0.7")
    wait(5m)
    expect writes > 0 and scenarios.count_writes_containing("10.0.0.7") == writes
    expect since.was_logged("the cache has been saved again")

    power_loss()
    set_disk_fault(:ok)
    restart()
    expect ask("printer") == "stale is 10.0.0.7"
  })
}

test "a slow disk catches up once, and isn't rewritten every minute" { expect_catch_up(4s) }

type SyncMillis = Int where 1 <= it <= 20_000

test "a disk catches up however slow it is" (millis: SyncMillis) { expect_catch_up(1ms * millis) }

test "it starts on a full disk, and serves what it had saved" {
  how = each(Stop.all)
  with_office(() => {
    begin_outage()
    wait(1m)
    stop(how)
    set_disk_fault(:full)
    restart()
    expect ask("printer") == "stale is 10.0.0.7"
  })
}

// ## A stop on a bad disk

// Renews a, learns b and drops c while the disk is failing, and then drops the link.
fn make_unsaved_changes(fault: DiskFault) {
  Directory.set("b", 3600, "10.0.0.8")
  set_disk_fault(fault)
  expect command("renew 1 a") == "renewed 1 a is 10.0.0.8"
  expect ask("b") == "fresh 3599 is 10.0.0.8"
  expect command("drop 2 c") == "unsaved 2 c"
  Directory.set_silent(true)
}

fn stop_with_disk_back_after(pause: Duration) -> (Int, Duration) {
  if pause == 0s { set_disk_fault(:ok) }
  (ending, _) = tasks.all(timed_stop, () => {
    wait(pause)
    set_disk_fault(:ok)
  })

  ending
}

test "a stop saves what the disk had refused, as soon as the disk works again" {
  fault = each(DiskFault.full, :error)
  failing_for = each(0s, 1s, 5s, 9s)
  after_a_move(["a", "c"], () => {
    since = checkpoint()
    make_unsaved_changes(fault)
    (exit_code, took) = stop_with_disk_back_after(failing_for)

    restart(with_admin)
    for name in ["a", "b"] { expect is_fresh(ask(name), "10.0.0.8") }

    expect ask("c") == "unavailable"
    expect exit_code == 0 and took < failing_for + 1s and lines_with("not saved", since).is_empty()
  })
}

test "a stop gives up on the disk after 10 seconds, and says so" {
  fault = each(DiskFault.full, :error)
  after_a_move(["a", "c"], () => {
    since = checkpoint()
    make_unsaved_changes(fault)
    (exit_code, took) = timed_stop()
    expect exit_code == 1 and 10s <= took <= 11s and lines_with("not saved", since).size == 1

    set_disk_fault(:ok)
    restart(with_admin)
    expect is_fresh(ask("a"), "10.0.0.7")
  })
}

// The log then has to be copied before it takes a record, and only tries that now and then.
test "a stop's exit code is right after a start on a disk that's still full" {
  running = each(2s, 6s, 20s, 10m)
  after_a_move(["a", "c"], () => {
    make_unsaved_changes(:full)
    expect timed_stop().0 == 1
    Directory.set_silent(false)
    restart(with_admin)
    wait(running)
    expect command("renew 3 a") == "renewed 3 a is 10.0.0.8"
    (exit_code, _) = stop_with_disk_back_after(1s)

    restart(with_admin)
    expect exit_code == if is_fresh(ask("a"), "10.0.0.8") { 0 } else { 1 }
  })
}

test "a drop that's waiting for the disk doesn't lengthen a stop" {
  fault = each(DiskFault.error, :slow(1m))
  after_a_move(["a", "c"], () => {
    set_disk_fault(fault)
    (reply, (exit_code, took)) = tasks.all(
      () => command("drop 1 c"),
      () => {
        wait(10ms)
        timed_stop()
      },
    )
    expect reply == "unsaved 1 c" and exit_code == 1 and 10s <= took <= 10_100ms
  })
}

test "a stop doesn't wait if the disk has always worked" {
  after_a_move(["a", "c"], () => {
    since = checkpoint()
    expect command("renew 1 a") == "renewed 1 a is 10.0.0.8"
    (exit_code, took) = timed_stop()
    expect exit_code == 0 and took < 1s and lines_with("not saved", since).is_empty()
  })
}

// ## Whatever the disk does

type Machine = a | b | c

table DiskState | fault: DiskFault {
  working       | :ok
  full          | :full
  failing       | :error
  about_to_fail | :error_after(1)
  slow          | :slow(700ms)
  very_slow     | :slow(8s)
}

type Tenths = Int where 0 <= it <= 120
type Step = renew(Machine) | drop(Machine) | set_disk(DiskState) | pause(Tenths)
type Steps = List<Step> where it.size <= 8
type DiskChanges = List<(Tenths, DiskState)> where it.size <= 2

// Each name's answer, without the time that it has left.
fn held_answers() -> List<Text?> {
  Machine.all.map(machine => {
    reply = command("show 1 {machine.name}", limit: 2m)
    expect reply.starts_with("held 1 {machine.name} ")
    reply.cut_text(" is ").1.map(value => "{value}")
  })
}

fn take_step(step: Step) {
  match step {
    :renew(machine) => {
      Directory.set(machine.name, 3600, "NOW")
      expect command("renew 1 {machine.name}", limit: 2m).starts_with("renewed")
    }
    :drop(machine) => expect command("drop 1 {machine.name}", limit: 2m) != ""
    :set_disk(state) => set_disk_fault(state.fault, optional: true)
    :pause(tenths) => wait(100ms * tenths)
  }
}

test "a stop either says that it failed, or leaves every answer and drop for the next start" (
  first_state: DiskState,
  steps: Steps,
  during_stop: DiskChanges,
) {
  set_time_limit(120s)
  after_a_move(["a", "c"], () => {
    process = restart_as_process(with_admin)
    var state_at_stop = first_state
    for step in [Step.set_disk(first_state)] + steps {
      take_step(step)
      if step is :set_disk(state) { state_at_stop = state }
    }

    held = held_answers()
    since = checkpoint()
    process.signal(:term)
    ((exit_code, took), _) = tasks.all(
      () => timed(() => process.wait_for_exit(5m)),
      () => {
        for (tenths, state) in during_stop {
          wait(100ms * tenths)
          set_disk_fault(state.fault, optional: true)
        }
      },
    )

    power_loss()
    set_disk_fault(:ok)
    restart(with_admin)
    if lines_with("not saved", since).is_empty() {
      expect exit_code == 0 and held_answers() == held
    } else {
      expect exit_code == 1 and took >= 10s

      // In a scene nothing else runs, not even a timeout, while the log syncs to catch up.
      states = [state_at_stop] + during_stop.map(((_, state)) => state)
      expect took <= 11s or states.any(state => state.fault is :slow(_))
    }
  })
}

test "a stop that exits with 0 has lost nothing, whatever fails during it" {
  set_time_limit(120s)
  after_a_move(["a", "c"], () => {
    make_unsaved_changes(:full)
    held = held_answers()
    set_disk_fault(:ok)
    since = checkpoint()
    simulate(scenarios.send_sigterm)
    has_exited_cleanly = since.exit_codes().first() == 0

    power_loss()
    restart(with_admin)
    if has_exited_cleanly { expect held_answers() == held }
  })
}
