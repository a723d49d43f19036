// Checks the rules in NOTES.md from outside, over generated days at the office and under simulated
// faults. Each value that the directory gives says which name it's for and when it was granted, so
// any reply can be judged against the true time.
import sim
import tasks
import server/scenarios { checkpoint, move_clock, set_disk_fault, wait }
import ./office {
  Directory, FakeDirectory, Stop, Uptime, UptimeShift, ask, command, has_one_refresh_per_name,
  reboot, restart, restart_keeping, stop, timed_stop, with_admin, with_kept, with_office,
}

with scenarios, Directory = FakeDirectory(), Uptime = UptimeShift()

const options: List<Text> = ["--rate", "2", "--stale-hours", "1"]
const rate = 2
const cap_ms = 3_600_000

table Machine | ttl: Int | delay: Duration {
  printer     | 5        | 10ms
  scanner     | 60       | 400ms
  plotter     | 600      | 1500ms
  copier      | 60       | 4500ms
}

fn fill_directory() {
  for machine in Machine.all {
    Directory.set_script(machine.name, [(machine.delay, "fresh ID NAME {machine.ttl} is NAME NOW")])
  }
}

// Expects a reply that was given at `served_at` or later to keep the rules. Returns when its answer
// expires, or none if it has no answer.
fn check_reply(machine: Machine, reply: Str, served_at: Int) -> Int? {
  if reply == "unavailable" { return none }
  (status, value) = reply.cut_text(" is {machine.name} ")
  granted_at = value?.to_int() else panic("not an answer for {machine.name}: {reply}")
  expires_at = granted_at + machine.ttl * 1000
  if status == "stale" {
    expect served_at <= expires_at + cap_ms
  } else {
    seconds = status.strip_prefix("fresh ")?.to_int() else panic("not an answer: {reply}")
    expect served_at + seconds * 1000 <= expires_at
  }

  expires_at
}

// ## Generated days

table Pause | length: Duration {
  moment    | 700ms
  seconds   | 4s
  minute    | 55s
  half_hour | 30m
  hour      | 1h
}

type Event =
  | ask(Machine)
  | everyone_asks
  | pause(Pause)
  | drop_link
  | restore_link
  | restart(Stop, Pause?, is_reboot: Bool)
  | set_date_back(Pause)

type Day = List<Event> where it.size <= 12

// `expiries` has the latest expiry that a client has seen for each name.
fn ask_together(machines: [Machine], edit expiries: Map<Machine, Int>) {
  seen_before = expiries
  asked_at = scenarios.now()
  replies =
    tasks.map_index(machines.size, i => (ask(machines[i].name, "desk-{i}"), scenarios.now()))
  for i, (reply, noticed_at) in replies {
    // A scene's client notices a reply up to 3 ms after it was sent.
    served_at = max(asked_at, noticed_at - 3)
    machine = machines[i]
    if check_reply(machine, reply, served_at) is some(expires_at) {
      // The answer hasn't aged early, and isn't older than one from before this round. A stale
      // one has less than no time left.
      seconds = reply.strip_prefix("fresh ")?.cut(' ').0.to_int() else -1
      expect noticed_at + (seconds + 1) * 1000 >= expires_at - 5
      expect expires_at >= (seen_before.get(machine) else 0)
      expiries[machine] = max(expires_at, expiries.get(machine) else 0)
    } else if expiries.get(machine) is some(expires_at) {
      // The resolver's count began when it sent its request, a moment before that arrived.
      expect noticed_at >= expires_at + cap_ms - 5
    }
  }
}

fn live_through_event(event: Event, edit expiries: Map<Machine, Int>, restart_options: [Text]) {
  match event {
    :ask(machine) => ask_together([machine], edit expiries)
    :everyone_asks =>
      ask_together(Machine.all.flat_map(each => List.filled(3, each)), edit expiries)
    :pause(pause) => wait(pause.length, jumps: 10)
    :drop_link => Directory.set_silent(true)
    :restore_link => Directory.set_silent(false)
    :restart(how, pause, is_reboot) => {
      wait(100ms)  // A power loss may take an answer that has only just arrived.
      stop(how)
      wait(pause?.length else 0s, jumps: 10)
      if is_reboot { reboot() }
      restart(restart_options)
    }
    :set_date_back(pause) => {
      move_clock(-pause.length)
      wait(1100ms)  // The resolver has to be running for a second to note it.
    }
  }
}

fn live_through(day: [Event]) {
  var expiries = Map<Machine, Int>()
  ask_together(Machine.all, edit expiries)
  for event in day { live_through_event(event, edit expiries, options) }

  Directory.set_silent(true)
  ask_together(Machine.all, edit expiries)
}

test "the rules hold on any day" (day: Day) {
  set_time_limit(120s)
  with_office(options, () => {
    fill_directory()
    always(has_one_refresh_per_name, () => live_through(day))

    // Nothing is held up here, so the whole margin of 100 ms has to be left.
    expect Directory.peak_within(1099ms) <= rate
  })
}

test "the rules hold for a query that comes a whole second into a TTL" {
  with_office(options, () => {
    fill_directory()
    live_through([:pause(:half_hour), :ask(:plotter), :everyone_asks])
  })
}

// ## Days with an administrator

// Drops a name while a client is asking for it. Returns when, if the drop was confirmed.
fn drop_during_query(machine: Machine, pause: Duration) -> Int? {
  (dropped_at, _) = tasks.all(
    () => {
      wait(pause)
      sent_at = scenarios.now()
      reply = command("drop 1 {machine.name}", "admin-{sent_at}")
      if reply == "dropped 1 {machine.name}" { some(sent_at) } else { none }
    },
    () => { _ = ask(machine.name, "early-{scenarios.now()}") },
  )
  dropped_at
}

fn expect_nothing_from_before(dropped_at: Int, machine: Machine) {
  asked_at = scenarios.now()
  reply = ask(machine.name, "late-{asked_at}")
  if reply != "" and check_reply(machine, reply, asked_at) is some(expires_at) {
    expect expires_at - machine.ttl * 1000 >= dropped_at
  }
}

// Renews a name, and expects any answer to have been asked for after that. Returns the reply's
// first word, or "" if there's no reply.
fn renew(machine: Machine, client: Str) -> Text {
  sent_at = scenarios.now()
  reply = command("renew 1 {machine.name}", client, limit: 15_010ms)
  if reply.strip_prefix("renewed 1 {machine.name} is {machine.name} ") is some(granted_at) {
    expect granted_at.to_int() is some(millis) and millis >= sent_at
  } else {
    expect reply == "unrenewed 1 {machine.name}" or reply == ""
  }

  reply.cut(' ').0
}

type AdminEvent = office(Event) | drop(Machine, is_late: Bool) | renew(Machine)
type AdminDay = List<AdminEvent> where it.size <= 8

test "the rules hold on any day, whatever is dropped or kept" (day: AdminDay, kept: [Machine]) {
  set_time_limit(120s)
  with_office(options, () => {
    fill_directory()
    restart_keeping(kept.map(machine => "{machine.name}\n").join(""), options)
    always(has_one_refresh_per_name, () => {
      var expiries = Map<Machine, Int>(), drops = Map<Machine, Int>()
      ask_together(Machine.all, edit expiries)
      for event in day {
        match event {
          :office(usual) => live_through_event(usual, edit expiries, with_kept + options)
          :drop(machine, is_late) => {
            dropped_at = drop_during_query(machine, if is_late { 1200ms } else { 200ms })
            drops[machine] = dropped_at else panic("the disk works")
            _ = expiries.swap_remove(machine)
          }
          :renew(machine) => { expect renew(machine, "admin-{scenarios.now()}") != "" }
        }

        for machine, dropped_at in drops { expect_nothing_from_before(dropped_at, machine) }
      }

      Directory.set_silent(true)
      ask_together(Machine.all, edit expiries)
    })

    expect Directory.peak_within(1099ms) <= rate
  })
}

// Each comes a while after the one before, without waiting for that one's reply.
type Action = ask | renew | drop
type Gap = Int where 0 <= it <= 25
type Rush = List<(Action, Gap)> where it.size <= 8

test "a renew gets an answer from after its command, whatever else is going on" (
  rush: Rush,
  machine: Machine,
) {
  set_time_limit(120s)
  with_office(options + with_admin, () => {
    fill_directory()
    has_drop = rush.any(((action, _)) => action is :drop)
    always(has_one_refresh_per_name, () => tasks.each_index(rush.size, i => {
      wait(100ms * rush[..i + 1].sum(((_, gap)) => gap))
      sent_at = scenarios.now()
      match rush[i].0 {
        :ask => _ = check_reply(machine, ask(machine.name, "desk-{i}"), sent_at)
        :drop => {
          expect command("drop 1 {machine.name}", "admin-{i}").starts_with("dropped")
        }
        :renew => {
          // The upstream is working, so only a drop can make it fail.
          reply = renew(machine, "admin-{i}")
          expect reply == "renewed" or (has_drop and reply == "unrenewed")
        }
      }
    }))

    expect Directory.peak_within(1099ms) <= rate
  })
}

// ## A slow upstream

type Tenths = Int where 0 <= it <= 80

test "any reply within 5 seconds is heard, and the rules hold however slow it is" (tenths: Tenths) {
  set_time_limit(120s)
  delay = 100ms * tenths + 50ms
  machines = [Machine.scanner, :plotter, :copier]
  with_office(options, () => {
    for machine in machines {
      Directory.set_script(machine.name, [(delay, "fresh ID NAME {machine.ttl} is NAME NOW")])
    }

    // Clients keep coming while the refreshes wait.
    always(has_one_refresh_per_name, () => tasks.each_index(12, i => {
      wait(700ms * i)
      machine = machines[i % machines.size]
      asked_at = scenarios.now()
      _ = check_reply(machine, ask(machine.name, "desk-{i}"), asked_at)
      expect scenarios.now() - asked_at <= 4010
    }))

    wait(10s)
    Directory.set_silent(true)
    for machine in machines {
      if delay < 5s {
        expect Directory.count(machine.name) == if delay < 1s { 1 } else { 2 }
      }

      asked_at = scenarios.now()
      expect (check_reply(machine, ask(machine.name), asked_at) is not none) == (delay < 5s)
    }

    expect Directory.peak_within(1099ms) <= rate
  })
}

// ## A date that can't be trusted

// A process runs for a while and is stopped, and the next starts after a while.
type Turn {
  is_disk_full: Bool,
  running: Pause,
  set_back_before_stop: Pause?,
  how: Stop,
  stopped: Pause,
  set_back_before_start: Pause?,
}

type Turns = List<Turn> where 1 <= it.size <= 3

test "answers keep their true age through an outage, whenever the date is set back" (turns: Turns) {
  set_time_limit(120s)
  with_office(options, () => {
    fill_directory()
    var expiries = Map<Machine, Int>(), latest_date = 0, has_been_full = false
    ask_together(Machine.all, edit expiries)
    Directory.set_silent(true)
    wait(100ms)  // A power loss may take an answer that has only just arrived.
    for turn in turns {
      set_disk_fault(if turn.is_disk_full { :full } else { :ok }, optional: true)
      wait(turn.running.length, jumps: 10)
      latest_date = max(latest_date, checkpoint().at)
      move_clock(-(turn.set_back_before_stop?.length else 0s))
      if turn.how is :sigterm {
        // After a start on a full disk, the log can take half a minute to notice that there's room.
        may_be_behind = has_been_full and turn.running.length < 55s
        (exit_code, _) = timed_stop()
        expect if turn.is_disk_full { exit_code == 1 } else { exit_code == 0 or may_be_behind }
        latest_date = max(latest_date, checkpoint().at)
      } else {
        stop(turn.how)
      }

      has_been_full = has_been_full or turn.is_disk_full
      wait(turn.stopped.length, jumps: 10)
      move_clock(-(turn.set_back_before_start?.length else 0s))

      // A start may give the answers up, but only if the resolver has run at a later date.
      if checkpoint().at <= latest_date { expiries.clear() }
      restart(options)
      ask_together(Machine.all, edit expiries)
    }
  })
}

// ## Faults

// A fault can hold a reply up or lose it, so it's only known to be served after it was asked for.
fn ask_under_faults(round: Str) {
  machines = [Machine.printer, :printer, :scanner, :scanner]
  tasks.each_index(machines.size, i => {
    asked_at = scenarios.now()
    reply = ask(machines[i].name, "{round}-{i}")
    if reply != "" { _ = check_reply(machines[i], reply, asked_at) }
  })
}

fn go_through_outage() {
  ask_under_faults("before")
  Directory.set_silent(true)
  wait(5s)
  ask_under_faults("during")
  Directory.set_silent(false)
  ask_under_faults("after")
}

// No sender can keep a request that's held up on its way from arriving among later ones.
test "the upstream's limit is kept whatever fails, unless a request is held up" {
  set_time_limit(120s)
  with_office(options, () => {
    fill_directory()
    sim.set_max_delay(20ms)
    simulate(except: [:late_request, :slow], go_through_outage)
    expect Directory.peak_rate() <= rate
  })
}

// Here names queue for the limit, so each request leaves as early as it may.
test "the upstream's limit is kept under a backlog, with delays that are within the margin" {
  set_time_limit(120s)
  with_office(options, () => {
    // The simulator can delay a request three times before the directory notes it, so 99 ms in all.
    sim.set_max_delay(33ms)
    simulate(except: [:late_request, :slow], () => {
      tasks.each_index(3 * rate, i => { _ = ask("host-{i}", "desk-{i}") })
    })

    expect Directory.peak_rate() <= rate
  })
}

test "the other rules hold whatever fails, as the upstream goes silent and returns" {
  set_time_limit(120s)
  with_office(options, () => {
    fill_directory()
    expect ask("plotter").starts_with("fresh")
    wait(10m)
    always(has_one_refresh_per_name, () => simulate(go_through_outage))

    // It has recovered, and what it had saved is still there.
    wait(1m)
    expect ask("printer").starts_with("fresh 4 ")
    Directory.set_silent(true)
    wait(1m)
    stop(:power_loss)
    restart(options)
    for machine in [Machine.printer, :plotter] {
      reply = ask(machine.name)
      expect reply.starts_with("stale") and check_reply(machine, reply, scenarios.now()) is not none
    }
  })
}

test "a confirmed drop holds whatever fails, and then through a power failure" {
  set_time_limit(120s)
  with_office(options, () => {
    fill_directory()
    expect ask("scanner").starts_with("fresh")
    wait(1m)
    restart_keeping("printer\n", options)
    wait(2s)

    // The old answer is held, and a request for a new one is on its way.
    confirmed_at = always(has_one_refresh_per_name, () => simulate(() => {
      dropped_at = try drop_during_query(:scanner, 200ms)
      Directory.set_silent(true)
      expect_nothing_from_before(dropped_at, :scanner)
      some(dropped_at)
    }))

    stop(:power_loss)
    restart(with_kept + options)
    if confirmed_at is some(dropped_at) { expect_nothing_from_before(dropped_at, :scanner) }
  })
}

test "renews keep their rules whatever fails" {
  set_time_limit(120s)
  with_office(options + with_admin, () => {
    fill_directory()

    // A jump of the date ages every answer, so the plotter's expiry is compared with its twin's.
    twins = ["plotter", "twin"]
    for name in twins { Directory.set(name, 600, "10.0.0.7") }

    tasks.each_index(2, i => { expect ask(twins[i], twins[i]).starts_with("fresh") })
    wait(1s)

    // The second renew comes while the first one's request is on its way, and the third has to
    // fail.
    Directory.set_script("plotter", [(10ms, "unavailable ID NAME")])
    machines = [Machine.scanner, :scanner, :plotter]
    always(has_one_refresh_per_name, () => simulate(() => tasks.each_index(3, i => {
      wait(200ms * i)
      _ = renew(machines[i], "admin-{i}")
    })))

    wait(1m)
    replies = tasks.map(twins, name => ask(name, name))
    expect replies[0] == replies[1] and replies[0].ends_with("is 10.0.0.7")
  })
}
