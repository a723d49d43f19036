import system { FakeDisk }
import unix { FakeProcess }

import ./cache { Cache }
import ./protocol { Answer, Outcome, Seconds, Value }
import ./replay
import ./resolver { Resolver }
import ./stopping { Shutdown }
import ./timeline { Time, Timeline }
import ./upkeep

const noon = Moment.from_seconds(1_800_014_400)

// ## Through the real log

with Fs, Disk, FileInfo, FileControl = FakeDisk.new(), Process = FakeProcess.new()

type Action =
  | store(answers: List<(Name, Answer)>, ttl: Seconds)
  | look_up(Name)
  | show(List<Name>)
  | drop(Name)
  | checkpoint

// Starts from the log, carries out the actions at noon, and stops. Returns what the watched names
// would get at `time`: once for the start, once after each action, and once for the stop.
fn run_process(
  take empty: Cache,
  actions: [Action],
  watched: [Name],
  time: Moment,
) -> List<List<Outcome>> {
  (log, recovered) = replay.open("data", empty)
  (date, uptime) = timeline.read_clocks()
  with wal.Wal = take log,
      Backlog = BacklogFlag(),
      Time = Timeline(date, uptime, recovered.last_mark),
      Shared = Resolver(rate: 1, stale_hours: 24, take recovered.cache, started_at: noon) {
    var held: List<List<Outcome>> = [outcomes(watched, time)]
    _ = upkeep.while_open(() => {
      for action in actions {
        carry_out(action)
        held.push(outcomes(watched, time))
      }

      Shutdown { exit_code: 0, began_at: Clock.monotonic() }
    })

    held + [outcomes(watched, time)]
  }
}

fn outcomes(watched: [Name], time: Moment) -> List<Outcome> {
  watched.map(name => Shared.best_outcome(name, time))
}

fn carry_out(action: Action) {
  match action {
    :store(answers, ttl) => {
      for (name, answer) in answers { store(name, Grant { answer, asked_at: noon, ttl }) }
    }
    :look_up(name) => _ = Shared.look_up(name, noon)
    :show(shown) => {
      for name in shown { _ = Shared.holding(name, noon) }
    }
    :drop(name) => expect drop(name)
    :checkpoint => expect wal.checkpoint_now()
  }
}

// ## A small cache

const names: List<Name> = ["a", "b", "c", "d"]
const max_names = 2

type Index = Int where 0 <= it < 4
type Step = store(Index) | store_known(Index) | look_up(Index) | drop(Index) | checkpoint
type Run = List<Step> where it.size <= 8
type Runs = List<Run> where it.size <= 3

// Runs a process with a small cache. Returns what that held at the start and at the stop.
fn run_steps(steps: [Step], kept: [Name] = []) -> (List<Outcome>, List<Outcome>) {
  actions = List.filled_by(steps.size, at => steps[at].action(ttl: Seconds(at + 1)))
  held = run_process(Cache(max_names, Set.of(kept)), actions, watched: names, time: noon)
  for at, step in steps {
    if step is :store(i) | :store_known(i) { expect_known_names_spared(i, held[at], held[at + 1]) }
  }

  (held[0], held[held.size - 1])
}

fn Step.action(self, ttl: Seconds) -> Action {
  match self {
    :store(i) => :store([(names[i], :unknown)], ttl)
    :store_known(i) => :store([(names[i], :known("1"))], ttl)
    :look_up(i) => :look_up(names[i])
    :drop(i) => :drop(names[i])
    :checkpoint => :checkpoint
  }
}

// No other name loses its `is` answer while those take up nine tenths of the cache or less.
fn expect_known_names_spared(stored: Index, before: [Outcome], after: [Outcome]) {
  if 10 * before.count(outcome => outcome is :fresh(:known(_), _)) > 9 * max_names { return }
  for other, outcome in after {
    if other != stored and before[other] is :fresh(:known(_), _) { expect outcome == before[other] }
  }
}

test "a full cache comes back with the same names" {
  (_, at_stop) = run_steps([:store(0), :store(1), :look_up(0), :store(2)])
  expect at_stop == [:fresh(:unknown, 1), :unavailable, :fresh(:unknown, 4), :unavailable]
  expect run_steps([]).0 == at_stop
}

test "a checkpoint keeps the order of eviction" {
  _ = run_steps([:store(0), :store(1), :look_up(0), :checkpoint])
  (_, at_stop) = run_steps([:store(2)])
  expect at_stop == [:fresh(:unknown, 1), :unavailable, :fresh(:unknown, 1), :unavailable]
}

test "a checkpoint keeps the order of eviction among known names too" {
  _ = run_steps([:store_known(0), :store_known(1), :look_up(0), :checkpoint])
  (_, at_stop) = run_steps([:store(2)])
  expect at_stop == [:fresh(:known("1"), 1), :unavailable, :fresh(:unknown, 1), :unavailable]
}

test "a name that was passed over is the next to be evicted, once it's no longer kept" {
  steps: List<Step> = each([:store(2)], [:store(2), :checkpoint])
  _ = run_steps([Step.store(0), :store(1)] + steps, kept: ["a"])
  (at_start, at_stop) = run_steps([:store(3)])
  expect at_start == [:fresh(:unknown, 1), :unavailable, :fresh(:unknown, 3), :unavailable]
  expect at_stop == [:unavailable, :unavailable, :fresh(:unknown, 3), :fresh(:unknown, 1)]
}

test "a record that can't be read stops the start" {
  (log, _) = replay.open("data")
  with wal.Wal = take log {
    tasks.cancel_when(
      () => { expect wal.wait_synced(wal.write("junk")) },
      () => wal.run_writer(_ => true, _ => true),
    )
  }

  expect replay.open("data") fails _
}

test "each process starts with the answers that the last one stopped with" (runs: Runs) {
  var expected = List.filled(names.size, Outcome.unavailable)
  for steps in runs {
    (at_start, at_stop) = run_steps(steps)
    expect at_start == expected
    expected = at_stop
  }

  expect run_steps([]).0 == expected
}

// ## A cache of the real size

// Runs a process that stores these answers. Returns what `asked` get once they've expired.
fn store_and_ask(answers: [(Name, Answer)], asked: [Name], kept: [Name] = []) -> List<Outcome> {
  // Showing a name isn't a use of it.
  actions: List<Action> = [:show(asked), :store(answers, ttl: 60)]
  held = run_process(Cache(kept: Set.of(kept)), actions, watched: asked, time: noon + 1h)
  held[held.size - 1]
}

test "the office's names outlast a flood of unknown ones, and a restart" {
  set_time_limit(120s)
  office = List.filled_by(200, i => (Name("office{i + 1}"), Answer.known(Value("10.0.0.{i + 1}"))))
  junk = List.filled_by(100_000, i => (Name("junk{i + 1}"), Answer.unknown))
  asked = (office + junk[..201]).map(((name, _)) => name)
  expected = office.map(((_, answer)) => Outcome.stale(answer))
    + List.filled(200, Outcome.unavailable)
    + [Outcome.stale(:unknown)]

  expect store_and_ask(office + junk, asked) == expected
  expect store_and_ask([], asked) == expected
}

test "a full cache evicts the name after a kept one, which is still there when it isn't kept" {
  set_time_limit(120s)
  answer = Answer.known("10.0.0.7")
  _ = store_and_ask(List.filled_by(100_000, i => (Name("k{i + 1}"), answer)), [])

  expected = [Outcome.stale(answer), :unavailable]
  expect store_and_ask([("new", answer)], ["k1", "k2"], kept: ["k1"]) == expected
  expect store_and_ask([], ["k1", "k2"]) == expected
}
