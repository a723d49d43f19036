import codec
import system { FakeDisk }
import unix { FakeProcess }
import ./protocol { Answer, Outcome, Seconds, Value }
import ./resolver { Resolver }
import ./timeline { Time, Timeline }

const noon = Moment.from_seconds(1_800_014_400)

fn record_of(name: Name, evicted: Name? = none) -> Record {
  grant = Grant { answer: :unknown, asked_at: noon, ttl: 60 }
  Record { mark: Mark { date: noon, time: noon }, stored: Stored { name, grant, evicted } }
}

test "a replay evicts the name that was evicted, and not the one that was stored first" {
  var recovered = Recovered { cache: Cache(max_names: 2) }
  for record in [record_of("a"), record_of("b"), record_of("c", evicted: "b")] {
    recovered.apply(record)
  }

  expect recovered.cache.has("a") and recovered.cache.has("c") and not recovered.cache.has("b")
}

test "a replay that has to make room for itself spares a kept name" {
  // The record of a drop that made room for c was refused.
  var recovered = Recovered { cache: Cache(max_names: 2, kept: Set.of<Name>(["a"])) }
  for record in [record_of("a"), record_of("b"), record_of("c")] { recovered.apply(record) }

  expect recovered.cache.has("a") and recovered.cache.has("c") and not recovered.cache.has("b")
}

test "a log from a release that evicted either kind of answer opens with the answers that it had" {
  var recovered = Recovered { cache: Cache(max_names: 2) }
  _ = recovered.cache.store("a", Grant { answer: :known("1"), asked_at: noon, ttl: 60 })
  for record in [record_of("b"), record_of("c", evicted: "a")] { recovered.apply(record) }

  expect recovered.cache.has("b") and recovered.cache.has("c") and not recovered.cache.has("a")
}

test "a record that was saved with no uptime can be read" {
  saved = codec.from_hex(
    "82da23b393822b08d8c61e0010e7821a65061e0010e7821a650683df30e13838d64161416283e45b5f9d70ff1e"
      + "0010e7821a6506c0cc04183c"
  ) else panic("that's hex")
  expect bytes.try_decode<Record>(saved) == record_of("a", evicted: "b")
}

test "a record that was saved before there were drops can be read" {
  saved = codec.from_hex(
    "82da23b393831c002b08d8c61b00a493d61e0010e7821a65061e0010e7821a650683df30e13838d6"
      + "4161416283e45b5f9d70ff1e0010e7821a6506c0cc04183c"
  ) else panic("that's hex")
  mark = Mark { date: noon, time: noon, uptime: 1h }
  expect bytes.try_decode<Record>(saved) == Record { ..record_of("a", evicted: "b"), mark }
}

test "a mark is due at first, and then after a minute" {
  saved = Mark { date: noon, time: noon }
  expect is_mark_due(saved, none)
  expect not is_mark_due(Mark { date: noon + 59s, time: noon + 59s }, saved)
  expect is_mark_due(Mark { date: noon + 60s, time: noon + 60s }, saved)
}

// ## A small cache, through the real log

const names: List<Name> = ["a", "b", "c", "d"]
const max_names = 2

type Index = Int where 0 <= it < 4
type Step = store(Index) | store_known(Index) | look_up(Index) | drop(Index) | checkpoint
type Run = List<Step> where it.size <= 8
type Runs = List<Run> where it.size <= 3

with Fs, Disk, FileInfo, FileControl = FakeDisk.new(), Process = FakeProcess.new()

// Starts from the log, takes the steps and stops. Returns what the cache held at either end.
fn run_process(steps: [Step], kept: [Name] = []) -> (List<Outcome>, List<Outcome>) {
  (log, recovered) = open("data", Cache(max_names, Set.of(kept)))
  (date, uptime) = timeline.read_clocks()
  with wal.Wal = take log,
      Backlog = Refusals(),
      Time = Timeline(date, uptime, recovered.last_mark),
      Shared = Resolver(rate: 1, stale_hours: 1, take recovered.cache, started_at: noon) {
    at_start = held()
    while_open(() => {
      for at, step in steps {
        match step {
          :store(i) => store_and_check(i, :unknown, Seconds(at + 1))
          :store_known(i) => store_and_check(i, :known("1"), Seconds(at + 1))
          :look_up(i) => _ = Shared.look_up(names[i], noon)
          :drop(i) => expect drop(names[i])
          :checkpoint => expect wal.checkpoint_now()
        }
      }
    })

    (at_start, held())
  }
}

fn held() -> List<Outcome> { names.map(name => Shared.best_outcome(name, noon)) }

// No other name loses its `is` answer while those take up nine tenths of the cache or less.
fn store_and_check(index: Index, answer: Answer, ttl: Seconds) {
  before = held()
  store(names[index], Grant { answer, asked_at: noon, ttl })
  if 10 * before.count(outcome => outcome is :fresh(:known(_), _)) > 9 * max_names { return }
  for other, outcome in held() {
    if other != index and before[other] is :fresh(:known(_), _) { expect outcome == before[other] }
  }
}

test "a full cache comes back with the same names" {
  (_, at_stop) = run_process([:store(0), :store(1), :look_up(0), :store(2)])
  expect at_stop == [:fresh(:unknown, 1), :unavailable, :fresh(:unknown, 4), :unavailable]
  expect run_process([]).0 == at_stop
}

test "a checkpoint keeps the order of eviction" {
  _ = run_process([:store(0), :store(1), :look_up(0), :checkpoint])
  (_, at_stop) = run_process([:store(2)])
  expect at_stop == [:fresh(:unknown, 1), :unavailable, :fresh(:unknown, 1), :unavailable]
}

test "a checkpoint keeps the order of eviction among known names too" {
  _ = run_process([:store_known(0), :store_known(1), :look_up(0), :checkpoint])
  (_, at_stop) = run_process([:store(2)])
  expect at_stop == [:fresh(:known("1"), 1), :unavailable, :fresh(:unknown, 1), :unavailable]
}

test "a name that was passed over is the next to be evicted, once it's no longer kept" {
  steps: List<Step> = each([:store(2)], [:store(2), :checkpoint])
  _ = run_process([Step.store(0), :store(1)] + steps, kept: ["a"])
  (at_start, at_stop) = run_process([:store(3)])
  expect at_start == [:fresh(:unknown, 1), :unavailable, :fresh(:unknown, 3), :unavailable]
  expect at_stop == [:unavailable, :unavailable, :fresh(:unknown, 3), :fresh(:unknown, 1)]
}

test "a record that can't be read stops the start" {
  (log, _) = open("data")
  with wal.Wal = take log {
    tasks.cancel_when(
      () => { expect wal.wait_synced(wal.write("junk")) },
      () => wal.run_writer(_ => true, _ => true),
    )
  }

  expect open("data") fails _
}

test "each process starts with the answers that the last one stopped with" (runs: Runs) {
  var expected = List.filled(names.size, Outcome.unavailable)
  for steps in runs {
    (at_start, at_stop) = run_process(steps)
    expect at_start == expected
    expected = at_stop
  }

  expect run_process([]).0 == expected
}

// ## A cache of the real size

// Starts from the log and stores these answers. Returns what `asked` get once they've expired.
fn store_and_ask(answers: [(Name, Answer)], asked: [Name], kept: [Name] = []) -> List<Outcome> {
  (log, recovered) = open("data", Cache(kept: Set.of(kept)))
  (date, uptime) = timeline.read_clocks()
  with wal.Wal = take log,
      Backlog = Refusals(),
      Time = Timeline(date, uptime, recovered.last_mark),
      Shared = Resolver(rate: 1, stale_hours: 24, take recovered.cache, started_at: noon) {
    for name in asked { _ = Shared.holding(name, noon) }  // Showing a name isn't a use of it.

    while_open(() => {
      for (name, answer) in answers { store(name, Grant { answer, asked_at: noon, ttl: 60 }) }
    })

    asked.map(name => Shared.best_outcome(name, noon + 1h))
  }
}

test "the office's names outlast a flood of unknown ones, and a restart" {
  set_time_limit(120s)
  office = List.filled_by(200, i => (Name("office{i + 1}"), Answer.known(Value("10.0.0.{i + 1}"))))
  junk = List.filled_by(100_000, i => (Name("junk{i + 1}"), Answer.unknown))
  asked = (office + junk[..201]).map(((name, _)) => name)
  expected = office.map(((_, answer)) => Outcome.stale(answer))
    + List.filled(200, Outcome.unavailable)
    + [Outcome.stale(:unknown)]

  expect store_and_ask(office + junk, asked) == expected
  expect store_and_ask([], asked) == expected
}

test "a full cache evicts the name after a kept one, which is still there when it isn't kept" {
  set_time_limit(120s)
  answer = Answer.known("10.0.0.7")
  _ = store_and_ask(List.filled_by(100_000, i => (Name("k{i + 1}"), answer)), [])

  expected = [Outcome.stale(answer), :unavailable]
  expect store_and_ask([("new", answer)], ["k1", "k2"], kept: ["k1"]) == expected
  expect store_and_ask([], ["k1", "k2"]) == expected
}
