// Keeps the cache in a log on disk, so that it comes back after a restart.
//
// Replies don't wait for the disk. Losing a record is no worse than never having asked, since the
// name's earlier answer still carries its own expiry.
import bytes { Bytes }
import tasks
import server/wal
import ./cache { Cache }
import ./grant { Grant }
import ./protocol { Name }
import ./resolver { Shared }
import ./timeline { Mark }

const upkeep_interval = 1s
const mark_interval = 1m
const checkpoint_timeout = 10s
const records_between_yields = 1000

// The last record's mark says how the times in all of them relate to the date.
data Record { mark: Mark, stored: Stored? = none }

// Queries aren't logged, so a replay couldn't work out for itself which name was evicted.
data Stored { name: Name, grant: Grant, evicted: Name? = none }

Record is Bytes

// ## Reading

pub data Recovered { cache: Cache, last_mark: Mark? = none }

pub fn open(folder: Path) -> (wal.Writer, Recovered) {
  var recovered = Recovered { cache: Cache() }
  log = wal.open(folder, "answers", encoded => {
    record = bytes.try_decode<Record>(encoded) else return false
    recovered.apply(record)
    true
  })

  (log, recovered)
}

fn Recovered.apply(edit self, record: Record) {
  @last_mark = record.mark
  Stored { name, grant, evicted } = record.stored else return
  if evicted is some(other) { @cache.remove(other) }
  _ = @cache.store(name, grant)
}

// ## Writing

// Whether the disk has refused a record since the last time that the whole cache was saved.
pub shared port Backlog = Refusals { note_refusal, take_refusal }

pub type Refusals { has_any: Bool = false }

pub fn Refusals.new() -> Refusals { Refusals {} }

// Returns true if it's the first.
pub fn Refusals.note_refusal(edit self) -> Bool { not replace(edit @has_any, true) }

pub fn Refusals.take_refusal(edit self) -> Bool { replace(edit @has_any, false) }

// Puts an answer in the cache and in the log. Nothing may wait between the two, or a checkpoint
// could begin there.
pub fn store(name: Name, grant: Grant) {
  evicted = Shared.store(name, grant)
  _ = write(Record { mark: timeline.mark(), stored: Stored { name, grant, evicted } })
}

fn write(record: Record) -> Bool {
  _ = wal.write(bytes.encode(record)) catch e {
    if Backlog.note_refusal() { Log.line("couldn't save the cache, and will try again: {e}") }
    return false
  }

  true
}

// Saves a mark. If the disk takes that after refusing earlier records, saves the whole cache too.
fn save_mark(mark: Mark) -> Bool {
  if not write(Record { mark }) { return false }
  if Backlog.take_refusal() {
    if tasks.limit_waits(checkpoint_timeout, wal.checkpoint_now) {
      Log.line("the cache has been saved again")
    } else {
      _ = Backlog.note_refusal()
    }
  }

  true
}

// Runs `serve` with the log's background work beside it, and then closes the log.
pub fn while_open<R: Owned>(serve: fn() -> R) -> R {
  tasks.cancel_when(
    () => {
      result = tasks.cancel_when(serve, keep_marks)
      _ = save_mark(timeline.mark())
      result
    },
    () => wal.run_writer(dump, encoded => bytes.try_decode<Record>(encoded) is not none),
  )
}

// The next process has to learn of it whenever the date is set back. A recent mark also lets it
// notice most such changes that are made while the resolver is stopped.
fn keep_marks() {
  var saved: Mark? = none
  loop {
    mark = timeline.mark()
    if is_mark_due(mark, saved) and save_mark(mark) { saved = mark }
    if tasks.sleep(upkeep_interval) is not :woke { return }
  }
}

fn is_mark_due(mark: Mark, saved: Mark?) -> Bool {
  last = saved else return true
  mark.is_set_back_since(last) or mark.time - last.time >= mark_interval
}

// This works from a copy, so that queries are answered meanwhile. The oldest name goes first, so a
// replay restores the order of eviction.
fn dump(checkpoint: wal.Checkpoint) -> Bool {
  mark = timeline.mark()
  var cache = Shared.copy_of_cache(), count = 0
  checkpoint.put(bytes.encode(Record { mark }))
  while cache.pop_oldest() is some((name, grant)) {
    checkpoint.put(bytes.encode(Record { mark, stored: Stored { name, grant } }))
    count += 1
    if count % records_between_yields == 0 and not checkpoint.yield_now() { return false }
  }

  true
}
