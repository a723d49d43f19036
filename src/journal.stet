// Keeps the cache in a log on disk, so that it comes back after a restart.
//
// Queries don't wait for the disk. Losing an answer's record is no worse than never having asked,
// since the name's earlier answer still carries its own expiry. Only a drop waits for its record.
import bytes { Bytes }
import io
import tasks
import server/wal

import ./checkpoints
import ./grant { Grant }
import ./protocol { Name }
import ./resolver { Shared }
import ./timeline { Mark }

const upkeep_interval = 1s
const mark_interval = 1m
const last_save_timeout = 10s
const last_save_interval = 100ms
const drop_timeout = 4s

// The last record's mark says how the times in all of them relate to the date.
pub data Record { mark: Mark, stored: Stored? = none, dropped: Name? = none }

// Queries aren't logged, so a replay couldn't work out for itself which name was evicted.
pub data Stored { name: Name, grant: Grant, evicted: Name? = none }

Record is Bytes

// The log has a backlog from when the disk refuses a record until a checkpoint has made up for it.
pub shared port Backlog = BacklogFlag { set, clear, is_clear }

pub type BacklogFlag { is_set: Bool = false }

pub fn BacklogFlag.new() -> BacklogFlag { BacklogFlag {} }

// These two return true if they change it.
pub fn BacklogFlag.set(edit self) -> Bool { not replace(edit @is_set, true) }

pub fn BacklogFlag.clear(edit self) -> Bool { replace(edit @is_set, false) }

pub fn BacklogFlag.is_clear(self) -> Bool { not @is_set }

// Puts an answer in the cache and in the log. Nothing may wait between the two, or a checkpoint
// could begin there.
pub fn store(name: Name, grant: Grant) {
  // The log is given the whole of what happened to the cache, eviction included.
  claim Shared.store(name, grant) called and Shared.store.calls.size == 1
  claim wal.write.calls.size == 1
  claim before wal.write(encoded) {
    (last Shared.store returned evicted)
      and (last timeline.mark returned mark)
      and encoded == bytes.encode(Record { mark, stored: Stored { name, grant, evicted } })
  }

  claim never uses tasks except [wal.write]

  evicted = Shared.store(name, grant)
  _ = write(Record { mark: timeline.mark(), stored: Stored { name, grant, evicted } })
}

// Removes a name's answer at once, and returns true when that's safely on disk. It's logged even if
// nothing was held, since an earlier drop or eviction may not have been saved.
pub fn drop(name: Name) -> Bool {
  claim Shared.drop(name, _) called and Shared.drop.calls.size == 1
  claim before write(record) {
    Shared.drop called
      and last timeline.mark returned mark
      and record == Record { mark, dropped: name }
  }

  claim if result {
    last write returned some(number) and wal.wait_synced(number) returned true
  }

  // As in `store`, nothing waits between the cache's change and the log's.
  claim never uses tasks except [wal.write, is_synced_in_time]
  claim before is_synced_in_time(_) { write returned _ }

  mark = timeline.mark()
  Shared.drop(name, mark.time)
  number = write(Record { mark, dropped: name }) else return false
  is_synced_in_time(number)
}

// The log is still open during a stop, so that needn't end the wait.
fn is_synced_in_time(number: Int) -> Bool {
  as_cleanup(() => tasks.limit_waits(drop_timeout, () => wal.wait_synced(number)))
}

// Returns false if the disk refused it.
pub fn save_mark(mark: Mark) -> Bool {
  claim last write(Record { mark }) returned number and (number is not none) == result

  write(Record { mark }) is not none
}

// Returns the record's number, or none if the disk refused it.
fn write(record: Record) -> Int? {
  // The log is given the record as it is, and no refusal goes unnoted.
  claim wal.write(bytes.encode(record)) called
  claim if result is some(number) {
    wal.write(bytes.encode(record)) returned number
  } else {
    wal.write never returned _ and Backlog.set called
  }

  wal.write(bytes.encode(record)) catch e {
    if Backlog.set() { Log.line("couldn't save the cache, and will try again: {e}") }
    return none
  }
}

// Runs `serve` with the log's background work beside it, saves what's left, and closes the log.
// If that can't be saved in time, it ends the program with 1.
pub fn while_open<R: Owned, E>(serve: fn() -> R fails E) -> R fails E {
  claim save_mark called
  claim before save_mark(mark) {
    any timeline.mark returned made { made == mark }
  } except [serve]

  claim if succeeds { try_to_save_all returned true }

  // If the date was set back before this start, the next one has to know, even if `serve` fails.
  _ = save_mark(timeline.mark())
  tasks.cancel_when(
    () => tasks.cancel_when(() => {
      result = tasks.cancel_when(serve, keep_marks)
      tasks.limit_waits(last_save_timeout, save_all_or_quit)
      result
    }, wait_until_stop_is_overdue),
    checkpoints.run_writer,
  )
}

// `serve` may go on waiting for a drop after the signal, and that counts toward a stop's time.
fn wait_until_stop_is_overdue() {
  _ = Signal.wait_for_term()
  _ = tasks.sleep(last_save_timeout)
}

// Keeps trying until the task's time is up.
fn save_all_or_quit() {
  claim last try_to_save_all returned true
  claim before tasks.Exit.quit(code) { code == 1 }

  while not try_to_save_all() {
    if tasks.sleep(last_save_interval) is not :woke {
      // Closing the log would wait for the disk again. Left open, it's as it would be after a kill.
      tasks.quit(io.report(1, "resolver: the latest changes to the cache were not saved"))
    }
  }
}

// Returns true if the time and the whole cache are safely on disk. Nothing else may be writing.
fn try_to_save_all() -> Bool {
  // It isn't enough that the log has taken a record, since its sync can still fail.
  claim if result {
    save_mark returned true
      and Backlog.is_clear returned true
      and last wal.last_seq returned number
      and wal.wait_synced(number) returned true
  }

  claim before Backlog.is_clear { save_mark returned true }
  claim before wal.last_seq { save_mark returned true }

  if not save_mark(timeline.mark()) { return false }
  checkpoints.catch_up()
  Backlog.is_clear() and wal.wait_synced(wal.last_seq())
}

// After a boot the next process goes by the date, so it has to learn of it whenever that's set
// back. A recent mark also lets it notice more such changes that are made while the resolver is
// stopped.
fn keep_marks() {
  var saved: Mark? = none
  loop {
    mark = timeline.mark()
    if is_mark_due(mark, saved) and save_mark(mark) {
      saved = mark
      checkpoints.catch_up()
    }

    if tasks.sleep(upkeep_interval) is not :woke { return }
  }
}

fn is_mark_due(mark: Mark, saved: Mark?) -> Bool {
  last = saved else return true
  mark.is_set_back_since(last) or mark.time - last.time >= mark_interval
}
