// Writes each change to the cache to a log on disk, so that the cache comes back after a restart.
//
// Queries don't wait for the disk. Losing an answer's record is no worse than never having asked,
// since the name's earlier answer still carries its own expiry. A drop waits for its record, and a
// stop waits for all of them.
import bytes { Bytes }
import tasks
import server/wal
import ./grant { Grant }
import ./protocol { Name }
import ./resolver { Shared }
import ./timeline { Mark }

const drop_timeout = 4s

// The last record's mark says how the times in all of them relate to the date.
pub data Record { mark: Mark, stored: Stored? = none, dropped: Name? = none }

// Queries aren't logged, so a replay couldn't work out for itself which name was evicted.
pub data Stored { name: Name, grant: Grant, evicted: Name? = none }

Record is Bytes

// The log has a backlog from when the disk refuses a record until a checkpoint has made up for it.
pub shared port Backlog = BacklogFlag { set, clear, is_clear }

pub type BacklogFlag { is_set: Bool = false }

pub fn BacklogFlag.new() -> BacklogFlag { BacklogFlag {} }

// These two return true if they change it.
pub fn BacklogFlag.set(edit self) -> Bool { not replace(edit @is_set, true) }

pub fn BacklogFlag.clear(edit self) -> Bool { replace(edit @is_set, false) }

pub fn BacklogFlag.is_clear(self) -> Bool { not @is_set }

// Puts an answer in the cache and in the log. Nothing may wait between the two, or a checkpoint
// could begin there.
pub fn store(name: Name, grant: Grant) {
  // The log is given the whole of what happened to the cache, eviction included.
  claim Shared.store(name, grant) called and Shared.store.calls.size == 1
  claim wal.write.calls.size == 1
  claim before wal.write(encoded) {
    (last Shared.store returned evicted)
      and (last timeline.mark returned mark)
      and encoded == bytes.encode(Record { mark, stored: Stored { name, grant, evicted } })
  }

  claim never uses tasks except [wal.write]

  evicted = Shared.store(name, grant)
  _ = write(Record { mark: timeline.mark(), stored: Stored { name, grant, evicted } })
}

// Removes a name's answer at once, and returns true when that's safely on disk. It's logged even if
// nothing was held, since an earlier drop or eviction may not have been saved.
pub fn drop(name: Name) -> Bool {
  claim Shared.drop(name, _) called and Shared.drop.calls.size == 1
  claim before write(record) {
    Shared.drop called
      and last timeline.mark returned mark
      and record == Record { mark, dropped: name }
  }

  claim if result {
    last write returned some(number) and wal.wait_synced(number) returned true
  }

  // As in `store`, nothing waits between the cache's change and the log's.
  claim never uses tasks except [wal.write, is_synced_in_time]
  claim before is_synced_in_time(_) { write returned _ }

  mark = timeline.mark()
  Shared.drop(name, mark.time)
  number = write(Record { mark, dropped: name }) else return false
  is_synced_in_time(number)
}

// The log is still open during a stop, so that needn't end the wait.
fn is_synced_in_time(number: Int) -> Bool {
  as_cleanup(() => tasks.limit_waits(drop_timeout, () => wal.wait_synced(number)))
}

// Returns false if the disk refused it.
pub fn save_mark(mark: Mark) -> Bool {
  claim last write(Record { mark }) returned number and (number is not none) == result

  write(Record { mark }) is not none
}

// Returns the record's number, or none if the disk refused it.
fn write(record: Record) -> Int? {
  // The log is given the record as it is, and no refusal goes unnoted.
  claim wal.write(bytes.encode(record)) called
  claim if result is some(number) {
    wal.write(bytes.encode(record)) returned number
  } else {
    wal.write never returned _ and Backlog.set called
  }

  wal.write(bytes.encode(record)) catch e {
    if Backlog.set() { Log.line("couldn't save the cache, and will try again: {e}") }
    return none
  }
}
