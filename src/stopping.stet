// The last step of a stop, which saves what's left and gives up if the disk won't take it in time.
import io
import tasks
import server/wal
import ./checkpoints
import ./journal { Backlog }
import ./timeline

const stop_timeout = 10s
const retry_interval = 100ms

// A stop's time runs from `began_at`. That can be well before it gets to save, since a drop may go
// on waiting for the disk.
pub data Shutdown { exit_code: u8, began_at: MonotonicTime }

// Returns the exit code once everything has been saved. If the stop's time runs out first, it ends
// the program with 1.
pub fn finish(shutdown: Shutdown) -> u8 {
  time_left = stop_timeout - (Clock.monotonic() - shutdown.began_at)
  tasks.limit_waits(time_left, save_all_or_quit)
  shutdown.exit_code
}

// Keeps trying until the task's time is up.
fn save_all_or_quit() {
  claim last try_to_save_all returned true
  claim before tasks.Exit.quit(code) { code == 1 }

  while not try_to_save_all() {
    if tasks.sleep(retry_interval) is not :woke {
      // Closing the log would wait for the disk again. Left open, it's as it would be after a kill.
      tasks.quit(io.report(1, "resolver: the latest changes to the cache were not saved"))
    }
  }
}

// Returns true if the time and the whole cache are safely on disk. Nothing else may be writing.
fn try_to_save_all() -> Bool {
  // It isn't enough that the log has taken a record, since its sync can still fail.
  claim if result {
    journal.save_mark returned true
      and Backlog.is_clear returned true
      and last wal.last_seq returned number
      and wal.wait_synced(number) returned true
  }

  claim before Backlog.is_clear { journal.save_mark returned true }
  claim before wal.last_seq { journal.save_mark returned true }

  if not journal.save_mark(timeline.mark()) { return false }
  checkpoints.catch_up()
  Backlog.is_clear() and wal.wait_synced(wal.last_seq())
}
