// The work that keeps the log up to date beside the resolver, from the start to the stop.
import tasks
import ./checkpoints
import ./journal
import ./stopping { Shutdown }
import ./timeline { Mark }

const upkeep_interval = 1s
const mark_interval = 1m

// Runs `serve`, finishes the stop that it returns, and closes the log. Returns the exit code.
pub fn while_open<E>(serve: fn() -> Shutdown fails E) -> u8 fails E {
  claim journal.save_mark called
  claim before journal.save_mark(mark) {
    any timeline.mark returned made { made == mark }
  } except [serve]

  claim if succeeds { stopping.try_to_save_all returned true }

  // If the date was set back before this start, the next one has to know, even if `serve` fails.
  _ = journal.save_mark(timeline.mark())

  // The stop needs the writer, so that ends last.
  tasks.cancel_when(() => serve_and_stop(serve), checkpoints.run_writer)
}

fn serve_and_stop<E>(serve: fn() -> Shutdown fails E) -> u8 fails E {
  // The marks end with `serve`, so nothing else is writing while the stop saves.
  shutdown = tasks.cancel_when(serve, keep_marks)
  stopping.finish(shutdown)
}

// After a boot the next process goes by the date, so it has to learn of it whenever that's set
// back. A recent mark also lets it notice more such changes that are made while the resolver is
// stopped. If the disk takes a mark, it's working, so that's when to catch up too.
fn keep_marks() {
  var saved: Mark? = none
  loop {
    mark = timeline.mark()
    if is_mark_due(mark, saved) and journal.save_mark(mark) {
      saved = mark
      checkpoints.catch_up()
    }

    if tasks.sleep(upkeep_interval) is not :woke { return }
  }
}

fn is_mark_due(mark: Mark, saved: Mark?) -> Bool {
  last = saved else return true
  mark.is_set_back_since(last) or mark.time - last.time >= mark_interval
}
