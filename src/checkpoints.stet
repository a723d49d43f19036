// A checkpoint is a copy of the whole cache, which takes the place of the log's earlier records.
import bytes
import server/wal
import ./cache { Cache }
import ./journal { Backlog, Record, Stored }
import ./protocol { Name }
import ./resolver { Shared }
import ./timeline

const records_between_yields = 1000

// Syncs the log, and makes checkpoints as they're needed. It closes the log when it's canceled.
pub fn run_writer() {
  wal.run_writer(dump, encoded => bytes.try_decode<Record>(encoded) is not none)
}

// Saves the whole cache if the log has a backlog. That's a lot to write, so call it once the disk
// has taken a record again.
pub fn catch_up() {
  // A backlog isn't forgotten until the cache has been saved.
  claim after Backlog.clear returned true { wal.checkpoint_now returned true or Backlog.set called }

  // It's cleared first, so that a record that's refused during the checkpoint sets it again.
  if not Backlog.clear() { return }
  if wal.checkpoint_now() { Log.line("the cache has been saved again") } else { _ = Backlog.set() }
}

// This works from a copy, so that queries are answered meanwhile. The oldest name of each kind goes
// first, so a replay restores the order of eviction.
fn dump(checkpoint: wal.Checkpoint) -> Bool {
  // A checkpoint that's finished has every answer, and it never has any other.
  claim if result {
    last Shared.copy_of_cache returned whole and every name: Name { is_dumped(whole, name) }
  }

  // It has the time too, even if the cache is empty.
  claim put called
  claim before put(_, record) { last timeline.mark returned mark and record.mark == mark }

  claim before put(_, record) { record.dropped is none }
  claim before put(_, record) {
    if record.stored is some(Stored { name, grant, evicted }) {
      last Shared.copy_of_cache returned whole
        and whole.grant_for(name) == grant
        and evicted is none
    }
  }

  mark = timeline.mark()
  var cache = Shared.copy_of_cache(), count = 0
  spec whole = cache
  put(checkpoint, Record { mark })
  while cache.pop_oldest() is some((name, grant)) {
    invariant every each: Name {
      cache.grant_for(each) is none or cache.grant_for(each) == whole.grant_for(each)
    }

    invariant every each: Name { cache.grant_for(each) is not none or is_dumped(whole, each) }

    put(checkpoint, Record { mark, stored: Stored { name, grant } })
    count += 1
    if count % records_between_yields == 0 and not checkpoint.yield_now() { return false }
  }

  true
}

fn put(checkpoint: wal.Checkpoint, record: Record) {
  claim wal.Checkpoint.put(_, bytes.encode(record)) called

  checkpoint.put(bytes.encode(record))
}

spec fn is_dumped(cache: Cache, name: Name) -> Bool {
  cache.grant_for(name) is none or any put(_, record) returned _ { record.stored?.name == name }
}
