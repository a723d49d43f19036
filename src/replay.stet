// Opens the log at a start, and rebuilds the cache from its records.
import bytes
import server/wal
import ./cache { Cache }
import ./journal { Record, Stored }
import ./timeline { Mark }

pub data Recovered { cache: Cache, last_mark: Mark? = none }

pub fn open(folder: Path, take empty: Cache = Cache()) -> (wal.Writer, Recovered) {
  claim if succeeds {
    if result.1.last_mark is some(mark) { not mark.is_past_horizon() }
  }

  claim if succeeds { identical(result.1.cache.kept, (old empty).kept) }

  // The saved answers are given up for no other reason.
  claim before Recovered.start_over(held) { held.is_past_horizon() }
  claim never uses Cache.clear except [Recovered.start_over]

  var recovered = Recovered { cache: empty }
  log = wal.open(folder, "answers", encoded => {
    // Every record is replayed, and one that can't be read stops the start.
    claim result == (bytes.try_decode<Record> returned some(_))
    claim after bytes.try_decode<Record> returned some(record) { Recovered.apply(_, record) called }

    record = bytes.try_decode<Record>(encoded) else return false

    // The process that wrote this record had started over.
    if recovered.is_past_horizon() and not record.mark.is_past_horizon() { recovered.start_over() }
    recovered.apply(record)
    true
  })

  if recovered.is_past_horizon() {
    Log.line("the date has jumped by thousands of years in all, so the cache starts again empty")
    recovered.start_over()
  }

  (log, recovered)
}

fn Recovered.is_past_horizon(self) -> Bool { @last_mark is some(mark) and mark.is_past_horizon() }

fn Recovered.start_over(edit self) {
  @cache.clear()
  @last_mark = none
}

fn Recovered.apply(edit self, record: Record) {
  claim @last_mark == record.mark
  claim if record.stored is none and record.dropped is none { @cache.holds_same_as(old @cache) }
  claim if record.stored is none and record.dropped is some(name) {
    @cache.lacks_only(name, old @cache)
  }

  // Replaying a record gives the cache the answers that it had once that one was stored.
  claim if record.stored is some(Stored { name, grant, evicted }) {
    every live: Cache {
      if live.has_stored(name, grant, evicted, old @cache) { @cache.holds_same_as(live) }
    }
  }

  @last_mark = record.mark
  if record.stored is some(Stored { name, grant, evicted }) {
    if evicted is some(other) { @cache.remove(other) }
    _ = @cache.store(name, grant)
  } else if record.dropped is some(name) {
    @cache.remove(name)
  }
}
