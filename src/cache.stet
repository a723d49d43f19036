// The latest answer for each name. An answer stays until it's replaced or its room is needed, even
// past the stale cap, so that restarting with a longer cap brings it back.
must only panic explicitly

import lru { Lru }
import ./grant { Grant }
import ./protocol { Name, Outcome }

// A name is popular once it has been asked for this many times since its answer arrived. The count
// starts again with each answer, so a name that nobody wants any more stops being prefetched.
const popular_hits = 3

type Entry { grant: Grant, hits: Int = 0 } where 0 <= hits <= popular_hits

fn Entry.is_due_for_prefetch(self, now: Moment) -> Bool {
  @hits == popular_hits and @grant.is_near_expiry(now)
}

pub type Cache { entries: Lru<Name, Entry> }

pub fn Cache.new(max_names: Int = 100_000) -> Cache {
  Cache { entries: Lru.new(max_entries: max_names, max_weight: 0) }
}

// If the cache is full, this evicts the name that has gone unused for longest, and returns it.
pub fn Cache.store(edit self, name: Name, take grant: Grant) -> Name? {
  needs_room = @entries.size() >= @entries.max_entries and not @has(name)
  evicted = if needs_room { @pop_oldest()?.0 } else { none }
  _ = @entries.put(name, Entry { grant }, weight: 0)
  evicted
}

pub fn Cache.pop_oldest(edit self) -> (Name, Grant)? {
  (name, entry) = try @entries.pop_oldest()
  (name, entry.grant)
}

pub fn Cache.remove(edit self, name: Name) { @entries.remove(name) }

pub fn Cache.has(self, name: Name) -> Bool { @entries.peek_index(name) is not none }

pub fn Cache.outcome(self, name: Name, now: Moment, stale_cap: Duration) -> Outcome {
  index = @entries.peek_index(name) else return :unavailable
  @entries.value(index).grant.outcome(now, stale_cap)
}

// Notes that a client has asked for a name.
pub fn Cache.note_use(edit self, name: Name) {
  edit entry = @entries.lookup(name) else return
  if entry.hits < popular_hits { entry.hits += 1 }
}

// The popular names that are about to expire, soonest first.
pub fn Cache.due_for_prefetch(self, now: Moment) -> List<Name> {
  @entries.entries
    .filter(entry => entry.value.is_due_for_prefetch(now))
    .sorted_by(entry => entry.value.grant.time_left(now))
    .map(entry => entry.key)
}
