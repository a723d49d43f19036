// The latest answer for each name. An answer stays until it's replaced or its room is needed, even
// past the stale cap, so that restarting with a longer cap brings it back.
must only panic explicitly

import lru { Lru }
import ./grant { Grant }
import ./protocol { Name, Outcome }

type Entry { grant: Grant }

pub type Cache { entries: Lru<Name, Entry> }

pub fn Cache.new(max_names: Int = 100_000) -> Cache {
  Cache { entries: Lru.new(max_entries: max_names, max_weight: 0) }
}

// If the cache is full, this evicts the name that has gone unused for longest.
pub fn Cache.store(edit self, name: Name, take grant: Grant) {
  _ = @entries.put(name, Entry { grant }, weight: 0)
}

pub fn Cache.has(self, name: Name) -> Bool { @entries.peek_index(name) is not none }

// Looks a name up for a client.
pub fn Cache.look_up(edit self, name: Name, now: Moment, stale_cap: Duration) -> Outcome {
  entry = @entries.lookup(name) else return :unavailable
  entry.grant.outcome(now, stale_cap)
}
