// The latest answer for each name. An answer stays until it's replaced or its room is needed, even
// past the stale cap, so that restarting with a longer cap brings it back.
must only panic explicitly

import lru { Lru }
import ./grant { Grant }
import ./protocol { Name, Outcome }

// A name is popular once it has been asked for this many times since its answer arrived. The count
// starts again with each answer, so a name that nobody wants any more stops being prefetched.
const popular_hits = 3

type Entry { grant: Grant, hits: Int = 0 } where 0 <= hits <= popular_hits

fn Entry.is_due_for_prefetch(self, now: Moment) -> Bool {
  @hits == popular_hits and @grant.is_near_expiry(now)
}

pub type Cache { entries: Lru<Name, Entry> }
  // The Lru never drops an entry for its weight or its age.
  claim lru.is_well_formed(@entries) and lru.is_within_limits(@entries) and @entries.max_weight == 0
  claim every entry in @entries.entries { lru.never_expires(entry) }

// The answer that's held for a name. Claims about the cache are in terms of this.
pub spec fn Cache.grant_for(self, name: Name) -> Grant? { lru.value_of(@entries, name)?.grant }

pub spec fn Cache.size(self) -> Int { @entries.entries.size }

pub spec fn Cache.known_count(self) -> Int {
  @entries.entries.count(entry => entry.value.grant.answer is :known(_))
}

pub spec fn Cache.max_names(self) -> Int { @entries.max_entries }

pub spec fn Cache.holds_same_as(self, other: Cache) -> Bool {
  @size() == other.size()
    and @max_names() == other.max_names()
    and every name: Name { @grant_for(name) == other.grant_for(name) }
}

pub fn Cache.new(max_names: Int = 100_000) -> Cache {
  claim result.size() == 0 and result.max_names() == max(max_names, 1)
  claim every name: Name { result.grant_for(name) is none }

  Cache { entries: Lru.new(max_entries: max_names, max_weight: 0) }
}

// If the cache is full, this evicts the name that has gone unused for longest, and returns it.
pub fn Cache.store(edit self, name: Name, take grant: Grant) -> Name? {
  claim @has_stored(name, old grant, result, old self)

  // No flood can cost another name its `is` answer, unless there are over 90,000 of those.
  claim if @max_names() == 100_000 and (old self).known_count() <= 90_000 {
    every other: Name {
      if other != name and (old self).grant_for(other) is some(held) and held.answer is :known(_) {
        @grant_for(other) == held
      }
    }
  }

  needs_room = @entries.size() >= @entries.max_entries and not @has(name)
  evicted = if needs_room { @pop_oldest()?.0 } else { none }
  _ = @entries.put(name, Entry { grant }, weight: 0)
  evicted
}

// Whether it's `before` with this answer stored. No other answer has changed, and one has been
// evicted only if its room was needed.
pub spec fn Cache.has_stored(
  self,
  name: Name,
  grant: Grant,
  evicted: Name?,
  before: Cache,
) -> Bool {
  is_new = before.grant_for(name) is none
  @grant_for(name) == grant
    and (every other: Name {
      other == name
        or @grant_for(other) == if evicted == other { none } else { before.grant_for(other) }
    })
    and (evicted is not none) == (is_new and before.size() == before.max_names())
    and (if evicted is some(other) { before.grant_for(other) is not none } else { true })
    and @size() == before.size() + (if is_new and evicted is none { 1 } else { 0 })
    and @max_names() == before.max_names()
}

pub fn Cache.pop_oldest(edit self) -> (Name, Grant)? {
  claim (result is none) == ((old self).size() == 0)
  claim if result is some((name, grant)) {
    (old self).grant_for(name) == grant and @lacks_only(name, old self)
  }

  (name, entry) = try @entries.pop_oldest()
  (name, entry.grant)
}

pub fn Cache.remove(edit self, name: Name) {
  claim @lacks_only(name, old self)

  @entries.remove(name)
}

pub fn Cache.clear(edit self) {
  claim every name: Name { @grant_for(name) is none }
  claim @size() == 0 and @max_names() == (old self).max_names()

  @entries = Lru.new(max_entries: @entries.max_entries, max_weight: 0)
}

// Whether it holds what `before` did, apart from any answer for this name.
pub spec fn Cache.lacks_only(self, name: Name, before: Cache) -> Bool {
  @size() == before.size() - (if before.grant_for(name) is none { 0 } else { 1 })
    and @max_names() == before.max_names()
    and every other: Name {
      @grant_for(other) == if other == name { none } else { before.grant_for(other) }
    }
}

pub fn Cache.has(self, name: Name) -> Bool {
  claim result == (@grant_for(name) is not none)

  @entries.peek_index(name) is not none
}

pub fn Cache.outcome(self, name: Name, now: Moment, stale_cap: Duration) -> Outcome {
  claim if @grant_for(name) is some(grant) {
    result == grant.outcome(now, stale_cap)
  } else {
    result is :unavailable
  }

  index = @entries.peek_index(name) else return :unavailable
  @entries.value(index).grant.outcome(now, stale_cap)
}

// Notes that a client has asked for a name.
pub fn Cache.note_use(edit self, name: Name) {
  claim @holds_same_as(old self)

  index = @entries.find_index(name) else return
  spec before = @entries
  edit entry = @entries.value(index)
  if entry.hits < popular_hits { entry.hits += 1 }
  proof lru.value_of_after_update(@entries, before, index, name)
}

// The popular names that are about to expire, soonest first.
pub fn Cache.due_for_prefetch(self, now: Moment) -> List<Name> {
  @entries.entries
    .filter(entry => entry.value.is_due_for_prefetch(now))
    .sorted_by(entry => entry.value.grant.time_left(now))
    .map(entry => entry.key)
}
