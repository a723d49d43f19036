// Answers in the order in which they were last used. The cache has a shelf for each kind of answer,
// and a shelf never evicts one by itself.
must only panic explicitly

import lru { Lru }
import ./grant { Grant }
import ./protocol { Name }

// A name is popular once it has been asked for this many times since its answer arrived. The count
// starts again with each answer, so a name that nobody wants any more stops being prefetched.
const popular_hits = 3

type Entry { grant: Grant, hits: Int = 0 } where 0 <= hits <= popular_hits

fn Entry.is_due_for_prefetch(self, now: Moment) -> Bool {
  @hits == popular_hits and @grant.is_near_expiry(now)
}

// `spared` has the kept names that an eviction has passed over, until they're next used. They're
// older than all of `entries`, which matters if a later start doesn't keep them.
pub type Shelf { entries: Lru<Name, Entry>, spared: Lru<Name, Entry> }
  // Neither Lru ever drops an entry for its weight, its age or lack of room.
  claim lru.is_well_formed(@entries) and lru.is_within_limits(@entries) and @entries.max_weight == 0
  claim lru.is_well_formed(@spared) and lru.is_within_limits(@spared) and @spared.max_weight == 0
  claim every entry in @entries.entries { lru.never_expires(entry) }
  claim every entry in @spared.entries { lru.never_expires(entry) }
  claim @entries.size() + @spared.size() <= @entries.max_entries == @spared.max_entries

  claim every name: Name {
    lru.value_of(@entries, name) is none or lru.value_of(@spared, name) is none
  }

pub spec fn Shelf.grant_for(self, name: Name) -> Grant? {
  lru.value_of(@entries, name)?.grant else lru.value_of(@spared, name)?.grant
}

pub fn Shelf.size(self) -> Int { @entries.size() + @spared.size() }

pub fn Shelf.max_names(self) -> Int { @entries.max_entries }

pub fn Shelf.new(max_names: Int) -> Shelf {
  claim result.size() == 0 and result.max_names() == max(max_names, 1)
  claim every name: Name { result.grant_for(name) is none }

  Shelf {
    entries: Lru.new(max_entries: max_names, max_weight: 0),
    spared: Lru.new(max_entries: max_names, max_weight: 0),
  }
}

pub fn Shelf.add(edit self, name: Name, take grant: Grant) {
  proved require @grant_for(name) is none and @size() < @max_names()
  claim @grant_for(name) == old grant and (old self).lacks_only(name, self)

  _ = @entries.put(name, Entry { grant }, weight: 0)
}

pub fn Shelf.pop_oldest(edit self) -> (Name, Grant)? {
  claim (result is none) == ((old self).size() == 0)
  claim if result is some((name, grant)) {
    (old self).grant_for(name) == grant and @lacks_only(name, old self)
  } else {
    identical(self, old self) and every name: Name { @grant_for(name) is none }
  }

  (name, entry) = try (@spared.pop_oldest() else @entries.pop_oldest())
  (name, entry.grant)
}

// Removes the name that has gone unused for longest, of those that aren't kept.
pub fn Shelf.evict(edit self, kept: Set<Name>) -> Name {
  claim not kept.has(result)
  claim (old self).grant_for(result) is not none and @lacks_only(result, old self)

  loop {
    invariant @size() == (old self).size() and @max_names() == (old self).max_names()
    invariant every other: Name { @grant_for(other) == (old self).grant_for(other) }

    (name, entry) = @entries.pop_oldest()
      else panic("a shelf that's evicted from is far larger than the kept list")
    if not kept.has(name) { return name }
    _ = @spared.put(name, entry, weight: 0)
  }
}

pub fn Shelf.remove(edit self, name: Name) {
  claim @lacks_only(name, old self)

  @entries.remove(name)
  @spared.remove(name)
}

// Whether it holds what `before` did, apart from any answer for this name.
pub spec fn Shelf.lacks_only(self, name: Name, before: Shelf) -> Bool {
  @size() == before.size() - (if before.grant_for(name) is none { 0 } else { 1 })
    and @max_names() == before.max_names()
    and every other: Name {
      @grant_for(other) == if other == name { none } else { before.grant_for(other) }
    }
}

// This doesn't count as a use.
pub fn Shelf.get(self, name: Name) -> read Grant? {
  claim result == @grant_for(name)

  if @entries.peek_index(name) is some(index) { return @entries.value(index).grant }
  @spared.value(try @spared.peek_index(name)).grant
}

pub fn Shelf.count(self, matches: fn(Grant) -> Bool) -> Int {
  @entries.entries.count(entry => matches(entry.value.grant))
    + @spared.entries.count(entry => matches(entry.value.grant))
}

pub fn Shelf.note_use(edit self, name: Name) {
  claim @size() == (old self).size() and @max_names() == (old self).max_names()
  claim every other: Name { @grant_for(other) == (old self).grant_for(other) }

  @stop_sparing(name)
  index = @entries.find_index(name) else return
  spec before = @entries
  edit entry = @entries.value(index)
  if entry.hits < popular_hits { entry.hits += 1 }
  proof lru.value_of_after_update(@entries, before, index, name)
}

fn Shelf.stop_sparing(edit self, name: Name) {
  claim @size() == (old self).size() and @max_names() == (old self).max_names()
  claim every other: Name { @grant_for(other) == (old self).grant_for(other) }

  index = @spared.peek_index(name) else return
  _ = @entries.put(name, @spared.value(index), weight: 0)
  @spared.remove(name)
}

// The popular names that are about to expire, each with the time that it has left.
pub fn Shelf.due_for_prefetch(self, now: Moment) -> List<(Name, Duration)> {
  due_among(@spared, now) + due_among(@entries, now)
}

fn due_among(held: Lru<Name, Entry>, now: Moment) -> List<(Name, Duration)> {
  held.entries
    .filter(entry => entry.value.is_due_for_prefetch(now))
    .map(entry => (entry.key, entry.value.grant.time_left(now)))
}
