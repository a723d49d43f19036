// The latest answer for each name. An answer stays until it's replaced, dropped or evicted. It even
// stays past the stale cap, so that restarting with a longer cap brings it back.
must only panic explicitly

import ./grant { Grant, Standing }
import ./protocol { Holding, Name, Outcome }
import ./shelf { Shelf }

// Either kind of answer may fill the cache, so each shelf has room for all of it.
pub type Cache { known: Shelf, unknown: Shelf, pub readonly kept: Set<Name> }
  claim every method { identical(@kept, old @kept) }
  claim @known.max_names() == @unknown.max_names()
  claim @known.size() + @unknown.size() <= @known.max_names()

  // A name is on the shelf for its latest answer, and not on the other.
  claim every name: Name {
    (if @known.grant_for(name) is some(grant) { grant.answer is :known(_) } else { true })
      and (if @unknown.grant_for(name) is some(grant) { grant.answer is :unknown } else { true })
      and (@known.grant_for(name) is none or @unknown.grant_for(name) is none)
  }

// The answer that's held for a name. Claims about the cache are in terms of this.
pub spec fn Cache.grant_for(self, name: Name) -> Grant? {
  @known.grant_for(name) else @unknown.grant_for(name)
}

pub spec fn Cache.size(self) -> Int { @known.size() + @unknown.size() }

pub spec fn Cache.max_names(self) -> Int { @known.max_names() }

pub spec fn Cache.holds_same_as(self, other: Cache) -> Bool {
  @size() == other.size()
    and @max_names() == other.max_names()
    and every name: Name { @grant_for(name) == other.grant_for(name) }
}

pub fn Cache.new(max_names: Int = 100_000, take kept: Set<Name> = Set()) -> Cache {
  claim result.size() == 0 and result.max_names() == max(max_names, 1)
  claim every name: Name { result.grant_for(name) is none }
  claim identical(result.kept, old kept)

  Cache { known: Shelf(max_names), unknown: Shelf(max_names), kept }
}

// If the name is new and the cache is full, this evicts another, and returns it.
pub fn Cache.store(edit self, name: Name, take grant: Grant) -> Name? {
  claim @has_stored(name, old grant, result, old self)
  claim @spares_known_names(name, old self)

  // A kept name is never evicted.
  claim every other in @kept {
    other == name or @grant_for(other) == (old self).grant_for(other)
  }

  // An unknown name is evicted if there are 10,000 of them, and otherwise a known one is.
  claim if @max_names() == 100_000 and result is some(other) {
    ((old self).grant_for(other)?.answer is some(:unknown)) == ((old @unknown).size() >= 10_000)
  }

  @remove(name)
  is_full = @known.size() + @unknown.size() >= @known.max_names()
  evicted: Name? = if is_full { @evict() } else { none }
  match grant.answer {
    :known(_) => @known.add(name, grant)
    :unknown => @unknown.add(name, grant)
  }

  evicted
}

// Once unknown names have a tenth of the cache, room is made at their expense.
fn Cache.evict(edit self) -> Name {
  has_its_share = 10 * @unknown.size() >= @unknown.max_names()
  if has_its_share { @unknown.evict(@kept) } else { @known.evict(@kept) }
}

// Whether it's `before` with this answer stored. No other answer has changed, and one has been
// evicted only if its room was needed.
pub spec fn Cache.has_stored(
  self,
  name: Name,
  grant: Grant,
  evicted: Name?,
  before: Cache,
) -> Bool {
  is_new = before.grant_for(name) is none
  @grant_for(name) == grant
    and (every other: Name {
      other == name
        or @grant_for(other) == if evicted == other { none } else { before.grant_for(other) }
    })
    and (evicted is not none) == (is_new and before.size() == before.max_names())
    and (if evicted is some(other) { before.grant_for(other) is not none } else { true })
    and @size() == before.size() + (if is_new and evicted is none { 1 } else { 0 })
    and @max_names() == before.max_names()
}

// Whether every other name still has the `is` answer that it had in `before`, unless there were
// over 90,000 of those.
pub spec fn Cache.spares_known_names(self, name: Name, before: Cache) -> Bool {
  if before.max_names() != 100_000 or before.known.size() > 90_000 { return true }
  every other: Name {
    other == name
      or before.grant_for(other)?.answer is not some(:known(_))
      or @grant_for(other) == before.grant_for(other)
  }
}

// Takes out the unknown names and then the known ones, each from the longest unused on.
pub fn Cache.pop_oldest(edit self) -> (Name, Grant)? {
  claim (result is none) == ((old self).size() == 0)
  claim if result is some((name, grant)) {
    (old self).grant_for(name) == grant and @lacks_only(name, old self)
  }

  @unknown.pop_oldest() else @known.pop_oldest()
}

pub fn Cache.remove(edit self, name: Name) {
  claim @lacks_only(name, old self)

  @known.remove(name)
  @unknown.remove(name)
}

pub fn Cache.clear(edit self) {
  claim every name: Name { @grant_for(name) is none }
  claim @size() == 0 and @max_names() == (old self).max_names()

  self = Cache(@known.max_names(), @kept)
}

// Whether it holds what `before` did, apart from any answer for this name.
pub spec fn Cache.lacks_only(self, name: Name, before: Cache) -> Bool {
  @size() == before.size() - (if before.grant_for(name) is none { 0 } else { 1 })
    and @max_names() == before.max_names()
    and every other: Name {
      @grant_for(other) == if other == name { none } else { before.grant_for(other) }
    }
}

fn Cache.get(self, name: Name) -> read Grant? { @known.get(name) else @unknown.get(name) }

pub fn Cache.has(self, name: Name) -> Bool {
  claim result == (@grant_for(name) is not none)

  @get(name) is not none
}

pub fn Cache.expires_at(self, name: Name) -> Moment? { (try @get(name)).expires_at() }

pub fn Cache.outcome(self, name: Name, now: Moment, stale_cap: Duration) -> Outcome {
  claim if @grant_for(name) is some(grant) {
    result == grant.outcome(now, stale_cap)
  } else {
    result is :unavailable
  }

  held = @get(name) else return :unavailable
  held.outcome(now, stale_cap)
}

pub fn Cache.holding(self, name: Name, now: Moment, stale_cap: Duration) -> Holding {
  claim result
    == if @grant_for(name) is some(grant) { grant.holding(now, stale_cap) } else { :nothing }

  held = @get(name) else return :nothing
  held.holding(now, stale_cap)
}

pub fn Cache.count(self, standing: Standing, now: Moment, stale_cap: Duration) -> Int {
  @known.count(grant => grant.standing(now, stale_cap) == standing)
    + @unknown.count(grant => grant.standing(now, stale_cap) == standing)
}

// Notes that a client has asked for a name.
pub fn Cache.note_use(edit self, name: Name) {
  claim @holds_same_as(old self)

  @known.note_use(name)
  @unknown.note_use(name)
}

// The popular names that are about to expire, soonest first.
pub fn Cache.due_for_prefetch(self, now: Moment) -> List<Name> {
  (@known.due_for_prefetch(now) + @unknown.due_for_prefetch(now))
    .sorted_by(((_, time_left)) => time_left)
    .map(((name, _)) => name)
}
