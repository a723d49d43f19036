// The names that the upstream is being asked about, and those that are queued for it.
must only panic explicitly

import ./protocol { Name }

// A miss is for a name that isn't cached, and a renewal for one that is. The third kind is for a
// kept name that's due. They take turns, so a flood of one kind can't hold up the others.
pub type Kind = miss | renewal | due

table turns_after(kind: Kind) -> [Kind; 3] {
  :miss    => [:renewal, :due, :miss]
  :renewal => [:due, :miss, :renewal]
  :due     => [:miss, :renewal, :due]
}

pub type Refreshes {
  pub readonly max_queued: Size,                 // for misses, and for renewals
  pub readonly queued: Map<Name, Kind> = Map(),  // oldest first
  pub readonly due: Set<Name> = Set(),           // these have no refresh until their turn comes
  pub readonly in_flight: Set<Name> = Set(),
  pub readonly outdated: Set<Name> = Set(),  // in flight, and dropped since the latest request
  pub readonly ids: Map<Name, Int> = Map(),
  next_id: Int = 0,
  last_started: Kind = :due,
}
  claim every name, _ in @queued { not @in_flight.has(name) }
  claim every name in @due { not @queued.has(name) and not @in_flight.has(name) }

  // A refresh has an id from when it's queued until it ends, and none has the next id yet.
  claim every name: Name {
    @ids.has(name) == (@queued.has(name) or @in_flight.has(name))
  }
  claim every _, id in @ids { id < @next_id }

pub fn Refreshes.new(max_queued: Size) -> Refreshes { Refreshes { max_queued } }

pub fn Refreshes.is_pending(self, name: Name) -> Bool { @queued.has(name) or @in_flight.has(name) }

pub fn Refreshes.queued_count(self, kind: Kind) -> Int { @queued.count((_, each) => each == kind) }

// Queues a refresh, unless the name has one already. Returns false if there's no room for it.
pub fn Refreshes.request(edit self, name: Name, kind: Kind) -> Bool {
  claim result == @is_pending(name)
  claim if (old self).queued_count(kind) < @max_queued { result }
  claim @in_flight == old @in_flight

  if @is_pending(name) { return true }
  if @queued_count(kind) >= @max_queued { return false }
  @due.retain(each => each != name)
  @queued[name] = kind
  @ids[name] = @next_id
  @next_id += 1
  true
}

// Puts these names in line, in place of those that were due, leaving out any with a refresh
// pending.
pub fn Refreshes.set_due(edit self, names: [Name]) {
  claim every name: Name {
    @due.has(name) == (names.has(name) and not @is_pending(name))
  }

  claim identical(@queued, old @queued)

  @due = Set.of(names.filter(name => not @is_pending(name)))
}

// Returns the name to ask about next. It's in flight until `finish` is called.
pub fn Refreshes.start_next(edit self) -> Name? {
  // A refresh never starts while the name has one in flight.
  claim if result is some(name) { not (old @in_flight).has(name) and @in_flight.has(name) }
  claim every name in old @in_flight { @in_flight.has(name) }
  claim (result is none) == ((old @queued).is_empty() and (old @due).is_empty())

  (name, kind) = try @next_in_line()
  if @due.has(name) {
    @due.retain(each => each != name)
    @ids[name] = @next_id
    @next_id += 1
  } else {
    @queued.retain((each, _) => each != name)
  }

  @in_flight.add(name)
  @last_started = kind
  name
}

fn Refreshes.next_in_line(self) -> (Name, Kind)? {
  for kind in turns_after(@last_started) {
    if @first_in_line(kind) is some(name) { return (name, kind) }
  }

  none
}

fn Refreshes.first_in_line(self, kind: Kind) -> Name? {
  if kind is :due and not @due.is_empty() { return @due.key_at(0) }
  for name, each in @queued {
    if each == kind { return name }
  }

  none
}

pub fn Refreshes.finish(edit self, name: Name) {
  claim not @in_flight.has(name)
  claim every other in old @in_flight { other == name or @in_flight.has(other) }

  if @in_flight.swap_remove(name) { _ = @ids.swap_remove(name) }
  @outdated.swap_remove(name)
}

pub fn Refreshes.note_drop(edit self, name: Name) {
  if @in_flight.has(name) { @outdated.add(name) }
}

pub fn Refreshes.note_request(edit self, name: Name) { @outdated.swap_remove(name) }
