// The names that are in line for the upstream, and those that it's being asked about.
must only panic explicitly

import ./protocol { Name }

// The lines take turns, so a flood in one can't hold up the others. The first two are the queues.
// The third is for kept names that are due, which have no refresh pending until their turn comes.
pub type Line = new_names | cached_names | due_names

table turns_after(line: Line) -> [Line; 3] {
  :new_names    => [:cached_names, :due_names, :new_names]
  :cached_names => [:due_names, :new_names, :cached_names]
  :due_names    => [:new_names, :cached_names, :due_names]
}

// A refresh that has started.
pub data Flight {
  id: Int,
  is_outdated: Bool = false,  // The name has been dropped since the latest request.
  has_answer: Bool = false,   // An answer has been stored.
}

// A name gets an id as it joins a line, which tells this refresh from the name's next one.
pub type Refreshes {
  pub readonly max_queued: Size,                       // in each of the two queues
  lines: [Map<Name, Int>; 3] = [Map(), Map(), Map()],  // names and their ids, oldest first
  pub readonly in_flight: Map<Name, Flight> = Map(),
  next_id: Int = 0,
  last_turn: Line = :due_names,
}
  // A name is in one place at most.
  claim every name: Name, line: Line {
    if @is_in(line, name) { not @in_flight.has(name) }
  }
  claim every name: Name, line: Line, other: Line {
    if @is_in(line, name) and @is_in(other, name) { line == other }
  }

  // No name has the next id yet.
  claim every name: Name, line: Line {
    if @lines[Int(line)].get(name) is some(id) { id < @next_id }
  }
  claim every _, flight in @in_flight { flight.id < @next_id }

pub fn Refreshes.new(max_queued: Size) -> Refreshes { Refreshes { max_queued } }

// ## Waiting in line

pub fn Refreshes.count(self, line: Line) -> Int { @lines[Int(line)].size }

fn Refreshes.is_in(self, line: Line, name: Name) -> Bool { @lines[Int(line)].has(name) }

pub fn Refreshes.is_queued(self, name: Name) -> Bool {
  @is_in(:new_names, name) or @is_in(:cached_names, name)
}

pub fn Refreshes.is_pending(self, name: Name) -> Bool { @is_queued(name) or @in_flight.has(name) }

pub fn Refreshes.pending_id(self, name: Name) -> Int? {
  // A refresh has an id from when it's queued until it ends.
  claim (result is not none) == @is_pending(name)

  @in_flight.get(name)?.id
    else @lines[Int(Line.new_names)].get(name)
    else @lines[Int(Line.cached_names)].get(name)
}

pub type Queue = Line where it is not :due_names

// Queues a refresh, unless the name has one already. Returns false if there's no room for it.
pub fn Refreshes.request(edit self, name: Name, queue: Queue) -> Bool {
  claim result == @is_pending(name)
  claim if (old self).count(queue) < @max_queued { result }
  claim identical(@in_flight, old @in_flight)

  if @is_pending(name) { return true }
  if @count(queue) >= @max_queued { return false }
  @leave(:due_names, name)
  @join(queue, name)
  true
}

// Puts these names in line, in place of those that were due, leaving out any with a refresh
// pending.
pub fn Refreshes.set_due(edit self, names: [Name]) {
  claim every name: Name {
    @is_in(:due_names, name) == (names.has(name) and not @is_pending(name))
  }

  claim every queue: Queue { identical(@lines[Int(queue)], (old @lines)[Int(queue)]) }

  @lines[Int(Line.due_names)].clear()
  for name in names {
    if not @is_pending(name) { @join(:due_names, name) }
  }
}

fn Refreshes.join(edit self, line: Line, name: Name) {
  proved require not @is_pending(name) and (line is :due_names or not @is_in(:due_names, name))

  @lines[Int(line)][name] = @next_id
  @next_id += 1
}

fn Refreshes.leave(edit self, line: Line, name: Name) {
  @lines[Int(line)].retain((each, _) => each != name)
}

// Returns the name to ask about next. It's in flight until `finish` is called.
pub fn Refreshes.start_next(edit self) -> Name? {
  // A refresh never starts while the name has one in flight.
  claim if result is some(name) { not (old @in_flight).has(name) and @in_flight.has(name) }
  claim every name, _ in old @in_flight { @in_flight.has(name) }
  claim (result is none) == every line: Line { (old self).count(line) == 0 }

  line = try turns_after(@last_turn).first_where(each => @count(each) > 0)
  name = copy @lines[Int(line)].key_at(0)
  id = @lines[Int(line)].value_at(0)
  @leave(line, name)
  @in_flight[name] = Flight { id }
  @last_turn = line
  name
}

// ## In flight

pub fn Refreshes.is_outdated(self, name: Name) -> Bool {
  @in_flight.get(name) is some(flight) and flight.is_outdated
}

pub fn Refreshes.note_drop(edit self, name: Name) {
  if edit @in_flight.get(name) is some(flight) { flight.is_outdated = true }
}

pub fn Refreshes.note_request(edit self, name: Name) {
  if edit @in_flight.get(name) is some(flight) { flight.is_outdated = false }
}

pub fn Refreshes.note_answer(edit self, name: Name) {
  if edit @in_flight.get(name) is some(flight) { flight.has_answer = true }
}

// Returns the refresh that has ended.
pub fn Refreshes.finish(edit self, name: Name) -> Flight? {
  claim not @in_flight.has(name)
  claim every other, _ in old @in_flight { other == name or @in_flight.has(other) }

  @in_flight.swap_remove(name)
}
