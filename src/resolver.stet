// The state that all tasks share, and the decisions that are made on it. Nothing here waits or
// reads a clock.
must only panic explicitly

import ./backoffs { Backoffs }
import ./cache { Cache }
import ./grant { Grant }
import ./kept { Schedule }
import ./link { Link }
import ./protocol { Holding, Name, Outcome, Seconds, Status }
import ./refreshes { Queue, Refreshes }
import ./renews { Renews, Stage, Ticket }
import ./timeline

// How long a client waits for a refresh, depending on what there is to give it otherwise.
const wait_before_stale = 1500ms
const wait_before_unavailable = 4s

// Each waiting client holds a task. With no bound they could hold up clients that needn't wait.
pub const max_waiting = 2000

// So does each waiting renew, and with no bound they could use up the memory.
const max_renews = 2000

// The most requests that the upstream may get in a second.
pub type Rate = Int where 1 <= it <= 1000

// For how long after its expiry an answer may be served.
pub type StaleHours = Int where 0 <= it <= 365 * 24

// An answer of unknown age is past every cap that can be set.
claim every ttl: Seconds, hours: StaleHours { 1s * ttl + 1h * hours < timeline.beyond_any_answer }

pub shared port Shared = Resolver {
  look_up,
  best_outcome,
  stop_waiting,
  refresh_id,
  queue_prefetches,
  line_up_due_names,
  start_refresh,
  note_request,
  is_outdated,
  store,
  note_reply,
  note_unreadable_reply,
  note_silence,
  end_refresh,
  copy_of_cache,
  status,
  holding,
  drop,
  begin_renew,
  renew_stage,
  end_renew,
}

pub type Resolver {
  pub readonly stale_cap: Duration,
  pub readonly cache: Cache,
  pub readonly refreshes: Refreshes,
  pub readonly renews: Renews = Renews(),
  backoffs: Backoffs = Backoffs(),
  schedule: Schedule,
  link: Link,
  waiting: Size = 0,
}
  claim @stale_cap >= 0s

  // However many queries and renews come, only so many are ever waiting.
  claim @waiting <= 2000 and @renews.ticket_count <= 2000
  claim every method {
    @stale_cap == old @stale_cap and identical(@cache.kept, old @cache.kept)
  }
  claim every method except [store, drop] { @cache.holds_same_as(old @cache) }
  claim every method except [start_refresh, end_refresh] {
    every name: Name {
      @refreshes.in_flight.has(name) == (old @refreshes).in_flight.has(name)
    }
  }
  claim every method except [drop, note_request, end_refresh] {
    every name: Name {
      @refreshes.is_outdated(name) == (old @refreshes).is_outdated(name)
    }
  }

  // A renew only counts as asked once a request is sent, and only gets an answer that is stored.
  claim every method except [note_request] {
    every ticket: Ticket {
      if @renews.stage(ticket) is some(:asked) { (old @renews).stage(ticket) is some(:asked) }
    }
  }
  claim every method except [store] {
    every ticket: Ticket {
      if @renews.stage(ticket) is some(:renewed(answer)) {
        (old @renews).stage(ticket) == some(:renewed(answer))
      }
    }
  }

// About two seconds' worth of refreshes may be in each queue. Any more would come too late for
// the clients that are waiting.
pub fn Resolver.new(
  rate: Rate,
  stale_hours: StaleHours,
  take cache: Cache,
  started_at: Moment,
) -> Resolver {
  claim result.stale_cap.micros() == stale_hours * 3_600_000_000
  claim identical(result.cache, old cache)

  Resolver {
    stale_cap: 1h * stale_hours,
    schedule: Schedule(cache.kept, started_at),
    cache,
    refreshes: Refreshes(max_queued: 2 * rate),
    link: Link(),
  }
}

pub fn Resolver.copy_of_cache(self) -> Cache {
  claim identical(result, @cache)

  @cache
}

// ## Queries

// `:wait` means that the client should wait up to that long for the name's refresh to end, and then
// be given `best_outcome`. It counts as waiting until `stop_waiting` is called.
pub type Decision = reply(Outcome) | wait(Duration)

pub fn Resolver.look_up(edit self, name: Name, now: Moment) -> Decision {
  // A reply that's given at once is judged like any other, and nobody waits for a fresh answer.
  claim if result is :reply(outcome) { @is_right(outcome, name, now) }
  claim if result is :wait(_) { (old self).best_outcome(name, now) is not :fresh(_, _) }

  @cache.note_use(name)
  outcome = @cache.outcome(name, now, @stale_cap)
  if outcome is :fresh(_, _) { return :reply(outcome) }

  is_pending = @request_refresh(name)
  if not is_pending or @waiting >= max_waiting { return :reply(outcome) }

  // In an outage the refresh still goes ahead, which is how the end of the outage is noticed.
  if outcome is :stale(_) and @link.seems_down(now) { return :reply(outcome) }

  @waiting += 1
  :wait(if outcome is :stale(_) { wait_before_stale } else { wait_before_unavailable })
}

pub fn Resolver.stop_waiting(edit self) {
  @waiting = Size.of(@waiting - 1) else panic("nobody was waiting")
}

pub fn Resolver.refresh_id(self, name: Name) -> Int? { @refreshes.pending_id(name) }

pub fn Resolver.best_outcome(self, name: Name, now: Moment) -> Outcome {
  claim @is_right(result, name, now)

  @cache.outcome(name, now, @stale_cap)
}

// Rules 1 to 4 of NOTES.md, for the answer that's held for this name. It uses none of the code that
// works an outcome out.
pub spec fn Resolver.is_right(self, outcome: Outcome, name: Name, now: Moment) -> Bool {
  grant = @cache.grant_for(name) else return outcome is :unavailable
  left = grant.asked_at.micros() + grant.ttl * 1_000_000 - now.micros()
  is_usable = grant.asked_at <= now and -left < @stale_cap.micros()
  match outcome {
    :fresh(answer, lifetime) =>
      is_usable and answer == grant.answer and left > 0 and lifetime == left / 1_000_000
    :stale(answer) => is_usable and answer == grant.answer and left <= 0
    :unavailable => not is_usable
  }
}

// ## Refreshes

// Anyone can make up new names without end. They have a queue of their own, so that they can't keep
// the office's answers from being refreshed. Any answer that's held counts, even one past the cap.
fn Resolver.queue_for(self, name: Name) -> Queue {
  if @cache.has(name) { :cached_names } else { :new_names }
}

// Returns false if the name has no refresh pending, and there's no room for one.
fn Resolver.request_refresh(edit self, name: Name) -> Bool {
  @refreshes.request(name, @queue_for(name))
}

// Prefetches leave half of the cached names' queue for those that clients are waiting for.
pub fn Resolver.queue_prefetches(edit self, now: Moment) {
  @backoffs.forget_ended(now)
  for name in @cache.due_for_prefetch(now) {
    if @refreshes.count(:cached_names) >= @refreshes.max_queued / 2 { return }
    if not @backoffs.holds_back(name, now) { _ = @refreshes.request(name, :cached_names) }
  }
}

pub fn Resolver.line_up_due_names(edit self, now: Moment) {
  @refreshes.set_due(@schedule.due(@cache, now))
}

pub fn Resolver.start_refresh(edit self) -> Name? {
  claim if result is some(name) {
    not (old @refreshes).in_flight.has(name) and @refreshes.in_flight.has(name)
  }

  claim every name, _ in old @refreshes.in_flight { @refreshes.in_flight.has(name) }

  @refreshes.start_next()
}

// Notes that the name's refresh is about to send a request, which no earlier drop applies to.
pub fn Resolver.note_request(edit self, name: Name) {
  claim every other: Name {
    @is_outdated(other) == (other != name and (old self).is_outdated(other))
  }

  // It's the request for all of the name's renews that had none, and for no other name's.
  claim every ticket: Ticket {
    before = (old @renews).stage(ticket)
    is_for_it = ticket.name == name and before is some(:behind | :unasked)
    @renews.stage(ticket) == if is_for_it { some(:asked) } else { before }
  }

  @refreshes.note_request(name)
  @renews.note(name, :request)
}

// Whether the name has been dropped since its refresh last sent a request.
pub fn Resolver.is_outdated(self, name: Name) -> Bool { @refreshes.is_outdated(name) }

// Returns the name that was evicted to make room, if any.
pub fn Resolver.store(edit self, name: Name, take grant: Grant) -> Name? {
  claim @cache.has_stored(name, old grant, result, old @cache)
  claim @cache.spares_known_names(name, old @cache)
  claim if result is some(evicted) { not @cache.kept.has(evicted) }

  // It renews just those of the name's renews that have had a request sent since their command.
  claim every ticket: Ticket {
    before = (old @renews).stage(ticket)
    is_for_it = ticket.name == name and before is some(:asked)
    @renews.stage(ticket) == if is_for_it { some(:renewed((old grant).answer)) } else { before }
  }

  @renews.note(name, :store(grant.answer))
  @refreshes.note_answer(name)
  @backoffs.note_answer(name)
  @cache.store(name, grant)
}

// Returns true if that ends an outage.
pub fn Resolver.note_reply(edit self, now: Moment) -> Bool { @link.note_reply(now) }

// Returns true if this one should be logged.
pub fn Resolver.note_unreadable_reply(edit self, now: Moment) -> Bool {
  @link.note_unreadable_reply(now)
}

// Returns true if an outage begins.
pub fn Resolver.note_silence(edit self, started_at: Moment, now: Moment) -> Bool {
  @link.note_silence(started_at, now)
}

pub fn Resolver.end_refresh(edit self, name: Name, now: Moment) {
  claim not @refreshes.in_flight.has(name)
  claim every other, _ in old @refreshes.in_flight {
    other == name or @refreshes.in_flight.has(other)
  }

  claim every other: Name {
    if other != name and (old self).is_outdated(other) { @is_outdated(other) }
  }

  // No renew is left to wait for a refresh that has ended, and none loses its answer.
  claim every ticket: Ticket {
    if ticket.name == name and @renews.stage(ticket) is some(:behind | :unasked | :asked) {
      @refreshes.is_queued(name) and (old @renews).stage(ticket) is some(:behind)
    }
  }

  claim every ticket: Ticket {
    before = (old @renews).stage(ticket)
    if ticket.name != name or before is some(:renewed(_)) { @renews.stage(ticket) == before }
  }

  if @refreshes.finish(name) is some(flight) and not flight.has_answer {
    @backoffs.note_failure(name, now)
  }

  @schedule.note_refresh_end(name, now)

  // This refresh asked too early for a renew that's behind it, so that needs another.
  is_queued_again = @renews.has_any_behind(name) and @request_refresh(name)
  @renews.note(name, :end(is_queued_again))
}

// ## Commands

pub fn Resolver.status(self, now: Moment) -> Status {
  Status {
    link: @link.state(),
    fresh: @cache.count(:fresh, now, @stale_cap),
    stale: @cache.count(:stale, now, @stale_cap),
    lapsed: @cache.count(:lapsed, now, @stale_cap),
    kept: @cache.kept.size,
    missing: @cache.kept.count(name => @best_outcome(name, now) is :unavailable),
  }
}

pub fn Resolver.holding(self, name: Name, now: Moment) -> Holding {
  // It shows what a client would be given at that time.
  claim match result {
    :fresh(answer, seconds) => @best_outcome(name, now) is :fresh(given, lifetime)
      and given == answer
      and lifetime == seconds
    :stale(answer, _) => @best_outcome(name, now) == :stale(answer)
    :lapsed => @best_outcome(name, now) is :unavailable and @cache.has(name)
    :nothing => not @cache.has(name)
  }

  @cache.holding(name, now, @stale_cap)
}

pub fn Resolver.drop(edit self, name: Name, now: Moment) {
  claim @cache.lacks_only(name, old @cache)
  claim every other: Name {
    @is_outdated(other)
      == ((old self).is_outdated(other) or (other == name and @refreshes.in_flight.has(name)))
  }

  // Nor does a renew get the answer that's dropped.
  claim every ticket: Ticket {
    ticket.name != name or @renews.stage(ticket) is not some(:renewed(_))
  }

  @schedule.note_drop(name, @cache, now)
  @cache.remove(name)
  @refreshes.note_drop(name)
  @renews.note(name, :drop)
}

// Returns none if there's no room for the renew or its refresh. The ticket is held until
// `end_renew` is called.
pub fn Resolver.begin_renew(edit self, name: Name) -> Ticket? {
  // It changes no answer, and isn't a use of the name.
  claim identical(@cache, old @cache)

  // Once 2000 are waiting, another is turned away, and queues nothing.
  spec has_room = (old @renews).ticket_count < 2000
  claim if not has_room { result is none and identical(self, old self) }

  // Otherwise it has a refresh unless the queue is full, and no earlier request counts for it.
  claim if has_room { (result is not none) == @refreshes.is_pending(name) }
  claim if has_room and result is none {
    @refreshes.count(if @cache.has(name) { :cached_names } else { :new_names })
      >= @refreshes.max_queued
  }

  claim if result is some(ticket) {
    ticket.name == name and @renews.stage(ticket) is some(:behind | :unasked)
  }

  if @renews.ticket_count >= max_renews or not @request_refresh(name) { return none }
  @renews.add(name, is_in_flight: @refreshes.in_flight.has(name))
}

pub fn Resolver.renew_stage(self, ticket: Ticket) -> Stage {
  @renews.stage(ticket) else panic("the renew has ended")
}

// Its refresh goes on without it.
pub fn Resolver.end_renew(edit self, ticket: Ticket) { @renews.remove(ticket) }
