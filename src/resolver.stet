// The state that all tasks share, and the decisions that are made on it. Nothing here waits or
// reads a clock.
must only panic explicitly

import ./cache { Cache }
import ./grant { Grant }
import ./protocol { Name, Outcome }
import ./refreshes { Refreshes }

// How long a client waits for a refresh.
const max_wait = 4s

// The most requests that the upstream may get in a second.
pub type Rate = Int where 1 <= it <= 1000

pub shared port Shared = Resolver { look_up, best_outcome, start_refresh, store, end_refresh }

pub type Resolver { cache: Cache, refreshes: Refreshes }

// About two seconds' worth of each kind of refresh may be queued. Any more would come too late for
// the clients that are waiting.
pub fn Resolver.new(rate: Rate) -> Resolver {
  Resolver { cache: Cache(), refreshes: Refreshes(max_queued: 2 * rate) }
}

// ## Queries

// `:wait` means that the client should wait up to that long for the name's refresh to end, and then
// be given `best_outcome`.
pub type Decision = reply(Outcome) | wait(Duration)

pub fn Resolver.look_up(edit self, name: Name, now: Moment) -> Decision {
  outcome = @best_outcome(name, now)
  if outcome is :fresh(_, _) { return :reply(outcome) }

  is_pending = @refreshes.request(name, if @cache.has(name) { :renewal } else { :miss })
  if is_pending { :wait(max_wait) } else { :reply(outcome) }
}

pub fn Resolver.best_outcome(edit self, name: Name, now: Moment) -> Outcome {
  @cache.look_up(name, now, stale_cap: 0s)
}

// ## Refreshes

pub fn Resolver.start_refresh(edit self) -> Name? { @refreshes.start_next() }

pub fn Resolver.store(edit self, name: Name, take grant: Grant) { @cache.store(name, grant) }

pub fn Resolver.end_refresh(edit self, name: Name) { @refreshes.finish(name) }
