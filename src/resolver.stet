// The state that all tasks share, and the decisions that are made on it. Nothing here waits or
// reads a clock.
must only panic explicitly

import ./cache { Cache }
import ./grant { Grant }
import ./link { Link }
import ./protocol { Name, Outcome, Seconds }
import ./refreshes { Refreshes }
import ./timeline

// How long a client waits for a refresh, depending on what there is to give it otherwise.
const wait_before_stale = 1500ms
const wait_before_unavailable = 4s

// Each waiting client holds a task. With no bound they could hold up clients that needn't wait.
pub const max_waiting = 2000

// The most requests that the upstream may get in a second.
pub type Rate = Int where 1 <= it <= 1000

// For how long after its expiry an answer may be served.
pub type StaleHours = Int where 0 <= it <= 365 * 24

// An answer of unknown age is past every cap that can be set.
claim every ttl: Seconds, hours: StaleHours { 1s * ttl + 1h * hours < timeline.beyond_any_answer }

pub shared port Shared = Resolver {
  look_up,
  best_outcome,
  stop_waiting,
  queue_prefetches,
  start_refresh,
  store,
  note_reply,
  note_silence,
  end_refresh,
  copy_of_cache,
}

pub type Resolver {
  stale_cap: Duration,
  cache: Cache,
  refreshes: Refreshes,
  link: Link,
  waiting: Size = 0,
}

// About two seconds' worth of each kind of refresh may be queued. Any more would come too late for
// the clients that are waiting.
pub fn Resolver.new(rate: Rate, stale_hours: StaleHours, take cache: Cache) -> Resolver {
  Resolver {
    stale_cap: 1h * stale_hours,
    cache,
    refreshes: Refreshes(max_queued: 2 * rate),
    link: Link(),
  }
}

pub fn Resolver.copy_of_cache(self) -> Cache { @cache }

// ## Queries

// `:wait` means that the client should wait up to that long for the name's refresh to end, and then
// be given `best_outcome`. It counts as waiting until `stop_waiting` is called.
pub type Decision = reply(Outcome) | wait(Duration)

pub fn Resolver.look_up(edit self, name: Name, now: Moment) -> Decision {
  @cache.note_use(name)
  outcome = @best_outcome(name, now)
  if outcome is :fresh(_, _) { return :reply(outcome) }

  is_pending = @refreshes.request(name, if @cache.has(name) { :renewal } else { :miss })
  if not is_pending or @waiting >= max_waiting { return :reply(outcome) }

  // In an outage the refresh still goes ahead, which is how the end of the outage is noticed.
  if outcome is :stale(_) and @link.seems_down(now) { return :reply(outcome) }

  @waiting += 1
  :wait(if outcome is :stale(_) { wait_before_stale } else { wait_before_unavailable })
}

pub fn Resolver.stop_waiting(edit self) {
  @waiting = Size.of(@waiting - 1) else panic("nobody was waiting")
}

pub fn Resolver.best_outcome(self, name: Name, now: Moment) -> Outcome {
  @cache.outcome(name, now, @stale_cap)
}

// ## Refreshes

// Prefetches leave half of the renewals' queue for names that clients are waiting for.
pub fn Resolver.queue_prefetches(edit self, now: Moment) {
  for name in @cache.due_for_prefetch(now) {
    if @refreshes.queued_count(:renewal) >= @refreshes.max_queued / 2 { return }
    _ = @refreshes.request(name, :renewal)
  }
}

pub fn Resolver.start_refresh(edit self) -> Name? { @refreshes.start_next() }

// Returns the name that was evicted to make room, if any.
pub fn Resolver.store(edit self, name: Name, take grant: Grant) -> Name? {
  @cache.store(name, grant)
}

pub fn Resolver.note_reply(edit self, now: Moment) { @link.note_reply(now) }

pub fn Resolver.note_silence(edit self, started_at: Moment, now: Moment) {
  @link.note_silence(started_at, now)
}

pub fn Resolver.end_refresh(edit self, name: Name) { @refreshes.finish(name) }
