// The names that aren't to be prefetched for now, because a refresh has just failed for them.
must only panic explicitly

import ./protocol { Name }

// Without this, a few names that the upstream declines could use up its limit.
const backoff_time = 5s

pub type Backoffs { ends: Map<Name, Moment> = Map() }

pub fn Backoffs.new() -> Backoffs { Backoffs {} }

pub fn Backoffs.holds_back(self, name: Name, now: Moment) -> Bool {
  @ends.get(name) is some(ends_at) and now < ends_at
}

pub fn Backoffs.note_failure(edit self, name: Name, now: Moment) {
  @ends[name] = now + backoff_time
}

pub fn Backoffs.note_answer(edit self, name: Name) { @ends.swap_remove(name) }

// Otherwise every name that ever failed would stay in memory.
pub fn Backoffs.forget_ended(edit self, now: Moment) { @ends.retain((_, ends_at) => now < ends_at) }
