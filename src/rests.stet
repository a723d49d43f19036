// The names that aren't to be prefetched for now, because a refresh has just failed for them.
must only panic explicitly

import ./protocol { Name }

// Without this, a few names that the upstream declines could use up its limit.
const rest_after_failure = 5s

pub type Rests {
  unanswered: Set<Name> = Set(),  // in flight, with no answer stored so far
  ends: Map<Name, Moment> = Map(),
}

pub fn Rests.new() -> Rests { Rests {} }

pub fn Rests.is_resting(self, name: Name, now: Moment) -> Bool {
  @ends.get(name) is some(ends_at) and now < ends_at
}

pub fn Rests.note_refresh_start(edit self, name: Name) { @unanswered.add(name) }

pub fn Rests.note_answer(edit self, name: Name) {
  @unanswered.swap_remove(name)
  _ = @ends.swap_remove(name)
}

pub fn Rests.note_refresh_end(edit self, name: Name, now: Moment) {
  if @unanswered.swap_remove(name) { @ends[name] = now + rest_after_failure }
}

// Otherwise every name that ever failed would stay in memory.
pub fn Rests.forget_ended(edit self, now: Moment) { @ends.retain((_, ends_at) => now < ends_at) }
