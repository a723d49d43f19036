// Whether the link to the upstream seems to be down, going by what has become of recent refreshes.
// It also keeps the warnings about the upstream's unreadable replies from filling the log.
must only panic explicitly

import ./protocol { LinkState }

// After this long with no news, the link may well be back.
const outage_memory = 30s

// The least time between two log lines about unreadable replies.
const warning_interval = 1m

pub type Link {
  last_reply_at: Moment? = none,
  last_silence_at: Moment? = none,
  last_warning_at: Moment? = none,
}

pub fn Link.new() -> Link {
  claim result.state() is :untried

  Link {}
}

// Unlike `seems_down`, this doesn't forget an outage.
pub fn Link.state(self) -> LinkState {
  if @last_silence_at is not none { return :down }
  if @last_reply_at is none { :untried } else { :up }
}

// Returns true if that ends an outage.
pub fn Link.note_reply(edit self, now: Moment) -> Bool {
  claim @state() is :up and result == ((old self).state() is :down)

  @last_reply_at = now
  @last_silence_at.take() is not none
}

// Returns true if this one should be logged.
pub fn Link.note_unreadable_reply(edit self, now: Moment) -> Bool {
  if @last_warning_at is some(warning_at) and now - warning_at < warning_interval { return false }
  @last_warning_at = now
  true
}

// Notes that a refresh got no reply. That says nothing about the link if another did meanwhile.
// Returns true if an outage begins.
pub fn Link.note_silence(edit self, started_at: Moment, now: Moment) -> Bool {
  claim result == (@state() != (old self).state())
  claim if result { @state() is :down }

  if @last_reply_at is some(reply_at) and reply_at > started_at { return false }
  replace(edit @last_silence_at, now) is none
}

pub fn Link.seems_down(self, now: Moment) -> Bool {
  @last_silence_at is some(silence_at) and now - silence_at < outage_memory
}
