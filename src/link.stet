// Whether the link to the upstream seems to be down, going by what has become of recent refreshes.
must only panic explicitly

// After this long with no news, the link may well be back.
const outage_memory = 30s

pub type Link { last_reply_at: Moment? = none, last_silence_at: Moment? = none }

pub fn Link.new() -> Link { Link {} }

pub fn Link.note_reply(edit self, now: Moment) {
  @last_reply_at = now
  @last_silence_at = none
}

// Notes that a refresh got no reply. That says nothing about the link if another did meanwhile.
pub fn Link.note_silence(edit self, started_at: Moment, now: Moment) {
  if @last_reply_at is some(reply_at) and reply_at > started_at { return }
  @last_silence_at = now
}

pub fn Link.seems_down(self, now: Moment) -> Bool {
  @last_silence_at is some(silence_at) and now - silence_at < outage_memory
}
