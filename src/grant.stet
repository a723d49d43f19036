// One answer from the upstream, and the rules for how it may be served as it ages.
must only panic explicitly

import ./protocol { Answer, Holding, Outcome, Seconds }

// The lifetime runs from when the upstream was asked, since nobody can tell how long its reply
// spent on the way.
pub data Grant { answer: Answer, asked_at: Moment, ttl: Seconds }

// How long the answer has left. It's negative once the answer has expired.
pub fn Grant.time_left(self, now: Moment) -> Duration {
  Duration.from_seconds(@ttl) - (now - @asked_at)
}

pub fn Grant.expires_at(self) -> Moment { @asked_at + @time_left(@asked_at) }

// Whether the answer is in the last tenth of its lifetime. That's taken to be no less than three
// seconds, to leave time for a refresh, and no more than a minute or half of the lifetime.
pub fn Grant.is_near_expiry(self, now: Moment) -> Bool {
  ttl = Duration.from_seconds(@ttl)
  0s < @time_left(now) <= min((ttl / 10).clamp(3s, 1m), ttl / 2)
}

// What a client may be told at `now`, if an expired answer can be used for `stale_cap`.
pub fn Grant.outcome(self, now: Moment, stale_cap: Duration) -> Outcome {
  spec held = now.micros() - @asked_at.micros()
  spec granted = @ttl * 1_000_000

  // A fresh answer reports what was granted less the time it's been held, rounded down.
  claim if result is :fresh(answer, lifetime) {
    answer == @answer and lifetime * 1_000_000 <= granted - held < (lifetime + 1) * 1_000_000
  }

  // An answer is fresh until it expires, and then stale until the cap.
  claim (result is :fresh(_, _)) == (0 <= held < granted)
  claim (result == :stale(@answer)) == (granted <= held < granted + stale_cap.micros())

  // Whatever the time is, nobody is promised more than the upstream gave, or told anything else.
  claim if result is :fresh(_, lifetime) { lifetime <= @ttl }
  claim if result is :stale(answer) { answer == @answer }

  match @standing(now, stale_cap) {
    :fresh => :fresh(@answer, @time_left(now).seconds())
    :stale => :stale(@answer)
    :lapsed => :unavailable
  }
}

// A lapsed answer can't be served.
pub type Standing = fresh | stale | lapsed

pub fn Grant.standing(self, now: Moment, stale_cap: Duration) -> Standing {
  // There's no telling the age of an answer from the future.
  if now < @asked_at { return :lapsed }

  left = @time_left(now)
  if left > 0s { :fresh } else if -left < stale_cap { :stale } else { :lapsed }
}

// What the administrator is shown.
pub fn Grant.holding(self, now: Moment, stale_cap: Duration) -> Holding {
  // It's what a client would be given, and a stale answer's time is rounded down too.
  claim match result {
    :fresh(answer, seconds) => @outcome(now, stale_cap) is :fresh(given, lifetime)
      and given == answer
      and lifetime == seconds
    :stale(answer, seconds) => {
      until_cap = @asked_at.micros() + @ttl * 1_000_000 + stale_cap.micros() - now.micros()
      @outcome(now, stale_cap) == :stale(answer) and seconds == until_cap / 1_000_000
    }
    :lapsed => @outcome(now, stale_cap) is :unavailable
    :nothing => false
  }

  match @standing(now, stale_cap) {
    :fresh => :fresh(@answer, @time_left(now).seconds())
    :stale => :stale(@answer, (@time_left(now) + stale_cap).seconds())
    :lapsed => :lapsed
  }
}
