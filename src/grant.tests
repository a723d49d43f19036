const noon = Moment.from_seconds(1_800_014_400)
const address: Answer = :known("10.0.0.7")

fn outcome_after(held: Duration, ttl: Seconds, stale_cap: Duration) -> Outcome {
  Grant { answer: address, asked_at: noon, ttl }.outcome(noon + held, stale_cap)
}

test outcome_after {
  0s, 60, 1h                 => :fresh(address, 60)
  1us, 60, 1h                => :fresh(address, 59)
  60s - 1us, 60, 1h          => :fresh(address, 0)
  60s, 60, 1h                => :stale(address)
  60s + 1h - 1us, 60, 1h     => :stale(address)
  60s + 1h, 60, 1h           => :unavailable
  60s, 60, 0s                => :unavailable
  0s, 0, 1h                  => :stale(address)
  -1s, 60, 1h                => :unavailable
  24h * 365 * 10_000, 60, 1h => :unavailable
}

test "an answer expires when it has no time left" (ttl: Seconds) {
  grant = Grant { answer: address, asked_at: noon, ttl }
  expect grant.expires_at() == noon + 1s * ttl and grant.time_left(grant.expires_at()) == 0s
}

fn is_near_with(left: Duration, ttl: Seconds) -> Bool {
  Grant { answer: address, asked_at: noon, ttl }.is_near_expiry(noon + 1s * ttl - left)
}

test is_near_with {
  30s, 300    => true
  31s, 300    => false
  0s, 300     => false
  3s, 10      => true
  4s, 10      => false
  1s, 2       => true
  2s, 2       => false
  60s, 86_400 => true
  61s, 86_400 => false
}
