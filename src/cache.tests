import ./protocol { Value }

const noon = Moment.from_seconds(1_800_014_400)

fn grant_of(value: Value) -> Grant { Grant { answer: :known(value), asked_at: noon, ttl: 100 } }

test "each name has the latest answer that was stored for it" {
  var cache = Cache()
  cache.store("a", grant_of("1"))
  cache.store("b", grant_of("2"))
  cache.store("a", grant_of("3"))
  expect cache.look_up("a", noon + 10s, 1h) == :fresh(:known("3"), 90)
  expect cache.look_up("b", noon + 100s, 1h) == :stale(:known("2"))
  expect cache.look_up("c", noon, 1h) == :unavailable
}

test "a full cache evicts the name that has gone unused for longest" {
  var cache = Cache(max_names: 2)
  cache.store("a", grant_of("1"))
  cache.store("b", grant_of("2"))
  _ = cache.look_up("a", noon + 100s, 1h)
  cache.store("c", grant_of("3"))
  expect cache.has("a") and cache.has("c") and not cache.has("b")
}
