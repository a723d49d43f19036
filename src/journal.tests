const noon = Moment.from_seconds(1_800_014_400)

fn record_of(name: Name, evicted: Name? = none) -> Record {
  grant = Grant { answer: :unknown, asked_at: noon, ttl: 60 }
  Record { mark: Mark { date: noon, time: noon }, stored: Stored { name, grant, evicted } }
}

test "a replay evicts the name that was evicted, and not the one that was stored first" {
  var recovered = Recovered { cache: Cache(max_names: 2) }
  for record in [record_of("a"), record_of("b"), record_of("c", evicted: "b")] {
    recovered.apply(record)
  }

  expect recovered.cache.has("a") and recovered.cache.has("c") and not recovered.cache.has("b")
}
