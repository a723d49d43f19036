import ./refreshes { Line }

const noon = Moment.from_seconds(1_800_014_400)

test "once too many clients are waiting, the next is answered at once" {
  var resolver = Resolver(rate: 1, stale_hours: 1, cache: Cache(), started_at: noon)
  _ = resolver.store("printer", Grant { answer: :unknown, asked_at: noon - 1m, ttl: 10 })
  for _ in 0..2000 { expect resolver.look_up("scanner", noon) == :wait(4s) }

  expect resolver.look_up("scanner", noon) == :reply(:unavailable)
  expect resolver.look_up("printer", noon) == :reply(:stale(:unknown))

  resolver.stop_waiting()
  expect resolver.look_up("printer", noon) == :wait(1500ms)
}

test "renews and waiting clients don't take each other's places" {
  var resolver = Resolver(rate: 1, stale_hours: 1, cache: Cache(), started_at: noon)
  tickets = List.filled_by(2000, _ => resolver.begin_renew("scanner") else panic("there's room"))
  for _ in 0..2000 { expect resolver.look_up("scanner", noon) == :wait(4s) }

  expect resolver.begin_renew("scanner") is none
  resolver.end_renew(tickets[0])
  expect resolver.look_up("scanner", noon) == :reply(:unavailable)
  expect resolver.begin_renew("scanner") is not none
}

test "a cached name is refreshed even when the queue is full of new ones" {
  var resolver = Resolver(rate: 1, stale_hours: 1, cache: Cache(), started_at: noon)
  _ = resolver.store("printer", Grant { answer: :unknown, asked_at: noon - 1m, ttl: 10 })
  expect resolver.look_up("a", noon) == :wait(4s) and resolver.look_up("b", noon) == :wait(4s)
  expect resolver.look_up("c", noon) == :reply(:unavailable)
  expect resolver.look_up("printer", noon) == :wait(1500ms)
}

test "prefetches leave room for the refreshes that clients are waiting for" {
  var resolver = Resolver(rate: 2, stale_hours: 1, cache: Cache(), started_at: noon)
  _ = resolver.store("expired", Grant { answer: :unknown, asked_at: noon, ttl: 10 })
  popular: List<Name> = ["a", "b", "c", "d", "e"]
  for name in popular {
    _ = resolver.store(name, Grant { answer: :unknown, asked_at: noon, ttl: 60 })
    for _ in 0..3 { _ = resolver.look_up(name, noon) }
  }

  for _ in 0..3 { resolver.queue_prefetches(noon + 59s) }

  expect Line.all.map(line => resolver.refreshes.count(line)) == [0, 2, 0]
  expect resolver.look_up("expired", noon + 59s) == :wait(1500ms)
}

test "a name that's backing off takes no room from the other prefetches" {
  var resolver = Resolver(rate: 1, stale_hours: 1, cache: Cache(), started_at: noon)
  popular: List<(Name, Seconds)> = [("sooner", 60), ("later", 61)]
  for (name, ttl) in popular {
    _ = resolver.store(name, Grant { answer: :unknown, asked_at: noon, ttl })
    for _ in 0..3 { _ = resolver.look_up(name, noon) }
  }

  for (name, _) in popular {
    resolver.queue_prefetches(noon + 59s)
    expect resolver.start_refresh() == name
    resolver.end_refresh(name, noon + 59s)
  }
}
