import codec
import ./grant { Grant }
import ./protocol { Name }

const noon = Moment.from_seconds(1_800_014_400)

fn record_of(name: Name, evicted: Name? = none) -> Record {
  grant = Grant { answer: :unknown, asked_at: noon, ttl: 60 }
  Record { mark: Mark { date: noon, time: noon }, stored: Stored { name, grant, evicted } }
}

test "a replay evicts the name that was evicted, and not the one that was stored first" {
  var recovered = Recovered { cache: Cache(max_names: 2) }
  for record in [record_of("a"), record_of("b"), record_of("c", evicted: "b")] {
    recovered.apply(record)
  }

  expect recovered.cache.has("a") and recovered.cache.has("c") and not recovered.cache.has("b")
}

test "a replay that has to make room for itself spares a kept name" {
  // The record of a drop that made room for c was refused.
  var recovered = Recovered { cache: Cache(max_names: 2, kept: Set.of<Name>(["a"])) }
  for record in [record_of("a"), record_of("b"), record_of("c")] { recovered.apply(record) }

  expect recovered.cache.has("a") and recovered.cache.has("c") and not recovered.cache.has("b")
}

test "a log from a release that evicted either kind of answer opens with the answers that it had" {
  var recovered = Recovered { cache: Cache(max_names: 2) }
  _ = recovered.cache.store("a", Grant { answer: :known("1"), asked_at: noon, ttl: 60 })
  for record in [record_of("b"), record_of("c", evicted: "a")] { recovered.apply(record) }

  expect recovered.cache.has("b") and recovered.cache.has("c") and not recovered.cache.has("a")
}

test "a record that was saved with no uptime can be read" {
  saved = codec.from_hex(
    "82da23b393822b08d8c61e0010e7821a65061e0010e7821a650683df30e13838d64161416283e45b5f9d70ff1e"
      + "0010e7821a6506c0cc04183c"
  ) else panic("that's hex")
  expect bytes.try_decode<Record>(saved) == record_of("a", evicted: "b")
}

test "a record that was saved before there were drops can be read" {
  saved = codec.from_hex(
    "82da23b393831c002b08d8c61b00a493d61e0010e7821a65061e0010e7821a650683df30e13838d6"
      + "4161416283e45b5f9d70ff1e0010e7821a6506c0cc04183c"
  ) else panic("that's hex")
  mark = Mark { date: noon, time: noon, uptime: 1h }
  expect bytes.try_decode<Record>(saved) == Record { ..record_of("a", evicted: "b"), mark }
}
