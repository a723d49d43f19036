import ./protocol { Answer, Value }

const noon = Moment.from_seconds(1_800_014_400)

fn grant_of(value: Value) -> Grant { Grant { answer: :known(value), asked_at: noon, ttl: 100 } }

test "each name has the latest answer that was stored for it" {
  var cache = Cache()
  _ = cache.store("a", grant_of("1"))
  _ = cache.store("b", grant_of("2"))
  _ = cache.store("a", grant_of("3"))
  expect cache.outcome("a", noon + 10s, 1h) == :fresh(:known("3"), 90)
  expect cache.outcome("b", noon + 100s, 1h) == :stale(:known("2"))
  expect cache.outcome("c", noon, 1h) == :unavailable
}

test "a full cache evicts the name that has gone unused for longest" {
  var cache = Cache(max_names: 2)
  _ = cache.store("a", grant_of("1"))
  _ = cache.store("b", grant_of("2"))
  expect cache.store("b", grant_of("2")) is none
  cache.note_use("a")
  expect cache.store("c", grant_of("3")) == "b"
  expect cache.has("a") and cache.has("c") and not cache.has("b")
}

test "popular names are due for a prefetch near their expiry, soonest first" {
  var cache = Cache()
  _ = cache.store("later", Grant { ..grant_of("1"), ttl: 102 })
  _ = cache.store("sooner", Grant { ..grant_of("2"), answer: each(Answer.known("2"), :unknown) })
  _ = cache.store("rare", grant_of("3"))
  for _ in 0..3 {
    cache.note_use("later")
    cache.note_use("sooner")
  }

  for _ in 0..2 { cache.note_use("rare") }

  expect cache.due_for_prefetch(noon + 89s).is_empty()
  expect cache.due_for_prefetch(noon + 95s) == ["sooner", "later"]
  expect cache.due_for_prefetch(noon + 101s) == ["later"]
}

test "the cache holds 100,000 names" { expect Cache().known.max_names() == 100_000 }

// ## A full cache

const no_such_name = Grant { answer: :unknown, asked_at: noon, ttl: 100 }

fn numbered(prefix: Str, number: Int) -> Name { Name("{prefix}{number}") }

// It has `is` answers for k1 to k90000, and then u1 to u10000 are unknown.
fn full_cache(kept: [Name] = []) -> Cache {
  var cache = Cache(kept: Set.of(kept))
  for i in 1..=90_000 { expect cache.store(numbered("k", i), grant_of("1")) is none }
  for i in 1..=10_000 { expect cache.store(numbered("u", i), no_such_name) is none }

  cache
}

test "an unknown name is evicted if there are 10,000 of them, and otherwise a known one is" {
  var cache = full_cache()
  expect cache.store("a", grant_of("1")) == "u1"
  expect cache.store("b", no_such_name) == "k1"
  expect cache.store("c", no_such_name) == "u2"
}

test "a name counts by its latest answer, which evicts nothing" {
  var cache = full_cache()
  expect cache.store("k1", no_such_name) is none
  expect cache.store("a", grant_of("1")) == "u1"
  expect cache.store("b", grant_of("1")) == "u2"
  expect cache.store("c", grant_of("1")) == "k2"
}

test "the next unkept name of the same kind is evicted in place of a kept one" {
  var cache = full_cache(kept: ["k1", "k2", "u1"])
  expect cache.store("a", grant_of("1")) == "u2"
  expect cache.store("b", no_such_name) == "k3"
  expect cache.store("c", no_such_name) == "u3"
  expect cache.has("k1") and cache.has("k2") and cache.has("u1")
}

test "a kept name that has been passed over is still counted, served and prefetched" {
  var cache = Cache(max_names: 2, kept: Set.of<Name>(["a"]))
  _ = cache.store("a", grant_of("1"))
  for _ in 0..3 { cache.note_use("a") }

  _ = cache.store("b", grant_of("2"))
  expect cache.store("c", grant_of("3")) == "b"
  expect cache.count(:fresh, noon, 1h) == 2
  expect cache.outcome("a", noon, 1h) == :fresh(:known("1"), 100)
  expect cache.due_for_prefetch(noon + 95s) == ["a"]
  cache.note_use("a")
  expect cache.due_for_prefetch(noon + 95s) == ["a"]
}

// ## A small cache, beside a plain list

type Index = Int where 0 <= it < 45
type Step = store(Index, is_known: Bool) | use(Index) | drop(Index)
type Kept = List<Index> where it.size <= 2

// With 30 names in place of 100,000, the rule's 10,000 is 3. The cache starts full.
test "the cache evicts what a plain list does" (
  first_unknown: [Index],
  kept_indexes: Kept,
  steps: [Step],
) {
  kept = kept_indexes.map(index => numbered("n", index))
  var cache = Cache(max_names: 30, kept: Set.of(kept))
  var model = List<(Name, Bool)>()  // The name that has gone unused for longest is first.
  for step in List.filled_by(30, i => Step.store(Index(i), not first_unknown.has(Index(i))))
      + steps {
    match step {
      :store(index, is_known) => {
        name = numbered("n", index)
        model.retain(held => held.0 != name)
        var evicted: Name? = none
        if model.size == 30 {
          evicts_known = model.count(held => not held.1) < 3
          oldest = model.find_where(held => held.1 == evicts_known and not kept.has(held.0))
            else panic("it has some")
          evicted = model.remove(oldest).0
        }

        model.push((name, is_known))
        expect cache.store(name, if is_known { grant_of("1") } else { no_such_name }) == evicted
      }
      :use(index) => {
        name = numbered("n", index)
        cache.note_use(name)
        if model.find_where(held => held.0 == name) is some(at) {
          used = model.remove(at)
          model.push(used)
        }
      }
      :drop(index) => {
        name = numbered("n", index)
        cache.remove(name)
        model.retain(held => held.0 != name)
      }
    }
  }

  for index in 0..45 {
    name = numbered("n", index)
    expect cache.has(name) == model.any(held => held.0 == name)
  }

  // A checkpoint has them in this order, for a later start that may keep other names.
  for (name, _) in model.sorted_by(held => held.1) { expect cache.pop_oldest()?.0 == name }
}
