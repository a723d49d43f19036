test "a name has one refresh, however often it's requested" {
  var refreshes = Refreshes(max_queued: 5)
  expect refreshes.request("a", :miss) and refreshes.request("a", :renewal)
  expect refreshes.start_next() == "a"
  expect refreshes.request("a", :miss)
  expect refreshes.start_next() is none

  refreshes.finish("a")
  expect not refreshes.is_pending("a")
  expect refreshes.request("a", :renewal)
  expect refreshes.start_next() == "a"
}

test "a refresh keeps its id until it ends, and the name's next one has another" {
  var refreshes = Refreshes(max_queued: 5)
  expect refreshes.request("a", :miss)
  first = refreshes.ids.get("a") else panic("it's queued")
  expect refreshes.start_next() == "a" and refreshes.request("a", :miss)
  expect refreshes.ids.get("a") == first

  refreshes.finish("a")
  expect refreshes.ids.get("a") is none
  expect refreshes.request("a", :miss)
  expect refreshes.ids.get("a") is some(second) and second != first
}

test "misses and renewals take turns, each in the order that they came" {
  var refreshes = Refreshes(max_queued: 5)
  misses: List<Name> = ["m1", "m2", "m3", "m4"]
  renewals: List<Name> = ["r1", "r2"]
  for name in misses { expect refreshes.request(name, :miss) }
  for name in renewals { expect refreshes.request(name, :renewal) }

  var started = List<Text>()
  while refreshes.start_next() is some(name) { started.push(name) }

  expect started == ["m1", "r1", "m2", "r2", "m3", "m4"]
}

test "a full queue of misses leaves room for renewals" {
  var refreshes = Refreshes(max_queued: 1)
  expect refreshes.request("a", :miss)
  expect not refreshes.request("b", :miss)
  expect refreshes.request("a", :miss)
  expect refreshes.request("c", :renewal)
}

test "due names take a third turn, and no room in the other queues" {
  var refreshes = Refreshes(max_queued: 2)
  refreshes.set_due(["d1", "d2", "d3", "d4"])
  misses: List<Name> = ["m1", "m2"]
  for name in misses { expect refreshes.request(name, :miss) }

  expect refreshes.request("r1", :renewal)

  var started = List<Text>()
  while refreshes.start_next() is some(name) { started.push(name) }

  expect started == ["m1", "r1", "d1", "m2", "d2", "d3", "d4"]
}

test "a due name that's asked for leaves its line, unless it's turned away" {
  var refreshes = Refreshes(max_queued: 1)
  refreshes.set_due(["a", "b", "c"])
  expect refreshes.request("c", :miss) and not refreshes.request("b", :miss)
  expect refreshes.start_next() == "c" and refreshes.start_next() == "a"
  expect refreshes.request("a", :miss) and refreshes.ids.has("a")

  refreshes.set_due(["a", "b", "c"])
  expect refreshes.start_next() == "b" and refreshes.start_next() is none
}
