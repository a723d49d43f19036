test "a name has one refresh, however often it's requested" {
  var refreshes = Refreshes(max_queued: 5)
  expect refreshes.request("a", :new_names) and refreshes.request("a", :cached_names)
  expect refreshes.start_next() == "a"
  expect refreshes.request("a", :new_names)
  expect refreshes.start_next() is none

  expect refreshes.finish("a") is not none
  expect not refreshes.is_pending("a")
  expect refreshes.request("a", :cached_names)
  expect refreshes.start_next() == "a"
}

test "a refresh keeps its id until it ends, and the name's next one has another" {
  var refreshes = Refreshes(max_queued: 5)
  expect refreshes.request("a", :new_names)
  first = refreshes.pending_id("a") else panic("it's queued")
  expect refreshes.start_next() == "a" and refreshes.request("a", :new_names)
  expect refreshes.pending_id("a") == first

  expect refreshes.finish("a") is not none
  expect refreshes.pending_id("a") is none
  expect refreshes.request("a", :new_names)
  expect refreshes.pending_id("a") is some(second) and second != first
}

test "new and cached names take turns, each in the order that they came" {
  var refreshes = Refreshes(max_queued: 5)
  new_names: List<Name> = ["n1", "n2", "n3", "n4"]
  cached_names: List<Name> = ["c1", "c2"]
  for name in new_names { expect refreshes.request(name, :new_names) }
  for name in cached_names { expect refreshes.request(name, :cached_names) }

  var started = List<Text>()
  while refreshes.start_next() is some(name) { started.push(name) }

  expect started == ["n1", "c1", "n2", "c2", "n3", "n4"]
}

test "a full queue of new names leaves room for cached ones" {
  var refreshes = Refreshes(max_queued: 1)
  expect refreshes.request("a", :new_names)
  expect not refreshes.request("b", :new_names)
  expect refreshes.request("a", :new_names)
  expect refreshes.request("c", :cached_names)
}

test "due names take a third turn, and no room in the other queues" {
  var refreshes = Refreshes(max_queued: 2)
  refreshes.set_due(["d1", "d2", "d3", "d4"])
  new_names: List<Name> = ["n1", "n2"]
  for name in new_names { expect refreshes.request(name, :new_names) }

  expect refreshes.request("c1", :cached_names)

  var started = List<Text>()
  while refreshes.start_next() is some(name) { started.push(name) }

  expect started == ["n1", "c1", "d1", "n2", "d2", "d3", "d4"]
}

test "a due name that's asked for leaves its line, unless it's turned away" {
  var refreshes = Refreshes(max_queued: 1)
  refreshes.set_due(["a", "b", "c"])
  expect refreshes.request("c", :new_names) and not refreshes.request("b", :new_names)
  expect refreshes.start_next() == "c" and refreshes.start_next() == "a"
  expect refreshes.request("a", :new_names) and refreshes.pending_id("a") is not none

  refreshes.set_due(["a", "b", "c"])
  expect refreshes.start_next() == "b" and refreshes.start_next() is none
}
