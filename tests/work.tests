import reconcile { KeyRange, WantedMap }

// The lamp is missing, and the fan is surplus.
fn room() -> WantedMap<Text, Int> {
  var map = WantedMap<Text, Int>.new()
  map.want("lamp", 80)
  map.report_listing(KeyRange {}, Map.of_pairs([("fan", 1)]))
  map
}

test "finishing every key's work leaves nothing to do" {
  var map = room()
  for key in map.next(10) { map.finish(map.start(key)) }
  expect map.is_done() and map.status("lamp") == :settled and map.observed("fan") == :absent
}

test "a key that is being worked on keeps its status, and isn't given out again" {
  var map = room()
  work = map.start("fan")
  expect map.next(10) == ["lamp"] and map.keys(:surplus) == ["fan"]
  expect map.start("fan") fails :already_started
  map.release(work)
  expect map.next(10) == ["fan", "lamp"]
}

test "finishing work for an outdated value leaves the key outstanding" {
  var map = room()
  work = map.start("lamp")
  map.want("lamp", 20)
  if each(true, false) { map.report("lamp", 20) }
  map.finish(work)
  expect map.status("lamp") == :different and map.next(10).has("lamp")
}

test "creating a key that is no longer wanted makes it surplus" {
  var map = room()
  map.report_absent("fan")
  work = map.start("lamp")
  map.unwant("lamp")
  expect map.status("lamp") is none and not map.is_done()
  map.finish(work)
  expect map.status("lamp") == :surplus
}

test "removing a key that is wanted again makes it missing" {
  var map = room()
  work = map.start("fan")
  map.want("fan", 1)
  map.finish(work)
  expect map.status("fan") == :missing
}

test "work isn't outdated if the wanted value has changed back" {
  var map = room()
  work = map.start("lamp")
  map.want("lamp", 20)
  map.want("lamp", 80)
  map.finish(work)
  expect map.status("lamp") == :settled
}

test "a worker that was given up on can't end its successor's work" {
  var map = room()
  lost = map.start("lamp")
  map.release(map.work_on("lamp") else panic("it was just started"))
  retry = map.start("lamp")
  expect map.finish(lost) fails :already_ended
  expect map.status("lamp") == :missing and map.work_count() == 1
  map.finish(retry)
  expect map.finish(retry) fails :already_ended
}

test "a value that isn't equal to itself never settles" {
  var map = WantedMap<Int, F64>.new()
  map.want(1, 0.0 / 0.0)
  map.finish(map.start(1))
  expect map.keys(:different) == [1]
}
