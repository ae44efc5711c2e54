import reconcile { KeyRange, WantedMap, with_prefix }

type Files = WantedMap<Text, Int>

const all_keys = KeyRange<Text> {}

test "the open looks are read oldest first, and a lost one can be closed from there" {
  var files = Files.new("a")
  ranges = [with_prefix("x/"), all_keys, with_prefix("x/")]
  for range in ranges { _ = files.open_look(range) }
  expect files.all_looks().map(look => look.range) == ranges
  expect files.look_count() == 3 and files.all_looks().all(look => look.map_name == "a")
  files.close_look(files.all_looks()[0])
  expect files.all_looks().map(look => look.range) == ranges[1..]
  expect files.look_count() == 2
}

test "a look changes no key, holds up no work, and doesn't keep the map from being done" {
  var files = Files.new()
  files.want("k", 1)
  files.close_look(files.open_look(all_keys))
  _ = files.open_look(all_keys)
  expect files.status("k") == :unknown and files.next(5) == ["k"]
  files.finish(files.start("k"))
  expect files.is_done() and files.look_count() == 1
}

test "a look is closed only once, and only by a map with its name" {
  var a = Files.new("a"), b = Files.new("b")
  look = a.open_look(all_keys)
  _ = b.open_look(all_keys)
  a.close_look(look)
  _ = a.open_look(all_keys)
  expect a.close_look(look) fails :already_closed
  expect b.close_look(look) fails :wrong_map
  expect a.look_count() == 1 and b.look_count() == 1
}
