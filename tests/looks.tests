import reconcile { KeyRange, WantedMap, with_prefix }

type Files = WantedMap<Text, Int>

const all_keys = KeyRange<Text> {}

test "the open looks are read oldest first, and a lost one can be closed from there" {
  var files = Files.new("a")
  ranges = [with_prefix("x/"), all_keys, with_prefix("x/")]
  for range in ranges { _ = files.open_look(range) }
  expect files.all_looks().map(look => look.range) == ranges
  expect files.look_count() == 3 and files.all_looks().all(look => look.map_name == "a")
  files.close_look(files.all_looks()[0])
  expect files.all_looks().map(look => look.range) == ranges[1..]
  expect files.look_count() == 2
}

test "a look changes no key, holds up no work, and doesn't keep the map from being done" {
  var files = Files.new()
  files.want("k", 1)
  files.close_look(files.open_look(all_keys))
  _ = files.open_look(all_keys)
  expect files.status("k") == :unknown and files.next(5) == ["k"]
  files.finish(files.start("k"))
  expect files.is_done() and files.look_count() == 1
}

test "a closed look is refused, and never passes for a later one" {
  var files = Files.new("a")
  files.want("k", 1)
  first = files.open_look(all_keys)
  other_count = each(0, 1)
  for _ in 0..other_count { _ = files.open_look(with_prefix("x/")) }
  files.close_look(each(first, files.all_looks()[0]))
  _ = files.open_look(all_keys)
  expect files.close_look(first) fails :already_closed
  expect files.report_page(first, with_prefix("z/"), Map.of_pairs([("k", 1)])) fails :already_closed
  expect files.look_count() == other_count + 1 and files.status("k") == :unknown
}

test "another map refuses a look, and a copy continues it by itself" {
  var a = Files.new("a"), b = Files.new("b")
  a.want("k", 1)
  b.want("k", 1)
  look = a.open_look(all_keys)
  _ = b.open_look(all_keys)
  var copied = copy a
  page = Map<Text, Int>.of_pairs([("k", 1)])
  for is_closed in [false, true] {
    if is_closed { a.close_look(look) }
    expect b.close_look(look) fails :wrong_map
    expect b.report_page(look, all_keys, page) fails :wrong_map
    expect b.report_page(look, with_prefix("z/"), page) fails :wrong_map
  }

  expect b.status("k") == :unknown and b.look_count() == 1
  copied.report_page(look, all_keys, page)
  expect copied.status("k") == :settled and a.status("k") == :unknown
}

test "a look from a map with the same name covers nothing outside its own range" {
  var first = Files.new(), second = Files.new()
  _ = second.open_look(all_keys)
  second.report_page(first.open_look(with_prefix("d/")), all_keys, Map())
  expect second.observed("d/1") == :absent and second.observed("e") == :unknown
}
