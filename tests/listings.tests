import reconcile { KeyRange, OutsideRange, WantedMap, with_prefix }

test "a listing judges only the keys that it covers" {
  var map = WantedMap<Text, Int>.new()
  for key in ["a/1", "a/2", "a/3", "b/1"] { map.want(key, 1) }
  map.report("c/1", 1)
  map.report_listing(with_prefix("a/"), Map.of_pairs([("a/1", 1), ("a/2", 2), ("a/4", 1)]))
  expect map.keys(:settled) == ["a/1"]
  expect map.keys(:different) == ["a/2"]
  expect map.keys(:missing) == ["a/3"]
  expect map.keys(:surplus) == ["a/4", "c/1"]
  expect map.keys(:unknown) == ["b/1"]
}

test "a listing covers a key that is only wanted later" {
  var map = WantedMap<Text, Int>.new()
  map.report_listing(with_prefix("a/"), Map())
  for key in ["a/1", "b/1"] { map.want(key, 1) }
  expect map.status("a/1") == :missing and map.status("b/1") == :unknown
}

test "a listing with a stray key is refused, and changes nothing" {
  var map = WantedMap<Text, Int>.new()
  map.want("a/1", 1)
  listing = Map<Text, Int>.of_pairs([("a/2", 1), ("b/1", 1)])
  expect map.report_listing(with_prefix("a/"), listing) fails OutsideRange {}
  expect map.status("a/1") == :unknown and map.observed("a/2") == :unknown
}

test "a range whose ends are the wrong way around has no keys" {
  var map = WantedMap<Text, Int>.new()
  map.want("m", 1)
  map.report("m", 1)
  backward = KeyRange<Text> { low: :included("z"), high: :included("a") }
  map.report_listing(backward, Map())
  expect map.status("m") == :settled and map.observed("m") == :present(1)
  map.forget_range(backward)
  expect map.status("m") == :settled and map.observed("m") == :present(1)
  expect map.report_listing(backward, Map.of_pairs([("m", 2)])) fails OutsideRange {}
  expect map.status("m") == :settled and map.observed("m") == :present(1)
}

test "a key that is forgotten after a listing isn't absent" {
  var map = WantedMap<Int, Int>.new()
  map.report_listing(KeyRange {}, Map())
  map.forget(1)
  map.forget_range(KeyRange { low: :included(3) })
  for key in 1..=3 { map.want(key, 0) }
  expect map.keys(:unknown) == [1, 3] and map.keys(:missing) == [2]
}
