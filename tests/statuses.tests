import reconcile { Status, WantedMap }

test "a key moves among the lists as either side changes" {
  var map = WantedMap<Text, Int>.new()
  map.want("lamp", 80)
  expect map.keys(:unknown) == ["lamp"]
  map.report_absent("lamp")
  expect map.keys(:missing) == ["lamp"]
  map.report("lamp", 20)
  expect map.keys(:different) == ["lamp"]
  map.want("lamp", 20)
  expect map.keys(:settled) == ["lamp"]
  map.unwant("lamp")
  expect map.keys(:surplus) == ["lamp"]
  expect Status.all.sum(status => map.count(status)) == 1
  map.report_absent("lamp")
  expect map.status("lamp") is none
  expect Status.all.all(status => map.count(status) == 0)
}

test "an absence is remembered until the key is wanted" {
  var map = WantedMap<Text, Int>.new()
  map.report_absent("lamp")
  map.want("lamp", 80)
  expect map.status("lamp") == :missing
}

test "a forgotten key is unknown, and not absent" {
  var map = WantedMap<Text, Int>.new()
  map.want("lamp", 80)
  map.report("lamp", 80)
  map.forget("lamp")
  expect map.status("lamp") == :unknown and map.wanted("lamp") == 80
}

test "a list is read in order, a page at a time" {
  var map = WantedMap<Int, Bool>.new()
  for key in [5, 1, 9, 3] { map.report(key, true) }
  expect map.keys(:surplus) == [1, 3, 5, 9]
  expect map.keys(:surplus, 3) == [1, 3, 5]
  expect map.keys(:surplus, 3, after: 5) == [9]
  expect map.keys(:surplus, after: 2) == [3, 5, 9]
  expect map.keys(:surplus, 0).is_empty()
}
