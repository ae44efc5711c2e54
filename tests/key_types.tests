import reconcile { KeyRange, OutsideRange, WantedMap }

data Socket { device: Text, number: u16 }
Socket is Ordered

data Config { gain: F64, tags: Map<Text, Int> }

test "a key and a value can be records" {
  var map = WantedMap<Socket, Config>.new()
  inside = Socket { device: "b", number: 1 }
  outside = Socket { device: "a", number: 9 }
  for socket in [inside, outside] { map.want(socket, Config { gain: 1.0, tags: Map() }) }
  map.report_listing(KeyRange { low: :included(Socket { device: "b", number: 0 }) }, Map())
  expect map.keys(:missing) == [inside] and map.keys(:unknown) == [outside]
}

test "a look works with records, even one that isn't equal to itself" {
  var map = WantedMap<Socket, Config>.new()
  newer = Socket { device: "a", number: 1 }
  older = Socket { device: "a", number: 2 }
  broken = Config { gain: 0.0 / 0.0, tags: Map() }
  map.report(older, broken)
  look = map.open_look(KeyRange {})
  map.report(newer, broken)
  map.report_page(look, KeyRange {}, Map())
  map.close_look(look)
  expect map.keys(:surplus) == [newer] and map.observed(older) is :absent
}

test "a value of none is a value, and not a removal" {
  var map = WantedMap<Int, Text?>.new()
  map.want(1, none)
  map.finish(map.start(1))
  expect map.keys(:settled) == [1]
}

fn list_two_maps() {
  var names = WantedMap<Text, Int>.new(), numbers = WantedMap<Int, Int>.new()
  names.report_listing(KeyRange {}, Map())
  numbers.report_listing(KeyRange { high: :excluded(1) }, Map.of_pairs([(1, 1)]))
}

test "one function can pass on the failures of maps with different keys" {
  expect list_two_maps() fails OutsideRange {}
}
