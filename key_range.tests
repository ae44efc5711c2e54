fn members(range: KeyRange<Int>) -> List<Int> { [1, 2, 3, 4, 5].filter(key => range.has(key)) }

test "each end can be included, excluded or left open" {
  expect members(KeyRange {}) == [1, 2, 3, 4, 5]
  expect members(KeyRange { low: :included(2), high: :excluded(4) }) == [2, 3]
  expect members(KeyRange { low: :excluded(2), high: :included(4) }) == [3, 4]
  expect members(KeyRange { low: :excluded(3) }) == [4, 5]
  expect members(KeyRange { high: :excluded(3) }) == [1, 2]
}

test "a range can have one key, or none" {
  expect members(KeyRange { low: :included(3), high: :included(3) }) == [3]
  expect members(KeyRange { low: :included(3), high: :excluded(3) }).is_empty()
  expect members(KeyRange { low: :included(4), high: :included(2) }).is_empty()
}

test "an overlap has just the keys that are in both ranges" {
  bounds: List<Bound<Int>> = [:unbounded, :included(2), :excluded(2), :included(4), :excluded(4)]
  ranges = bounds.flat_map(low => bounds.map(high => KeyRange { low, high }))
  for a in ranges {
    for b in ranges {
      expect members(overlap(a, b)) == members(a).filter(key => b.has(key))
    }
  }
}
