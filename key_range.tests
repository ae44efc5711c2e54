fn members(range: KeyRange<Int>) -> List<Int> { [1, 2, 3, 4, 5].filter(key => range.has(key)) }

test "each end can be included, excluded or left open" {
  expect members(KeyRange {}) == [1, 2, 3, 4, 5]
  expect members(KeyRange { low: :included(2), high: :excluded(4) }) == [2, 3]
  expect members(KeyRange { low: :excluded(2), high: :included(4) }) == [3, 4]
  expect members(KeyRange { low: :excluded(3) }) == [4, 5]
  expect members(KeyRange { high: :excluded(3) }) == [1, 2]
}

test "a range can have one key, or none" {
  expect members(KeyRange { low: :included(3), high: :included(3) }) == [3]
  expect members(KeyRange { low: :included(3), high: :excluded(3) }).is_empty()
  expect members(KeyRange { low: :included(4), high: :included(2) }).is_empty()
}

test "a prefix's range has the texts that start with it" (prefix: Text, other: Text) {
  expect with_prefix(prefix).has(prefix + other)
  expect with_prefix(prefix).has(other) == other.starts_with(prefix)
}

test "a prefix may end where the encoding changes length, or the characters run out" {
  codes: List<u32> = [0, 1, 0x7f, 0x80, 0x7ff, 0x800, 0xd7ff, 0xe000, 0xffff, 0x10000, 0x10ffff]
  letters = codes.map(code => "{Char(code)}")
  pairs = letters.flat_map(first => letters.map(second => first + second))
  texts = letters + pairs + [""]
  for prefix in texts {
    range = with_prefix(prefix)
    for text in texts { expect range.has(text) == text.starts_with(prefix) }
  }
}
