test "a key has only its greatest stamp, and is removed when the limit reaches that" {
  var stamps = Stamps<Text>.new()
  for (key, stamp) in [("a", 1), ("a", 3), ("a", 2), ("b", 2), ("b", 2), ("c", 1)] {
    stamps.raise(key, stamp)
  }

  expect stamps.get("a") == 3 and stamps.by_stamp.size == 3
  expect stamps.keys_above(KeyRange {}, 1) == ["a", "b"]
  expect stamps.keys_above(KeyRange { low: :excluded("a") }, 1) == ["b"]
  expect stamps.remove_at_most(2) == ["c", "b"]
  expect stamps.get("b") is none and stamps.get("a") == 3
  expect stamps.remove_at_most(3) == ["a"]
  expect stamps.by_key.is_empty() and stamps.by_stamp.is_empty()
}
