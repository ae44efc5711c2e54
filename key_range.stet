// The part of the key space that a listing speaks for.

part proofs/prefixes

import sorted { Iter, SortedMap, index_of }

// Either end can be included or excluded, since a page of a listing usually runs from just after
// the previous page's last key up to and including its own.
pub type Bound<K> = unbounded | included(K) | excluded(K)

// `KeyRange {}` has every key. A range whose ends are the wrong way around has none.
pub data KeyRange<K: Key + Ordered + Copy + Owned> {
  low: Bound<K> = :unbounded,
  high: Bound<K> = :unbounded,
}

pub fn KeyRange.has(self, key: K) -> Bool {
  // The map's claims are written in terms of this function, so a slip here would change them too.
  spec is_before = (@low is :included(low) and key < low) or (@low is :excluded(low) and key <= low)
  spec is_beyond =
    (@high is :included(high) and high < key) or (@high is :excluded(high) and high <= key)
  claim result == not (is_before or is_beyond)

  is_past_low = match @low {
    :unbounded => true
    :included(low) => key >= low
    :excluded(low) => key > low
  }

  is_past_low and match @high {
    :unbounded => true
    :included(high) => key <= high
    :excluded(high) => key < high
  }
}

// Returns the range of the keys that are in both.
pub fn overlap<K: Key + Ordered + Copy + Owned>(a: KeyRange<K>, b: KeyRange<K>) -> KeyRange<K> {
  claim every key: K { result.has(key) == (a.has(key) and b.has(key)) }

  // An end of a's is the tighter one if b's end on that side lets its key in.
  low = match a.low {
    :included(key) | :excluded(key) if (KeyRange { low: b.low }).has(key) => a.low
    else => b.low
  }

  high = match a.high {
    :included(key) | :excluded(key) if (KeyRange { high: b.high }).has(key) => a.high
    else => b.high
  }

  KeyRange { low, high }
}

// Returns the range of the texts that start with a prefix, such as the paths inside a folder.
pub fn with_prefix(prefix: Str) -> KeyRange<Text> {
  claim every key: Text { result.has(key) == key.starts_with(prefix) }
  claim terminates

  var end: Text = prefix
  while end.pop() is some(last) {
    decreases end.size
    invariant ends_like(prefix, end)  // Only the greatest character has been taken off so far.

    proof steps_back(prefix, end, last)
    if next_char(last) is some(next) {
      end.push_char(next)
      return KeyRange { low: :included(prefix), high: :excluded(end) }
    }
  }

  KeyRange { low: :included(prefix) }
}

// Returns the keys of a sorted map that are in a range, and pass a test.
// It can't be `pub`, or its `proved require` would have to be proved in every caller's release.
internal fn keys_in<K: Key + Ordered + Copy + Owned, V>(
  map: SortedMap<K, V>,
  range: KeyRange<K>,
  matches: fn(K) -> Bool,
) -> List<K> {
  proved require map.is_valid()
  claim every key in result { range.has(key) and matches(key) }
  claim every key: K {
    if range.has(key) and map.value_of(key) is not none and matches(key) { result.has(key) }
  }

  inside = entries_in(map, range)
  spec all = inside.entries()
  var keys = List<K>()
  for at, entry in inside {
    invariant at <= all.size and identical(_rest.remaining(), all[at..])
    invariant every key in keys { range.has(key) and matches(key) }
    invariant every i in 0..at {
      if matches(all[i].key) { keys.has(all[i].key) }
    }

    if matches(entry.key) { keys.push(entry.key) }
  }

  keys
}

// Returns the entries of a sorted map that are in a range, in ascending order.
// It can't be `pub`, or its `proved require` would have to be proved in every caller's release.
internal fn entries_in<K: Key + Ordered + Copy + Owned, V>(
  map: SortedMap<K, V>,
  range: KeyRange<K>,
) -> Iter<K, V> {
  proved require map.is_valid()
  claim result.is_valid() and not result.is_reversed()
  claim every entry in result.entries() { range.has(entry.key) }
  claim every key: K {
    if range.has(key) and map.value_of(key) is not none { index_of(result.entries(), key) >= 0 }
  }

  from_low = match range.low {
    :unbounded => map.iter()
    :included(low) => map.iter().at_least(low)
    :excluded(low) => map.iter().greater_than(low)
  }

  match range.high {
    :unbounded => from_low
    :included(high) => from_low.at_most(high)
    :excluded(high) => from_low.less_than(high)
  }
}

// The surrogates, from 0xd800 to 0xdfff, aren't characters.
fn next_char(char: Char) -> Char? {
  Char.of(if u32(char) == 0xd7ff { 0xe000 } else { u32(char) + 1 })
}

pub spec fn is_in_any<K: Key + Ordered + Copy + Owned>(ranges: [KeyRange<K>], key: K) -> Bool {
  any range in ranges { range.has(key) }
}

// Whether a key comes after another, and isn't past an end.
pub spec fn is_in_stretch<K: Key + Ordered + Copy + Owned>(key: K, from: K, end: Bound<K>) -> Bool {
  from < key and match end {
    :unbounded => true
    :included(high) => key <= high
    :excluded(high) => key < high
  }
}
