// A set of keys that is read in order, a page at a time.

import sorted { SortedMap, index_of }
import ./key_range { Bound, KeyRange, entries_in, is_in_stretch }

// A skip costs as much as testing a few keys. Trying one only this often keeps it from slowing down
// a search whose stretches are all short.
const misses_per_skip = 64

pub type KeyList<K: Key + Ordered + Copy + Owned> { keys: SortedMap<K, ()> }
  claim @keys.is_valid()

pub fn KeyList.new() -> KeyList<K> {
  claim every key: K { not result.has(key) }

  KeyList { keys: SortedMap.new() }
}

pub spec fn KeyList.has(self, key: K) -> Bool { @keys.value_of(key) is not none }

pub fn KeyList.size(self) -> Size {
  claim (result == 0) == every key: K { not @has(key) }

  @keys.size
}

pub fn KeyList.add(edit self, key: K) {
  claim every other: K { @has(other) == (other == key or (old self).has(other)) }

  _ = @keys.put(key, ())
}

pub fn KeyList.remove(edit self, key: K) {
  claim every other: K { @has(other) == (other != key and (old self).has(other)) }

  _ = @keys.remove(key)
}

// Returns the keys that are in a range, and pass a test. Given a key, `skip_to` returns the end of
// a stretch after it in which none passes. At most `misses_per_skip` of those keys are visited.
// It can't be `pub`, or its `proved require` would have to be proved in every caller's release.
internal fn KeyList.search_with_skips(
  self,
  range: KeyRange<K>,
  matches: fn(K) -> Bool,
  skip_to: fn(K) -> Bound<K>,
) -> List<K> {
  proved require every from: K, key: K {
    if is_in_stretch(key, from, skip_to(from)) { not matches(key) }
  }

  claim every key in result { range.has(key) and matches(key) }
  claim every key: K {
    if range.has(key) and @has(key) and matches(key) { result.has(key) }
  }

  var rest = entries_in(@keys, range), keys = List<K>(), misses = 0
  while rest.next() is some(entry) {
    decreases rest.entries().size
    invariant rest.is_valid() and not rest.is_reversed()
    invariant every later in rest.entries() { range.has(later.key) }
    invariant every key in keys { range.has(key) and matches(key) }
    invariant every key: K {
      if range.has(key) and @has(key) and matches(key) {
        keys.has(key) or index_of(rest.entries(), key) >= 0
      }
    }

    if matches(entry.key) {
      keys.push(entry.key)
      continue
    }

    misses = (misses + 1) % misses_per_skip
    if misses == 0 {
      match skip_to(entry.key) {
        :unbounded => break
        :included(end) => rest = rest.greater_than(end)
        :excluded(end) => rest = rest.at_least(end)
      }
    }
  }

  keys
}

// Returns the least keys that are greater than `after`, up to the limit, in ascending order.
pub fn KeyList.page(self, limit: Size, after: K?) -> List<K> {
  claim is_page(result, limit, after)
  claim every key in result { @has(key) }
  claim every key: K {
    if @has(key) and spans(result, limit, after, key) { result.has(key) }
  }

  claim if after is none { result.size == min(limit, @size()) }

  entries = if after is some(key) { @keys.iter().greater_than(key) } else { @keys.iter() }
  spec all = entries.entries()
  proof entries.is_ascending_when_valid()
  var page = List<K>()
  for entry in entries {
    invariant page.size <= limit and page.size <= all.size
    invariant identical(_rest.remaining(), all[page.size..])
    invariant every at in 0..page.size { page[at] == all[at].key }

    if page.size == limit { break }
    page.push(entry.key)
  }

  page
}

// Whether these keys are within the limit, in ascending order, and greater than `after`.
pub spec fn is_page<K: Key + Ordered>(keys: [K], limit: Int, after: K?) -> Bool {
  keys.size <= limit
    and (every j in 0..keys.size {
      every i in 0..j { keys[i] < keys[j] }
    })
    and if after is some(start) {
      every key in keys { start < key }
    } else {
      true
    }
}

// Whether a key lies in the stretch that a page speaks for. A page that isn't full runs to the end.
pub spec fn spans<K: Key + Ordered>(page: [K], limit: Int, after: K?, key: K) -> Bool {
  (if after is some(start) { start < key } else { true })
    and (page.size < limit or (page.size > 0 and key <= page[page.size - 1]))
}
