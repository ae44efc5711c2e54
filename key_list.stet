// A set of keys that is read in order, a page at a time.

import sorted { SortedMap }

pub type KeyList<K: Key + Ordered + Copy + Owned> { keys: SortedMap<K, ()> }

pub fn KeyList.new() -> KeyList<K> { KeyList { keys: SortedMap.new() } }

pub fn KeyList.size(self) -> Size { @keys.size }

pub fn KeyList.add(edit self, key: K) { _ = @keys.put(key, ()) }

pub fn KeyList.remove(edit self, key: K) { _ = @keys.remove(key) }

// Returns the least keys that are greater than `after`, up to the limit, in ascending order.
pub fn KeyList.page(self, limit: Size, after: K?) -> List<K> {
  entries = if after is some(key) { @keys.iter().greater_than(key) } else { @keys.iter() }
  var page = List<K>()
  for entry in entries {
    if page.size == limit { break }
    page.push(entry.key)
  }

  page
}
