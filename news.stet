// Remembers how recent the news of each key is, so that a late page can leave newer news alone.
//
// A page is stamped with its look's id, and other news with the id that the next look will get. So
// news is newer than a look just if its stamp is greater than the look's id. No id is less than 0,
// which therefore stands for no news.

import ./key_range { Bound, KeyRange, is_in_any, is_in_stretch }
import ./range_map { Cut, RangeMap, cut_above, cut_below }
import ./stamps { Stamps }

// News of one key isn't kept as a range of one. A page would then leave a gap at that key in what
// has been listed, which would take memory long after the news was freed.
pub type News<K: Key + Ordered + Copy + Owned> {
  of_keys: Stamps<K>,
  of_ranges: RangeMap<K, Int>,
  range_ends: Stamps<Cut<K>>,  // Finds the cuts of `of_ranges` that can be freed, without a scan.
}

pub fn News.new() -> News<K> {
  claim every key: K { result.stamp(key) == 0 and not result.was_named_last(key) }

  News { of_keys: Stamps.new(), of_ranges: RangeMap.new(0), range_ends: Stamps.new() }
}

// Returns the stamp of a key's newest news.
pub fn News.stamp(self, key: K) -> Int { max(@of_keys.get(key) else 0, @of_ranges.get(key)) }

// Returns the keys in a range that news with a greater stamp has named one by one.
pub fn News.keys_named_after(self, stamp: Int, range: KeyRange<K>) -> List<K> {
  claim every key: K {
    result.has(key) == (range.has(key) and @is_named_after(key, stamp))
  }

  @of_keys.keys_above(range, stamp)
}

// Returns the parts of a range in which no news of a whole range has a greater stamp.
pub fn News.parts_without_newer_range_news(
  self,
  stamp: Int,
  range: KeyRange<K>,
) -> List<KeyRange<K>> {
  claim every key: K {
    is_in_any(result, key) == (range.has(key) and not @has_newer_range_news(key, stamp))
  }

  @of_ranges.parts_at_most(range, stamp)
}

// Returns the end of the range with a greater stamp that a key is in, or the key if it's in none.
pub fn News.end_of_newer_range_news(self, stamp: Int, from: K) -> Bound<K> {
  claim every key: K {
    if is_in_stretch(key, from, result) { @has_newer_range_news(key, stamp) }
  }

  if @of_ranges.get(from) > stamp { @of_ranges.next_cut(from) } else { :included(from) }
}

// Notes news of one key, unless it has newer news.
// It can't be `pub`, or its `proved require` would have to be proved in every caller's release.
internal fn News.note_key(edit self, key: K, stamp: Int) {
  proved require stamp >= 0
  claim every other: K {
    @stamp(other)
      == if other == key { max((old self).stamp(key), stamp) } else { (old self).stamp(other) }
  }

  claim every other: K {
    other == key or @was_named_last(other) == (old self).was_named_last(other)
  }

  @of_keys.raise(key, stamp)
}

pub fn News.note_range(edit self, range: KeyRange<K>, stamp: Int) {
  claim every key: K {
    @stamp(key)
      == if range.has(key) { max((old self).stamp(key), stamp) } else { (old self).stamp(key) }
  }

  claim every key: K {
    if @was_named_last(key) {
      (old self).was_named_last(key) and (not range.has(key) or @stamp(key) > stamp)
    }
  }

  @of_ranges.raise(range, stamp)
  if cut_below(range.low) is some(cut) { @range_ends.raise(cut, stamp) }
  if cut_above(range.high) is some(cut) { @range_ends.raise(cut, stamp) }
}

// Frees the news whose stamp is no more than a limit. Its keys are left with some stamp like that.
pub fn News.free_at_most(edit self, limit: Int) {
  claim if limit >= 0 {
    every key: K { max(@stamp(key), limit) == max((old self).stamp(key), limit) }
  }

  claim every key: K {
    if @was_named_last(key) { (old self).was_named_last(key) }
  }

  _ = @of_keys.remove_at_most(limit)
  for cut in @range_ends.remove_at_most(limit) { @of_ranges.merge_at(cut, limit) }
}

// The claims above are written in these terms.

pub spec fn News.is_named_after(self, key: K, stamp: Int) -> Bool {
  @of_keys.get(key) is some(named) and named > stamp
}

pub spec fn News.has_newer_range_news(self, key: K, stamp: Int) -> Bool {
  @of_ranges.value_of(key) > stamp
}

// Whether a key's newest news named it, and wasn't of a whole range.
pub spec fn News.was_named_last(self, key: K) -> Bool {
  @is_named_after(key, @of_ranges.value_of(key))
}
