// Remembers how recent the news of each key is, so that a late page can leave newer news alone.
//
// A page is stamped with its look's id, and other news with the id that the next look will get. So
// news is newer than a look just if its stamp is greater than the look's id. No id is less than 0,
// which therefore stands for no news.

import ./key_range { KeyRange, is_in_any }
import ./range_map { Cut, RangeMap, cut_above, cut_below }
import ./stamps { Stamps }

// News of one key isn't kept as a range of one. A page would then leave a gap at that key in what
// has been listed, which would take memory long after the news was freed.
pub type News<K: Key + Ordered + Copy + Owned> {
  of_keys: Stamps<K>,
  of_ranges: RangeMap<K, Int>,
  range_ends: Stamps<Cut<K>>,  // Finds the cuts of `of_ranges` that can be freed, without a scan.
}

pub fn News.new() -> News<K> {
  claim every key: K { result.stamp(key) == 0 }

  News { of_keys: Stamps.new(), of_ranges: RangeMap.new(0), range_ends: Stamps.new() }
}

// Returns the stamp of a key's newest news.
pub fn News.stamp(self, key: K) -> Int { max(@of_keys.get(key) else 0, @of_ranges.get(key)) }

// Returns the keys in a range that news with a greater stamp has named one by one.
pub fn News.keys_named_after(self, range: KeyRange<K>, stamp: Int) -> List<K> {
  @of_keys.keys_above(range, stamp)
}

// Returns the parts of a range that no news of a whole range has covered with a greater stamp.
pub fn News.parts_not_covered_after(self, range: KeyRange<K>, stamp: Int) -> List<KeyRange<K>> {
  @of_ranges.parts_at_most(range, stamp)
}

pub fn News.note_key(edit self, key: K, stamp: Int) { @of_keys.raise(key, stamp) }

pub fn News.note_range(edit self, range: KeyRange<K>, stamp: Int) {
  for part in @parts_not_covered_after(range, stamp) { @of_ranges.set(part, stamp) }
  if cut_below(range.low) is some(cut) { @range_ends.raise(cut, stamp) }
  if cut_above(range.high) is some(cut) { @range_ends.raise(cut, stamp) }
}

// Frees the news whose stamp is no more than a limit. Its keys are left with some stamp like that.
pub fn News.free_at_most(edit self, limit: Int) {
  _ = @of_keys.remove_at_most(limit)
  for cut in @range_ends.remove_at_most(limit) { @of_ranges.merge_at(cut, limit) }
}
