// Remembers which parts of the key space have been listed completely, so that a key which is first
// wanted after a listing is known to be absent too.

import sorted { SortedMap }
import ./key_range { Bound, KeyRange }

// A place between keys: just before a key if the flag is false, and just after it if it's true.
// With these, every range runs from one cut up to another, whichever ends it includes.
type Cut<K> = (K, Bool)

// Each cut says whether the keys from there to the next cut are covered. Neighbors always differ,
// so listings that touch or overlap take no more room than one.
pub type Coverage<K: Key + Ordered + Copy + Owned> {
  starts_covered: Bool,
  cuts: SortedMap<Cut<K>, Bool>,
}

pub fn Coverage.new() -> Coverage<K> { Coverage { starts_covered: false, cuts: SortedMap.new() } }

pub fn Coverage.covers(self, key: K) -> Bool { @is_covered_at((key, false)) }

// Marks every key in a range as covered, or as not covered.
pub fn Coverage.set(edit self, range: KeyRange<K>, is_covered: Bool) {
  start = cut_below(range.low)
  end = cut_above(range.high)
  if start is some(low) and end is some(high) and low >= high { return }

  // A cut at the end keeps what lies beyond it as it was.
  if end is some(high) { _ = @cuts.put(high, @is_covered_at(high)) }
  for cut in @cuts_between(start, end) { _ = @cuts.remove(cut) }
  if start is some(low) { _ = @cuts.put(low, is_covered) } else { @starts_covered = is_covered }

  if start is some(low) { @remove_if_needless(low) }
  if end is some(high) { @remove_if_needless(high) }
}

fn Coverage.is_covered_at(self, cut: Cut<K>) -> Bool {
  var earlier = @cuts.iter().at_most(cut).descending()
  earlier.next()?.value else @starts_covered
}

fn Coverage.cuts_between(self, start: Cut<K>?, end: Cut<K>?) -> List<Cut<K>> {
  var entries = @cuts.iter()
  if start is some(low) { entries = entries.at_least(low) }
  if end is some(high) { entries = entries.less_than(high) }
  entries.map((cut, _) => cut)
}

fn Coverage.remove_if_needless(edit self, cut: Cut<K>) {
  is_covered = @cuts.remove(cut) else return
  if @is_covered_at(cut) != is_covered { _ = @cuts.put(cut, is_covered) }
}

fn cut_below<K: Copy + Owned>(low: Bound<K>) -> Cut<K>? {
  match low {
    :unbounded => none
    :included(key) => (key, false)
    :excluded(key) => (key, true)
  }
}

fn cut_above<K: Copy + Owned>(high: Bound<K>) -> Cut<K>? {
  match high {
    :unbounded => none
    :included(key) => (key, true)
    :excluded(key) => (key, false)
  }
}
