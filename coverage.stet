// Remembers which parts of the key space have been listed completely, so that a key which is first
// wanted after a listing is known to be absent too.

import sorted { Entry, SortedMap }
import ./key_range { Bound, KeyRange }

// A place between keys: just before a key if the flag is false, and just after it if it's true.
// With these, every range runs from one cut up to another, whichever ends it includes.
type Cut<K> = (K, Bool)

// Each cut says whether the keys from there to the next cut are covered. Neighbors always differ,
// so listings that overlap or meet at a cut take no more room than one.
pub type Coverage<K: Key + Ordered + Copy + Owned> {
  starts_covered: Bool,
  cuts: SortedMap<Cut<K>, Bool>,
}
  claim @cuts.is_valid()

pub fn Coverage.new() -> Coverage<K> {
  claim every key: K { not result.has(key) }

  Coverage { starts_covered: false, cuts: SortedMap.new() }
}

pub fn Coverage.covers(self, key: K) -> Bool {
  claim result == @has(key)

  @is_covered_at((key, false))
}

// Marks every key in a range as covered, or as not covered.
pub fn Coverage.set(edit self, range: KeyRange<K>, is_covered: Bool) {
  claim every key: K {
    @has(key) == if range.has(key) { is_covered } else { (old self).has(key) }
  }

  start = cut_below(range.low)
  end = cut_above(range.high)
  if start is some(low) and end is some(high) and low >= high { return }

  // A cut at the end keeps what lies beyond it as it was.
  if end is some(high) { @add_cut(high) }
  @fill(start, end, is_covered)
  if start is some(low) { @remove_if_needless(low) }
  if end is some(high) { @remove_if_needless(high) }
}

fn Coverage.is_covered_at(self, cut: Cut<K>) -> Bool {
  claim result == @state(cut)

  var earlier = @cuts.iter().at_most(cut).descending()
  earlier.next()?.value else @starts_covered
}

fn Coverage.add_cut(edit self, cut: Cut<K>) {
  claim @has_cut(cut)
  claim every place: Cut<K> { @state(place) == (old self).state(place) } by {
    (old self).floor_is_nearest(place)
    (old self).floor_is_nearest(cut)
  }

  _ = @cuts.put(cut, @is_covered_at(cut))
}

// Sets all that lies between two places. There has to be a cut at the end already.
fn Coverage.fill(edit self, start: Cut<K>?, end: Cut<K>?, is_covered: Bool) {
  spec is_prepared = if end is some(high) {
    (old self).has_cut(high) and not (start is some(low) and low >= high)
  } else {
    true
  }

  claim every place: Cut<K> {
    not is_prepared
      or @state(place)
        == if is_between(place, start, end) { is_covered } else { (old self).state(place) }
  } by {
    @floor_is_nearest(place)
    (old self).floor_is_nearest(place)
  }

  @remove_between(start, end)
  if start is some(low) { _ = @cuts.put(low, is_covered) } else { @starts_covered = is_covered }
}

fn Coverage.remove_if_needless(edit self, cut: Cut<K>) {
  claim every place: Cut<K> { @state(place) == (old self).state(place) } by {
    @floor_is_nearest(place)
    (old self).floor_is_nearest(place)
    @floor_is_nearest(cut)
  }

  is_covered = @cuts.remove(cut) else return
  if @is_covered_at(cut) != is_covered { _ = @cuts.put(cut, is_covered) }
}

// SortedMap's remove_range has no open ends, and takes time for the whole map.
fn Coverage.remove_between(edit self, start: Cut<K>?, end: Cut<K>?) {
  claim @starts_covered == old @starts_covered
  claim every cut: Cut<K> {
    @cuts.value_of(cut)
      == if is_between(cut, start, end) { none } else { (old @cuts).value_of(cut) }
  }

  var entries = @cuts.iter()
  if start is some(low) { entries = entries.at_least(low) }
  if end is some(high) { entries = entries.less_than(high) }
  doomed = entries.map((cut, _) => cut)
  prove every cut: Cut<K> {
    if is_between(cut, start, end) and @cuts.value_of(cut) is not none { doomed.has(cut) }
  }

  for at, cut in doomed {
    invariant every other: Cut<K> {
      @cuts.value_of(other)
        == if doomed[..at].has(other) { none } else { (old @cuts).value_of(other) }
    }

    _ = @cuts.remove(cut)
  }
}

fn cut_below<K: Copy + Owned>(low: Bound<K>) -> Cut<K>? {
  match low {
    :unbounded => none
    :included(key) => (key, false)
    :excluded(key) => (key, true)
  }
}

fn cut_above<K: Copy + Owned>(high: Bound<K>) -> Cut<K>? {
  match high {
    :unbounded => none
    :included(key) => (key, true)
    :excluded(key) => (key, false)
  }
}

// The claims above are written in these terms.

pub spec fn Coverage.has(self, key: K) -> Bool { @state((key, false)) }

spec fn Coverage.has_cut(self, cut: Cut<K>) -> Bool { @cuts.value_of(cut) is not none }

// Whether the keys just after a place are covered.
spec fn Coverage.state(self, place: Cut<K>) -> Bool {
  if floor(@cuts.entries(), place) is some(cut) {
    @cuts.value_of(cut) == true
  } else {
    @starts_covered
  }
}

// The greatest cut that isn't after a place.
spec fn floor<K: Key + Ordered>(entries: [Entry<Cut<K>, Bool>], place: Cut<K>) -> Cut<K>? {
  opaque

  claim if result is some(cut) {
    cut <= place and any entry in entries { entry.key == cut }
  }

  claim every entry in entries {
    if entry.key <= place { result is some(cut) and entry.key <= cut }
  }

  last = entries.last() else return none
  rest = floor(entries[..entries.size - 1], place)
  if last.key > place or (rest is some(cut) and cut > last.key) { rest } else { some(last.key) }
}

proof fn Coverage.floor_is_nearest(self, place: Cut<K>) {
  claim if floor(@cuts.entries(), place) is some(nearest) { nearest <= place and @has_cut(nearest) }
  claim every cut: Cut<K> {
    if @has_cut(cut) and cut <= place {
      floor(@cuts.entries(), place) is some(nearest) and cut <= nearest
    }
  }
}

spec fn is_between<K: Key + Ordered>(place: Cut<K>, start: Cut<K>?, end: Cut<K>?) -> Bool {
  (if start is some(low) { low <= place } else { true })
    and if end is some(high) { place < high } else { true }
}
