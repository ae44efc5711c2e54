// Gives every possible key a value, which is set a range at a time.

part proofs/cuts

import sorted { Entry, SortedMap }
import ./key_range { Bound, KeyRange, is_in_any, is_in_stretch }

// A place between keys: just before a key if the flag is false, and just after it if it's true.
// With these, every range runs from one cut up to another, whichever ends it includes.
pub type Cut<K> = (K, Bool)

// Each cut has the value of the keys from there to the next cut. `set` merges equal neighbors, so
// ranges of one value that overlap or meet at a cut take no more room than one.
pub type RangeMap<K: Key + Ordered + Copy + Owned, T: Key + Ordered + Plain> {
  first: T,  // The value of the keys before the first cut.
  cuts: SortedMap<Cut<K>, T>,
}
  claim @cuts.is_valid()

pub fn RangeMap.new(value: T) -> RangeMap<K, T> {
  claim every key: K { result.value_of(key) == value }

  RangeMap { first: value, cuts: SortedMap.new() }
}

pub fn RangeMap.get(self, key: K) -> T {
  claim result == @value_of(key)

  @value_at((key, false))
}

// Returns the first cut after a key, as the end of a stretch that has that key's value.
pub fn RangeMap.next_cut(self, from: K) -> Bound<K> {
  claim every key: K {
    if is_in_stretch(key, from, result) { @value_of(key) == @value_of(from) }
  } by {
    if is_in_stretch(key, from, result) {
      @is_level_between((from, false), cut_above(result), (key, false))
    }
  }

  var later = @cuts.iter().greater_than((from, false))
  proof later.is_ascending_when_valid()
  (end, is_after) = later.next()?.key else return :unbounded
  if is_after { :included(end) } else { :excluded(end) }
}

// Gives every key in a range this value.
pub fn RangeMap.set(edit self, range: KeyRange<K>, value: T) {
  claim every key: K {
    @value_of(key) == if range.has(key) { value } else { (old self).value_of(key) }
  }

  start = cut_below(range.low)
  end = cut_above(range.high)
  if start is some(low) and end is some(high) and low >= high { return }

  // A cut at the end keeps what lies beyond it as it was.
  if end is some(high) { @add_cut(high) }
  @fill(start, end, value)
  if start is some(low) { @remove_if_needless(low) }
  if end is some(high) { @remove_if_needless(high) }
}

// Gives every key in a range this value, unless it has a greater one.
pub fn RangeMap.raise(edit self, range: KeyRange<K>, value: T) {
  claim every key: K {
    @value_of(key)
      == if range.has(key) {
        max((old self).value_of(key), value)
      } else {
        (old self).value_of(key)
      }
  }

  parts = @parts_at_most(range, value)
  for at, part in parts {
    invariant every key: K {
      @value_of(key) == if is_in_any(parts[..at], key) { value } else { (old self).value_of(key) }
    }

    @set(part, value)
  }
}

// Removes a cut if the values on both its sides are no more than a limit, so that the keys after it
// get the value of those before.
pub fn RangeMap.merge_at(edit self, cut: Cut<K>, limit: T) {
  claim every key: K {
    max(@value_of(key), limit) == max((old self).value_of(key), limit)
  } by {
    @has_edited_one_cut(old self, cut, (key, false))
  }

  value = @cuts.remove(cut) else return
  if max(@value_at(cut), value) > limit { _ = @cuts.put(cut, value) }
}

// Returns the parts of a range in which the value is no more than a limit.
pub fn RangeMap.parts_at_most(self, range: KeyRange<K>, limit: T) -> List<KeyRange<K>> {
  claim every key: K {
    is_in_any(result, key) == (range.has(key) and @value_of(key) <= limit)
  }

  start = cut_below(range.low)
  entries = @cuts_inside(start, cut_above(range.high))
  spec cuts = entries.map(entry => entry.key)
  var parts = List<KeyRange<K>>(), rest = copy range
  var value = if start is some(cut) { @value_at(cut) } else { @first }
  for at, entry in entries {
    invariant cut_below(rest.low) == if at == 0 { start } else { some(cuts[at - 1]) }
    invariant every key: K { range.has(key) or not rest.has(key) }
    invariant value == @state_from(cut_below(rest.low))
    invariant every key: K {
      is_in_any(parts, key) == (range.has(key) and not rest.has(key) and @value_of(key) <= limit)
    }

    part = split_off(edit rest, entry.key)
    proof @is_level_in(part, start, cut_above(range.high), cuts, at)
    if value <= limit { parts.push(part) }
    proof @state_is_of_nearest(entry.key, entry.key)
    value = entry.value
  }

  proof @is_level_in(rest, start, cut_above(range.high), cuts, cuts.size)
  if value <= limit { parts.push(rest) }
  parts
}

// Returns the cuts that lie strictly between two places, in ascending order, with their values.
fn RangeMap.cuts_inside(self, start: Cut<K>?, end: Cut<K>?) -> List<Entry<Cut<K>, T>> {
  claim every entry in result { is_between(entry.key, start, end) and start != entry.key }
  claim every entry in result { @cuts.value_of(entry.key) == entry.value }
  claim every cut: Cut<K> {
    if is_between(cut, start, end) and start != cut and @has_cut(cut) {
      any entry in result { entry.key == cut }
    }
  }

  claim every j in 0..result.size {
    every i in 0..j { result[i].key < result[j].key }
  }

  var entries = @cuts.iter()
  if start is some(low) { entries = entries.greater_than(low) }
  if end is some(high) { entries = entries.less_than(high) }
  proof entries.is_ascending_when_valid()
  entries.map((key, value) => Entry { key, value })
}

fn RangeMap.value_at(self, cut: Cut<K>) -> T {
  claim result == @state(cut)

  var earlier = @cuts.iter().at_most(cut).descending()
  earlier.next()?.value else @first
}

fn RangeMap.add_cut(edit self, cut: Cut<K>) {
  claim @has_cut(cut)
  claim every place: Cut<K> { @state(place) == (old self).state(place) } by {
    @has_edited_one_cut(old self, cut, place)
  }

  _ = @cuts.put(cut, @value_at(cut))
}

// Sets all that lies between two places. There has to be a cut at the end already.
fn RangeMap.fill(edit self, start: Cut<K>?, end: Cut<K>?, value: T) {
  spec is_prepared = if end is some(high) {
    (old self).has_cut(high) and not (start is some(low) and low >= high)
  } else {
    true
  }

  claim every place: Cut<K> {
    not is_prepared
      or @state(place)
        == if is_between(place, start, end) { value } else { (old self).state(place) }
  } by {
    if is_prepared { @has_filled(old self, start, end, value, place) }
  }

  @remove_between(start, end)
  if start is some(low) { _ = @cuts.put(low, value) } else { @first = value }
}

fn RangeMap.remove_if_needless(edit self, cut: Cut<K>) {
  claim every place: Cut<K> { @state(place) == (old self).state(place) } by {
    @has_edited_one_cut(old self, cut, place)
  }

  value = @cuts.remove(cut) else return
  if @value_at(cut) != value { _ = @cuts.put(cut, value) }
}

// SortedMap's remove_range has no open ends, and takes time for the whole map.
fn RangeMap.remove_between(edit self, start: Cut<K>?, end: Cut<K>?) {
  claim @first == old @first
  claim every cut: Cut<K> {
    @cuts.value_of(cut)
      == if is_between(cut, start, end) { none } else { (old @cuts).value_of(cut) }
  }

  var entries = @cuts.iter()
  if start is some(low) { entries = entries.at_least(low) }
  if end is some(high) { entries = entries.less_than(high) }
  doomed = entries.map((cut, _) => cut)
  prove every cut: Cut<K> {
    if is_between(cut, start, end) and @cuts.value_of(cut) is not none { doomed.has(cut) }
  }

  for at, cut in doomed {
    invariant every other: Cut<K> {
      @cuts.value_of(other)
        == if doomed[..at].has(other) { none } else { (old @cuts).value_of(other) }
    }

    _ = @cuts.remove(cut)
  }
}

pub fn cut_below<K: Copy + Owned>(low: Bound<K>) -> Cut<K>? {
  match low {
    :unbounded => none
    :included(key) => (key, false)
    :excluded(key) => (key, true)
  }
}

pub fn cut_above<K: Copy + Owned>(high: Bound<K>) -> Cut<K>? {
  match high {
    :unbounded => none
    :included(key) => (key, true)
    :excluded(key) => (key, false)
  }
}

// Removes the keys before a cut from a range, and returns them. The cut has to be inside the range.
fn split_off<K: Key + Ordered + Copy + Owned>(edit range: KeyRange<K>, cut: Cut<K>) -> KeyRange<K> {
  claim result.low == old range.low and cut_above(result.high) == cut
  claim cut_below(range.low) == cut and range.high == old range.high
  claim every key: K {
    if is_between(cut, cut_below(old range.low), cut_above(range.high)) {
      (old range).has(key) == (result.has(key) or range.has(key))
        and not (result.has(key) and range.has(key))
    }
  }

  (key, is_after) = cut
  low = replace(edit range.low, if is_after { :excluded(key) } else { :included(key) })
  KeyRange { low, high: if is_after { :included(key) } else { :excluded(key) } }
}

// The claims above are written in these terms.

pub spec fn RangeMap.value_of(self, key: K) -> T { @state((key, false)) }

spec fn RangeMap.has_cut(self, cut: Cut<K>) -> Bool { @cuts.value_of(cut) is not none }

// The value of the keys just after a place.
spec fn RangeMap.state(self, place: Cut<K>) -> T {
  if floor(@cuts.entries(), place) is some(cut) { @cuts.value_of(cut) else @first } else { @first }
}

// The greatest cut that isn't after a place.
spec fn floor<K: Key + Ordered, T>(entries: [Entry<Cut<K>, T>], place: Cut<K>) -> Cut<K>? {
  opaque

  claim if result is some(cut) {
    cut <= place and any entry in entries { entry.key == cut }
  }

  claim every entry in entries {
    if entry.key <= place { result is some(cut) and entry.key <= cut }
  }

  last = entries.last() else return none
  rest = floor(entries[..entries.size - 1], place)
  if last.key > place or (rest is some(cut) and cut > last.key) { rest } else { some(last.key) }
}

spec fn RangeMap.state_from(self, start: Cut<K>?) -> T {
  if start is some(cut) { @state(cut) } else { @first }
}

spec fn is_between<K: Key + Ordered>(place: Cut<K>, start: Cut<K>?, end: Cut<K>?) -> Bool {
  (if start is some(low) { low <= place } else { true })
    and if end is some(high) { place < high } else { true }
}
