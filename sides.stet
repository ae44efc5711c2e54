// The wanted and the observed side of every key. All else in the map can be worked out from these.

import sorted { SortedMap }
import ./comparison { Observed, Status, compare }
import ./range_map { RangeMap }
import ./key_list { KeyList }
import ./key_range { KeyRange, is_in_any, keys_in }

data Row<V> { wanted: V?, observed: Observed<V> }

// A key without a row isn't wanted. It's absent if it's in a listed range, and unknown if it isn't.
// Any other key has a row.
pub type Sides<K: Key + Ordered + Copy + Owned, V: Equal + Copy + Owned> {
  rows: SortedMap<K, Row<V>>,
  // What has been listed completely, so that a key which is first wanted later is absent too.
  listed_ranges: RangeMap<K, Bool>,
  // The keys whose row only says that they're unknown. They're in no status list.
  pub readonly forgotten: KeyList<K>,
}
  claim @rows.is_valid()
  claim every key: K {
    @forgotten.has(key) == (@rows.value_of(key) is some(row) and row.is_forgotten())
  }

// A key's status before and after an edit.
pub data Transition { was: Status?, now: Status? }

pub fn Sides.new() -> Sides<K, V> {
  claim every key: K {
    result.wanted(key) is none and result.observed(key) is :unknown and not result.has_row(key)
  }

  Sides { rows: SortedMap.new(), listed_ranges: RangeMap.new(false), forgotten: KeyList.new() }
}

pub fn Sides.wanted(self, key: K) -> V? { (try @rows.get(key)).wanted }

pub fn Sides.observed(self, key: K) -> Observed<V> {
  if @rows.get(key) is some(row) { row.observed } else { @observed_without_row(key) }
}

pub fn Sides.status(self, key: K) -> Status? {
  claim result == compare(@wanted(key), @observed(key))

  (try @rows.get(key)).status()
}

pub spec fn Sides.has_row(self, key: K) -> Bool { @rows.value_of(key) is not none }

pub spec fn Sides.is_in_listed_range(self, key: K) -> Bool { @listed_ranges.value_of(key) }

// Whether a key has a row that says nothing more than having none would.
pub spec fn Sides.has_needless_row(self, key: K) -> Bool {
  @rows.value_of(key) is some(row)
    and row.wanted is none
    and if @is_in_listed_range(key) { row.observed is :absent } else { row.observed is :unknown }
}

pub fn Sides.set_wanted(edit self, key: K, take wanted: V?) -> Transition {
  claim result.was == (old self).status(key) and result.now == @status(key)
  claim identical(@wanted(key), old wanted)
  claim every other: K {
    other == key or identical(@wanted(other), (old self).wanted(other))
  }

  claim every other: K { identical(@observed(other), (old self).observed(other)) }
  claim every other: K {
    @has_needless_row(other) == (other != key and (old self).has_needless_row(other))
  }

  @edit_row(key, row => row.wanted = wanted)
}

pub fn Sides.set_observed(edit self, key: K, take observed: Observed<V>) -> Transition {
  claim result.was == (old self).status(key) and result.now == @status(key)
  claim identical(@observed(key), old observed)
  claim every other: K {
    other == key or identical(@observed(other), (old self).observed(other))
  }

  claim every other: K { identical(@wanted(other), (old self).wanted(other)) }
  claim every other: K {
    @has_needless_row(other) == (other != key and (old self).has_needless_row(other))
  }

  @edit_row(key, row => row.observed = observed)
}

// Sets whether the keys in a range that have no row are absent or unknown. They have no status
// either way. The caller then sets the observed side of those that have one.
pub fn Sides.set_range_listed(edit self, range: KeyRange<K>, is_listed: Bool) {
  claim every key: K {
    if range.has(key) and not @has_row(key) {
      if is_listed { @observed(key) is :absent } else { @observed(key) is :unknown }
    } else {
      identical(@observed(key), (old self).observed(key))
    }
  }

  claim every key: K { identical(@wanted(key), (old self).wanted(key)) }
  claim every key: K { @status(key) == (old self).status(key) }
  claim every key: K {
    range.has(key) or @has_needless_row(key) == (old self).has_needless_row(key)
  }

  @listed_ranges.set(range, is_listed)
}

// Returns the keys in a range that have a row, and pass a test.
pub fn Sides.keys_with_rows(self, range: KeyRange<K>, matches: fn(K) -> Bool) -> List<K> {
  claim every key in result { range.has(key) and matches(key) }
  claim every key: K {
    if range.has(key) and @has_row(key) and matches(key) { result.has(key) }
  }

  keys_in(@rows, range, matches)
}

// Returns the parts of a range that were never listed, or were given to `forget_range` since.
pub fn Sides.parts_outside_listed_ranges(self, range: KeyRange<K>) -> List<KeyRange<K>> {
  claim every key: K {
    is_in_any(result, key) == (range.has(key) and not @is_in_listed_range(key))
  }

  @listed_ranges.parts_at_most(range, false)
}

// Makes a key's row if it has none, changes it, and frees it if it then has nothing to say. It
// keeps `forgotten` in step.
inline fn Sides.edit_row(edit self, key: K, change: fn(edit Row<V>)) -> Transition {
  implied = @observed_without_row(key)
  edit row = @rows.get_or_insert(key, Row { wanted: none, observed: implied })
  was = row.status()
  if row.is_forgotten() { @forgotten.remove(key) }
  change(edit row)
  now = row.status()
  prove has_only_set_row(@rows, old @rows, key, row)  // The search is far shorter with this.
  if row.wanted is none and row.observed == implied {
    _ = @rows.remove(key)
  } else if row.is_forgotten() {
    @forgotten.add(key)
  }

  Transition { was, now }
}

fn Sides.observed_without_row(self, key: K) -> Observed<V> {
  if @listed_ranges.get(key) { :absent } else { :unknown }
}

fn Row.status<V: Equal>(self) -> Status? { compare(@wanted, @observed) }

fn Row.is_forgotten(self) -> Bool { @wanted is none and @observed is :unknown }

spec fn has_only_set_row<K: Key + Ordered, V>(
  rows: SortedMap<K, Row<V>>,
  was: SortedMap<K, Row<V>>,
  key: K,
  row: Row<V>,
) -> Bool {
  rows.is_valid() and identical(rows.value_of(key), some(row)) and every other: K {
    other == key or identical(rows.value_of(other), was.value_of(other))
  }
}
