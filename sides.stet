// The wanted and the observed side of every key. All else in the map can be worked out from these.

import sorted { SortedMap }
import ./comparison { Observed, Status, compare }
import ./coverage { Coverage }
import ./key_range { KeyRange }

data Row<V> { wanted: V?, observed: Observed<V> }

// A key without a row isn't wanted, and is absent if it's covered and unknown if it isn't. Any
// other key has a row.
pub type Sides<K: Key + Ordered + Copy + Owned, V: Equal + Copy + Owned> {
  rows: SortedMap<K, Row<V>>,
  coverage: Coverage<K>,
}

// A key's status before and after an edit.
pub data Transition { was: Status?, now: Status? }

pub fn Sides.new() -> Sides<K, V> { Sides { rows: SortedMap.new(), coverage: Coverage.new() } }

pub fn Sides.wanted(self, key: K) -> V? { (try @rows.get(key)).wanted }

pub fn Sides.observed(self, key: K) -> Observed<V> {
  if @rows.get(key) is some(row) { row.observed } else { @observed_without_row(key) }
}

pub fn Sides.status(self, key: K) -> Status? { (try @rows.get(key)).status() }

pub fn Sides.set_wanted(edit self, key: K, take wanted: V?) -> Transition {
  implied = @observed_without_row(key)
  edit row = @rows.get_or_insert(key, Row { wanted: none, observed: implied })
  was = row.status()
  row.wanted = wanted
  now = row.status()
  if row.wanted is none and row.observed == implied { _ = @rows.remove(key) }
  Transition { was, now }
}

pub fn Sides.set_observed(edit self, key: K, take observed: Observed<V>) -> Transition {
  implied = @observed_without_row(key)
  edit row = @rows.get_or_insert(key, Row { wanted: none, observed: implied })
  was = row.status()
  row.observed = observed
  now = row.status()
  if row.wanted is none and row.observed == implied { _ = @rows.remove(key) }
  Transition { was, now }
}

// Sets whether the keys in a range that have no row are absent or unknown. They have no status
// either way. The caller then sets the observed side of those that have one.
pub fn Sides.set_covered(edit self, range: KeyRange<K>, is_covered: Bool) {
  @coverage.set(range, is_covered)
}

// Returns the keys in a range that have a row, and pass a test.
pub fn Sides.keys_with_rows(self, range: KeyRange<K>, matches: fn(K) -> Bool) -> List<K> {
  from_low = match range.low {
    :unbounded => @rows.iter()
    :included(low) => @rows.iter().at_least(low)
    :excluded(low) => @rows.iter().greater_than(low)
  }

  inside = match range.high {
    :unbounded => from_low
    :included(high) => from_low.at_most(high)
    :excluded(high) => from_low.less_than(high)
  }

  inside.filter_map((key, _) => if matches(key) { key } else { none })
}

fn Sides.observed_without_row(self, key: K) -> Observed<V> {
  if @coverage.covers(key) { :absent } else { :unknown }
}

fn Row.status<V: Equal>(self) -> Status? { compare(@wanted, @observed) }
