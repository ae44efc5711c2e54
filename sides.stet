// The wanted and the observed side of every key. All else in the map can be worked out from these.

import sorted { SortedMap }
import ./comparison { Observed, Status, compare }

data Row<V> { wanted: V?, observed: Observed<V> }

// A key has a row only while there's something to remember about it.
pub type Sides<K: Key + Ordered + Copy + Owned, V: Equal + Copy + Owned> {
  rows: SortedMap<K, Row<V>>,
}

// A key's status before and after an edit.
pub data Transition { was: Status?, now: Status? }

pub fn Sides.new() -> Sides<K, V> { Sides { rows: SortedMap.new() } }

pub fn Sides.wanted(self, key: K) -> V? { (try @rows.get(key)).wanted }

pub fn Sides.observed(self, key: K) -> Observed<V> {
  if @rows.get(key) is some(row) { row.observed } else { :unknown }
}

pub fn Sides.status(self, key: K) -> Status? { (try @rows.get(key)).status() }

pub fn Sides.set_wanted(edit self, key: K, take wanted: V?) -> Transition {
  edit row = @rows.get_or_insert(key, Row { wanted: none, observed: :unknown })
  was = row.status()
  row.wanted = wanted
  now = row.status()
  if row.wanted is none and row.observed is :unknown { _ = @rows.remove(key) }
  Transition { was, now }
}

pub fn Sides.set_observed(edit self, key: K, take observed: Observed<V>) -> Transition {
  edit row = @rows.get_or_insert(key, Row { wanted: none, observed: :unknown })
  was = row.status()
  row.observed = observed
  now = row.status()
  if row.wanted is none and row.observed is :unknown { _ = @rows.remove(key) }
  Transition { was, now }
}

fn Row.status<V: Equal>(self) -> Status? { compare(@wanted, @observed) }
