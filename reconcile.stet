// A map with a wanted side and an observed side for every key, which keeps live lists of what is
// missing, surplus, different and settled.

pub module

import ./comparison
import ./key_range
import ./sides { Sides }
import ./status_lists { StatusLists }

pub type Observed<V> = comparison.Observed<V>
pub type Status = comparison.Status
pub type Bound<K> = key_range.Bound<K>
pub type KeyRange<K: Key + Ordered + Copy + Owned> = key_range.KeyRange<K>

pub type WantedMap<K: Key + Ordered + Copy + Owned, V: Equal + Copy + Owned> {
  sides: Sides<K, V>,
  lists: StatusLists<K>,
}

// A listing had a key that is outside the range it was given for.
pub data OutsideRange<K> { key: K }

OutsideRange<K> is Shown {
  fn text(self) -> Text { "the listing has a key that is outside its range" }
}

// Returns a map in which nothing is wanted and nothing is known.
pub fn WantedMap.new() -> WantedMap<K, V> {
  WantedMap { sides: Sides.new(), lists: StatusLists.new() }
}

pub fn WantedMap.wanted(self, key: K) -> V? { @sides.wanted(key) }

pub fn WantedMap.observed(self, key: K) -> Observed<V> { @sides.observed(key) }

// Returns none for a key that is neither wanted nor present.
pub fn WantedMap.status(self, key: K) -> Status? { @sides.status(key) }

// Returns how many keys have a status, in constant time.
pub fn WantedMap.count(self, status: Status) -> Size { @lists.list(status).size() }

// Returns the keys that have a status, in ascending order. To read them a page at a time, give a
// limit, and pass each page's last key as the next one's `after`.
pub fn WantedMap.keys(
  self,
  status: Status,
  limit: Size = Size.largest(),
  after: K? = none,
) -> List<K> {
  @lists.list(status).page(limit, after)
}

// Sets the value that a key should have.
pub fn WantedMap.want(edit self, key: K, take value: V) { @set_wanted(key, value) }

// Says that a key shouldn't exist, which is how every key starts.
pub fn WantedMap.unwant(edit self, key: K) { @set_wanted(key, none) }

// Reports that a key exists, with this value.
pub fn WantedMap.report(edit self, key: K, take value: V) { @set_observed(key, :present(value)) }

// Reports that a key doesn't exist.
pub fn WantedMap.report_absent(edit self, key: K) { @set_observed(key, :absent) }

// Withdraws what was reported about a key, such as after a write that may or may not have happened.
pub fn WantedMap.forget(edit self, key: K) { @set_observed(key, :unknown) }

// Reports all that exists in a range. Every other key in the range is absent, including any that
// is only wanted later. It takes time for the keys in the range, and not for the whole map.
pub fn WantedMap.report_listing(edit self, range: KeyRange<K>, listing: Map<K, V>)
    fails OutsideRange<K> {
  // A stray key suggests that the range is wrong, and then keys would wrongly be judged absent.
  for key, _ in listing {
    if not range.has(key) { fail OutsideRange { key } }
  }

  @sides.set_covered(range, true)
  for key in @sides.keys_with_rows(range, key => not listing.has(key)) { @report_absent(key) }
  for key, value in listing { @report(key, value) }
}

// Withdraws all that was reported about a range, such as when a device has been out of reach.
pub fn WantedMap.forget_range(edit self, range: KeyRange<K>) {
  @sides.set_covered(range, false)
  for key in @sides.keys_with_rows(range, _ => true) { @forget(key) }
}

// Returns the range of the texts that start with a prefix, such as the paths inside a folder.
pub fn with_prefix(prefix: Str) -> KeyRange<Text> { key_range.with_prefix(prefix) }

fn WantedMap.set_wanted(edit self, key: K, take wanted: V?) {
  change = @sides.set_wanted(key, wanted)
  @lists.move(key, change.was, change.now)
}

fn WantedMap.set_observed(edit self, key: K, take observed: Observed<V>) {
  change = @sides.set_observed(key, observed)
  @lists.move(key, change.was, change.now)
}
