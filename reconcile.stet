// A map with a wanted side and an observed side for every key, which keeps live lists of what is
// missing, surplus, different and settled.

pub module

import sorted { SortedMap }
import ./comparison { is_outstanding }
import ./key_list { KeyList }
import ./key_range
import ./sides { Sides, Transition }
import ./status_lists { StatusLists }

pub type Observed<V> = comparison.Observed<V>
pub type Status = comparison.Status
pub type Bound<K> = key_range.Bound<K>
pub type KeyRange<K: Key + Ordered + Copy + Owned> = key_range.KeyRange<K>

pub type WantedMap<K: Key + Ordered + Copy + Owned, V: Equal + Copy + Owned> {
  sides: Sides<K, V>,
  lists: StatusLists<K>,
  ready: KeyList<K>,  // The outstanding keys that nobody is working on.
  started: SortedMap<K, Work<K, V>>,
  next_work_id: Int,
}

// One attempt to settle a key. Give it back only to the map that it came from.
pub type Work<K: Key + Ordered + Copy + Owned, V: Equal + Copy + Owned> {
  pub readonly key: K,
  // What to write, as of the start. None means that the key is to be removed.
  pub readonly wanted: V?,
  pub readonly status: Status,  // The key's status at the start.
  id: Int,
}

pub type WorkRefusal = nothing_to_do | already_started | already_ended

WorkRefusal is Shown {
  fn text(self) -> Text {
    match self {
      :nothing_to_do => "the key isn't outstanding"
      :already_started => "the key is already being worked on"
      :already_ended => "the work has already been finished or released"
    }
  }
}

// A listing had a key that is outside the range it was given for.
pub data OutsideRange<K> { key: K }

OutsideRange<K> is Shown {
  fn text(self) -> Text { "the listing has a key that is outside its range" }
}

// Returns a map in which nothing is wanted and nothing is known.
pub fn WantedMap.new() -> WantedMap<K, V> {
  WantedMap {
    sides: Sides.new(),
    lists: StatusLists.new(),
    ready: KeyList.new(),
    started: SortedMap.new(),
    next_work_id: 0,
  }
}

pub fn WantedMap.wanted(self, key: K) -> V? { @sides.wanted(key) }

pub fn WantedMap.observed(self, key: K) -> Observed<V> { @sides.observed(key) }

// Returns none for a key that is neither wanted nor present.
pub fn WantedMap.status(self, key: K) -> Status? { @sides.status(key) }

// Returns how many keys have a status, in constant time.
pub fn WantedMap.count(self, status: Status) -> Size { @lists.list(status).size() }

// Returns the keys that have a status, in ascending order. To read them a page at a time, give a
// limit, and pass each page's last key as the next one's `after`.
pub fn WantedMap.keys(
  self,
  status: Status,
  limit: Size = Size.largest(),
  after: K? = none,
) -> List<K> {
  @lists.list(status).page(limit, after)
}

// Returns the outstanding keys that nobody is working on, in ascending order, up to the limit. Pass
// the last key that you tried as `after`, so that one which keeps failing doesn't hold up the rest.
pub fn WantedMap.next(self, limit: Size, after: K? = none) -> List<K> { @ready.page(limit, after) }

// Returns how many keys `next` has to give, in constant time.
pub fn WantedMap.ready_count(self) -> Size { @ready.size() }

// Returns how many keys are being worked on, in constant time.
pub fn WantedMap.work_count(self) -> Size { @started.size }

// Whether no key is outstanding, and no work is in progress that could still change one.
pub fn WantedMap.is_done(self) -> Bool { @ready_count() == 0 and @work_count() == 0 }

// Returns the work that is in progress on a key, so that it can be released if its worker is lost.
pub fn WantedMap.work_on(self, key: K) -> Work<K, V>? { @started.get(key) }

// Returns all the work that is in progress, in ascending order of key.
pub fn WantedMap.all_work(self) -> List<Work<K, V>> { @started.values() }

// Sets the value that a key should have.
pub fn WantedMap.want(edit self, key: K, take value: V) { @set_wanted(key, value) }

// Says that a key shouldn't exist, which is how every key starts.
pub fn WantedMap.unwant(edit self, key: K) { @set_wanted(key, none) }

// Reports that a key exists, with this value.
pub fn WantedMap.report(edit self, key: K, take value: V) { @set_observed(key, :present(value)) }

// Reports that a key doesn't exist.
pub fn WantedMap.report_absent(edit self, key: K) { @set_observed(key, :absent) }

// Withdraws what was reported about a key, such as after a write that may or may not have happened.
pub fn WantedMap.forget(edit self, key: K) { @set_observed(key, :unknown) }

// Reports all that exists in a range. Every other key in the range is absent, including any that
// is only wanted later. It takes time for the keys in the range, and not for the whole map.
pub fn WantedMap.report_listing(edit self, range: KeyRange<K>, listing: Map<K, V>)
    fails OutsideRange<K> {
  // A stray key suggests that the range is wrong, and then keys would wrongly be judged absent.
  for key, _ in listing {
    if not range.has(key) { fail OutsideRange { key } }
  }

  @sides.set_covered(range, true)
  for key in @sides.keys_with_rows(range, key => not listing.has(key)) { @report_absent(key) }
  for key, value in listing { @report(key, value) }
}

// Withdraws all that was reported about a range, such as when a device has been out of reach.
pub fn WantedMap.forget_range(edit self, range: KeyRange<K>) {
  @sides.set_covered(range, false)
  for key in @sides.keys_with_rows(range, _ => true) { @forget(key) }
}

// Marks an outstanding key as being worked on. It keeps its status, but `next` leaves it out until
// the work is finished or released.
pub fn WantedMap.start(edit self, key: K) -> Work<K, V> fails WorkRefusal {
  if @started.has(key) { fail :already_started }
  status = @status(key) else fail :nothing_to_do
  if status is :settled { fail :nothing_to_do }

  work = Work { key, wanted: @wanted(key), status, id: @next_work_id }
  @next_work_id += 1
  _ = @started.put(key, work)
  @ready.remove(key)
  work
}

// Reports that the work succeeded, so that the key is now as `work.wanted` says. If something else
// is wanted by now, the key is outstanding again.
pub fn WantedMap.finish(edit self, work: Work<K, V>) fails WorkRefusal {
  @release(work)
  if work.wanted is some(value) { @report(work.key, value) } else { @report_absent(work.key) }
}

// Ends the work without reporting anything about its key.
pub fn WantedMap.release(edit self, work: Work<K, V>) fails WorkRefusal {
  if @started.get(work.key)?.id != work.id { fail :already_ended }
  _ = @started.remove(work.key)
  if is_outstanding(@status(work.key)) { @ready.add(work.key) }
}

// Returns the range of the texts that start with a prefix, such as the paths inside a folder.
pub fn with_prefix(prefix: Str) -> KeyRange<Text> { key_range.with_prefix(prefix) }

fn WantedMap.set_wanted(edit self, key: K, take wanted: V?) {
  @relist(key, @sides.set_wanted(key, wanted))
}

fn WantedMap.set_observed(edit self, key: K, take observed: Observed<V>) {
  @relist(key, @sides.set_observed(key, observed))
}

fn WantedMap.relist(edit self, key: K, change: Transition) {
  @lists.move(key, change.was, change.now)
  if is_outstanding(change.was) == is_outstanding(change.now) or @started.has(key) { return }
  if is_outstanding(change.now) { @ready.add(key) } else { @ready.remove(key) }
}
