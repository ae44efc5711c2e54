// A map with a wanted side and an observed side for every key, which keeps live lists of what is
// missing, surplus, different and settled.
//
// This file has the types and the calls. Their workings are in wanted_map/, by subject, and so are
// the terms that their claims use.

pub module

must only panic explicitly

part wanted_map/checks, wanted_map/listings, wanted_map/terms, wanted_map/upkeep

import sorted { SortedMap }
import ./comparison { compare, is_outstanding }
import ./folders
import ./key_list { KeyList, is_page, spans }
import ./key_range
import ./looks { Looks }
import ./sides { Sides, Transition }
import ./status_lists { StatusLists }

pub type Observed<V> = comparison.Observed<V>
pub type Status = comparison.Status
pub type Bound<K> = key_range.Bound<K>
pub type KeyRange<K: Key + Ordered + Copy + Owned> = key_range.KeyRange<K>

pub type WantedMap<K: Key + Ordered + Copy + Owned, V: Equal + Copy + Owned> {
  name: Text,
  sides: Sides<K, V>,
  lists: StatusLists<K>,
  ready: KeyList<K>,  // The outstanding keys that nobody is working on.
  started: SortedMap<K, Work<K, V>>,
  next_work_id: Int,
  looks: Looks<K>,
}
  // Each key is in the one list that a fresh comparison gives.
  claim every key: K { @lists.is_listed_as(key, @sides.status(key)) }
  claim @started.is_valid()
  claim every key: K {
    @ready.has(key) == (is_outstanding(@sides.status(key)) and @started.value_of(key) is none)
  }
  claim every key: K {
    if @started.value_of(key) is some(work) {
      work.key == key and work.id < @next_work_id and work.map_name == @name
    }
  }

  claim every pub method { @name() == (old self).name() }

  // Each side, and the work in progress, is changed only by the calls that are meant to.
  claim every pub method except [want, unwant] { @wants_the_same_as(old self) }
  claim every pub method except [
    report,
    report_absent,
    report_listing,
    report_page,
    forget,
    forget_range,
    finish,
  ] { @observes_the_same_as(old self) }
  claim every pub method except [start, finish, release] { @has_the_same_work_as(old self) }

  // An id is never used twice, so old work can't be mistaken for a later attempt at its key.
  claim every pub method { @revives_no_work_of(old self) }

  // A look is open until it's closed, and never again.
  claim every pub method except [open_look, close_look] { @looks.has_the_same_looks_as(old @looks) }
  claim every pub method { @reopens_no_look_of(old self) }

  // Wanting, unwanting, starting and releasing are no news, and nor is opening or closing a look.
  claim every pub method except [
    report,
    report_absent,
    report_listing,
    report_page,
    forget,
    forget_range,
    finish,
  ] { @has_the_same_news_as(old self) }
  claim every pub method except [forget] { @forgets_no_key_by_name(old self) }

  // A key's row is freed as soon as it has nothing to say. This can't be claimed of every value,
  // since a listing marks its range as listed first, and frees the rows afterward.
  claim every pub method {
    if (old self).has_no_needless_row() { @has_no_needless_row() }
  }

// One attempt to settle a key. A map refuses it unless its name is `map_name`.
pub type Work<K: Key + Ordered + Copy + Owned, V: Equal + Copy + Owned> {
  pub readonly key: K,
  // What to write, as of the start. None means that the key is to be removed.
  pub readonly wanted: V?,
  pub readonly status: Status,  // The key's status at the start.
  pub readonly map_name: Text,
  id: Int,
}

pub type WorkRefusal = nothing_to_do | already_started | already_ended | wrong_map

WorkRefusal is Shown {
  fn text(self) -> Text {
    match self {
      :nothing_to_do => "the key isn't outstanding"
      :already_started => "the key is already being worked on"
      :already_ended => "the work has already been finished or released"
      :wrong_map => "the work belongs to another map"
    }
  }
}

// Marks the moment when a listing began. A map refuses it unless its name is `map_name`.
pub type Look<K: Key + Ordered + Copy + Owned> {
  pub readonly range: KeyRange<K>,
  pub readonly map_name: Text,
  id: Int,
}

pub type LookRefusal = wrong_map | already_closed

LookRefusal is Shown {
  fn text(self) -> Text {
    match self {
      :wrong_map => "the look belongs to another map"
      :already_closed => "the look has already been closed"
    }
  }
}

// A listing had a key that is outside the range it was given for. It doesn't hold the key, since a
// caller with maps of two key types couldn't then pass on both of their failures.
pub data OutsideRange {}

OutsideRange is Shown {
  fn text(self) -> Text { "the listing has a key that is outside its range" }
}

// A folder, or one of the files or subfolders that were given for it, has the wrong form.
pub data NotOneFolder {}

NotOneFolder is Shown {
  fn text(self) -> Text { "the listing isn't of one folder" }
}

// Returns a map in which nothing is wanted and nothing is known. If you have several maps, or make
// one anew, give each a name of its own, since that's all that tells their work and looks apart.
pub fn WantedMap.new(name: Str = "") -> WantedMap<K, V> {
  claim result.name() == name
  claim every key: K {
    result.wanted(key) is none and result.observed(key) is :unknown and result.work_on(key) is none
  }

  claim result.has_no_needless_row()
  claim result.look_count() == 0

  WantedMap {
    name,
    sides: Sides.new(),
    lists: StatusLists.new(),
    ready: KeyList.new(),
    started: SortedMap.new(),
    next_work_id: 0,
    looks: Looks.new(),
  }
}

pub fn WantedMap.name(self) -> Text { @name }

pub fn WantedMap.wanted(self, key: K) -> V? { @sides.wanted(key) }

pub fn WantedMap.observed(self, key: K) -> Observed<V> { @sides.observed(key) }

// Returns none for a key that is neither wanted nor present.
pub fn WantedMap.status(self, key: K) -> Status? {
  claim result == compare(@wanted(key), @observed(key))

  @sides.status(key)
}

// Returns how many keys have a status, in constant time.
pub fn WantedMap.count(self, status: Status) -> Size { @lists.list(status).size() }

// Returns the keys that have a status, in ascending order. To read them a page at a time, give a
// limit, and pass each page's last key as the next one's `after`.
pub fn WantedMap.keys(
  self,
  status: Status,
  limit: Size = Size.largest(),
  after: K? = none,
) -> List<K> {
  claim is_page(result, limit, after)
  claim every key in result { @status(key) == status }
  claim every key: K {
    if @status(key) == status and spans(result, limit, after, key) { result.has(key) }
  }

  claim if after is none { result.size == min(limit, @count(status)) }

  @lists.list(status).page(limit, after)
}

// Returns the outstanding keys that nobody is working on, in ascending order, up to the limit. Pass
// the last key that you tried as `after`, so that one which keeps failing doesn't hold up the rest.
pub fn WantedMap.next(self, limit: Size, after: K? = none) -> List<K> {
  claim is_page(result, limit, after)
  claim every key in result { @is_ready(key) }
  claim every key: K {
    if @is_ready(key) and spans(result, limit, after, key) { result.has(key) }
  }

  claim if after is none { result.size == min(limit, @ready_count()) }

  @ready.page(limit, after)
}

// Returns how many keys `next` has to give, in constant time.
pub fn WantedMap.ready_count(self) -> Size { @ready.size() }

// Returns how many keys are being worked on, in constant time.
pub fn WantedMap.work_count(self) -> Size { @started.size }

// Whether no key is outstanding, and no work is in progress that could still change one.
pub fn WantedMap.is_done(self) -> Bool {
  claim result == every key: K { not is_outstanding(@status(key)) and @work_on(key) is none }

  prove if @started.size > 0 { @work_on(@started.entries()[0].key) is not none }
  @ready_count() == 0 and @work_count() == 0
}

// Returns the work that is in progress on a key, so that it can be released if its worker is lost.
pub fn WantedMap.work_on(self, key: K) -> Work<K, V>? {
  claim if result is some(work) { work.map_name == @name() }

  @started.get(key)
}

// Returns all the work that is in progress, in ascending order of key.
pub fn WantedMap.all_work(self) -> List<Work<K, V>> {
  claim result.size == @work_count()
  claim every work in result { identical(@work_on(work.key), some(work)) }
  claim every key: K {
    if @work_on(key) is not none {
      any work in result { work.key == key }
    }
  }

  claim every j in 0..result.size {
    every i in 0..j { result[i].key < result[j].key }
  }

  proof @started.is_ascending_when_valid()
  @started.values()
}

// Returns how many looks are open, in constant time.
pub fn WantedMap.look_count(self) -> Size { @looks.ranges.size }

// Returns the open looks, oldest first, so that one which was lost can be closed.
pub fn WantedMap.all_looks(self) -> List<Look<K>> {
  claim result.size == @look_count()
  claim every look in result { @is_open(look) and @range_of(look) == look.range }
  claim every look: Look<K> {
    if @is_open(look) {
      any listed in result { listed.id == look.id }
    }
  }

  claim every j in 0..result.size {
    every i in 0..j { result[i].is_older_than(result[j]) }
  }

  proof @looks.ranges.is_ascending_when_valid()
  @looks.ranges.iter().map((id, range) => Look { range, map_name: @name, id })
}

// Sets the value that a key should have.
pub fn WantedMap.want(edit self, key: K, take value: V) {
  claim @has_set_wanted(old self, key, old value)

  @set_wanted(key, value)
}

// Says that a key shouldn't exist, which is how every key starts.
pub fn WantedMap.unwant(edit self, key: K) {
  claim @has_set_wanted(old self, key, none)

  @set_wanted(key, none)
}

// Reports that a key exists, with this value.
pub fn WantedMap.report(edit self, key: K, take value: V) {
  claim @has_set_observed(old self, key, :present(old value))
  claim @has_noted_key(old self, key)

  @looks.note_key(key)
  @set_observed(key, :present(value))
}

// Reports that a key doesn't exist.
pub fn WantedMap.report_absent(edit self, key: K) {
  claim @has_set_observed(old self, key, :absent)
  claim @has_noted_key(old self, key)

  @looks.note_key(key)
  @set_observed(key, :absent)
}

// Withdraws what was reported about a key. Until the next report it can't be surplus, so `next`
// won't offer its removal, and `is_done` won't wait for that.
pub fn WantedMap.forget(edit self, key: K) {
  claim @has_set_observed(old self, key, :unknown)
  claim @has_noted_key(old self, key)

  @looks.note_key(key)
  @set_observed(key, :unknown)
}

// Reports all that exists in a range. Every other key in the range is absent, including any that
// is only wanted later. It takes time for the keys in the range, and not for the whole map.
pub fn WantedMap.report_listing(edit self, range: KeyRange<K>, listing: Map<K, V>)
    fails OutsideRange {
  claim fails == any key, _ in listing { not range.has(key) }
  claim if fails { identical(self, old self) }
  claim if succeeds {
    every key: K {
      if listing.get(key) is some(value) {
        identical(@observed(key), :present(value))
      } else if range.has(key) {
        @observed(key) is :absent
      } else {
        identical(@observed(key), (old self).observed(key))
      }
    }
  }

  claim if succeeds { @has_noted_range(old self, range) }
  claim if succeeds { @keeps_only_keys_with_a_status(range) }
  claim every key: K {
    if @is_singled_out(key) { (old self).is_singled_out(key) }
  }

  check_inside(range, listing)
  @set_range_listing(@looks.now(), range, listing)
}

// Withdraws all that was reported about a range, such as when a device has been out of reach. List
// the range again afterward, since only a report can show which of its keys are surplus.
pub fn WantedMap.forget_range(edit self, range: KeyRange<K>) {
  claim every key: K {
    if range.has(key) {
      @observed(key) is :unknown
    } else {
      identical(@observed(key), (old self).observed(key))
    }
  }

  claim @has_noted_range(old self, range)
  claim @keeps_only_keys_with_a_status(range)

  @looks.note_range(range)
  @sides.set_range_listed(range, false)
  @set_each_observed(@sides.keys_with_rows(range, _ => true), :unknown)
}

// Marks an outstanding key as being worked on. It keeps its status, but `next` leaves it out until
// the work is finished or released.
pub fn WantedMap.start(edit self, key: K) -> Work<K, V> fails WorkRefusal {
  claim succeeds == (old self).is_ready(key)
  claim if fails {
    if @work_on(key) is none { fails :nothing_to_do } else { fails :already_started }
  }

  claim if fails { identical(self, old self) }
  claim if succeeds {
    result.key == key and identical(result.wanted, @wanted(key)) and @status(key) == result.status
  }

  claim if succeeds {
    result.map_name == @name() and @has_set_work(old self, key, result)
  }

  if @started.has(key) { fail :already_started }
  status = @status(key) else fail :nothing_to_do
  if status is :settled { fail :nothing_to_do }

  work = Work { key, wanted: @wanted(key), status, map_name: @name, id: @next_work_id }
  @next_work_id += 1
  _ = @started.put(key, work)
  @ready.remove(key)
  work
}

// Reports that the work succeeded, so that the key is now as `work.wanted` says. If something else
// is wanted by now, the key is outstanding again.
pub fn WantedMap.finish(edit self, work: Work<K, V>) fails WorkRefusal {
  claim succeeds == (old self).is_in_progress(work)
  claim if fails {
    if work.map_name != @name() { fails :wrong_map } else { fails :already_ended }
  }

  claim if fails { identical(self, old self) }
  claim if succeeds { @has_set_work(old self, work.key, none) and @has_ended(work) }
  claim if succeeds {
    @has_set_observed(
      old self,
      work.key,
      if work.wanted is some(value) { :present(value) } else { :absent },
    )
  }

  claim if succeeds { @has_noted_key(old self, work.key) }

  // Outdated work never settles a key, and the key is given out again.
  claim if succeeds and work.wanted != @wanted(work.key) {
    @status(work.key) != :settled and @is_ready(work.key)
  }

  @release(work)
  if work.wanted is some(value) { @report(work.key, value) } else { @report_absent(work.key) }
}

// Ends the work without reporting anything, so the key's last report stands. If the work may have
// changed the key, report it first.
pub fn WantedMap.release(edit self, work: Work<K, V>) fails WorkRefusal {
  claim succeeds == (old self).is_in_progress(work)
  claim if fails {
    if work.map_name != @name() { fails :wrong_map } else { fails :already_ended }
  }

  claim if fails { identical(self, old self) }
  claim if succeeds { @has_set_work(old self, work.key, none) and @has_ended(work) }

  if work.map_name != @name { fail :wrong_map }
  if @started.get(work.key)?.id != work.id { fail :already_ended }
  _ = @started.remove(work.key)
  if is_outstanding(@sides.status(work.key)) { @ready.add(work.key) }
}

// Says that a listing of a range is about to begin, so call it before you ask the device. Close the
// look however the listing ends, since the map remembers news for as long as it's open.
pub fn WantedMap.open_look(edit self, range: KeyRange<K>) -> Look<K> {
  claim result.range == range and result.map_name == @name() and @range_of(result) == range
  claim every key: K { not @has_newer_news(result, key) }
  claim every other: Look<K> {
    other.id == result.id or @range_of(other) == (old self).range_of(other)
  }

  claim every other: Look<K> {
    if (old self).is_open(other) or (old self).has_closed(other) { other.is_older_than(result) }
  }

  Look { range, map_name: @name, id: @looks.open(range) }
}

// Reports all that a look found in a range. It counts as a listing that was reported when the look
// was opened, so it leaves alone the keys that have newer news, and those outside the look's range.
pub fn WantedMap.report_page(edit self, look: Look<K>, range: KeyRange<K>, listing: Map<K, V>)
    fails LookRefusal | OutsideRange {
  claim if look.map_name != @name() {
    fails :wrong_map
  } else if not (old self).is_open(look) {
    fails :already_closed
  } else if any key, _ in listing { not (look.range.has(key) and range.has(key)) } {
    fails OutsideRange
  } else {
    succeeds
  }

  claim if fails { identical(self, old self) }
  claim if succeeds {
    every key: K {
      if not (look.range.has(key) and range.has(key)) or (old self).has_newer_news(look, key) {
        identical(@observed(key), (old self).observed(key))
      } else if listing.get(key) is some(value) {
        identical(@observed(key), :present(value))
      } else {
        @observed(key) is :absent
      }
    }
  }

  claim if succeeds { @has_noted_page(old self, look, range) }
  claim every key: K {
    if @is_singled_out(key) {
      (old self).is_singled_out(key) or (old self).was_forgotten_by_name(key)
    }
  }

  @check_open(look)
  covered = key_range.overlap(look.range, range)
  check_inside(covered, listing)
  @set_range_listing(look.id, covered, listing)
}

// Ends a look, whether it succeeded or not. Its pages stand, and it says nothing about other keys.
pub fn WantedMap.close_look(edit self, look: Look<K>) fails LookRefusal {
  claim succeeds == (old self).is_open(look)
  claim if fails {
    if look.map_name != @name() { fails :wrong_map } else { fails :already_closed }
  }

  claim if fails { identical(self, old self) } else { @has_closed(look) }
  claim every other: Look<K> {
    other.id == look.id or @range_of(other) == (old self).range_of(other)
  }

  @check_open(look)
  @looks.close(look.id)
}

// Returns the range of the texts that start with a prefix, such as the paths inside a folder.
pub fn with_prefix(prefix: Str) -> KeyRange<Text> {
  claim every key: Text { result.has(key) == key.starts_with(prefix) }

  key_range.with_prefix(prefix)
}

// Reports all that one folder has. The folder is "" or ends with "/", and its files and subfolders
// are written in full, as "d/a" and "d/s/" are for "d/". The keys in those subfolders are left
// alone, and every other key that starts with the folder is absent unless it's listed.
//
// It isn't a method, since a method would have to take every type of key.
pub fn report_folder<V: Equal + Copy + Owned>(
  edit map: WantedMap<Text, V>,
  folder: Str,
  files: Map<Text, V>,
  subfolders: [Text],
) fails NotOneFolder {
  claim succeeds == folders.is_well_formed(folder, files, subfolders)
  claim if fails { identical(map, old map) }
  claim if succeeds {
    every key: Text {
      if files.get(key) is some(value) {
        identical(map.observed(key), :present(value))
      } else if folders.covers(folder, subfolders, key) {
        map.observed(key) is :absent
      } else {
        identical(map.observed(key), (old map).observed(key))
      }
    }
  }

  claim every look: Look<Text>, key: Text {
    if succeeds and map.is_open(look) {
      map.has_newer_news(look, key)
        == ((old map).has_newer_news(look, key) or folders.covers(folder, subfolders, key))
    }
  }

  claim map.has_only_taken_a_listing(old map)

  if not folders.is_one_folder(folder, files, subfolders) { fail NotOneFolder {} }
  parts = folders.covered_parts(KeyRange {}, folder, subfolders)
  map.set_folder_listing(map.looks.now(), parts, files)

  // The listing doesn't need an id. But a map refuses a look from another with the same name only
  // if their ids happen to differ, so removing this would change which of those it refuses.
  _ = map.looks.take_id()
}

// Reports all that a look found in one folder, which is given as it is to `report_folder`. Like any
// page, it leaves alone the keys that have newer news, and those outside the look's range.
pub fn report_folder_page<V: Equal + Copy + Owned>(
  edit map: WantedMap<Text, V>,
  look: Look<Text>,
  folder: Str,
  files: Map<Text, V>,
  subfolders: [Text],
) fails LookRefusal | NotOneFolder | OutsideRange {
  claim if look.map_name != map.name() {
    fails :wrong_map
  } else if not (old map).is_open(look) {
    fails :already_closed
  } else if not folders.is_well_formed(folder, files, subfolders) {
    fails NotOneFolder
  } else if any key, _ in files { not look.range.has(key) } {
    fails OutsideRange
  } else {
    succeeds
  }

  claim if fails { identical(map, old map) }
  claim if succeeds {
    every key: Text {
      if not (look.range.has(key) and folders.covers(folder, subfolders, key))
          or (old map).has_newer_news(look, key) {
        identical(map.observed(key), (old map).observed(key))
      } else if files.get(key) is some(value) {
        identical(map.observed(key), :present(value))
      } else {
        map.observed(key) is :absent
      }
    }
  }

  claim every other: Look<Text>, key: Text {
    if succeeds and map.is_open(other) {
      map.has_newer_news(other, key)
        == ((old map).has_newer_news(other, key)
          or (other.is_older_than(look)
            and look.range.has(key)
            and folders.covers(folder, subfolders, key)))
    }
  }

  claim map.has_only_taken_a_listing(old map)

  map.check_open(look)
  if not folders.is_one_folder(folder, files, subfolders) { fail NotOneFolder {} }
  check_inside(look.range, files)
  map.set_folder_listing(look.id, folders.covered_parts(look.range, folder, subfolders), files)
}
