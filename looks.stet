// The looks that are open, and the news that has come since the oldest of them was opened.

import sorted { SortedMap }
import ./key_range { Bound, KeyRange, is_in_any, is_in_stretch }
import ./news { News }

// Ids count up, so a look that was opened later has a greater one.
pub type Looks<K: Key + Ordered + Copy + Owned> {
  pub readonly ranges: SortedMap<Int, KeyRange<K>>,  // The range of each open look, by its id.
  pub readonly next_id: Int,
  news: Box<News<K>>?,  // None while no look is open, so that a map without looks stays small.
}
  claim @ranges.is_valid()
  claim every id: Int {
    if @ranges.value_of(id) is not none { 0 <= id < @next_id }
  }
  claim (@news is none) == (@ranges.size == 0)
  claim @next_id >= 0 and every key: K { @stamp(key) <= @next_id }

pub fn Looks.new() -> Looks<K> {
  claim every id: Int { not result.is_open(id) }
  claim every key: K { not result.was_named_last(key) }

  Looks { ranges: SortedMap.new(), next_id: 0, news: none }
}

// Returns the stamp of news that comes now. It's greater than any look's id, and no news is newer.
pub fn Looks.now(self) -> Int { @next_id }

// Uses up an id, and returns it.
pub fn Looks.take_id(edit self) -> Int {
  id = @next_id
  @next_id += 1
  id
}

// Returns the new look's id.
pub fn Looks.open(edit self, range: KeyRange<K>) -> Int {
  claim result == old @next_id and @next_id == result + 1
  claim @has_set_range(old self, result, range)
  claim every key: K {
    @stamp(key) == (old self).stamp(key) and @was_named_last(key) == (old self).was_named_last(key)
  }

  id = @take_id()
  _ = @ranges.put(id, range)
  if @news is none { @news = Box.of(News<K>.new()) }
  id
}

pub fn Looks.close(edit self, id: Int) {
  claim @has_set_range(old self, id, none) and @next_id == old @next_id
  claim every other: Int, key: K {
    if @is_open(other) { (@stamp(key) > other) == ((old self).stamp(key) > other) }
  }

  claim every key: K {
    if @was_named_last(key) { (old self).was_named_last(key) }
  }

  _ = @ranges.remove(id)
  if @ranges.first() is some(oldest) and edit @news is some(news) {
    news.free_at_most(oldest.key)
  } else {
    @news = none
  }
}

// Whether a key has news that is newer than a moment, which is a look's id or `now()`.
pub fn Looks.has_newer_news(self, as_of: Int, key: K) -> Bool {
  claim if as_of >= 0 { result == (@stamp(key) > as_of) }

  @news is some(news) and as_of < @now() and news.stamp(key) > as_of
}

// Returns the keys in a range that news which is newer than a moment has named one by one.
pub fn Looks.keys_named_after(self, as_of: Int, range: KeyRange<K>) -> List<K> {
  claim every key in result { range.has(key) and @stamp(key) > as_of }
  claim every key: K {
    if range.has(key) and @was_named_last(key) and @stamp(key) > max(as_of, 0) { result.has(key) }
  }

  if @news is some(news) { news.keys_named_after(as_of, range) } else { [] }
}

// Returns the parts of a range in which no news of a whole range is newer than a moment.
pub fn Looks.parts_without_newer_range_news(
  self,
  as_of: Int,
  range: KeyRange<K>,
) -> List<KeyRange<K>> {
  claim every key: K {
    if range.has(key) and @stamp(key) <= as_of { is_in_any(result, key) }
  }

  claim every key: K {
    if is_in_any(result, key) {
      range.has(key) and (@stamp(key) <= max(as_of, 0) or @was_named_last(key))
    }
  }

  if @news is some(news) { news.parts_without_newer_range_news(as_of, range) } else { [range] }
}

// Returns the end of the newer news of a whole range around a key, or the key if there's none.
pub fn Looks.end_of_newer_range_news(self, as_of: Int, from: K) -> Bound<K> {
  claim every key: K {
    if is_in_stretch(key, from, result) { @stamp(key) > as_of }
  }

  if @news is some(news) { news.end_of_newer_range_news(as_of, from) } else { :included(from) }
}

// Notes news of a key, which is newer than every open look.
pub fn Looks.note_key(edit self, key: K) {
  claim @has_the_same_looks_as(old self)
  claim every id: Int, other: K {
    if @is_open(id) {
      (@stamp(other) > id) == (other == key or (old self).stamp(other) > id)
    }
  }

  claim every other: K {
    other == key or @was_named_last(other) == (old self).was_named_last(other)
  }

  if edit @news is some(news) { news.note_key(key, @next_id) }
}

// Notes news of a whole range, which is newer than every open look.
pub fn Looks.note_range(edit self, range: KeyRange<K>) {
  claim @has_the_same_looks_as(old self)
  claim every id: Int, key: K {
    if @is_open(id) {
      (@stamp(key) > id) == (range.has(key) or (old self).stamp(key) > id)
    }
  }

  claim every key: K {
    if @was_named_last(key) { (old self).was_named_last(key) and not range.has(key) }
  }

  if edit @news is some(news) { news.note_range(range, @next_id) }
}

// Notes a listing, which is news only to the looks that were opened before its moment.
// It can't be `pub`, or its `proved require` would have to be proved in every caller's release.
internal fn Looks.note_listing(edit self, as_of: Int, range: KeyRange<K>) {
  proved require as_of <= @now()
  claim @has_the_same_looks_as(old self)
  claim every other: Int, key: K {
    if @is_open(other) {
      (@stamp(key) > other) == ((other < as_of and range.has(key)) or (old self).stamp(key) > other)
    }
  }

  claim every key: K {
    if @was_named_last(key) { (old self).was_named_last(key) }
  }

  if @ranges.first() is some(oldest) and oldest.key < as_of and edit @news is some(news) {
    news.note_range(range, as_of)
  }
}

// The claims above are written in these terms.

pub spec fn Looks.is_open(self, id: Int) -> Bool { @ranges.value_of(id) is not none }

pub spec fn Looks.stamp(self, key: K) -> Int {
  if @news is some(news) { news.stamp(key) } else { 0 }
}

pub spec fn Looks.was_named_last(self, key: K) -> Bool {
  @news is some(news) and news.was_named_last(key)
}

pub spec fn Looks.has_the_same_looks_as(self, was: Looks<K>) -> Bool {
  identical(@ranges, was.ranges) and @next_id == was.next_id
}

pub spec fn Looks.has_set_range(self, was: Looks<K>, id: Int, range: KeyRange<K>?) -> Bool {
  @ranges.value_of(id) == range and every other: Int {
    other == id or @ranges.value_of(other) == was.ranges.value_of(other)
  }
}

// Whether `note_listing` has been given each of these ranges, and nothing else has changed.
pub spec fn Looks.has_noted_parts(self, was: Looks<K>, as_of: Int, parts: [KeyRange<K>]) -> Bool {
  @has_the_same_looks_as(was)
    and (every key: K { was.was_named_last(key) or not @was_named_last(key) })
    and every other: Int, key: K {
      not @is_open(other)
        or (@stamp(key) > other)
          == ((other < as_of and is_in_any(parts, key)) or was.stamp(key) > other)
    }
}
