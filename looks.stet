// The looks that are open, and the news that has come since the oldest of them was opened.

import sorted { SortedMap }
import ./key_range { KeyRange }
import ./news { News }

// Ids count up, so a look that was opened later has a greater one.
pub type Looks<K: Key + Ordered + Copy + Owned> {
  pub readonly ranges: SortedMap<Int, KeyRange<K>>,  // The range of each open look, by its id.
  pub readonly next_id: Int,
  news: Box<News<K>>?,  // None while no look is open, so that a map without looks stays small.
}
  claim @ranges.is_valid()
  claim every id: Int {
    if @ranges.value_of(id) is not none { id < @next_id }
  }

pub fn Looks.new() -> Looks<K> {
  claim every id: Int { not result.is_open(id) }

  Looks { ranges: SortedMap.new(), next_id: 0, news: none }
}

// Returns the new look's id.
pub fn Looks.open(edit self, range: KeyRange<K>) -> Int {
  claim result == old @next_id and @next_id == result + 1
  claim @has_set_range(old self, result, range)

  id = @next_id
  @next_id += 1
  _ = @ranges.put(id, range)
  if @news is none { @news = Box.of(News<K>.new()) }
  id
}

pub fn Looks.close(edit self, id: Int) {
  claim @has_set_range(old self, id, none) and @next_id == old @next_id

  _ = @ranges.remove(id)
  if @ranges.first() is some(oldest) and edit @news is some(news) {
    news.free_at_most(oldest.key)
  } else {
    @news = none
  }
}

pub fn Looks.has_newer_news(self, id: Int, key: K) -> Bool {
  @news is some(news) and news.stamp(key) > id
}

// Returns the keys in a range that news which is newer than a look has named one by one.
pub fn Looks.keys_named_after(self, id: Int, range: KeyRange<K>) -> List<K> {
  if @news is some(news) { news.keys_named_after(range, id) } else { [] }
}

// Returns the parts of a range for which a look has no newer news of a whole range.
pub fn Looks.parts_not_covered_after(self, id: Int, range: KeyRange<K>) -> List<KeyRange<K>> {
  if @news is some(news) { news.parts_not_covered_after(range, id) } else { [range] }
}

// Notes news of a key, which is newer than every open look.
pub fn Looks.note_key(edit self, key: K) {
  if edit @news is some(news) { news.note_key(key, @next_id) }
}

// Notes news of a whole range, which is newer than every open look.
pub fn Looks.note_range(edit self, range: KeyRange<K>) {
  if edit @news is some(news) { news.note_range(range, @next_id) }
}

// Notes a page of an open look, which is news only to the looks that were opened before that one.
pub fn Looks.note_page(edit self, id: Int, range: KeyRange<K>) {
  if @ranges.first() is some(oldest) and oldest.key < id and edit @news is some(news) {
    news.note_range(range, id)
  }
}

// The claims above are written in these terms.

pub spec fn Looks.is_open(self, id: Int) -> Bool { @ranges.value_of(id) is not none }

pub spec fn Looks.has_set_range(self, was: Looks<K>, id: Int, range: KeyRange<K>?) -> Bool {
  @ranges.value_of(id) == range and every other: Int {
    other == id or @ranges.value_of(other) == was.ranges.value_of(other)
  }
}
