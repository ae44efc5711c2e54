// How a listing sets the keys that it covers.
//
// `report_listing` and `report_page` come to `set_range_listing`, and the two calls for folders to
// `set_folder_listing`. Each of those takes three steps:
// 1. It judges absent the keys that the listing covers and leaves out.
// 2. It makes the keys in the listing present.
// 3. It notes the listing as news, for the looks that are older.
//
// A listing counts as of a moment, `as_of`, and leaves alone the keys that have newer news. For a
// page that's its look's id. For a plain listing it's `looks.now()`, and no news is newer.

part of reconcile

// Sets the keys of a listing that covers one range.
inline fn WantedMap.set_range_listing(
  edit self,
  as_of: Int,
  range: KeyRange<K>,
  listing: Map<K, V>,
) {
  proved require 0 <= as_of <= @looks.now()

  @judge_absent_by_rows(as_of, range, listing)
  @set_present(as_of, listing)
  @looks.note_listing(as_of, range)
}

// Sets the keys of a folder's listing, which covers the parts between its subfolders.
fn WantedMap.set_folder_listing(edit self, as_of: Int, parts: [KeyRange<K>], listing: Map<K, V>) {
  proved require 0 <= as_of <= @looks.now()
  proved require every key, _ in listing { key_range.is_in_any(parts, key) }
  spec was = old self
  claim every key: K {
    if not key_range.is_in_any(parts, key) or was.looks.stamp(key) > as_of {
      identical(@observed(key), was.observed(key))
    } else if listing.get(key) is some(value) {
      identical(@observed(key), :present(value))
    } else {
      @observed(key) is :absent
    }
  }

  claim @looks.has_noted_parts(was.looks, as_of, parts)
  claim @has_only_taken_a_listing(was)

  for at, part in parts {
    invariant @wants_the_same_as(was) and @has_the_same_work_as(was)
    invariant every key: K {
      @has_judged(was, as_of, listing, key, key_range.is_in_any(parts[..at], key))
    }

    @judge_absent_by_lists(as_of, part, listing)
  }

  @set_present(as_of, listing)
  for at, part in parts {
    invariant @looks.has_noted_parts(was.looks, as_of, parts[..at])

    @looks.note_listing(as_of, part)
  }
}

// Makes the keys in a listing present, unless they have newer news.
fn WantedMap.set_present(edit self, as_of: Int, listing: Map<K, V>) {
  proved require as_of >= 0
  spec was = old self
  claim @wants_the_same_as(was) and @has_the_same_work_as(was)
  claim every key: K {
    if listing.get(key) is some(value) and was.looks.stamp(key) <= as_of {
      identical(@observed(key), :present(value))
    } else {
      identical(@observed(key), was.observed(key))
    }
  }

  claim every key: K {
    @sides.is_in_listed_range(key) == was.sides.is_in_listed_range(key)
  }

  claim every key: K {
    if @sides.has_needless_row(key) { was.sides.has_needless_row(key) }
  }

  for key, value in listing {
    invariant @wants_the_same_as(was) and @has_the_same_work_as(was)
    invariant every other: K {
      if listing.get(other) is some(listed)
          and was.looks.stamp(other) <= as_of
          and not _rest.has(other) {
        identical(@observed(other), :present(listed))
      } else {
        identical(@observed(other), was.observed(other))
      }
    }

    if not @looks.has_newer_news(as_of, key) { @set_observed(key, :present(value)) }
  }
}

// Judges absent the keys in a range that a listing leaves out, unless they have newer news. It goes
// through the rows in the range, so it visits even the keys that are absent already.
fn WantedMap.judge_absent_by_rows(edit self, as_of: Int, range: KeyRange<K>, listing: Map<K, V>) {
  proved require as_of >= 0
  spec was = old self
  claim @wants_the_same_as(was) and @has_the_same_work_as(was)
  claim every key: K { @has_judged(was, as_of, listing, key, range.has(key)) }
  claim if as_of == @looks.now() { @has_freed_rows(range, listing) }

  // No news is newer than a plain listing. The code below would do, but is slower on a small one.
  if as_of == @looks.now() {
    @sides.set_range_listed(range, true)
    @set_each_observed(@sides.keys_with_rows(range, key => not listing.has(key)), :absent)
    return
  }

  // A page can change nothing under newer news of a whole range, so the keys there are skipped.
  parts = @looks.parts_without_newer_range_news(as_of, range)
  for at, part in parts {
    invariant @wants_the_same_as(was) and @has_the_same_work_as(was)
    invariant every key: K {
      @has_judged(was, as_of, listing, key, key_range.is_in_any(parts[..at], key))
    }

    @judge_part_by_rows(as_of, part, listing)
  }
}

// Makes a range a listed one, and judges absent its keys that a listing leaves out. Its only newer
// news has to be of single keys, which stay as they are.
fn WantedMap.judge_part_by_rows(edit self, as_of: Int, range: KeyRange<K>, listing: Map<K, V>) {
  proved require as_of >= 0
  proved require every key: K {
    if range.has(key) { @looks.stamp(key) <= as_of or @looks.was_named_last(key) }
  }

  spec was = old self
  claim @wants_the_same_as(was) and @has_the_same_work_as(was)
  claim every key: K { @has_judged(was, as_of, listing, key, range.has(key)) }

  named = @looks.keys_named_after(as_of, range)
  forgotten = named.filter(key => @observed(key) is :unknown)
  @sides.set_range_listed(range, true)

  // Now that the keys around them are absent, a key that was forgotten since needs a row to say so,
  // and one that is known to be absent no longer does.
  @set_each_observed(forgotten, :unknown)
  absent = @sides.keys_with_rows(range, key => {
    if @looks.has_newer_news(as_of, key) { @observed(key) is :absent } else { not listing.has(key) }
  })

  @set_each_observed(absent, :absent)
}

// Judges absent the keys in a range that a listing leaves out, unless they have newer news. Where
// the range was listed before, it goes through the status lists, and so never visits a missing key.
//
// Both ways stay for speed. A small folder needs this one, since it can cover any number of missing
// keys, in a subfolder that is gone or is yet to be made. But a range's first listing would go
// through its keys twice here, which takes a small one about a third longer.
fn WantedMap.judge_absent_by_lists(edit self, as_of: Int, range: KeyRange<K>, listing: Map<K, V>) {
  proved require as_of >= 0
  spec was = old self
  claim @wants_the_same_as(was) and @has_the_same_work_as(was)
  claim every key: K { @has_judged(was, as_of, listing, key, range.has(key)) }

  // Only where nothing was listed yet can a key without a row become absent.
  parts = @sides.parts_outside_listed_ranges(range)
  for at, part in parts {
    invariant @wants_the_same_as(was) and @has_the_same_work_as(was)
    invariant every key: K {
      @has_judged(was, as_of, listing, key, key_range.is_in_any(parts[..at], key))
    }

    @judge_absent_by_rows(as_of, part, listing)
  }

  @set_each_observed(@keys_that_are_gone(as_of, range, listing), :absent)
}

// Returns the keys with rows in a range that a listing has to judge absent, and that aren't yet.
fn WantedMap.keys_that_are_gone(
  self,
  as_of: Int,
  range: KeyRange<K>,
  listing: Map<K, V>,
) -> List<K> {
  proved require as_of >= 0
  claim every key in result { @is_left_out(as_of, range, listing, key) }
  claim every key: K {
    if @is_left_out(as_of, range, listing, key)
        and @has_row(key)
        and @observed(key) is not :absent {
      result.has(key)
    }
  }

  @keys_left_out(@lists.list(:unknown), as_of, range, listing)
    + @keys_left_out(@lists.list(:surplus), as_of, range, listing)
    + @keys_left_out(@lists.list(:different), as_of, range, listing)
    + @keys_left_out(@lists.list(:settled), as_of, range, listing)
    + @keys_left_out(@sides.forgotten, as_of, range, listing)
}

// Returns a list's keys that a listing of a range leaves out, and that have no newer news. It skips
// those under newer news of a whole range. Its claims name no closure, since a caller's release
// can't prove `judge_absent_by_lists` from claims that do.
fn WantedMap.keys_left_out(
  self,
  list: KeyList<K>,
  as_of: Int,
  range: KeyRange<K>,
  listing: Map<K, V>,
) -> List<K> {
  proved require as_of >= 0
  claim every key in result { @is_left_out(as_of, range, listing, key) }
  claim every key: K {
    if @is_left_out(as_of, range, listing, key) and list.has(key) { result.has(key) }
  }

  list.search_with_skips(
    range,
    key => not listing.has(key) and not @looks.has_newer_news(as_of, key),
    key => @looks.end_of_newer_range_news(as_of, key),
  )
}

// The claims above are written in these terms.

// Whether a key is as a listing's first step has to leave it.
spec fn WantedMap.has_judged(
  self,
  was: WantedMap<K, V>,
  as_of: Int,
  listing: Map<K, V>,
  key: K,
  is_covered: Bool,
) -> Bool {
  is_set = is_covered and was.looks.stamp(key) <= as_of
  is_observed_right = if is_set {
    @sides.is_in_listed_range(key) and (listing.has(key) or @observed(key) is :absent)
  } else {
    identical(@observed(key), was.observed(key))
  }

  is_range_right = @sides.is_in_listed_range(key) == was.sides.is_in_listed_range(key)
    or (@sides.is_in_listed_range(key) and is_covered and (is_set or was.looks.was_named_last(key)))
  is_row_right = was.sides.has_needless_row(key)
    or not @sides.has_needless_row(key)
    or (listing.has(key) and was.looks.stamp(key) <= as_of)
  is_observed_right and is_range_right and is_row_right
}

// Whether the only needless rows in a range are those of keys that a listing will make present.
spec fn WantedMap.has_freed_rows(self, range: KeyRange<K>, listing: Map<K, V>) -> Bool {
  every key: K {
    listing.has(key) or not (range.has(key) and @sides.has_needless_row(key))
  }
}

// Whether a listing of a range leaves out a key of that range which has no newer news.
spec fn WantedMap.is_left_out(
  self,
  as_of: Int,
  range: KeyRange<K>,
  listing: Map<K, V>,
  key: K,
) -> Bool {
  range.has(key) and not listing.has(key) and @looks.stamp(key) <= as_of
}
