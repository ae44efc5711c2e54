// How the cuts of a RangeMap decide its values. The prover finds most of this by itself for Text
// and Int keys, but needs each step spelled out for keys that hold a list.

part of range_map

// An edit of one cut changes only the places that have that cut's value, before the edit and after.
proof fn RangeMap.has_edited_one_cut(self, was: RangeMap<K, T>, cut: Cut<K>, place: Cut<K>) {
  require @first == was.first
  require every other: Cut<K> { other == cut or @has_the_same_cut_as(was, other) }

  claim @state(place) == was.state(place)
    or (@state(place) == @state(cut) and was.state(place) == was.state(cut))
  claim if @has_the_same_cut_as(was, cut) { @state(place) == was.state(place) }
  claim if @cuts.value_of(cut) is some(value) { @state(cut) == value }
  claim if was.cuts.value_of(cut) is some(value) { was.state(cut) == value }

  if @has_cut(cut) { @state_is_of_nearest(cut, cut) }
  if was.has_cut(cut) { was.state_is_of_nearest(cut, cut) }
  @floor_is_nearest(place)
  if place < cut or @has_the_same_cut_as(was, cut) {
    @agrees_up_to(was, place)
  } else if floor(@cuts.entries(), place) is some(nearest) and cut < nearest {
    prove every other: Cut<K> {
      if nearest <= other { other != cut }
    }

    @agrees_from(was, nearest, place)
  } else {
    prove every other: Cut<K> {
      if @has_cut(other) and other <= place { other <= cut }
    } by {
      if floor(@cuts.entries(), place) is some(nearest) { is_transitive(other, nearest, cut) }
    }

    prove every other: Cut<K> {
      if was.has_cut(other) and other <= place { other <= cut }
    } by {
      prove other == cut or @has_the_same_cut_as(was, other)
    }

    @is_level_from(cut, place)
    was.is_level_from(cut, place)
  }
}

// With one cut at the start in place of all those between two places, only that stretch changes.
proof fn RangeMap.has_filled(
  self,
  was: RangeMap<K, T>,
  start: Cut<K>?,
  end: Cut<K>?,
  value: T,
  place: Cut<K>,
) {
  require if end is some(high) {
    was.has_cut(high) and not (start is some(low) and low >= high)
  }

  require if start is some(low) {
    @first == was.first and @cuts.value_of(low) == value
  } else {
    @first == value
  }

  require every cut: Cut<K> {
    start == cut
      or @cuts.value_of(cut)
        == if is_between(cut, start, end) { none } else { was.cuts.value_of(cut) }
  }

  claim @state(place) == if is_between(place, start, end) { value } else { was.state(place) }

  if start is some(low) and place < low {
    prove every cut: Cut<K> {
      if cut <= place { @has_the_same_cut_as(was, cut) }
    } by {
      is_transitive(cut, place, low)
    }

    @agrees_up_to(was, place)
  } else if end is some(high) and high <= place {
    prove every cut: Cut<K> {
      if high <= cut { @has_the_same_cut_as(was, cut) }
    } by {
      if start is some(low) { is_transitive(low, high, cut) }
    }

    @agrees_from(was, high, place)
  } else {
    prove every cut: Cut<K> {
      if @has_cut(cut) and cut <= place { start is some(low) and cut <= low }
    } by {
      if end is some(high) { is_transitive(cut, place, high) }
    }

    if start is some(low) { @state_is_of_nearest(place, low) } else { @floor_is_nearest(place) }
  }
}

// Given all the cuts between two places, the part just before `cuts[at]` has a single value.
proof fn RangeMap.is_level_in(
  self,
  part: KeyRange<K>,
  start: Cut<K>?,
  end: Cut<K>?,
  cuts: [Cut<K>],
  at: Int,
) {
  require 0 <= at <= cuts.size, is_ascending(cuts)
  require every cut in cuts { is_between(cut, start, end) }
  require every cut: Cut<K> {
    if is_between(cut, start, end) and start != cut and @has_cut(cut) { cuts.has(cut) }
  }

  spec low = cut_below(part.low)
  spec high = cut_above(part.high)

  require if at == 0 { low == start } else { low == cuts[at - 1] }
  require if at == cuts.size { high == end } else { high == cuts[at] }

  claim every key: K {
    if part.has(key) { @value_of(key) == @state_from(low) }
  } by {
    has_keys_between(part, key)
    if part.has(key) { @is_level_between(low, high, (key, false)) }
  }

  prove every cut: Cut<K> {
    if is_between(cut, low, high) and @has_cut(cut) { low == cut }
  } by {
    has_none_between(cuts, at, cut)
    if at > 0 { splits(start, cuts[at - 1], end, cut) }
    if at < cuts.size { splits(start, cuts[at], end, cut) }
  }
}

// The value only changes at a cut.
proof fn RangeMap.is_level_between(self, start: Cut<K>?, end: Cut<K>?, place: Cut<K>) {
  require is_between(place, start, end)
  require every cut: Cut<K> {
    if is_between(cut, start, end) and @has_cut(cut) { start == cut }
  }

  claim @state(place) == @state_from(start)

  // A cut before the place is before the end too, so it can't be after the start.
  prove every cut: Cut<K> {
    if @has_cut(cut) and cut <= place { start is some(low) and cut <= low }
  } by {
    if end is some(high) { is_transitive(cut, place, high) }
  }

  if start is some(low) { @is_level_from(low, place) } else { @floor_is_nearest(place) }
}

proof fn RangeMap.is_level_from(self, start: Cut<K>, place: Cut<K>) {
  require start <= place
  require every cut: Cut<K> {
    if @has_cut(cut) and cut <= place { cut <= start }
  }

  claim @state(place) == @state(start)

  @floor_is_nearest(start)
  if floor(@cuts.entries(), start) is some(nearest) {
    is_transitive(nearest, start, place)
    @state_is_of_nearest(place, nearest)
  } else {
    @floor_is_nearest(place)
  }
}

// The cuts after a place make no difference to it.
proof fn RangeMap.agrees_up_to(self, was: RangeMap<K, T>, place: Cut<K>) {
  require @first == was.first
  require every cut: Cut<K> {
    if cut <= place { @has_the_same_cut_as(was, cut) }
  }

  claim @state(place) == was.state(place)

  @floor_is_nearest(place)
  was.floor_is_nearest(place)
  if floor(@cuts.entries(), place) is some(nearest) { was.state_is_of_nearest(place, nearest) }
}

// Nor does anything that lies before an earlier cut.
proof fn RangeMap.agrees_from(self, was: RangeMap<K, T>, start: Cut<K>, place: Cut<K>) {
  require @has_cut(start), start <= place
  require every cut: Cut<K> {
    if start <= cut { @has_the_same_cut_as(was, cut) }
  }

  claim @state(place) == was.state(place)

  @floor_is_nearest(place)
  if floor(@cuts.entries(), place) is some(nearest) { was.state_is_of_nearest(place, nearest) }
}

proof fn RangeMap.state_is_of_nearest(self, place: Cut<K>, nearest: Cut<K>) {
  require @has_cut(nearest), nearest <= place
  require every cut: Cut<K> {
    if @has_cut(cut) and cut <= place { cut <= nearest }
  }

  claim @cuts.value_of(nearest) == @state(place)

  @floor_is_nearest(place)                        // So neither of the two is after the other,
  prove floor(@cuts.entries(), place) == nearest  // and they're the same cut.
}

proof fn RangeMap.floor_is_nearest(self, place: Cut<K>) {
  claim if floor(@cuts.entries(), place) is some(nearest) { nearest <= place and @has_cut(nearest) }
  claim every cut: Cut<K> {
    if @has_cut(cut) and cut <= place {
      floor(@cuts.entries(), place) is some(nearest) and cut <= nearest
    }
  }
}

spec fn RangeMap.has_the_same_cut_as(self, was: RangeMap<K, T>, cut: Cut<K>) -> Bool {
  @cuts.value_of(cut) == was.cuts.value_of(cut)
}

// The rest is only about the order of cuts.

proof fn has_keys_between<K: Key + Ordered + Copy + Owned>(range: KeyRange<K>, key: K) {
  claim range.has(key) == is_between((key, false), cut_below(range.low), cut_above(range.high))
}

proof fn splits<K: Key + Ordered>(start: Cut<K>?, cut: Cut<K>, end: Cut<K>?, place: Cut<K>) {
  require is_between(cut, start, end)

  claim is_between(place, start, end)
    == (is_between(place, start, cut) or is_between(place, cut, end))
  claim not (is_between(place, start, cut) and is_between(place, cut, end))
}

proof fn has_none_between<K: Key + Ordered>(cuts: [Cut<K>], at: Int, cut: Cut<K>) {
  require 0 <= at <= cuts.size, is_ascending(cuts)

  claim if cuts.has(cut) {
    (at > 0 and cut <= cuts[at - 1]) or (at < cuts.size and cuts[at] <= cut)
  }
}

proof fn is_transitive<K: Key + Ordered>(a: Cut<K>, b: Cut<K>, c: Cut<K>) {
  claim if a <= b and b <= c { a <= c and (a < c or (a == b and b == c)) }
}

spec fn is_ascending<K: Key + Ordered>(cuts: [Cut<K>]) -> Bool {
  every j in 0..cuts.size {
    every i in 0..j { cuts[i] < cuts[j] }
  }
}
