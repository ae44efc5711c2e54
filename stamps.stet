// Keys that each have a number, their stamp, and can be removed in order of it.

import sorted { SortedMap }
import ./key_range { KeyRange, keys_in }

pub type Stamps<K: Key + Ordered + Copy + Owned> {
  by_key: SortedMap<K, Int>,
  by_stamp: SortedMap<(Int, K), ()>,
}
  claim @by_key.is_valid() and @by_stamp.is_valid()
  claim every stamp: Int, key: K {
    (@by_stamp.value_of((stamp, key)) is not none) == (@by_key.value_of(key) == stamp)
  }

pub fn Stamps.new() -> Stamps<K> {
  claim every key: K { result.get(key) is none }

  Stamps { by_key: SortedMap.new(), by_stamp: SortedMap.new() }
}

pub fn Stamps.get(self, key: K) -> Int? { @by_key.get(key) }

pub fn Stamps.is_above(self, key: K, limit: Int) -> Bool {
  @get(key) is some(stamp) and stamp > limit
}

pub fn Stamps.keys_above(self, range: KeyRange<K>, limit: Int) -> List<K> {
  claim every key: K {
    result.has(key) == (range.has(key) and @is_above(key, limit))
  }

  keys_in(@by_key, range, key => @is_above(key, limit))
}

// Gives a key this stamp, unless it has a greater one.
pub fn Stamps.raise(edit self, key: K, stamp: Int) {
  claim @get(key) == max(stamp, (old self).get(key) else stamp)
  claim every other: K { other == key or @get(other) == (old self).get(other) }

  if @get(key) is some(earlier) {
    if earlier >= stamp { return }
    _ = @by_stamp.remove((earlier, key))
  }

  _ = @by_key.put(key, stamp)
  _ = @by_stamp.put((stamp, key), ())
}

// Removes each key whose stamp is no more than a limit, and returns them.
pub fn Stamps.remove_at_most(edit self, limit: Int) -> List<K> {
  claim every key: K {
    @get(key) == if (old self).is_above(key, limit) { (old self).get(key) } else { none }
  }

  var removed = List<K>()
  while @least() is some((stamp, key)) and stamp <= limit {
    decreases @by_stamp.size
    invariant every other: K {
      @get(other) == (old self).get(other)
        or (@get(other) is none and not (old self).is_above(other, limit))
    }

    _ = @by_key.remove(key)
    _ = @by_stamp.remove((stamp, key))
    removed.push(key)
  }

  removed
}

// Returns the least stamp, and a key that has it.
fn Stamps.least(self) -> (Int, K)? {
  claim if result is some(least) { @by_stamp.value_of(least) is not none }
  claim every stamp: Int, key: K {
    if @by_stamp.value_of((stamp, key)) is not none { result is some(least) and least.0 <= stamp }
  }

  claim every key: K {
    if @get(key) is some(stamp) { result is some(least) and least.0 <= stamp }
  } by {
    prove if @get(key) is some(stamp) { @by_stamp.value_of((stamp, key)) is not none }
  }

  @by_stamp.first()?.key
}
