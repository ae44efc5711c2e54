// The ends are even, so the odd keys lie strictly between them.
fn small_ranges() -> List<KeyRange<Int>> {
  var bounds: List<Bound<Int>> = [:unbounded]
  for key in [2, 4, 6] { bounds.append([:included(key), :excluded(key)]) }
  bounds.flat_map(low => bounds.map(high => KeyRange { low, high }))
}

fn set_and_compare(edit listed: RangeMap<Int, Bool>, range: KeyRange<Int>, is_listed: Bool) {
  expected = List.filled_by(8, key => if range.has(key) { is_listed } else { listed.get(key) })
  listed.set(range, is_listed)
  expect List.filled_by(8, key => listed.get(key)) == expected

  states = [listed.first] + listed.cuts.values()
  for at in 1..states.size { expect states[at] != states[at - 1] }
}

test "nothing is listed at first" (key: Int) { expect not RangeMap<Int, Bool>.new(false).get(key) }

test "any three small ranges set just their own keys, and leave no needless cut" {
  ranges = small_ranges()
  for first in ranges {
    var one = RangeMap<Int, Bool>.new(false)
    set_and_compare(edit one, first, true)
    for second in ranges {
      for is_listed in [true, false] {
        var two = copy one
        set_and_compare(edit two, second, is_listed)
        for third in ranges {
          var three = copy two
          set_and_compare(edit three, third, not is_listed)
        }
      }
    }
  }
}

test "the pages of a listing merge into one range" {
  var listed = RangeMap<Int, Bool>.new(false)
  for page in 0..100 {
    listed.set(KeyRange { low: :excluded(page * 10), high: :included(page * 10 + 10) }, true)
  }

  expect listed.cuts.size == 2
  expect not listed.get(0) and listed.get(1000) and not listed.get(1001)
}

test "the parts of a range have each key that is within the limit once, and no other" {
  ranges = small_ranges()
  for first in ranges {
    var levels = RangeMap<Int, Int>.new(0)
    levels.set(first, 2)
    levels.set(KeyRange { low: :excluded(2), high: :included(4) }, 1)
    for range in ranges {
      for limit in 0..=2 {
        parts = levels.parts_at_most(range, limit)
        for key in 0..8 {
          is_expected = range.has(key) and levels.get(key) <= limit
          expect parts.count(part => part.has(key)) == if is_expected { 1 } else { 0 }
        }
      }
    }
  }
}
