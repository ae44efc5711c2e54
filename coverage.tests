// The ends are even, so the odd keys lie strictly between them.
fn small_ranges() -> List<KeyRange<Int>> {
  var bounds: List<Bound<Int>> = [:unbounded]
  for key in [2, 4, 6] { bounds.append([:included(key), :excluded(key)]) }
  bounds.flat_map(low => bounds.map(high => KeyRange { low, high }))
}

fn set_and_compare(edit coverage: Coverage<Int>, range: KeyRange<Int>, is_covered: Bool) {
  expected =
    List.filled_by(8, key => if range.has(key) { is_covered } else { coverage.covers(key) })
  coverage.set(range, is_covered)
  expect List.filled_by(8, key => coverage.covers(key)) == expected

  states = [coverage.starts_covered] + coverage.cuts.values()
  for at in 1..states.size { expect states[at] != states[at - 1] }
}

test "nothing is covered at first" (key: Int) { expect not Coverage<Int>.new().covers(key) }

test "any three small ranges set just their own keys, and leave no needless cut" {
  ranges = small_ranges()
  for first in ranges {
    var one = Coverage<Int>.new()
    set_and_compare(edit one, first, true)
    for second in ranges {
      for is_covered in [true, false] {
        var two = copy one
        set_and_compare(edit two, second, is_covered)
        for third in ranges {
          var three = copy two
          set_and_compare(edit three, third, not is_covered)
        }
      }
    }
  }
}

test "the pages of a listing merge into one range" {
  var coverage = Coverage<Int>.new()
  for page in 0..100 {
    coverage.set(KeyRange { low: :excluded(page * 10), high: :included(page * 10 + 10) }, true)
  }

  expect coverage.cuts.size == 2
  expect not coverage.covers(0) and coverage.covers(1000) and not coverage.covers(1001)
}
