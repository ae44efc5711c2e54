import ./key_range { Bound }

// The ends are even, so the odd keys lie strictly between them.
const key_count = 8

const bounds: List<Bound<Int>> = [
  :unbounded,
  :included(2),
  :excluded(2),
  :included(4),
  :excluded(4),
  :included(6),
  :excluded(6),
]

type SmallKey = Int where 0 <= it < key_count
type End = Int where 0 <= it < 7

// How far a stamp is past the greatest one that has been freed.
type Lead = Int where 1 <= it <= 3

type Step = key(SmallKey, Lead) | range(End, End, Lead) | free

test "news is kept until it's freed, and then takes no memory" (steps: List<Step>) {
  var news = News<Int>.new(), expected = [0; key_count], freed = 0
  var noted = List<Int>()  // The stamp of each piece of news that hasn't been freed.
  for step in steps + [Step.free; 3] {
    match step {
      :key(key, lead) => {
        news.note_key(key, freed + lead)
        noted.push(freed + lead)
        expected[key] = max(expected[key], freed + lead)
      }
      :range(low, high, lead) => {
        range = KeyRange { low: bounds[low], high: bounds[high] }
        news.note_range(range, freed + lead)
        noted.push(freed + lead)
        for key in 0..key_count {
          if range.has(key) { expected[key] = max(expected[key], freed + lead) }
        }
      }
      :free => {
        freed += 1
        news.free_at_most(freed)
        noted.retain(stamp => stamp > freed)
      }
    }

    for key in 0..key_count {
      expect max(news.stamp(key), freed) == max(expected[key], freed)
    }

    // A range has two ends, and each is kept twice.
    expect entry_count(news) <= 4 * noted.size
  }
}
