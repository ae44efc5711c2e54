// The part of the key space that a listing speaks for.

// Either end can be included or excluded, since a page of a listing usually runs from just after
// the previous page's last key up to and including its own.
pub type Bound<K> = unbounded | included(K) | excluded(K)

// `KeyRange {}` has every key. A range whose ends are the wrong way around has none.
pub data KeyRange<K: Key + Ordered + Copy + Owned> {
  low: Bound<K> = :unbounded,
  high: Bound<K> = :unbounded,
}

pub fn KeyRange.has(self, key: K) -> Bool {
  is_past_low = match @low {
    :unbounded => true
    :included(low) => key >= low
    :excluded(low) => key > low
  }

  is_past_low and match @high {
    :unbounded => true
    :included(high) => key <= high
    :excluded(high) => key < high
  }
}

// Returns the range of the texts that start with a prefix, such as the paths inside a folder.
pub fn with_prefix(prefix: Str) -> KeyRange<Text> {
  claim terminates

  var end: Text = prefix
  while end.pop() is some(last) {
    decreases end.size

    if next_char(last) is some(next) {
      end.push_char(next)
      return KeyRange { low: :included(prefix), high: :excluded(end) }
    }
  }

  KeyRange { low: :included(prefix) }
}

// The surrogates, from 0xd800 to 0xdfff, aren't characters.
fn next_char(char: Char) -> Char? {
  Char.of(if u32(char) == 0xd7ff { 0xe000 } else { u32(char) + 1 })
}
