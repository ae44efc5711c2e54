// How a key's two sides compare.

// What is known about the real thing. Having heard nothing isn't the same as having heard that
// nothing is there.
pub type Observed<V> = unknown | absent | present(V)

pub type Status =
  | unknown    // It's wanted, and nothing is known about it.
  | missing    // It's wanted, and absent.
  | surplus    // It's present, and not wanted.
  | different  // It's present, with another value than the wanted one.
  | settled    // It's present, with the wanted value.

// Returns none for a key that is neither wanted nor present.
pub fn compare<V: Equal>(wanted: V?, observed: Observed<V>) -> Status? {
  claim (result == :unknown) == (wanted is not none and observed is :unknown)
  claim (result == :missing) == (wanted is not none and observed is :absent)
  claim (result == :surplus) == (wanted is none and observed is :present(_))
  claim (result == :different) == (wanted is some(a) and observed is :present(b) and a != b)
  claim (result == :settled) == (wanted is some(a) and observed is :present(b) and a == b)

  value = wanted else return if observed is :present(_) { :surplus } else { none }
  match observed {
    :unknown => :unknown
    :absent => :missing
    :present(actual) => if actual == value { :settled } else { :different }
  }
}

// Whether a key with this status still needs something done.
pub fn is_outstanding(status: Status?) -> Bool {
  claim result
    == (status == :unknown or status == :missing or status == :surplus or status == :different)

  status is some(known) and known is not :settled
}
