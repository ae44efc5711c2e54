// The reasons to refuse a listing or a look. A call checks these before it changes anything.

part of reconcile

fn WantedMap.check_open(self, look: Look<K>) fails LookRefusal {
  if look.map_name != @name { fail :wrong_map }
  if not @looks.ranges.has(look.id) { fail :already_closed }
}

// A stray key suggests that the range is wrong, and then keys would wrongly be judged absent.
fn check_inside<K: Key + Ordered + Copy + Owned, V>(range: KeyRange<K>, listing: Map<K, V>)
    fails OutsideRange {
  for key, _ in listing {
    if not range.has(key) { fail OutsideRange {} }
  }
}
