// Sets a side of a key, and keeps the status lists and the ready keys in step with it.

part of reconcile

fn WantedMap.set_wanted(edit self, key: K, take wanted: V?) {
  claim @has_set_wanted(old self, key, old wanted)
  claim @observes_the_same_as(old self) and @has_the_same_work_as(old self)

  change = @sides.set_wanted(key, wanted)
  update_lists(edit @lists, edit @ready, @started, key, change)
}

fn WantedMap.set_observed(edit self, key: K, take observed: Observed<V>) {
  claim @has_set_observed(old self, key, old observed)
  claim @wants_the_same_as(old self) and @has_the_same_work_as(old self)
  claim every other: K {
    @sides.has_needless_row(other) == (other != key and (old @sides).has_needless_row(other))
  }

  change = @sides.set_observed(key, observed)
  update_lists(edit @lists, edit @ready, @started, key, change)
}

fn WantedMap.set_each_observed(edit self, keys: [K], observed: Observed<V>) {
  claim every key: K {
    identical(@observed(key), if keys.has(key) { observed } else { (old self).observed(key) })
  }

  claim @wants_the_same_as(old self) and @has_the_same_work_as(old self)
  claim every key: K {
    @sides.has_needless_row(key) == (not keys.has(key) and (old @sides).has_needless_row(key))
  }

  claim every key: K {
    @sides.is_in_listed_range(key) == (old @sides).is_in_listed_range(key)
  }

  for key in keys { @set_observed(key, observed) }
}

// Moves a key to the lists that its status now calls for. It takes the map's fields and not the
// map, whose claims don't hold until it's done.
inline fn update_lists<K: Key + Ordered + Copy + Owned, V: Equal + Copy + Owned>(
  edit lists: StatusLists<K>,
  edit ready: KeyList<K>,
  started: SortedMap<K, Work<K, V>>,
  key: K,
  change: Transition,
) {
  lists.move(key, change.was, change.now)
  if is_outstanding(change.was) == is_outstanding(change.now) or started.has(key) { return }
  if is_outstanding(change.now) { ready.add(key) } else { ready.remove(key) }
}
