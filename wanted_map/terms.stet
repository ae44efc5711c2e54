// The terms in which the claims in reconcile.stet and the laws in proved.stet are written.

part of reconcile

pub spec fn WantedMap.is_ready(self, key: K) -> Bool {
  is_outstanding(@status(key)) and @work_on(key) is none
}

pub spec fn WantedMap.is_in_progress(self, work: Work<K, V>) -> Bool {
  work.map_name == @name and @work_on(work.key) is some(current) and current.id == work.id
}

pub spec fn WantedMap.has_ended(self, work: Work<K, V>) -> Bool {
  work.map_name == @name and work.id < @next_work_id and not @is_in_progress(work)
}

pub spec fn WantedMap.revives_no_work_of(self, was: WantedMap<K, V>) -> Bool {
  every work: Work<K, V> {
    if was.has_ended(work) { @has_ended(work) } else { true }
  }
}

// The range that a look was opened at, or none if it isn't open on this map.
pub spec fn WantedMap.range_of(self, look: Look<K>) -> KeyRange<K>? {
  if look.map_name == @name { @looks.ranges.value_of(look.id) } else { none }
}

pub spec fn WantedMap.is_open(self, look: Look<K>) -> Bool {
  look.map_name == @name and @looks.is_open(look.id)
}

pub spec fn WantedMap.has_closed(self, look: Look<K>) -> Bool {
  look.map_name == @name and look.id < @looks.next_id and not @is_open(look)
}

pub spec fn WantedMap.reopens_no_look_of(self, was: WantedMap<K, V>) -> Bool {
  every look: Look<K> { not was.has_closed(look) or @has_closed(look) }
}

pub spec fn Look.is_older_than(self, other: Look<K>) -> Bool { @id < other.id }

pub spec fn WantedMap.has_newer_news(self, look: Look<K>, key: K) -> Bool {
  @looks.stamp(key) > look.id
}

// Whether a key's newest news, as the open looks have it, is that it was given to `forget`.
pub spec fn WantedMap.was_forgotten_by_name(self, key: K) -> Bool {
  @looks.was_named_last(key) and @observed(key) is :unknown
}

pub spec fn WantedMap.forgets_no_key_by_name(self, was: WantedMap<K, V>) -> Bool {
  every key: K {
    was.was_forgotten_by_name(key) or not @was_forgotten_by_name(key)
  }
}

pub spec fn WantedMap.has_row(self, key: K) -> Bool { @sides.has_row(key) }

// Whether a single report has set a key apart from the range around it.
pub spec fn WantedMap.is_singled_out(self, key: K) -> Bool {
  if @sides.is_in_listed_range(key) {
    @observed(key) is :unknown
  } else {
    @observed(key) is :absent
  }
}

pub spec fn WantedMap.has_no_needless_row(self) -> Bool {
  every key: K { not @sides.has_needless_row(key) }
}

pub spec fn WantedMap.keeps_only_keys_with_a_status(self, range: KeyRange<K>) -> Bool {
  every key: K {
    if range.has(key) and @has_row(key) { @status(key) is not none } else { true }
  }
}

pub spec fn WantedMap.wants_the_same_as(self, was: WantedMap<K, V>) -> Bool {
  every key: K { identical(@wanted(key), was.wanted(key)) }
}

pub spec fn WantedMap.observes_the_same_as(self, was: WantedMap<K, V>) -> Bool {
  every key: K { identical(@observed(key), was.observed(key)) }
}

pub spec fn WantedMap.has_the_same_work_as(self, was: WantedMap<K, V>) -> Bool {
  identical(@started, was.started) and @next_work_id == was.next_work_id
}

// The type's claims on every method don't reach the calls on folders, so those claim this instead.
pub spec fn WantedMap.has_only_taken_a_listing(self, was: WantedMap<K, V>) -> Bool {
  @name == was.name
    and @wants_the_same_as(was)
    and @has_the_same_work_as(was)
    and (every id: Int { @looks.ranges.value_of(id) == was.looks.ranges.value_of(id) })
    and @looks.next_id >= was.looks.next_id
    and @forgets_no_key_by_name(was)
    and (@has_no_needless_row() or not was.has_no_needless_row())
    and every key: K {
      was.is_singled_out(key) or was.was_forgotten_by_name(key) or not @is_singled_out(key)
    }
}

// Each of these says that one key has a new value, and that every other key is as it was.

pub spec fn WantedMap.has_set_wanted(self, was: WantedMap<K, V>, key: K, wanted: V?) -> Bool {
  identical(@wanted(key), wanted)
    and every other: K { other == key or identical(@wanted(other), was.wanted(other)) }
}

pub spec fn WantedMap.has_set_observed(
  self,
  was: WantedMap<K, V>,
  key: K,
  observed: Observed<V>,
) -> Bool {
  identical(@observed(key), observed) and every other: K {
    other == key or identical(@observed(other), was.observed(other))
  }
}

pub spec fn WantedMap.has_set_work(self, was: WantedMap<K, V>, key: K, work: Work<K, V>?) -> Bool {
  identical(@work_on(key), work) and every other: K {
    other == key or identical(@work_on(other), was.work_on(other))
  }
}

// Each of these says just which keys have gained newer news, and for which of the open looks.

pub spec fn WantedMap.has_the_same_news_as(self, was: WantedMap<K, V>) -> Bool {
  every look: Look<K>, key: K {
    not @is_open(look) or @has_newer_news(look, key) == was.has_newer_news(look, key)
  }
}

pub spec fn WantedMap.has_noted_key(self, was: WantedMap<K, V>, noted: K) -> Bool {
  every look: Look<K>, key: K {
    not @is_open(look)
      or @has_newer_news(look, key) == (was.has_newer_news(look, key) or key == noted)
  }
}

pub spec fn WantedMap.has_noted_range(self, was: WantedMap<K, V>, range: KeyRange<K>) -> Bool {
  every look: Look<K>, key: K {
    not @is_open(look)
      or @has_newer_news(look, key) == (was.has_newer_news(look, key) or range.has(key))
  }
}

pub spec fn WantedMap.has_noted_page(
  self,
  was: WantedMap<K, V>,
  source: Look<K>,
  range: KeyRange<K>,
) -> Bool {
  every look: Look<K>, key: K {
    not @is_open(look)
      or @has_newer_news(look, key)
        == (was.has_newer_news(look, key)
          or (look.is_older_than(source) and source.range.has(key) and range.has(key)))
  }
}
