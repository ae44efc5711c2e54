// A list of keys for each status.

import ./comparison { Status }
import ./key_list { KeyList }

pub type StatusLists<K: Key + Ordered + Copy + Owned> { lists: [KeyList<K>; 5] }

pub fn StatusLists.new() -> StatusLists<K> {
  claim every key: K { result.is_listed_as(key, none) }

  StatusLists { lists: [KeyList<K>.new(); 5] }
}

pub fn StatusLists.list(self, status: Status) -> read KeyList<K> { @lists[Int(status)] }

// Whether a key is in the list for a status, and in no other.
pub spec fn StatusLists.is_listed_as(self, key: K, status: Status?) -> Bool {
  every list: Status { @list(list).has(key) == (status == list) }
}

// Moves a key from one list to another, where none stands for no list.
pub fn StatusLists.move(edit self, key: K, was: Status?, now: Status?) {
  claim if (old self).is_listed_as(key, was) { @is_listed_as(key, now) }
  claim every other: K, status: Status {
    other == key or @list(status).has(other) == (old self).list(status).has(other)
  }

  if was == now { return }
  if was is some(status) { @lists[Int(status)].remove(key) }
  if now is some(status) { @lists[Int(status)].add(key) }
}
