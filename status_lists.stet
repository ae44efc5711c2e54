// A list of keys for each status.

import ./comparison { Status }
import ./key_list { KeyList }

pub type StatusLists<K: Key + Ordered + Copy + Owned> { lists: [KeyList<K>; 5] }

pub fn StatusLists.new() -> StatusLists<K> { StatusLists { lists: [KeyList<K>.new(); 5] } }

pub fn StatusLists.list(self, status: Status) -> read KeyList<K> { @lists[Int(status)] }

// Moves a key from one list to another, where none stands for no list.
pub fn StatusLists.move(edit self, key: K, was: Status?, now: Status?) {
  if was == now { return }
  if was is some(status) { @lists[Int(status)].remove(key) }
  if now is some(status) { @lists[Int(status)].add(key) }
}
