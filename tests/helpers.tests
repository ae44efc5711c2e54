import reconcile { WantedMap }

// Returns a new map that wants these keys, with these values.
pub fn wanting(wishes: [(Text, Int)]) -> WantedMap<Text, Int> {
  var map = WantedMap<Text, Int>.new()
  for (key, value) in wishes { map.want(key, value) }
  map
}

// Returns a new map that wants each of these keys, with the value 1.
pub fn wanting_each(keys: [Text]) -> WantedMap<Text, Int> { wanting(keys.map(key => (key, 1))) }
