// Opens a million looks, each with newer news of a key, and closes them oldest first. If any of
// those calls went through the open looks or all of their news, this would run for hours.

import reconcile { KeyRange, WantedMap }

const look_count = 1_000_000

fn main() {
  var map = WantedMap<Int, Int>.new()
  for key in 0..look_count {
    _ = map.open_look(KeyRange {})
    map.report(key, 1)
  }

  // An empty page of the middle look removes just the keys that were reported before its opening.
  looks = map.all_looks()
  middle = look_count / 2
  map.report_page(looks[middle], KeyRange {}, Map())
  if map.count(:surplus) != middle or map.next(1) != [middle] {
    panic("the page set the wrong keys")
  }

  for look in looks { map.close_look(look) }
  if map.look_count() != 0 { panic("a look is still open") }
}
