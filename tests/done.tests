// `is_done` goes by what has been reported, so it can be true before the device has been listed.

import reconcile { KeyRange, report_folder }
import ./helpers { wanting }

test "a new map can be done before its first listing shows a surplus key" {
  var files = wanting([("a", 1)])
  look = files.open_look(KeyRange {})
  files.finish(files.start("a"))
  expect files.is_done()
  files.report_page(look, KeyRange {}, Map.of_pairs([("a", 0), ("z", 9)]))
  expect files.status("a") == :settled and files.observed("a") == :present(1)
  expect files.status("z") == :surplus and not files.is_done()
}

test "a map can be done in the middle of a walk, and with an emptied folder left behind" {
  var files = wanting([])
  report_folder(edit files, "", Map(), ["d/"])
  expect files.is_done()
  report_folder(edit files, "d/", Map.of_pairs([("d/x", 1)]), [])
  expect not files.is_done() and files.next(9) == ["d/x"]
  removal = files.start("d/x")
  files.finish(removal)
  expect removal.wanted is none and files.is_done() and files.status("d/") is none
}
