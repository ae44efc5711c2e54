// Counts the rows, listed ranges and news that the map keeps, which takes its private fields. What
// a user can see is tested in tests/.

test "a listing or forget_range frees the rows of keys that have come and gone" {
  var map = WantedMap<Int, Int>.new()
  for key in 0..100 { map.report_absent(key) }
  expect sides.row_count(map.sides) == 100
  map.report_listing(KeyRange { high: :excluded(60) }, Map())
  expect sides.row_count(map.sides) == 40
  map.forget_range(KeyRange { low: :included(60) })
  expect sides.row_count(map.sides) == 0

  map.want(7, 1)
  map.report(7, 1)
  map.unwant(7)
  map.report_absent(7)
  expect sides.row_count(map.sides) == 0
}

test "a key that is wanted and then unwanted leaves no row" {
  var map = WantedMap<Int, Int>.new()
  map.report_listing(KeyRange { high: :excluded(50) }, Map())
  for key in 0..100 { map.want(key, 1) }
  expect sides.row_count(map.sides) == 100
  for key in 0..100 { map.unwant(key) }
  expect sides.row_count(map.sides) == 0
}

test "a call that says nothing new leaves no row" {
  var map = WantedMap<Int, Int>.new()
  map.report_listing(KeyRange { high: :excluded(50) }, Map())
  map.unwant(1)
  map.report_absent(2)
  map.unwant(51)
  map.forget(52)
  expect sides.row_count(map.sides) == 0
}

test "news is kept only while a look that was open when it came is still open" {
  var map = WantedMap<Int, Int>.new()
  map.report(1, 1)
  map.forget_range(KeyRange { low: :included(5) })
  first = map.open_look(KeyRange {})
  expect looks.news_count(map.looks) == 0

  second = map.open_look(KeyRange {})
  map.report(1, 1)
  map.forget_range(KeyRange { low: :included(5) })
  map.report_page(second, KeyRange { high: :included(3) }, Map())
  _ = map.open_look(KeyRange {})
  for look in each([first, second], [second, first]) {
    expect looks.news_count(map.looks) > 0
    map.close_look(look)
  }

  expect looks.news_count(map.looks) == 0
}

test "memory doesn't grow while looks forever overlap, and keys come and go" {
  var map = WantedMap<Int, Int>.new()
  var older = map.open_look(KeyRange {})
  for key in 0..1000 {
    newer = map.open_look(KeyRange {})
    map.report(key, 1)
    map.finish(map.start(key))
    map.report_listing(KeyRange { low: :included(-key - 1), high: :included(-key - 1) }, Map())
    map.report_page(newer, KeyRange { low: :included(key) }, Map())
    map.report_page(older, KeyRange {}, Map.of_pairs([(key, 1)]))
    map.close_look(replace(edit older, newer))

    // This round's key is left, and the two ends of its listing, which are kept twice.
    expect looks.news_count(map.looks) == 5
    expect sides.row_count(map.sides) == 0 and sides.cut_count(map.sides) == 0
  }
}

test "a page leaves the rows that a listing at its look's opening would have" {
  var map = WantedMap<Int, Int>.new()
  map.report_absent(1)
  look = map.open_look(KeyRange {})
  map.report_absent(2)
  map.forget(3)
  map.report_page(look, KeyRange {}, Map())
  map.close_look(look)
  expect [1, 2, 3, 4].map(key => map.observed(key)) == [:absent, :absent, :unknown, :absent]
  expect sides.row_count(map.sides) == 1 and sides.cut_count(map.sides) == 0
}

test "the folders of a whole tree merge into one listed range, and leave nothing else behind" {
  var map = WantedMap<Text, Int>.new()
  map.report_absent("d/s/absent")
  report_folder(edit map, "d/", Map(), ["d/s/"])
  map.forget("d/forgotten")
  expect looks.news_count(map.looks) == 0 and map.sides.forgotten.size() == 1

  older = map.open_look(KeyRange {})
  newer = map.open_look(KeyRange {})
  report_folder(edit map, "", Map(), ["e/", "d/"])
  report_folder_page(edit map, newer, "d/", Map(), ["d/s/"])
  for folder in ["e/", "d/s/"] { report_folder(edit map, folder, Map(), []) }
  expect sides.row_count(map.sides) == 0 and map.sides.forgotten.size() == 0
  expect sides.cut_count(map.sides) == 1  // The range starts at "", and has no end.

  _ = map.open_look(KeyRange {})
  for look in [older, newer] { map.close_look(look) }
  expect looks.news_count(map.looks) == 0
}
