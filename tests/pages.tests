import reconcile { KeyRange, OutsideRange, WantedMap, with_prefix }

type Files = WantedMap<Text, Int>

const all_keys = KeyRange<Text> {}

test "a page leaves finished work alone, and sets the other keys" {
  var files = Files.new()
  for (key, value) in [("a", 2), ("b", 1), ("c", 1)] { files.want(key, value) }
  files.report("a", 1)
  work = files.start("a")
  look = files.open_look(all_keys)
  files.finish(work)
  files.report_page(look, all_keys, Map.of_pairs([("a", 1), ("b", 1), ("d", 9)]))
  expect files.keys(:settled) == ["a", "b"] and files.observed("a") == :present(2)
  expect files.keys(:missing) == ["c"] and files.keys(:surplus) == ["d"]
  expect files.next(9) == ["c", "d"]
}

test "a page can't settle a key at a value that has since been overwritten" {
  var files = Files.new()
  files.want("a", 1)
  files.report("a", 1)
  look = files.open_look(all_keys)
  files.want("a", 2)
  files.finish(files.start("a"))
  files.want("a", 1)
  files.report_page(look, all_keys, Map.of_pairs([("a", 1)]))
  expect files.observed("a") == :present(2) and files.status("a") == :different
  expect files.next(9) == ["a"]
  files.report_listing(all_keys, Map.of_pairs([("a", 1)]))
  expect files.status("a") == :settled
}

test "a page neither brings back a removed key nor loses a new one" {
  var files = Files.new()
  folder = with_prefix("d/")
  files.report_listing(folder, Map.of_pairs([("d/old", 1)]))
  look = files.open_look(folder)
  files.finish(files.start("d/old"))
  files.want("d/new", 5)
  files.finish(files.start("d/new"))
  files.report_page(look, folder, Map.of_pairs([("d/old", 1)]))
  expect files.observed("d/old") == :absent and files.status("d/old") is none
  expect files.status("d/new") == :settled and files.is_done() and files.look_count() == 1
  files.close_look(look)
  files.want("d/later", 1)
  expect files.status("d/later") == :missing
}

test "repeating a report and forgetting are news, but wanting, starting and releasing aren't" {
  var files = Files.new()
  for key in ["a", "b", "c", "x/1"] { files.want(key, 1) }
  files.report("a", 1)
  look = files.open_look(all_keys)
  files.report("a", 1)
  files.want("b", 2)
  files.release(files.start("b"))
  on_c = files.start("c")
  files.forget_range(with_prefix("x/"))
  page = Map<Text, Int>.of_pairs([("a", 7), ("b", 2), ("c", 7), ("x/1", 1), ("x/2", 7)])
  files.report_page(look, all_keys, page)
  expect files.keys(:settled) == ["a", "b"]
  expect files.observed("a") == :present(1) and files.observed("b") == :present(2)
  expect files.status("c") == :different and files.work_on("c") is not none
  expect files.observed("x/1") == :unknown and files.observed("x/2") == :unknown
  expect files.next(9) == ["x/1"]
  files.finish(on_c)
  expect files.status("c") == :settled and files.observed("c") == :present(1)
}

test "the later look wins, whichever page arrives first" {
  var files = Files.new()
  var pages = [
    (files.open_look(all_keys), Map<Text, Int>.of_pairs([("a", 1), ("b/1", 1), ("b/2", 1)])),
    (files.open_look(with_prefix("b/")), Map<Text, Int>.of_pairs([("b/1", 2), ("b/3", 2)])),
  ]
  if each(false, true) { pages.reverse() }
  for (look, page) in pages {
    files.report_page(look, look.range, page)
    files.close_look(look)
  }

  expect ["a", "b/1", "b/2", "b/3"].map(key => files.observed(key))
    == [:present(1), :present(2), :absent, :present(2)]
}

test "a later look that is closed with no page says nothing" {
  var files = Files.new()
  look = files.open_look(all_keys)
  files.close_look(files.open_look(with_prefix("b/")))
  files.report_page(look, all_keys, Map.of_pairs([("a", 1), ("b/1", 1), ("b/2", 1)]))
  files.close_look(look)
  expect ["a", "b/1", "b/2", "b/3"].map(key => files.observed(key))
    == [:present(1), :present(1), :present(1), :absent]
}

test "a page covers the keys in both ranges, and a look's last page wins" {
  var files = Files.new()
  for key in ["c", "d/1", "d/2", "d/3", "e"] { files.want(key, 1) }
  look = files.open_look(with_prefix("d/"))
  files.report_page(look, KeyRange { high: :included("d/2") }, Map.of_pairs([("d/2", 1)]))
  expect files.keys(:missing) == ["d/1"] and files.keys(:settled) == ["d/2"]
  expect files.keys(:unknown) == ["c", "d/3", "e"]

  rest = KeyRange<Text> { low: :excluded("d/2") }
  expect files.report_page(look, rest, Map.of_pairs([("d/3", 1), ("e", 1)])) fails OutsideRange {}
  expect files.keys(:unknown) == ["c", "d/3", "e"]
  files.report_page(look, rest, Map.of_pairs([("d/3", 4)]))
  expect files.status("d/3") == :different and files.keys(:unknown) == ["c", "e"]
  files.report_page(look, rest, Map.of_pairs([("d/3", 1)]))
  expect files.status("d/3") == :settled and files.keys(:unknown) == ["c", "e"]
}

test "a page that has no key in common with its look covers nothing" {
  var files = Files.new()
  for key in ["a/1", "b/1"] { files.want(key, 1) }
  look = files.open_look(with_prefix("a/"))
  elsewhere = with_prefix("b/")
  files.report_page(look, elsewhere, Map())
  expect files.report_page(look, elsewhere, Map.of_pairs([("b/1", 1)])) fails OutsideRange {}
  expect files.keys(:unknown) == ["a/1", "b/1"]
}

test "a key outside either range is refused, even if it has newer news" {
  var files = Files.new()
  (of_look, of_page) = each((with_prefix("d/"), all_keys), (all_keys, with_prefix("d/")))
  look = files.open_look(of_look)
  files.report("e", 1)
  expect files.report_page(look, of_page, Map.of_pairs([("e", 1)])) fails OutsideRange {}
  expect files.observed("d/1") == :unknown
}
