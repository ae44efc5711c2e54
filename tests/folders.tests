import reconcile {
  Bound, KeyRange, NotOneFolder, OutsideRange, WantedMap, report_folder, report_folder_page,
  with_prefix,
}
import ./helpers { wanting, wanting_each }

type Files = WantedMap<Text, Int>

test "a folder's listing sets its files, even those that are only wanted later" {
  var files = wanting([("d/a", 1), ("d/b", 2), ("d/c", 3)])
  report_folder(edit files, "d/", Map.of_pairs([("d/a", 1), ("d/b", 5), ("d/x", 9)]), [])
  expect files.keys(:settled) == ["d/a"] and files.keys(:different) == ["d/b"]
  expect files.keys(:missing) == ["d/c"] and files.keys(:surplus) == ["d/x"]
  for key in ["d/later", "d", "da"] { files.want(key, 1) }
  expect files.status("d/later") == :missing and files.keys(:unknown) == ["d", "da"]
}

test "everything in a subfolder that is no longer there is gone" {
  var files = wanting([("d/old/f", 1)])
  files.report("d/old/f", 1)
  files.report("d/old/deep/g", 2)
  report_folder(edit files, "d/", Map(), [])
  expect files.status("d/old/f") == :missing
  expect files.observed("d/old/deep/g") == :absent and files.status("d/old/deep/g") is none
}

test "the keys in a subfolder that is back stay missing until it's reported" {
  var files = wanting([("d/a", 1)])
  report_folder(edit files, "", Map(), [])
  expect files.status("d/a") == :missing
  report_folder(edit files, "", Map(), ["d/"])
  expect files.status("d/a") == :missing
  report_folder(edit files, "d/", Map.of_pairs([("d/a", 1)]), [])
  expect files.status("d/a") == :settled
}

test "a tree is reported a folder at a time, and a file may share a subfolder's name" {
  var files = wanting([("a", 1), ("d/b", 1), ("d/s/c", 1), ("e/x", 1)])
  report_folder(edit files, "", Map.of_pairs([("a", 1), ("d", 7)]), ["d/", "d/"])
  expect files.keys(:unknown) == ["d/b", "d/s/c"] and files.observed("d/") == :unknown
  report_folder(edit files, "d/", Map.of_pairs([("d/b", 2)]), ["d/s/"])
  report_folder(edit files, "d/s/", Map.of_pairs([("d/s/c", 1)]), [])
  expect files.keys(:settled) == ["a", "d/s/c"] and files.keys(:different) == ["d/b"]
  expect files.keys(:missing) == ["e/x"] and files.keys(:surplus) == ["d"]
  expect files.next(9) == ["d", "d/b", "e/x"]
}

test "a listing that isn't of one folder is refused, and changes nothing" {
  var files = wanting([("d/a", 1)])
  expect report_folder(edit files, "d", Map(), []) fails NotOneFolder {}
  expect files.status("d/a") == :unknown
  for stray in ["d/s/b", "e"] {
    found = Map<Text, Int>.of_pairs([("d/a", 1), (stray, 1)])
    expect report_folder(edit files, "d/", found, []) fails NotOneFolder {}
    expect files.status("d/a") == :unknown
  }

  for stray in ["d/s", "d/s/t/", "d/", "e/"] {
    found = Map<Text, Int>.of_pairs([("d/a", 1)])
    expect report_folder(edit files, "d/", found, [stray]) fails NotOneFolder {}
    expect files.status("d/a") == :unknown
  }
}

test "a folder's page leaves finished work alone, and is refused once its look is closed" {
  var files = wanting([("d/a", 2), ("d/b", 1)])
  look = files.open_look(KeyRange {})
  files.finish(files.start("d/a"))
  report_folder_page(edit files, look, "d/", Map.of_pairs([("d/a", 1), ("d/c", 3)]), [])
  expect files.status("d/a") == :settled and files.observed("d/a") == :present(2)
  expect files.keys(:missing) == ["d/b"] and files.keys(:surplus) == ["d/c"]
  files.close_look(look)
  expect report_folder_page(edit files, look, "d", Map(), []) fails :already_closed
}

test "a second page of one folder replaces the first, and doesn't add to it" {
  var files = wanting([("d/a", 1), ("d/b", 1)])
  look = files.open_look(KeyRange {})
  report_folder_page(edit files, look, "d/", Map.of_pairs([("d/a", 1), ("d/x", 9)]), [])
  report_folder_page(edit files, look, "d/", Map.of_pairs([("d/b", 1)]), [])
  expect files.status("d/a") == :missing and files.status("d/b") == :settled
  expect files.observed("d/x") == :absent and files.status("d/x") is none
}

test "a key that was forgotten during a look stays unknown until a later listing covers it" {
  var files = Files.new()
  files.report("d/x", 1)
  look = files.open_look(KeyRange {})
  files.forget("d/x")
  report_folder_page(edit files, look, "d/", Map(), [])
  files.close_look(look)
  for key in ["d/x", "d/y"] { files.want(key, 1) }
  expect files.status("d/x") == :unknown and files.status("d/y") == :missing
  report_folder(edit files, "", Map(), [])
  expect files.keys(:missing) == ["d/x", "d/y"]
}

test "a folder's page stays within its look's range" {
  var files = wanting([("d/a1", 1), ("d/b", 1)])
  look = files.open_look(with_prefix("d/a"))
  both = Map<Text, Int>.of_pairs([("d/a1", 1), ("d/b", 1)])
  stray = Map<Text, Int>.of_pairs([("e", 1)])
  expect report_folder_page(edit files, look, "d/", both, []) fails OutsideRange {}
  expect report_folder_page(edit files, look, "d/", stray, []) fails NotOneFolder {}
  expect report_folder_page(edit files, look, "d/", both, ["e/"]) fails NotOneFolder {}
  expect files.keys(:unknown) == ["d/a1", "d/b"]
  report_folder_page(edit files, look, "d/", Map(), ["d/z/"])
  expect files.keys(:missing) == ["d/a1"] and files.keys(:unknown) == ["d/b"]
}

test "another map's look is refused before the folder is checked" {
  var files = Files.new("a"), other = Files.new("b")
  _ = files.open_look(KeyRange {})
  look = other.open_look(KeyRange {})
  expect report_folder_page(edit files, look, each("d", "d/"), Map(), []) fails :wrong_map
  expect files.observed("d/a") == :unknown
}

test "a folder's listing is news of its own keys, and not of those in its subfolders" {
  var files = Files.new()
  look = files.open_look(KeyRange {})
  report_folder(edit files, "d/", Map(), ["d/s/"])
  files.report_page(look, KeyRange {}, Map.of_pairs([("d/a", 1), ("d/old/b", 1), ("d/s/c", 1)]))
  expect files.keys(:surplus) == ["d/s/c"] and files.look_count() == 1
}

test "a folder's files can have any type of value" {
  var tags = WantedMap<Text, List<Text>>.new()
  tags.want("d/a", ["draft"])
  report_folder(edit tags, "d/", Map.of_pairs([("d/a", ["draft"])]), [])
  report_folder_page(edit tags, tags.open_look(KeyRange {}), "", Map(), ["d/"])
  expect tags.keys(:settled) == ["d/a"]
}

test "a folder's page leaves a forgotten range unknown, and sets the keys after it" {
  keys = List.filled_by(200, number => "p/{number.zero_pad(3)}")
  var files = wanting_each(keys)
  for key in keys { files.report(key, 1) }
  look = files.open_look(KeyRange {})
  files.forget_range(KeyRange { low: :included("p/000"), high: :included("p/149") })
  report_folder_page(edit files, look, "", Map(), [])
  expect files.count(:unknown) == 150 and files.count(:missing) == 50
  expect files.keys(:missing, 1) == ["p/150"]
}

// The model's keys are too few for a page to skip any.
test "a page that skips the many keys under newer news still sets every key around them" {
  keys = List.filled_by(400, number => "p/{number.zero_pad(3)}")
  var files = Files.new()
  report_folder(edit files, "p/", Map.of(keys, key => (key, 1)), [])
  look = files.open_look(KeyRange {})
  high: Bound<Text> = each(:included("p/199"), :excluded("p/199"), :unbounded)
  newer: List<KeyRange<Text>> = [
    KeyRange { low: :excluded(keys[each(0..70)]), high },
    KeyRange { low: :included("p/201"), high: :included("p/350") },
  ]
  kept = keys.filter(key => newer.any(range => range.has(key)))
  for range in newer {
    files.report_listing(range, Map.of(keys.filter(key => range.has(key)), key => (key, 1)))
  }

  report_folder_page(edit files, look, "", Map(), [])
  expect files.keys(:surplus) == kept
}

test "nor does it skip any because they have newer news one by one, or only older news" {
  keys = List.filled_by(400, number => "p/{number.zero_pad(3)}")
  var files = Files.new()
  _ = files.open_look(KeyRange {})
  report_folder(edit files, "p/", Map.of(keys, key => (key, 1)), [])
  look = files.open_look(KeyRange {})
  for key in keys[..200] { files.report(key, 1) }
  report_folder_page(edit files, look, "", Map(), [])
  expect files.keys(:surplus) == keys[..200]
}
