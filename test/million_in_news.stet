// Gives a look's page of a small folder a thousand times, above a million keys under one piece of
// newer news. If each page visited those keys, this would take minutes.

import reconcile { KeyRange, Status, WantedMap, report_folder_page, with_prefix }

const key_count = 1_000_000

type Files = WantedMap<Text, Int>

fn give_pages(is_listed: Bool) {
  paths = List.filled_by(key_count, number => "p/{number.zero_pad(7)}")
  var files = Files.new()
  for path in paths { files.want(path, 1) }
  files.want("q/x", 1)
  files.report("q/x", 1)
  look = files.open_look(KeyRange {})
  if is_listed {
    files.report_listing(with_prefix("p/"), Map.of(paths, path => (path, 1)))
  } else {
    files.forget_range(with_prefix("p/"))
  }

  top = Map<Text, Int>.of_pairs([("a", 1)])
  start = Clock.monotonic()
  for page in 1..=1000 {
    report_folder_page(edit files, look, "", top, [])
    if Clock.monotonic() - start >= 1s { panic("a second had passed by page {page}") }
  }

  Console.print("a thousand pages: {Clock.monotonic() - start}")
  status: Status = if is_listed { :settled } else { :unknown }
  if files.keys(:surplus) != ["a"]
      or files.keys(:missing) != ["q/x"]
      or files.count(status) != key_count {
    panic("the pages set the wrong keys")
  }
}

fn main() {
  for is_listed in [false, true] { give_pages(is_listed) }
}
