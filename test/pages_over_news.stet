// Times a small page that covers one piece of newer news of a whole range, with few keys in that
// range and with 300 times as many. It tries each kind of such news, over each kind of key.
// As in no_scans.stet, only the ratio counts, so the machine's speed doesn't matter.

import reconcile { KeyRange, Look, WantedMap, report_folder, report_folder_page, with_prefix }

const small_size = 30
const large_size = 300 * small_size
const max_ratio = 25

type Files = WantedMap<Text, Int>
type RangeNews = forget_range | listing | folder | later_page | later_folder_page
type Page = of_folder | of_range

// Each album has a key of every status and one that was forgotten, and each of those has news.
fn add_albums(edit files: Files, count: Int) -> Map<Text, Int> {
  var found = Map<Text, Int>()
  for album in 0..count {
    for name in ["settled", "different", "missing", "unknown"] { files.want("p/{album}{name}", 1) }
    for (name, value) in [("settled", 1), ("different", 2), ("surplus", 1)] {
      files.report("p/{album}{name}", value)
      found["p/{album}{name}"] = value
    }

    files.report_absent("p/{album}missing")
    for name in ["unknown", "forgotten"] { files.forget("p/{album}{name}") }
  }

  found
}

// The best of many short rounds is hardly affected by other load on the machine.
fn best_time(edit files: Files, look: Look<Text>, page: Page) -> Duration {
  top = Map<Text, Int>.of_pairs([("a", 1)])
  var best = 1h
  for _ in 0..10 {
    start = Clock.monotonic()
    for _ in 0..20 {
      match page {
        :of_folder => report_folder_page(edit files, look, "", top, [])
        :of_range => files.report_page(look, KeyRange {}, top)
      }
    }

    best = min(best, Clock.monotonic() - start)
  }

  best
}

fn time_over_one_piece(news: RangeNews, page: Page, size: Int) -> Duration {
  var files = Files.new()
  look = files.open_look(KeyRange {})

  // The later look's pages leave the albums as they are, so its news lies over keys of every kind.
  later = files.open_look(KeyRange {})
  found = add_albums(edit files, size)
  match news {
    :forget_range => files.forget_range(with_prefix("p/"))
    :listing => files.report_listing(with_prefix("p/"), found)
    :folder => report_folder(edit files, "p/", found, [])
    :later_page => files.report_page(later, with_prefix("p/"), found)
    :later_folder_page => report_folder_page(edit files, later, "p/", found, [])
  }

  best_time(edit files, look, page)
}

// Going through the news in place of the keys would only move the cost to maps like this one.
fn time_over_empty_pieces(size: Int) -> Duration {
  var files = Files.new()
  look = files.open_look(KeyRange {})
  for album in 0..size { files.report_listing(with_prefix("p/{album}/"), Map()) }
  best_time(edit files, look, :of_folder)
}

fn is_quick<E>(title: Str, time: fn(Int) -> Duration fails E) -> Bool fails E {
  (on_small, on_large) = (time(small_size), time(large_size))
  Console.print("{title}: {on_small} on the small map, and {on_large} on the large one")
  on_large <= on_small * max_ratio
}

fn main() {
  var verdicts: List<Bool> = [is_quick("of_folder, over empty listings", time_over_empty_pieces)]
  for page in Page.all {
    for news in RangeNews.all {
      title = "{page.name}, over {news.name}"
      verdicts.push(is_quick(title, size => time_over_one_piece(news, page, size)))
    }
  }

  if verdicts.has(false) {
    panic("a page seems to scan the keys that newer news covers")
  }
}
