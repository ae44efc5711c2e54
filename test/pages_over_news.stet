// Times a small page that covers one piece of newer news of a whole range, with few keys in that
// range and with 300 times as many. It tries each kind of such news, over each kind of key.

import reconcile { KeyRange, Look, WantedMap, report_folder, report_folder_page, with_prefix }
import ./support/timing { best_time, check_no_scan }

const small_size = 30
const large_size = 300 * small_size

type Files = WantedMap<Text, Int>
type RangeNews = forget_range | listing | folder | later_page | later_folder_page
type Page = of_folder | of_range

// Adds albums that each have a key of every status and one that was forgotten, and gives each key
// news of its own. Returns the keys that are present.
fn add_keys_with_news(edit files: Files, count: Int) -> Map<Text, Int> {
  var found = Map<Text, Int>()
  for album in 0..count {
    for name in ["settled", "different", "missing", "unknown"] { files.want("p/{album}{name}", 1) }
    for (name, value) in [("settled", 1), ("different", 2), ("surplus", 1)] {
      files.report("p/{album}{name}", value)
      found["p/{album}{name}"] = value
    }

    files.report_absent("p/{album}missing")
    for name in ["unknown", "forgotten"] { files.forget("p/{album}{name}") }
  }

  found
}

fn time_page(edit files: Files, look: Look<Text>, page: Page) -> Duration {
  top = Map<Text, Int>.of_pairs([("a", 1)])
  best_time(10, () => {
    for _ in 0..20 {
      match page {
        :of_folder => report_folder_page(edit files, look, "", top, [])
        :of_range => files.report_page(look, KeyRange {}, top)
      }
    }
  })
}

fn time_over_one_piece(news: RangeNews, page: Page, size: Int) -> Duration {
  var files = Files.new()
  look = files.open_look(KeyRange {})

  // The later look's pages leave the albums as they are, so its news lies over keys of every kind.
  later = files.open_look(KeyRange {})
  found = add_keys_with_news(edit files, size)
  match news {
    :forget_range => files.forget_range(with_prefix("p/"))
    :listing => files.report_listing(with_prefix("p/"), found)
    :folder => report_folder(edit files, "p/", found, [])
    :later_page => files.report_page(later, with_prefix("p/"), found)
    :later_folder_page => report_folder_page(edit files, later, "p/", found, [])
  }

  time_page(edit files, look, page)
}

// Going through the news in place of the keys would only move the cost to maps like this one.
fn time_over_empty_pieces(size: Int) -> Duration {
  var files = Files.new()
  look = files.open_look(KeyRange {})
  for album in 0..size { files.report_listing(with_prefix("p/{album}/"), Map()) }
  time_page(edit files, look, :of_folder)
}

fn compare_sizes<E>(title: Str, time: fn(Int) -> Duration fails E) fails E {
  check_no_scan(title, time(small_size), time(large_size))
}

fn main() {
  compare_sizes("of_folder, over empty listings", time_over_empty_pieces)
  for page in Page.all {
    for news in RangeNews.all {
      compare_sizes("{page.name}, over {news.name}", size => time_over_one_piece(news, page, size))
    }
  }
}
