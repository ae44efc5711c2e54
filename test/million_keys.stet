// Takes a million paths through each call, checks the counts, and prints how long each phase took.
// Most phases make a call for each key, so one that scanned the map would run for hours.

import reconcile { KeyRange, WantedMap, with_prefix }
import ./support/counts { check_counts }
import ./support/timing { timed }

const folder_count = 10_000
const folder_size = 100
const key_count = folder_count * folder_size

type Files = WantedMap<Text, Int>

fn folder_name(folder: Int) -> Text { "photos/{folder.zero_pad(5)}/" }

fn path(file: Int) -> Text { "{folder_name(file / folder_size)}{file % folder_size}.jpg" }

// Visits each number below `count` once, out of order. The multiplier is a prime.
fn scattered(step: Int, count: Int) -> Int { step * 7919 % count }

// Of every four files, one is missing, one is different and two are as wanted.
fn folder_listing(folder: Int) -> Map<Text, Int> {
  var listing = Map<Text, Int>()
  for file in folder * folder_size..(folder + 1) * folder_size {
    if file % 4 != 0 {
      listing[path(file)] = if file % 4 == 1 { -1 } else { file }
    }
  }

  listing
}

fn work_until_done(edit files: Files) {
  while not files.is_done() {
    for key in files.next(1) { files.finish(files.start(key)) }
  }
}

fn main() {
  var files = Files.new()
  quarter = key_count / 4

  timed("want each key", () => {
    for step in 0..key_count {
      file = scattered(step, key_count)
      files.want(path(file), file)
    }
  })

  check_counts(files, [key_count, 0, 0, 0, 0])

  timed("list each folder", () => {
    for step in 0..folder_count {
      folder = scattered(step, folder_count)
      files.report_listing(with_prefix(folder_name(folder)), folder_listing(folder))
    }
  })

  check_counts(files, [0, quarter, 0, quarter, 2 * quarter])

  timed("start half of the keys", () => {
    while files.next(1) is [key] { _ = files.start(key) }
  })

  timed("finish them", () => {
    for work in files.all_work() { files.finish(work) }
  })

  check_counts(files, [0, 0, 0, 0, key_count])

  timed("read the settled keys one at a time", () => {
    var after: Text? = none, count = 0
    while files.keys(:settled, 1, after) is [key] {
      after = key
      count += 1
    }

    if count != key_count { panic("the pages had {count} keys") }
  })

  everything = Map.of(List.filled_by(key_count, file => file), file => (path(file), file))
  timed("list everything, unchanged", () => files.report_listing(KeyRange {}, everything))
  check_counts(files, [0, 0, 0, 0, key_count])

  timed("forget everything", () => files.forget_range(KeyRange {}))
  check_counts(files, [key_count, 0, 0, 0, 0])

  timed("list everything again", () => files.report_listing(KeyRange {}, everything))
  timed("unwant each key", () => {
    for step in 0..key_count { files.unwant(path(scattered(step, key_count))) }
  })

  check_counts(files, [0, 0, key_count, 0, 0])

  timed("remove each key", () => work_until_done(edit files))
  check_counts(files, [0, 0, 0, 0, 0])
}
