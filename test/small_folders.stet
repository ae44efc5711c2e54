// Times the report of a small folder above a small tree, and above one that is a thousand times as
// large.

import reconcile { KeyRange, Look, WantedMap, report_folder, report_folder_page, with_prefix }
import ./support/counts { check_counts }
import ./support/timing { best_time, check_no_scan }

const small_size = 100
const large_size = 1000 * small_size

type Files = WantedMap<Text, Int>

// Each album is a listed range of its own, with a key of every status and one that was forgotten.
fn add_album_folders(edit files: Files, count: Int) {
  for number in 0..count {
    album = "photos/{number}/"
    for name in ["settled", "different", "missing", "raw/unknown"] { files.want(album + name, 1) }
    found = Map<Text, Int>.of_pairs([
      ("{album}settled", 1),
      ("{album}different", 2),
      ("{album}surplus", 1),
    ])
    report_folder(edit files, album, found, ["{album}raw/"])
    files.forget("{album}forgotten")
  }
}

fn time_top_folder(edit files: Files, look: Look<Text>?, subfolders: [Text]) -> Duration {
  found = Map<Text, Int>.of_pairs([("notes", 1), ("todo", 1)])
  best_time(30, () => {
    for _ in 0..100 {
      // This keeps each report from being a mere repeat.
      files.forget_range(with_prefix("music/"))
      if look is some(open) {
        report_folder_page(edit files, open, "", found, subfolders)
      } else {
        report_folder(edit files, "", found, subfolders)
      }
    }
  })
}

// A look that is open here has news of every album.
type Setting = no_look | under_a_look | as_a_page

fn measure(setting: Setting, size: Int) -> Map<Text, Duration> {
  var files = Files.new(), times = Map<Text, Duration>()
  if setting is not :no_look { _ = files.open_look(KeyRange {}) }
  add_album_folders(edit files, size)
  look = if setting is :as_a_page { some(files.open_look(KeyRange {})) } else { none }

  times["named"] = time_top_folder(edit files, look, ["photos/"])
  check_counts(files, [size, size, size + 2, size, size])

  // The first report without the subfolder has to change its keys. The rest mustn't visit them.
  times["gone"] = time_top_folder(edit files, look, [])
  check_counts(files, [0, 4 * size, 2, 0, 0])
  times
}

fn main() {
  for setting in Setting.all {
    small = measure(setting, small_size)
    for subfolder, on_large in measure(setting, large_size) {
      title = "{setting.name}, with the subfolder {subfolder}"
      check_no_scan(title, small[subfolder], on_large)
    }
  }
}
