// Walks a tree whose top has a million files and a million subfolders, in no order, and prints how
// long each phase took. If a report compared each file with each subfolder, it would run for hours.

import reconcile { WantedMap, report_folder }
import ./support/counts { check_counts }
import ./support/timing { timed }

const count = 1_000_000

type Files = WantedMap<Text, Int>

fn main() {
  var files = Files.new()
  names = List.filled_by(count, step => "{step * 7919 % count}")  // The multiplier is a prime.
  top = Map.of(names, name => (name, 1))
  subfolders = names.map(name => name + "/")

  timed("report the top", () => report_folder(edit files, "", top, subfolders))
  check_counts(files, [0, 0, count, 0, 0])

  timed("report each subfolder", () => {
    for folder in subfolders {
      report_folder(edit files, folder, Map.of_pairs([(folder + "a", 1)]), [])
    }
  })

  check_counts(files, [0, 0, 2 * count, 0, 0])

  timed("report that the subfolders are gone", () => report_folder(edit files, "", top, []))
  check_counts(files, [0, 0, count, 0, 0])
}
