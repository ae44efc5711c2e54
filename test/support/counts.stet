// Checks a map's counts for the programs in test/.

import reconcile { Status, WantedMap }

// The counts are in the order unknown, missing, surplus, different, settled.
pub fn check_counts(files: WantedMap<Text, Int>, expected: [Int]) {
  counts = Status.all.map(status => Int(files.count(status)))
  if counts != expected { panic("the counts are {counts}, and not {expected}") }
}
