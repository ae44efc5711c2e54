#!/bin/sh
# Releases programs that add the package as a user would, and runs them. None has a claim of its
# own, so no release may have to prove any of the package's. That would be a new search for each
# type of key and value, and a search that gives up refuses the release.
set -eu

. test/support/caller.sh

# Releases the program on standard input, which then has to print this.
expect_release_to_print() {
  cat > src/main.stet
  stet release -v > report 2>&1 || { cat src/main.stet report; exit 1; }
  grep -q '^claims: .* not proved here, because they all belong to packages' report ||
    { echo "This release had to prove claims of the package's:"; cat src/main.stet report; exit 1; }
  out/main > printed
  echo "$1" | diff - printed
}

expect_release_to_print 1 <<END
import local/reconcile { WantedMap }

fn main() {
  var lamps = WantedMap<Int, Int>.new()
  lamps.want(1, 80)
  lamps.report(1, 80)
  Console.print("{lamps.count(:settled)}")
}
END

expect_release_to_print 1 <<END
import local/reconcile { KeyRange, WantedMap }

fn main() {
  var files = WantedMap<List<Text>, Int>.new()
  files.want(["d", "a"], 1)
  files.report_listing(KeyRange {}, Map())
  Console.print("{files.count(:missing)}")
}
END

# Takes the types of key and value, and then a key and a value.
expect_release_with() {
  expect_release_to_print "1 settled, done: true" <<END
import local/reconcile { KeyRange, WantedMap }

pub data Route { steps: List<Text> }
Route is Ordered

fn main() {
  var map = WantedMap<$1>.new()
  map.want($2)
  map.report_listing(KeyRange {}, Map())
  look = map.open_look(KeyRange {})
  for key in map.next(1) { map.finish(map.start(key)) }
  map.report_page(look, KeyRange {}, Map())
  map.close_look(look)
  Console.print("{map.count(:settled)} settled, done: {map.is_done()}")
}
END
}

expect_release_with 'Int, Int' '1, 80'
expect_release_with 'Int, Bool' '1, true'
expect_release_with 'Int, F64' '1, 0.5'
expect_release_with 'Text, Int' '"a", 1'
expect_release_with 'List<Text>, Int' '["d", "a"], 1'
expect_release_with 'List<Int>, Int' '[1, 2], 1'
expect_release_with 'Route, Int' 'Route { steps: ["d", "a"] }, 1'

# Every call, with every kind of key and value.
expect_release_to_print ok <<END
import local/reconcile { KeyRange, WantedMap, report_folder, report_folder_page, with_prefix }

data Socket { device: List<Text>, number: u16 }
Socket is Ordered

data Config { gain: F64, tags: Map<Text, Int> }

fn check(holds: Bool) {
  if not holds { panic("a call gave the wrong answer") }
}

fn make_every_call<K: Key + Ordered + Copy + Owned, V: Equal + Copy + Owned>(key: K, value: V) {
  var map = WantedMap<K, V>.new("a")
  look = map.open_look(KeyRange {})
  map.want(key, value)
  map.report(key, value)
  map.forget(key)
  map.report_absent(key)
  map.forget_range(KeyRange {})
  map.report_listing(KeyRange {}, Map())
  check(map.status(key) == :missing and map.observed(key) is :absent and map.wanted(key) == value)
  map.release(map.start(key))
  check(map.next(1) == [key] and map.ready_count() == 1 and look.range.has(key))
  work = map.start(key)
  check(map.work_on(key) is not none and map.all_work().size == map.work_count())
  map.finish(work)
  map.report_page(look, KeyRange {}, Map())
  check(map.all_looks().size == map.look_count() and map.name() == "a")
  map.close_look(look)
  check(map.keys(:settled) == [key] and map.count(:settled) == 1 and map.is_done())
  map.unwant(key)
}

fn list_folders() {
  var map = WantedMap<Text, F64>.new()
  report_folder(edit map, "", Map.of_pairs([("a", 0.5)]), ["d/"])
  look = map.open_look(with_prefix("d/"))
  report_folder_page(edit map, look, "d/", Map.of_pairs([("d/a", 0.5)]), [])
  check(map.count(:surplus) == 2)
}

fn main() {
  make_every_call<i128, i128>(1, 1)
  make_every_call<Bool, Text?>(true, none)
  make_every_call<List<u32>, ()>([1], ())
  make_every_call<[Text; 2], Int>(["a", "b"], 1)
  make_every_call<(Text, Int), List<F64>>(("a", 1), [0.5])
  make_every_call(Socket { device: ["a"], number: 1 }, Config { gain: 0.5, tags: Map() })
  list_folders()
  Console.print("ok")
}
END
