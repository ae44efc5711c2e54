#!/bin/sh
# Releases programs that have a claim of their own, and so have to prove the package's claims again
# for their types. Run it from the project's top. It takes some minutes.
set -eu

. test/support/caller.sh

# Releases src/main.stet, which then has to print this.
release_and_expect() {
  stet release > report 2>&1 || { cat src/main.stet report; exit 1; }
  out/main > printed
  echo "$1" | diff - printed
}

# Takes the type of key, the type of value, a key and a value.
expect_release_with() {
  cat > src/main.stet <<END
import local/reconcile { KeyRange, WantedMap }

pub data Route { steps: List<Text> }
Route is Ordered

fn write(edit map: WantedMap<$1, $2>, key: $1, value: $2) {
  claim if succeeds { identical(map.observed(key), :present(value)) }

  map.want(key, value)
  map.forget(key)
  map.forget_range(KeyRange {})
  map.report_listing(KeyRange {}, Map())
  look = map.open_look(KeyRange {})
  map.finish(map.start(key))
  map.report_page(look, KeyRange {}, Map())
  map.close_look(look)
}

fn main() {
  var map = WantedMap<$1, $2>.new()
  write(edit map, $3, $4)
  map.unwant($3)
  sizes = [map.next(1).size, map.keys(:surplus).size, map.all_work().size, map.all_looks().size]
  Console.print("{sizes}, done: {map.is_done()}")
}
END
  release_and_expect "[1, 1, 0, 0], done: false"
  echo "Released with <$1, $2>."
}

expect_release_with Int Int 1 80
expect_release_with Int Bool 1 true
expect_release_with Int F64 1 0.5
expect_release_with Text Int '"a"' 1
expect_release_with 'List<Text>' Int '["d", "a"]' 1
expect_release_with 'List<Int>' Int '[1, 2]' 1
expect_release_with Route Int 'Route { steps: ["d", "a"] }' 1

# Only a claim that rests on the calls for folders has theirs proved again.
cat > src/main.stet <<END
import local/reconcile { KeyRange, WantedMap, report_folder, report_folder_page }

fn walk(edit map: WantedMap<Text, Int>) {
  claim if succeeds { map.observed("a") is :absent }

  map.want("a", 1)
  look = map.open_look(KeyRange {})
  report_folder_page(edit map, look, "", Map(), [])
  map.close_look(look)
  report_folder(edit map, "", Map(), [])
}

fn main() {
  var map = WantedMap<Text, Int>.new()
  walk(edit map)
  Console.print("{map.count(:missing)} missing")
}
END
release_and_expect "1 missing"
echo "Released with folders."
