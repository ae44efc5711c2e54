#!/bin/sh
# Releases programs that add the package as a user would, and runs them. A release can be refused
# for the package's claims, with types that check, build and run.
set -eu

package=$PWD
project=$(mktemp -d)
trap 'rm -rf "$project"' EXIT
cd "$project"
cp "$package/package.stet" .
mkdir src
echo 'fn main() {}' > src/main.stet
stet add "$package" local/reconcile

# Releases the program on standard input, which then has to print this.
expect_release_to_print() {
  cat > src/main.stet
  stet release -v > report 2>&1 || { cat src/main.stet report; exit 1; }
  out/main > printed
  echo "$1" | diff - printed
}

expect_release_to_print 1 <<END
import local/reconcile { WantedMap }

fn main() {
  var lamps = WantedMap<Int, Int>.new()
  lamps.want(1, 80)
  lamps.report(1, 80)
  Console.print("{lamps.count(:settled)}")
}
END

expect_release_to_print 1 <<END
import local/reconcile { KeyRange, WantedMap }

fn main() {
  var files = WantedMap<List<Text>, Int>.new()
  files.want(["d", "a"], 1)
  files.report_listing(KeyRange {}, Map())
  Console.print("{files.count(:missing)}")
}
END

# Takes the types of key and value, and then a key and a value.
expect_release_with() {
  expect_release_to_print "1 settled, done: true" <<END
import local/reconcile { KeyRange, WantedMap }

pub data Route { steps: List<Text> }
Route is Ordered

fn main() {
  var map = WantedMap<$1>.new()
  map.want($2)
  map.report_listing(KeyRange {}, Map())
  look = map.open_look(KeyRange {})
  for key in map.next(1) { map.finish(map.start(key)) }
  map.report_page(look, KeyRange {}, Map())
  map.close_look(look)
  Console.print("{map.count(:settled)} settled, done: {map.is_done()}")
}
END
}

expect_release_with 'Int, Int' '1, 80'
expect_release_with 'Int, Bool' '1, true'
expect_release_with 'Int, F64' '1, 0.5'
expect_release_with 'Text, Int' '"a", 1'
expect_release_with 'List<Text>, Int' '["d", "a"], 1'
expect_release_with 'List<Int>, Int' '[1, 2], 1'
expect_release_with 'Route, Int' 'Route { steps: ["d", "a"] }, 1'
