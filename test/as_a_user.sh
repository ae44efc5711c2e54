#!/bin/sh
# Adds the package to a new project, as a user would. The README's examples have to print what the
# README says, and a program that tampers with a Work or a Look has to be refused.
set -eu

. test/support/caller.sh

# Prints the README's nth fenced block.
readme_block() {
  awk -v n="$1" '/^```/ { fences++; next } fences == 2 * n - 1' "$package/README.md"
}

for example in 1 3 5 7; do
  readme_block "$example" > src/main.stet
  stet run src/main.stet > printed
  readme_block $((example + 1)) | diff - printed
done

# With an edited Work, a caller could finish for a value that was never written, or end another's
# attempt, on this map or another. With an edited Look, an old page could pass for a new one.
for edit in 'work.wanted = 2' 'work.key = 2' 'work.id = 2' 'work.map_name = "b"' \
  'look.range.low = :included(1)' 'look.id = 2' 'look.map_name = "b"'; do
  cat > src/main.stet <<END
import local/reconcile { KeyRange, WantedMap }

fn main() {
  var map = WantedMap<Int, Int>.new()
  map.want(1, 1)
  var work = map.start(1)
  var look = map.open_look(KeyRange {})
  $edit
  map.finish(work)
  map.close_look(look)
}
END
  if stet check > report 2>&1; then echo "This was allowed: $edit"; exit 1; fi
  grep -q "error: private-field" report || { cat report; exit 1; }
done
