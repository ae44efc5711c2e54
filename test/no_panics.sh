#!/bin/sh
# Checks that the package can panic only where a count overflows: that of attempts, that of looks,
# and that of a SortedMap's entries. `must only panic explicitly` allows any `panic` and any count,
# and `claim never panics` can't let off just SortedMap's, which is in a private function.
set -eu

report=$(stet check reconcile.stet -v 2>&1)
places=$(printf '%s\n' "$report" | sed -n 's/:[0-9]*:[0-9]*: counted:/:/p' | sort)
expected="deps/sorted/sorted.stet: It's an explicit panic, which a release allows.
looks.stet: A release allows this guard because it's on a counter.
reconcile.stet: A release allows this guard because it's on a counter."

if [ "$places" != "$expected" ]; then
  printf '%s\n' "The places that can panic have changed:" "$report"
  exit 1
fi
