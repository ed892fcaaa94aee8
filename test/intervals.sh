#!/bin/sh
# A caller can only get an Interval from a call, which refuses one that runs backward. Writing one
# by hand would skip that check, so it doesn't compile.
set -eu

mkdir -p tmp
file=tmp/misuse.stet
trap 'rm -f "$file"' EXIT

# Checks a caller's program that has these lines in it.
check() {
  cat > "$file" <<END
import bestroute { Interval, Rate }

fn main() {
  $1
  Console.print("{range.low} {range.high} {bestroute.sweep(1, [], 0, range).range() == range}")
}
END
  stet check "$file" 2>&1
}

expect_refused() {
  if ! check "$1" | grep -q 'error: private-field'; then
    echo "a caller can write: $1"
    exit 1
  fi
}

check 'range = Interval(Rate(0), Rate(1))'
expect_refused 'range = Interval { low: Rate(2), high: Rate(1) }'
expect_refused 'range = Interval { ..Interval(Rate(0), Rate(1)), low: Rate(2) }'
expect_refused 'var range = Interval(Rate(0), Rate(1))
  range.low = Rate(2)
  range.high = Rate(3)'
