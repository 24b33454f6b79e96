#!/bin/sh
# A program that gives a date or a set of types that may be missing must not compile.

set -eu

mkdir -p tmp
program=tmp/missing_value.stet
trap 'rm -f "$program"' EXIT
status=0

# Checks a user's program that has this expression in it.
check() {
  cat > "$program" <<END
import absent { Item, Request, Rules }
import time { Date }

pub fn give(text: Str, shelves: Map<Text, Set<Text>>) {
  _ = $1
}
END
  stet check "$program" 2>&1
}

complain() {
  printf '%s\n' "$@"
  status=1
}

expect_accepted() {
  report=$(check "$1") || complain "this should compile: $1" "$report"
}

# The error has to be about the missing value, or a slip in this script could pass for a refusal.
expect_refused() {
  if report=$(check "$1"); then
    complain "this shouldn't compile: $1"
  elif ! printf '%s\n' "$report" | grep -q 'error: type-mismatch: .*\(?`\|none\)'; then
    complain "this is refused for the wrong reason: $1" "$report"
  fi
}

for field in first_day last_day; do
  for missing in 'Date.parse(text)' 'Date.of(2026, 2, 29)'; do
    expect_refused "Item { id: 1, $field: $missing }"
    expect_refused "Item { id: 1, $field: :on($missing) }"
    expect_accepted "Item { id: 1, $field: :on($missing else return) }"
  done

  expect_refused "Item { id: 1, $field: none }"
done

missing='shelves.get("flims")'
expect_refused "Rules { weighting: :popularity, kinds: $missing }"
expect_refused "Rules { weighting: :popularity, kinds: :only($missing) }"
expect_accepted "Rules { weighting: :popularity, kinds: :only($missing else return) }"
expect_refused "Rules { weighting: :popularity, kinds: none }"

request='Request { member: 9, count: 1'
expect_refused "$request, kinds: $missing }"
expect_refused "$request, kinds: :only($missing) }"
expect_accepted "$request, kinds: :only($missing else return) }"
expect_refused "$request, kinds: none }"

missing='Date.parse(text)'
expect_refused "$request, day: $missing }"
expect_refused "$request, day: :on($missing) }"
expect_accepted "$request, day: :on($missing else return) }"
expect_refused "$request, day: none }"

exit $status
