#!/bin/sh
# Each program in README.md that's followed by its output has to print just that.

set -eu

folder=tmp/readme
mkdir -p "$folder"
trap 'rm -rf "$folder"' EXIT

# Inside its own folder, the package is imported without its scope.
awk -v folder="$folder" '
  /^```stet$/ { count++; file = folder "/example_" count ".stet"; next }
  /^```text$/ { file = folder "/example_" count ".txt"; next }
  /^```$/ { file = "" }
  file { sub("^import pairs/", "import "); print > file }
' README.md

# A program runs in that folder, so that any file it saves is removed too.
for expected in "$folder"/*.txt; do
  (cd "$folder" && stet run "$(basename "$expected" .txt).stet" > printed)
  diff "$expected" "$folder/printed"
done

# A user who follows an example of keeping mustn't end up using the same words twice. So it has to
# show where the kept items came from, and no example may start one seed over.
for example in "$folder"/*.stet; do
  if grep -qw keep "$example" && [ "$(grep -c '\.draw(' "$example")" -lt 2 ]; then
    echo "$example keeps items without showing the draw that they came from"
    exit 1
  fi

  if [ -n "$(grep -o 'random\.new([^)]*)' "$example" | sort | uniq -d)" ]; then
    echo "$example uses a seed twice"
    exit 1
  fi
done
