#!/bin/sh
# Each program in README.md that's followed by its output has to print just that.

set -eu

folder=tmp/readme
mkdir -p "$folder"
trap 'rm -rf "$folder"' EXIT

# Inside its own folder, the package is imported without its scope.
awk -v folder="$folder" '
  /^```stet$/ { count++; file = folder "/example_" count ".stet"; next }
  /^```text$/ { file = folder "/example_" count ".txt"; next }
  /^```$/ { file = "" }
  file { sub("^import pairs/", "import "); print > file }
' README.md

for expected in "$folder"/*.txt; do
  stet run "${expected%.txt}.stet" > "$folder/printed"
  diff "$expected" "$folder/printed"
done
