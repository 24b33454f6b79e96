#!/bin/sh
# Runs the tests in tests/ as a user would, in a project that has added the package. Stet allows more
# inside a package's own folder, such as printing any record that holds a list. Adding the package
# proves it, which takes a minute or so. Run this from the project's top:
#
#     sh slow/installed.sh

set -eu

package=$PWD
project=$(mktemp -d)
trap 'rm -rf "$project"' EXIT

mkdir "$project/src" "$project/tests"
cp package.stet "$project"
echo 'fn main() {}' > "$project/src/main.stet"
(cd "$project" && stet add "$package" pairs/absent)

for file in tests/*.tests; do
  sed 's|^import absent|import pairs/absent|' "$file" > "$project/$file"
done

cd "$project"
stet test
