#!/bin/sh
# An optional input accepts a failed parse or lookup as if the caller had left the value out. So no
# public field, case or parameter may be optional. The rules' day is the exception, since Pool.new
# refuses a missing one wherever it matters.

set -eu

interface=$(stet doc absent.stet -v)

# That listing doesn't expand an alias, which could hide an optional.
aliases=$(grep -hE '^(pub |internal )?type [^{]* = ' absent.stet internal/*.stet)

# Comments don't count, and nor do the results of functions.
optionals=$(printf '%s\n' "$interface" "$aliases" |
  sed -e 's|//.*||' -e 's|) -> [^)]*$|)|' -e '/?/!d')

if [ "$optionals" != "  day: Date? = none," ]; then
  printf '%s\n' "the rules' day should be the only optional input, but there are:" "$optionals"
  exit 1
fi
