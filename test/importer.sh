#!/bin/sh
# Adds this package to a new program, and runs README.md's examples there. A `proved require` on a
# `pub` function would make each such program prove most of the package again, so this also checks
# that there's nothing for it to prove.
set -eu

package=$PWD
app=$(mktemp -d)
trap 'rm -rf "$app"' EXIT

stet new "$app/app" tool empty
cd "$app/app"
rm -f src/main.tests
stet add "$package" airport/bagride

# Takes the example's number, and what it should print.
try_example() {
  awk -v n="$1" '/^```/ { inside = ($0 == "```stet" && ++seen == n); next } inside' \
    "$package/README.md" > src/main.stet

  report=$(stet prove 2>&1) || { echo "$report"; exit 1; }
  if echo "$report" | grep '^Proved'; then exit 1; fi

  got=$(stet run src/main.stet)
  if [ "$got" != "$2" ]; then
    echo "$got"
    exit 1
  fi
}

try_example 1 "ride the belt: it's a good size and shape
602 x 402 x 251 mm"
try_example 2 "$(sed -n 's/^    \(-*[0-9]* to -*[0-9]*, \)/\1/p' "$package/README.md")"
try_example 3 "0 reports
ride the belt: it's a good size and shape"
