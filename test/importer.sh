#!/bin/sh
# Adds this package to a new program, and runs README.md's example there. A `proved require` on a
# `pub` function would make each such program prove most of the package again, so this also checks
# that there's nothing for it to prove.
set -eu

package=$PWD
app=$(mktemp -d)
trap 'rm -rf "$app"' EXIT

stet new "$app/app" tool empty
cd "$app/app"
rm -f src/main.tests
stet add "$package" airport/bagride
sed -n '/^```stet$/,/^```$/p' "$package/README.md" | grep -v '^```' > src/main.stet

report=$(stet prove 2>&1) || { echo "$report"; exit 1; }
if echo "$report" | grep '^Proved'; then exit 1; fi

expected="ride the belt: it's a good size and shape
602 x 402 x 251 mm"
got=$(stet run src/main.stet)
if [ "$got" != "$expected" ]; then
  echo "$got"
  exit 1
fi
