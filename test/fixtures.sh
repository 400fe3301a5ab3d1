#!/bin/sh
# Runs the real vector code on the largest belt, with the most fixtures. Every bag should ride, and
# no point of a fixture, which is higher than they are, should be left.
set -eu

out=$(mktemp -d)
trap 'rm -rf "$out"' EXIT
expected="8 of 8 ride, up to 102 mm high, or carry by hand: it's too long"

stet build bench/fixtures.stet -o "$out/widest"
stet build bench/fixtures.stet --no-avx512 -o "$out/narrower"
for program in widest narrower; do
  for cores in 1 4; do
    got=$(STET_CORES=$cores "$out/$program" | tail -n 1)
    if [ "$got" != "$expected" ]; then
      echo "$program on $cores cores: $got"
      exit 1
    fi
  done
done
