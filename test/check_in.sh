#!/bin/sh
# Tests run one lane and one thread at a time. This runs the real vector code on real threads, and
# expects each build, on any number of cores, to print the checksum that's stored here. That shows
# that they agree and that no answer has changed. It doesn't run the plain version, which
# core/measurements.tests compares answers with.
set -eu

out=$(mktemp -d)
trap 'rm -rf "$out"' EXIT
expected="855 ride, and the reports' checksum is 94198149630"

stet build bench/check_in.stet -o "$out/widest"
stet build bench/check_in.stet --no-avx512 -o "$out/narrower"
for program in widest narrower; do
  for cores in 1 3 4; do
    got=$(STET_CORES=$cores "$out/$program" | tail -n 1)
    if [ "$got" != "$expected" ]; then
      echo "$program on $cores cores: $got"
      exit 1
    fi
  done
done
