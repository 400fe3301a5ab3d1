#!/bin/sh
# Tests run one lane and one thread at a time. This runs the real vector code on real threads, and
# expects the answers that the plain version in core/plain.tests gives.
set -eu

out=$(mktemp -d)
trap 'rm -rf "$out"' EXIT
expected="855 ride, and the reports' checksum is 94198149630"

stet build bench/check_in.stet -o "$out/widest"
stet build bench/check_in.stet --no-avx512 -o "$out/narrower"
for program in widest narrower; do
  for cores in 1 3 4; do
    got=$(STET_CORES=$cores "$out/$program" | tail -n 1)
    if [ "$got" != "$expected" ]; then
      echo "$program on $cores cores: $got"
      exit 1
    fi
  done
done
