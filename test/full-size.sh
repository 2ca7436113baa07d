#!/bin/sh
# The other tests run vector code a lane at a time. This runs the real instructions on full-size
# arrays, and the benchmark fails if its answers differ from the plain version's.
set -e
mkdir -p tmp
stet build bench/main.stet -o tmp/bench
tmp/bench
stet build bench/main.stet --no-avx512 -o tmp/bench-avx2
tmp/bench-avx2
