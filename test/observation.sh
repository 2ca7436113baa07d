#!/bin/sh
# The other tests run on one thread. This runs two whole observations on all cores and on one. Each
# set of measurements has two faulty dishes and one that's flagged throughout.
set -e
mkdir -p tmp
stet build bench/observation.stet -o tmp/observation
tmp/observation > tmp/all-cores.txt
STET_CORES=1 tmp/observation > tmp/one-core.txt
cmp tmp/all-cores.txt tmp/one-core.txt
grep -qx '1998848 solved, 65536 faulty and 32768 unsolved' tmp/all-cores.txt
grep -qx '198656 solved, 2048 faulty and 1024 unsolved' tmp/all-cores.txt
