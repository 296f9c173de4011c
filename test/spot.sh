#!/bin/sh
# Bakes the largest spot with a built program, which checks its rim. A smaller one's bytes, and the
# ray that fails its bake, have to be the same on any number of cores.
set -e
mkdir -p tmp
stet build checks/spot.stet -o tmp/spot
tmp/spot 65536
for cores in 1 2 3 4 7 16; do
  STET_CORES=$cores tmp/spot 3001
done > tmp/spot.txt

grep digest tmp/spot.txt | sort | uniq -c | awk '{ print; same = ($1 == 6) } END { exit NR != 1 || !same }'
