#!/bin/sh
# Bakes bulbs with a built program, which checks their rays. The bytes have to be the same on any
# number of cores.
set -e
mkdir -p tmp
stet build checks/bulb.stet -o tmp/bulb
tmp/bulb 8192
for cores in 1 2 3 4 7 16; do
  STET_CORES=$cores tmp/bulb 1001
done > tmp/bulb.txt

grep digest tmp/bulb.txt | sort | uniq -c | awk '{ print; same = ($1 == 6) } END { exit NR != 1 || !same }'
