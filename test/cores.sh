#!/bin/sh
# The same rays have to give the same bytes, on any number of cores, and from pack or pack_tiles.
set -e
mkdir -p tmp
stet build checks/digests.stet -o tmp/digests
for cores in 1 2 3 4 7 16; do
  STET_CORES=$cores tmp/digests
done > tmp/digests.txt

# Each of the two maps was packed twelve times.
sort tmp/digests.txt | uniq -c | awk '{ print; same += ($1 == 12) } END { exit NR != 2 || same != 2 }'
