#!/bin/sh
# A small bake with slow rays may take at most half as long on four cores as on one, and has to give
# the same bytes. Run it on a quiet machine that has four.
set -e
mkdir -p tmp
stet build bench/small_bakes.stet -o tmp/small
STET_CORES=1 tmp/small > tmp/small_1.txt
STET_CORES=4 tmp/small > tmp/small_4.txt

# Each line has a bake's name, digest and time on one core, and then the same on four.
paste tmp/small_1.txt tmp/small_4.txt > tmp/small.txt
[ "$(wc -l < tmp/small.txt)" -eq 5 ]
while read -r name digest_1 ms_1 _ digest_4 ms_4; do
  echo "$name: $ms_1 ms on one core, $ms_4 ms on four"
  [ "$digest_1" = "$digest_4" ]
  [ $((2 * ms_4)) -le "$ms_1" ]
done < tmp/small.txt
