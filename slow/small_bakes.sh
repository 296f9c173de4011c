#!/bin/sh
# A small bake with slow rays may take at most half as long on four cores as on one, and has to give
# the same bytes. Run it on a quiet machine that has four.
set -e
mkdir -p tmp
stet build bench/small_bakes.stet -o tmp/small
STET_CORES=1 tmp/small > tmp/small_1.txt
STET_CORES=4 tmp/small > tmp/small_4.txt
paste tmp/small_1.txt tmp/small_4.txt | awk '
  { print $1 ": " $3 " ms on one core, " $6 " ms on four"; good += ($2 == $5 && 2 * $6 <= $3) }
  END { exit NR != 5 || good != 5 }'
