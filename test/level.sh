#!/bin/sh
# Bakes and plays the middle of a game's level with the built benchmark, which checks every ray.
# Then it bakes the whole level, whose four maps mustn't grow.
set -e
mkdir -p tmp
stet build bench/level.stet -o tmp/level
tmp/level 4096 1
tmp/level 8192 0 > tmp/level.txt
tr -d , < tmp/level.txt | awk '
  BEGIN { split("7422106 7036439 6198629 5508618", limits) }
  $1 == "lamp" && $8 == "bytes" { print; within += ($7 <= limits[++lamps]) }
  END { exit within != 4 }'
