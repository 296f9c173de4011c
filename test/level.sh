#!/bin/sh
# Bakes and plays the middle of a game's level with the built benchmark, which checks every ray.
# Then it bakes the whole level, whose four maps mustn't grow.
set -e
mkdir -p tmp
stet build bench/level.stet -o tmp/level
tmp/level 4096 1
tmp/level 8192 0 > tmp/level.txt

# A map may take what it did before the packer learned to part fine meshes, and no more. That was
# the owner's condition for that change.
expect_map_within() {
  bytes=$(sed -n "s/^lamp $1: .* \([0-9,]*\) bytes.*/\1/p" tmp/level.txt | tr -d ,)
  echo "lamp $1 takes $bytes bytes, and may take $2"
  [ "$bytes" -le "$2" ]
}

expect_map_within 0 7422106
expect_map_within 1 7036439
expect_map_within 2 6198629
expect_map_within 3 5508618
