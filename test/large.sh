#!/bin/sh
# Packs a quarter of a billion rays with the built benchmark, which checks every one of them.
set -e
mkdir -p tmp
stet build bench/graveyard_map.stet -o tmp/large
tmp/large 16384
