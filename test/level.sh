#!/bin/sh
# Bakes and plays the middle of a game's level with the built benchmark, which checks every ray.
set -e
mkdir -p tmp
stet build bench/level.stet -o tmp/level
tmp/level 4096 1
