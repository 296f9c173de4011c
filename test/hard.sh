#!/bin/sh
# Packs noise, thin surfaces, specks and the longest maps with a built program, which checks every
# ray.
set -e
mkdir -p tmp
stet build checks/hard_maps.stet -o tmp/hard
tmp/hard
