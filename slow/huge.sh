#!/bin/sh
# Packs four billion rays and checks every one. It takes a few minutes, from the project's top.
set -e
mkdir -p tmp
stet build bench/graveyard_map.stet -o tmp/huge
tmp/huge 65536
