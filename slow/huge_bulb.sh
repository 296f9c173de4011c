#!/bin/sh
# Bakes the largest bulb, of 26 billion rays, and checks some in every row. It takes a few minutes.
set -e
mkdir -p tmp
stet build checks/bulb.stet -o tmp/huge_bulb
tmp/huge_bulb 65536
