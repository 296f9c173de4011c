#!/bin/sh
# A lamp's test may take at most twice as long as the demo's did by hand. Run it on a quiet machine.
set -e
mkdir -p tmp
stet build bench/lamp_speed.stet -o tmp/lamp_speed
tmp/lamp_speed
