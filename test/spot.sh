#!/bin/sh
# Bakes the largest spot with a built program, which checks its rim. A smaller one's bytes, and the
# ray that fails its bake, have to be the same on any number of cores.
set -e
. test/common/cores.sh
mkdir -p tmp
stet build checks/spot.stet -o tmp/spot
tmp/spot 65536
expect_same_digests_on_any_cores tmp/spot 3001
