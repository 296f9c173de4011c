#!/bin/sh
# Bakes bulbs with a built program, which checks their rays. The bytes have to be the same on any
# number of cores.
set -e
. test/common/cores.sh
mkdir -p tmp
stet build checks/bulb.stet -o tmp/bulb
tmp/bulb 8192
expect_same_digests_on_any_cores tmp/bulb 1001
