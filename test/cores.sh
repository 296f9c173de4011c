#!/bin/sh
# The same rays have to give the same bytes, on any number of cores, and from pack or pack_tiles.
set -e
. test/common/cores.sh
mkdir -p tmp
stet build checks/digests.stet -o tmp/digests
expect_same_digests_on_any_cores tmp/digests
