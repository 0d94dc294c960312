#!/bin/sh
# Checks the answers and the speed at full size, on an optimized build.
set -e
stet build tests/programs/check_full_size.stet --quiet -o tmp/full_size
tmp/full_size
