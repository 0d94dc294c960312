#!/bin/sh
# Runs bench/full_size.stet on an optimized build, since that's the one whose speed matters.
set -e
stet build bench/full_size.stet --quiet -o tmp/full_size
tmp/full_size
