#!/bin/sh
# Runs bench/ageing.stet on a development build.
set -e
stet build bench/ageing.stet --dev --quiet -o tmp/ageing
tmp/ageing
