#!/bin/sh
# Allows half a second to age every place of 100,000 lines with the power off, which takes a few
# milliseconds. It's a development build, since an optimized one can lift slow work out of the loop.
set -e
stet build tests/programs/repeat_call.stet --dev --quiet -o tmp/ageing_time

age_every_place() {
  state=$1 writes=$2
  timeout 0.5 tmp/ageing_time age memory "$state" 100000 "$writes" 100001 ||
    { echo "ageing by $writes in the state $state failed or took too long"; exit 1; }
}

age_every_place off 999
age_every_place owed 100000000
