#!/bin/sh
# Checks that a call does no more work in a large memory than it should. It counts instructions,
# which unlike times don't depend on the caches or on how busy the machine is.
set -e

if ! command -v valgrind >/dev/null; then
  echo "valgrind is needed to count instructions" >"${SKIP_FILE:-/dev/stderr}"
  exit 0
fi

optimized=tmp/count_optimized development=tmp/count_development
stet build tests/programs/repeat_call.stet --quiet -o $optimized
stet build tests/programs/repeat_call.stet --dev --quiet -o $development

instructions() {
  timeout 120 valgrind --quiet --tool=callgrind --callgrind-out-file=tmp/count.out "$@" >/dev/null ||
    { echo "$* failed or took too long" >&2; exit 1; }
  sed -n 's/^summary: //p' tmp/count.out
}

# `per_call TIMES COMMAND...` prints a call's instructions, over as many again after the first
# TIMES. That leaves out making the memory, and the one call that wears out the first place.
per_call() {
  times=$1
  shift
  short=$(instructions "$@" "$times") && long=$(instructions "$@" $((2 * times))) || exit 1
  echo $(((long - short) / times))
}

# `expect_at_most LIMIT TIMES COMMAND...`
expect_at_most() {
  limit=$1
  shift
  count=$(per_call "$@")
  shift
  echo "$*: $count instructions a call, of $limit allowed"
  [ "$count" -gt 0 ] && [ "$count" -le "$limit" ] || exit 1
}

# The size does change how often some branches are taken, such as the one that ends a lap.
slack=2

check_updates() {
  kind=$1 state=$2 pace=$3
  small=$(per_call 100000 $optimized update "$kind" "$state" 30 "$pace")
  for lines in 300 300000; do
    expect_at_most $((small + slack)) 100000 $optimized update "$kind" "$state" "$lines" "$pace"
  done
}

check_updates tallies usual 100
check_updates tallies usual 1
check_updates wide usual 100
check_updates wide usual 1
check_updates tallies planned 100

# This pace keeps the gap away from the worn-out place, where it would refuse every write.
check_updates tallies worn 10000

# A restart's work may grow in proportion to the places, but not with the writes made.
early=$(per_call 1000 $optimized restart 30)
expect_at_most $((early + slack)) 50000 $optimized restart 30
expect_at_most $((early * 100)) 1000 $optimized restart 3000

# Ageing does no more work for the largest number than for 1, even in a large memory.
by_one=$(per_call 100000 $optimized age leveller usual 30 1)
for lines in 30 300000; do
  expect_at_most $((by_one + slack)) 100000 $optimized age leveller usual "$lines" 9223372036854775807
done

# Nor does it do more in a large memory than in a small one, whatever state that's in. This is on a
# development build, since an optimized one can lift slow work out of the loop.
for owner in leveller memory; do
  for state in usual planned off owed worn; do
    small=$(per_call 4000 $development age "$owner" "$state" 30 1)
    expect_at_most $((small + slack)) 4000 $development age "$owner" "$state" 3000 1
  done
done
