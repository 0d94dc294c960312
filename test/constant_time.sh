#!/bin/sh
# Checks that an update does no more work in a large memory than in a small one. It counts
# instructions, which unlike times don't depend on the caches or on how busy the machine is.
set -e

if ! command -v valgrind >/dev/null; then
  echo "valgrind is needed to count instructions" >"${SKIP_FILE:-/dev/stderr}"
  exit 0
fi

stet build bench/count.stet --quiet -o tmp/count
program=tmp/count

instructions() {
  timeout 120 valgrind --quiet --tool=callgrind --callgrind-out-file=tmp/count.out \
    "$program" "$@" >/dev/null || { echo "$program $* failed or took too long" >&2; exit 1; }
  sed -n 's/^summary: //p' tmp/count.out
}

# The difference between two runs leaves out the cost of making the memory.
per_update() {
  short=$(instructions "$@" 100000) && long=$(instructions "$@" 200000) || exit 1
  echo $(((long - short) / 100000))
}

check() {
  kind=$1 pace=$2
  small=$(per_update "$kind" 30 "$pace")
  for lines in 300 300000; do
    large=$(per_update "$kind" "$lines" "$pace")
    echo "$kind, pace $pace: $small instructions an update for 30 lines, and $large for $lines"

    # The size does change how often some branches are taken, such as the one that ends a lap.
    [ "$large" -gt 0 ] && [ "$large" -le $((small + 2)) ] || exit 1
  done
}

check tallies 100
check tallies 1
check wide 100
check wide 1
check planned 100

# This pace keeps the gap away from the worn-out place, where it would refuse every write.
check worn 10000

# Ageing does no more work for the largest number than for 1, even in a large memory. The difference
# between two runs also leaves out the one call that wears out the first place.
least=$(per_update ageing 30 1)
for lines in 30 300000; do
  most=$(per_update ageing "$lines" 9223372036854775807)
  echo "$least instructions to age by 1, and $most by the largest number with $lines lines"
  [ "$most" -gt 0 ] && [ "$most" -le $((least + 2)) ] || exit 1
done

# The same for a cut and a restart, over as many again after the first `writes`.
per_restart() {
  lines=$1 writes=$2
  short=$(instructions restarts "$lines" 100 "$writes") || exit 1
  long=$(instructions restarts "$lines" 100 $((2 * writes))) || exit 1
  echo $(((long - short) / writes))
}

# A restart's work may grow in proportion to the places, but not with the writes made.
early=$(per_restart 30 1000)
late=$(per_restart 30 50000)
large=$(per_restart 3000 1000)
echo "$early instructions a restart early on, $late later, and $large for 100 times the lines"
[ "$early" -gt 0 ] && [ "$late" -le $((early + 2)) ] && [ "$large" -le $((early * 100)) ] || exit 1

# Ageing does no more work in a large memory than in a small one, whatever state that's in. This is
# on a development build, since an optimized one can lift slow work out of the loop.
stet build bench/count_ageing.stet --dev --quiet -o tmp/count_ageing
program=tmp/count_ageing

per_ageing() {
  short=$(instructions "$@" 4000) && long=$(instructions "$@" 8000) || exit 1
  echo $(((long - short) / 4000))
}

for owner in leveller memory; do
  for state in on planned off owed worn; do
    small=$(per_ageing "$owner" "$state" 30)
    large=$(per_ageing "$owner" "$state" 3000)
    echo "$owner, $state: $small instructions to age a place of 30 lines, and $large of 3000"
    [ "$large" -gt 0 ] && [ "$large" -le $((small + 2)) ] || exit 1
  done
done
