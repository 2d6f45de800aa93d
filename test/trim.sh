#!/bin/sh
# Trims 150 MB on a real disk, with the built program, $PROGRAM, and then trims under an endless append.
set -eu

hotcold() { "$PROGRAM" hot cold --latency 1ms --fail-percent 10 --corrupt-percent 10 --seed 1 "$@"; }
local_size() { find hot/segments -type f -exec cat {} + | wc -c; }

hotcold init --segment-size 2M --bundle-size 8M

# Each record is its own number.
seq 0 12999999 | hotcold append > acknowledged
hotcold trim 20M > dropped
test "$(cat dropped)" = "dropped 0-$(($(ls hot/segments | sed -n '1s/^0*//p') - 1))"
test "$(local_size)" -le $((20 * 1024 * 1024))
test "$(local_size)" -gt $((18 * 1024 * 1024))

hotcold trim 0 | grep -q -- '-12999999$'
test -z "$(ls hot/segments)"
test "$(hotcold read | cksum)" = "$(seq 0 12999999 | cksum)"

# The writer goes on until the trim has ended, or for a minute at most.
writer() {
  next=13000000
  while test ! -e finished; do
    seq $next $((next + 9999))
    next=$((next + 10000))
  done
}

: > acknowledged
writer | timeout 60 "$PROGRAM" hot cold --latency 1ms --fail-percent 0 append > acknowledged &
append=$!
until test -s acknowledged; do
  kill -0 "$append"
  sleep 0.02
done
hotcold trim 0 > dropped
touch finished
wait "$append"
grep -q '^dropped 13000000-' dropped
last=$(sed -n '$s/.*-//p' acknowledged)
test "$(hotcold read 13000000- | cksum)" = "$(seq 13000000 "$last" | cksum)"
