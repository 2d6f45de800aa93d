#!/bin/sh
# Gives the built program, $PROGRAM, a line that's far larger than its budget.
set -eu

hotcold() { "$PROGRAM" hot cold --latency 0s --fail-percent 0 "$@"; }

hotcold init --budget 1M
code=0
{ echo ok; head -c 100000000 /dev/zero && touch all_read; } | hotcold append > acknowledged 2> errors ||
  code=$?
test "$code" = 1
test ! -e all_read
test "$(cat acknowledged)" = 'appended 0-0'
test "$(cat errors)" = 'hotcold: record 1 would be larger than the whole local budget'

# The longest line that fits has three bytes of length and four of checksum.
test "$(head -c $((1024 * 1024 - 7)) /dev/zero | hotcold append 2> bill)" = 'appended 1-1'
