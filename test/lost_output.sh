#!/bin/sh
# Sends the output of the built program, $PROGRAM, to a disk that's full.
set -eu

hotcold() { "$PROGRAM" hot cold --latency 0s --fail-percent 0 "$@"; }

fails_to_print() {
  code=0
  hotcold "$@" > /dev/full 2> errors || code=$?
  test "$code" = 1
  grep -q '^hotcold: .*standard output' errors
}

# Each record takes 10 bytes, so a segment, a bundle and a group of an append all have ten.
hotcold init --budget 200 --segment-size 100 --bundle-size 100

# An append stores one group more than it has acknowledged, at the most.
seq 10000 10999 | fails_to_print append
test "$(hotcold read)" = "$(seq 10000 10009)"

# No command passes over lost output.
seq 10010 10999 | hotcold append > acknowledged
hotcold seal
for command in status 'offload --all' 'read 999' read; do
  fails_to_print $command
done

# A read stops paying for records that it can't print, though it has nearly 100 bundles to go.
grep -q '^cold storage: 1 request ' errors
