#!/bin/sh
# Kills the built program, $PROGRAM, as it appends, uploads and drops, and checks what's left.
set -eu

hotcold() { "$PROGRAM" hot cold --latency 0s --fail-percent 0 "$@"; }

hotcold init --budget 200K --segment-size 30K --bundle-size 80K --part-size 25K
echo 0 | hotcold append > acknowledged
count=1
for delay in 0.05 0.11 0.17 0.23 0.29 0.31 0.37 0.41 0.43 0.47; do
  seq "$count" 999999999 | "$PROGRAM" hot cold --latency 2ms append >> acknowledged &
  writer=$!
  sleep "$delay"
  kill -KILL "$writer"
  wait

  # Each record is its own number.
  hotcold read > found
  count=$(wc -l < found)
  seq 0 $((count - 1)) | cmp - found
  test "$(tail -n 1 acknowledged | cut -d - -f 2)" -lt "$count"
done

hotcold seal
hotcold offload --all
rm hot/segments/*
hotcold read | cmp - found
