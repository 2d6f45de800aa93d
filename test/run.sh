#!/bin/sh
# Passes 150 MB through a 20 MB budget on a real disk, with the built program, $PROGRAM.
set -eu

hotcold() { "$PROGRAM" hot cold --latency 1ms --fail-percent 10 --corrupt-percent 10 --seed 1 "$@"; }

hotcold init --budget 20M --segment-size 2M --bundle-size 8M --part-size 3M

# Each record is its own number.
seq 0 12999999 | hotcold append > acknowledged
tail -n 1 acknowledged | grep -q -- '-12999999$'
test "$(cat hot/segments/* | wc -c)" -le $((20 * 1024 * 1024))
test "$(hotcold read | cksum)" = "$(seq 0 12999999 | cksum)"

# Thousands of scattered records, asked for backwards.
seq 0 2600 12999999 > expected
hotcold read $(sort -rn expected) > found
cmp expected found

# One old record costs one request, for one block.
test "$(hotcold --fail-percent 0 --corrupt-percent 0 read 1234567 2> bill)" = 1234567
grep -q '^cold storage: 1 request (0 failed), 16392 bytes' bill
