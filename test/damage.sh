#!/bin/sh
# Damages full-sized segments, and reads around the damage with the built program, $PROGRAM.
set -eu

hotcold() { "$PROGRAM" hot cold --latency 0s --fail-percent 0 "$@"; }

# Overwrites `count` blocks of 4 KB, from block `at`, with standard input.
overwrite() {
  dd of=hot/segments/00000000000000000 bs=4096 seek="$1" count="$2" iflag=fullblock conv=notrunc \
    status=none
}

# Record N is 10000000000 + N. Its frame takes 16 bytes, so a block has 256.
records() { seq $((10000000000 + $1)) $((10000000000 + $2)); }

hotcold init --budget 8M
records 0 499999 | hotcold append > acknowledged
overwrite 2 1 < /dev/zero
seq 1 999999 | gzip -n | overwrite 500 400
records 500000 500000 | hotcold append > acknowledged
{ records 0 511; records 768 127999; records 230400 500000; } > expected

reads_around_damage() {
  hotcold read 0-511 768-127999 230400-500000 | cmp - expected
  for number in 512 230399; do
    if hotcold read "$number" 2> errors; then exit 1; fi
    grep -q "record $number is damaged" errors
  done
}

reads_around_damage
hotcold seal
hotcold offload --all --accept-damage
rm hot/segments/*
reads_around_damage

# The index still has small blocks beyond the damage.
hotcold read 400000 2>&1 > /dev/null | grep -q ' 16384 bytes'

# A block that's missing from the bundle costs its 256 records, though all of the later ones move.
bundle=$(ls cold/*/*)
{ head -c $((1000 * 4096)) "$bundle"; tail -c +$((1001 * 4096 + 1)) "$bundle"; } > moved
mv moved "$bundle"
code=0
hotcold recover > report || code=$?
test "$code" = 3
printf 'lost 512-767\nlost 128000-230399\nlost 256000-256255\nnext record 500001\n' | cmp - report
test "$(hotcold read 256256- | cksum)" = "$(records 256256 500000 | cksum)"
