#!/bin/sh
# Recovers 150 MB after its disk has died, with the built program, $PROGRAM, and kills it on the way.
set -eu

hotcold() { "$PROGRAM" hot cold --latency 0s --fail-percent 0 "$@"; }

hotcold init --budget 20M --segment-size 2M --bundle-size 8M

# Each record is its own number.
seq 0 12999999 | hotcold append > acknowledged
hotcold seal
hotcold offload --all > verified
before=$(cat cold/*/* | cksum)
rm -r hot

# A kill may also leave the temporary file of a note that was being saved.
noted() { ls hot/recovery 2> /dev/null | grep -E '^[0-9]{17}-[0-9a-f]{16}$' | wc -l; }

"$PROGRAM" hot cold --latency 500ms recover > report &
recovery=$!
until test "$(noted)" -ge 3; do
  kill -0 "$recovery"
  sleep 0.02
done
kill -KILL "$recovery"
wait
if echo early | hotcold append 2> errors; then exit 1; fi
grep -q recover errors

# It lists the stores and the bundles, and fetches those that it hadn't finished.
requests=$((2 + $(ls cold/* | wc -l) - $(noted)))
hotcold recover > report 2> bill
test "$(cat report)" = "$(printf 'recovered 0-12999999\nnext record 13000000')"
grep -q "^cold storage: $requests requests" bill
test "$(cat cold/*/* | cksum)" = "$before"
test "$(du -sk hot | cut -f 1)" -lt 1024
test "$(hotcold read | cksum)" = "$(seq 0 12999999 | cksum)"
hotcold read 1234567 2>&1 > /dev/null | grep -q '1 request (0 failed), 16392 bytes'

# A zeroed disk block costs the 342 or 343 frames of 12 bytes that it touched, even if every
# transfer is corrupted too.
dd if=/dev/zero of="$(ls cold/*/* | sed -n 5p)" bs=4096 seek=100 count=1 conv=notrunc status=none
rm -r hot
code=0
hotcold --corrupt-percent 100 --seed 1 recover > report || code=$?
test "$code" = 3
test "$(cut -d ' ' -f 1 report | xargs)" = 'recovered lost recovered next'
lost=$(sed -n 's/^lost //p' report)
case $((${lost#*-} - ${lost%-*} + 1)) in 342 | 343) ;; *) exit 1 ;; esac
