#!/bin/sh
# Drives the built program, $PROGRAM, on a real disk. It runs in an empty folder.
set -eu

"$PROGRAM" hot cold init
test "$(seq 3 | "$PROGRAM" hot cold append)" = "appended 0-2"
"$PROGRAM" --help | grep -q usage
