#!/bin/sh
# Runs README.md's examples in order, with the built program, $PROGRAM, and compares what they print.
set -eu

hotcold() { "$PROGRAM" "$@"; }

# An example is an indented block that begins with a prompt.
sed -n '/^    \$ /,/^$/s/^    //p' "$(dirname "$0")/../README.md" > shown
test -s shown

sed -n 's/^\$ //p' shown | while read -r command; do
  printf '$ %s\n' "$command"
  eval "$command" 2>&1 < /dev/null || test $? = 3  # That's `recover`, reporting its loss.
done > printed
diff shown printed
