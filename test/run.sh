#!/bin/sh
# Runs the built program, $PROGRAM, at every level. It starts in an empty folder.
set -eu

for level in easy medium hard fiendish; do
  "$PROGRAM" --level "$level" --seed 18446744073709551615 --out "$level.svg" --key key.svg
  grep -q "Level: $level" "$level.svg"
  tail -n 1 "$level.svg" | grep -qx '</svg>'
  grep -q 'id="arrows"' key.svg
done

# With no level, it's medium, and another run prints the same maze.
"$PROGRAM" --seed 18446744073709551615 | cmp - medium.svg

# The largest seed keeps its maze. pins.sh does the same for other seeds, at every level.
test "$(grep 'id="lanes"' medium.svg | cksum)" = "1569524395 6216"

"$PROGRAM" --help | grep -q usage
