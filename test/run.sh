#!/bin/sh
# Runs the built program, $PROGRAM, at every level. It starts in an empty folder.
set -eu

for level in easy medium hard fiendish; do
  "$PROGRAM" --level "$level" --seed 18446744073709551615 --out "$level.svg" --key key.svg
  grep -q "Level: $level" "$level.svg"
  tail -n 1 "$level.svg" | grep -qx '</svg>'
  grep -q 'id="arrows"' key.svg
done

# With no level, it's medium, and another run prints the same maze.
"$PROGRAM" --seed 18446744073709551615 | cmp - medium.svg

# The most signs that can be asked for, in the largest maze.
"$PROGRAM" --level fiendish --seed 18446744073709551615 --word BLACKTHORN --decoys 10 \
  --out most.svg --key key.svg
for page in most.svg key.svg; do test "$(grep -c '><circle ' "$page")" = 20; done

# Here, trying the chains of signs one at a time would take over a million steps.
timeout 60 "$PROGRAM" --level easy --seed 36 --word AAAAAAAAAB --decoys 0 > odd.svg
test "$(grep -c '><circle ' odd.svg)" = 10

"$PROGRAM" --help | grep -q usage
