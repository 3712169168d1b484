#!/bin/sh
# Counts how many of seeds 1 to 100 take a word. It's too slow for the gate, so run it by hand:
#   stet build && PROGRAM=tmp/main slow/refusals.sh
set -eu

at_least() {
  taken=0
  for seed in $(seq 1 100); do
    code=0
    "$PROGRAM" --level "$2" --seed "$seed" --word "$3" > /dev/null || code=$?
    if [ "$code" = 0 ]; then taken=$((taken + 1)); else test "$code" = 3; fi
  done

  echo "$taken $2 mazes take $3"
  test "$taken" -ge "$1"
}

at_least 85 easy CARROT
at_least 95 medium STRAWBERRY
at_least 95 easy EGG
