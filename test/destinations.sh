#!/bin/sh
# Sends the maze and its key to files by way of the shell, which a simulated machine can't do.
set -eu

make_maze() { "$PROGRAM" --level easy --seed 0 "$@"; }
make_maze --out maze.expected --key key.expected
failures=0

# Both pages are sent to m.svg, so it has to hold just the maze, and the command has to exit with 2.
expect_refused() {
  rm -f m.svg
  code=0
  eval "make_maze $1" 2> errors || code=$?
  if [ "$code" != 2 ] || ! cmp -s m.svg maze.expected; then
    echo "$1: exited with $code" >&2
    failures=$((failures + 1))
  fi
}

expect_refused '--key m.svg > m.svg'
expect_refused '--key /dev/stdout > m.svg'
expect_refused '--out m.svg --key /dev/stdout > m.svg'

test "$failures" = 0
