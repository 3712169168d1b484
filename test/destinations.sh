#!/bin/sh
# Sends the maze and its key to files in every pair of ways, which takes a real shell. However it's
# done, the maze's file holds just the maze, and an exit code of 0 means that the key is saved too.
set -eu

make_maze() { "$PROGRAM" --level easy --seed 0 "$@"; }
make_maze --out maze.expected --key key.expected
ln -s m.svg link-to-m.svg
ln -s k.svg link-to-k.svg
failures=0

# Prints the shell's words that send an option's page to a file in one of these ways.
send() {
  case "$3" in
    default) echo "> $2" ;;
    name) echo "$1 $2" ;;
    link) echo "$1 ./link-to-$2" ;;
    stdout) echo "$1 /dev/stdout > $2" ;;
    fd*) echo "$1 /dev/fd/${3#fd} ${3#fd}> $2" ;;
  esac
}

# The maze always goes to m.svg.
is_right() {
  code=0
  eval "make_maze $1" 2> errors || code=$?
  cmp -s m.svg maze.expected || return 1
  case "$2" in
    m.svg) [ "$code" = 2 ] && grep -q 'only the maze was saved' errors ;;
    k.svg) [ "$code" = 0 ] && [ ! -s errors ] && cmp -s k.svg key.expected ;;
  esac
}

for maze_way in default name link stdout fd3; do
  for key_way in name link stdout fd4; do
    for key_file in m.svg k.svg; do
      # Standard output can't lead to two files.
      case "$maze_way $key_way $key_file" in
        "default stdout k.svg" | "stdout stdout k.svg") continue ;;
      esac

      words="$(send --out m.svg $maze_way) $(send --key $key_file $key_way)"
      for files in new old; do
        rm -f m.svg k.svg
        if [ $files = old ]; then echo "an earlier page" | tee m.svg > k.svg; fi
        if ! is_right "$words" $key_file; then
          echo "$words, with $files files: exited with $code" >&2
          failures=$((failures + 1))
        fi
      done
    done
  done
done

test "$failures" = 0

# The maze is saved even if the key's path can't be looked up.
ln -s circular circular
code=0
make_maze --key circular > m.svg 2> errors || code=$?
test "$code" = 1
cmp m.svg maze.expected
