#!/bin/sh
# A change to the search or to a level's row gives seeds other mazes, so pages that are already
# printed lose their keys. This makes sure that it doesn't happen by accident.
set -eu

# Each sum covers the lanes, the bridges and the route, and leaves out colors, widths and scenery.
pin() {
  "$PROGRAM" --level "$1" --seed "$2" --out maze.svg --key key.svg
  sum=$({
    grep -Eo 'id="(lanes|walls)" d="[^"]*"' maze.svg
    grep -Eo 'id="key" d="[^"]*"' key.svg
  } | cksum)
  if [ "$sum" != "$3" ]; then
    echo "the maze or the key of --level $1 --seed $2 has changed: its sum was $3, and is $sum" >&2
    exit 1
  fi
}

# The search's first attempt succeeds.
pin easy 0 "1388977106 6510"
pin medium 0 "1123192188 11027"
pin hard 0 "2400024547 18023"
pin fiendish 0 "1270884775 28291"

# It throws away an attempt that has a hairpin.
pin easy 2 "3455340815 6290"
pin medium 1 "2106800525 10920"
pin hard 1 "2832312207 18893"
pin fiendish 2 "53112556 29552"

# It throws away one with too few forks, and one with a lane that can't be reached.
pin easy 47 "524098453 5614"
pin hard 12 "3797888011 17770"

# These sums cover every byte of both pages. A word may follow the sum, and then its decoys.
pin_pages() {
  "$PROGRAM" --level "$1" --seed "$2" ${4:+--word "$4"} ${5:+--decoys "$5"} \
    --out maze.svg --key key.svg
  sum=$(cat maze.svg key.svg | cksum)
  if [ "$sum" != "$3" ]; then
    echo "a page of --level $1 --seed $2 ${4:-} ${5:-} has changed: the sum was $3, and is $sum" >&2
    exit 1
  fi
}

pin_pages easy 3 "3522978169 40194"
pin_pages medium 2 "1114523085 68158"
pin_pages hard 7 "1052034427 108704"
pin_pages fiendish 0 "3978960752 142523"

# The largest seed.
pin_pages medium 18446744073709551615 "3799143072 61665"

# A lost key has to have the same signs as its maze.
pin_pages easy 1 "2044018956 47698" CARROT
pin_pages medium 2 "2570197374 76771" STRAWBERRY
pin_pages easy 3 "799149641 43248" EGG 4

# Here the most even signs would spell the word.
pin_pages easy 1 "3960574935 45765" EGG 4

# These signs keep the rules, so they stay, though ways that tie would allow more even ones.
pin_pages easy 154 "394915630 39693" PEA

# Here a sign has to slide along its lane.
pin_pages easy 88 "3349389034 41102" PEA

# Here other signs would be just as even, so these pin the way that ties are broken.
pin_pages easy 69 "1714157704 44029" EGG
pin_pages easy 315 "1244219799 43908" BROCCOLI
pin_pages medium 9 "3849384766 72129" EGG
