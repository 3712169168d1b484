# The Tractor Can't Reverse

Makes printable mazes of farm tracks that fork, merge and pass over each other. The tractor can't
reverse or turn a sharp corner, so the way it arrives at a junction decides where it can go. The
obvious way to the farm shop never works: it has to find a loop and turn around.

## Running it
`stet build` writes the program to tmp/main.

    tmp/main > maze.svg                                  # a new medium maze
    tmp/main --level hard --out maze.svg --key key.svg   # a maze and its key
    tmp/main --level easy --seed 42 --key key.svg > maze.svg

Each picture is an A4 page of SVG, which a browser can print. Its level and seed are at the foot,
and make the same maze again. The key shows a route of the fewest lanes, with arrows along it. A
*lane* here is one piece of track: a short straight, or a sixth of a circle. A straight is a tenth
longer than an arc, so another route may be a little shorter by distance.

| Level | Times you must turn around | Forks you must get right | Usually takes |
|-|-|-|-|
| easy | 1 or more | 5 or more | 0.1 s |
| medium | 2 or more | 9 or more | 0.3 s |
| hard | 3 or more | 14 or more | 1 s |
| fiendish | 4 or more | 20 or more | 3 s, and sometimes 15 |

It exits with 1 if a picture can't be written, and with 2 for a wrong command line.

## How it works
Lanes are laid in the cells of a hidden honeycomb, so they always join smoothly (src/grid.stet,
tiles.stet and maze.stet). A search grows and rewires them (layout.stet, survey.stet and
search.stet). A judge then accepts or rejects the maze (routes.stet and puzzle.stet), and only one
that it accepts is put on a page (sheet.stet, drawing.stet, curves.stet and scenery.stet).

## What's proved and what's tested
The proofs are about the maze's plan of lanes, and not about its picture.

**Proved**
- The moves that the program allows are exactly those along one lane that starts straight ahead of
  the tractor. None of them backs out the way it came.
- In any maze that the judge accepts, there's a spot that every legal route passes in both
  directions, so nobody gets through without turning around.
- In any such maze, every legal route is longer than some route that ignores the turning rule. So
  the shortest way to the shop is never legal.

**Checked on every run**
- The key goes from the tractor to the shop by legal moves alone, so it never changes lanes at an
  overpass. The check is proved to be exact, and the judge can't skip it.
- There are no dead ends or four-way junctions, and each level has the loops and forks in the table.
  These checks are themselves only tested.

**Only tested**
- Each junction permits exactly the turns that flow smoothly in its drawing, and lanes only touch at
  a junction or a bridge. This is tried for everything that a cell can hold.
- The drawn key is one smooth line that stays on its lanes, goes over and under the right bridges,
  has its arrows pointing forward, and has as few lanes as any route. The tests read a page of each
  level back, and solve it by its shapes alone.
- The search finds a maze, and a seed always gives the same one. It has no time limit, and tries
  again until it succeeds.
