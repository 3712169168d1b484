# Notes

## Open questions about the spec
- **Which route "ignores the turning rule"?** It's taken to be the shortest way from the tractor to
  the shop for a driver who may turn sharply at junctions, but who still keeps to the lanes at
  overpasses. Where several tie, none of them may be legal. It makes no difference whether
  "shortest" counts lanes or distance: the rule holds for both.
- **When does a route "need a loop to turn around"?** It's taken to mean that there's one stretch of
  lane that every legal route, and not just the key, drives in both directions.
- **How large or hard is a maze?** The spec gives no sizes, so there are four levels, each of which
  fits a sheet of A4.
- **Should the page say what to do when you're stuck?** A wrong turning can lead back to the yard,
  or into tracks that go round forever with no way out. About 3 in 10 easy mazes have such tracks,
  and 9 in 10 fiendish ones. The page doesn't say to start again. It could, or the search could
  refuse those tracks, which would give seeds other mazes.
- **Is A4 the only paper?** It's taken to be. On US Letter, Chromium spills the foot of the page
  onto a second sheet. The page could shrink to fit any paper instead.

## Rules that must always hold
1. Every maze can be solved, and its key leads from the tractor to the farm shop.
2. The key only drives forward through smooth turns. It never reverses or takes a sharp corner.
3. The key never jumps between lanes at an overpass.
4. Every junction permits exactly the turns that its drawing suggests.
5. Nobody can reach the shop without using a loop to turn around.
6. The route that ignores the turning rule is never legal.
7. The same level and seed give the same maze, so a lost key can be made again.

## Other rules
- There are no dead ends: every lane carries on at both ends, apart from the two driveways. A wrong
  turning can still lead into tracks with no way to the shop, and the player then starts again.
- A junction always has three lanes, so that it can't be mistaken for an overpass.
- The tractor can reach every lane, in at least one direction.
- There are no hairpins: a lane is either straight, or an arc of the one wide radius.
- A seed is any whole number from 0 to 2^64 - 1. One that the program picks has at most six digits.
- The maze is written before the key. If `--key` leads to where the maze goes, whether that's
  `--out` or standard output, only the maze is written and the command exits with 2. It can't see
  through a pipe, so this doesn't cover `--key a.svg | tee a.svg`.
- The key's line keeps to the left of its lane, and is blue where it comes back along a lane.
