# Notes

## Open questions about the spec
None.

## Rules that must always hold
1. Every maze can be solved, and its key leads from the tractor to the farm shop.
2. The key only drives forward through smooth turns. It never reverses or takes a sharp corner.
3. The key never jumps between lanes at an overpass.
4. Every junction permits exactly the turns that its drawing suggests.
5. Nobody can reach the shop without using a loop to turn around: there's one stretch of lane that
   every legal route, and not just the key, drives in both directions.
6. The route that ignores the turning rule is never legal. That's the shortest way to the shop, in
   lanes or by distance, for a driver who may turn sharply at junctions but keeps to the lanes at
   overpasses. Where several tie, none of them is legal.
7. A level and seed always give the same tracks, bridges, scenery and route, so a lost key can be
   made again, even for a page that an earlier version printed.
8. Every maze's page tells a stuck child what to do, and nothing on it hides those words or is
   hidden by them.
9. A whole page, with its level and seed, prints on one sheet of A4 or US Letter.
10. Whoever drives legally to the shop, by any route, collects exactly the secret word, in order. A
    sign is collected the first time it's driven over, in either direction.
11. The shortest way that ignores the turning rule never collects the whole word. Here it's counted
    in lanes, and each way that ties misses one of the word's signs, which needn't be the same one.
    A longer way that cuts a corner may collect it.
12. A word never changes the maze, or hides a junction or a bridge.
13. A page that's made with `--decoys N` has exactly N decoys.
14. The number of decoys never moves a letter of the word.
15. The word's signs never spell it down or across the page, unless its letters are all alike. That
    goes by their centers, from top to bottom or from left to right, and ignores decoys. Two that
    are less than 5 mm apart in that direction may be read in either order.
16. When the program picks the seed and no `--decoys` is given, there's a decoy for each letter.

## Other rules
- There are four levels: easy, medium, hard and fiendish. Each fits one page.
- The key is measured in lanes, and not by distance.
- There are no dead ends: every lane carries on at both ends, apart from the two driveways. A wrong
  turning can still lead back to START, or into tracks that go round forever, as part of the puzzle.
- Every maze's page has this line once, as text, and no key's page has it: "Stuck, or going round in
  circles? Lift your pencil and begin again at START." With a word, it's "Stuck, or going round in
  circles? Rub out your letters and begin again at START."
- That line is at least as large and as dark as the words under the small pictures. It's on the
  white, at least 10 mm from every edge, and clear of the meadow, the pictures and all other words.
- The maze is the same size and in the same place on the key's page as on its own.
- A page is 210 by 297 mm, on screen and on A4, where the browser adds no margins of its own. On US
  Letter it shrinks evenly to fit and is centered. On either, nothing is within 8 mm of an edge.
- A junction always has three lanes, so that it can't be mistaken for an overpass.
- The tractor can reach every lane, in at least one direction.
- There are no hairpins: a lane is either straight, or an arc of the one wide radius.
- A seed is any whole number from 0 to 2^64 - 1. One that the program picks has at most six digits.
- The maze is written before the key. If `--key` leads to where the maze goes, whether that's
  `--out` or standard output, only the maze is written and the command exits with 2. It can't see
  through a pipe, so this doesn't cover `--key a.svg | tee a.svg`.
- The key's line keeps to the left of its lane, and is blue where it comes back along a lane.
- Without `--word`, both pages are byte for byte what they were before there was such an option.
- A level, seed, word and `--decoys` always give the same signs, whichever case the word is typed
  in.
- Each letter of the word has one sign. They're spread along the key as evenly as the rules allow,
  and it collects the last on a lane that's wholly in its second half, counted in lanes.
- There's one exception, so that printed pages keep their keys. If the most even signs that have one
  off all of rule 11's ways also keep rule 15, they're used, though others might be more even.
- `--decoys` takes a whole number from 0 to 10, which may be more than the word has letters, and
  needs `--word`. Without it, there are as many decoys as letters, or as many as a given seed has
  room for. If that's fewer, it still exits with 0, and once the pages are written, one line on
  standard error says how many there are and suggests leaving out `--seed`. No other run that
  succeeds says anything there.
- Decoys look like the other signs, show letters that aren't in the word, and stand only where no
  legal route to the shop goes. Common letters are likelier than rare ones, and they can repeat, as
  a word's do.
- If a given seed has no room for the decoys that were asked for, nothing is printed or saved, and
  the message names `--decoys`. If the word doesn't fit either, it names just `--word`. With no
  seed, one is picked that fits both.
- A word that doesn't fit gets the advice to try another seed, and also a shorter word unless it has
  just three letters.
- A sign is a disc 5 mm across on its lane, one to a lane at most, and never on a driveway. A lane
  has room for one if about 0.2 mm would be left between it and any other lane, bridge, scenery or
  sign. That gap shrinks with the maze, from 0.28 mm at easy to 0.15 mm at fiendish. A sign's letter
  is upright text, as large and as dark as the words under the small pictures.
- A sign stands where the middle half of its lane has most room. If the word wouldn't fit like that,
  its signs may also stand as far either way along that half as there's room.
- With a word, both pages have a row of boxes under the meadow, one for each letter and at least 8
  mm square, and this line: "Pick up each letter the first time you drive over it. What's the secret
  word?" The maze shrinks by less than a tenth to make room.
- The boxes are empty on the maze's page. It doesn't name the word, and the order of the signs in
  its file doesn't spell it. So a lost key can only be made again by someone who knows the word, and
  any `--decoys`.
- The key's page has the word in its boxes, and the same signs. They cover its line, but no arrow.
- Of seeds 1 to 100, at least 85 easy mazes take six letters, at least 95 take EGG, and at least 95
  medium ones take ten letters.
