# Notes

## Rules that must always hold
1. Every maze can be solved, and its key leads from the tractor to the farm shop.
2. The key only drives forward through smooth turns. It never reverses, takes a sharp corner or
   jumps between lanes at an overpass.
3. Every junction permits exactly the turns that its drawing suggests.
4. Nobody can reach the shop without using a loop to turn around: there's one stretch of lane that
   every legal route, and not just the key, drives in both directions.
5. The route that ignores the turning rule is never legal. That's the shortest way to the shop, in
   lanes or by distance, for a driver who may turn sharply at junctions but keeps to the lanes at
   overpasses. Where several tie, none of them is legal.
6. A level and seed always give the same tracks, bridges, scenery and route, so a lost key can be
   made again, even for a page that an earlier version printed. With the same word, in either case,
   and the same `--decoys`, they always give the same signs.
7. Every maze's page has this line once, as text, and no key's page has it: "Stuck, or going round
   in circles? Lift your pencil and begin again at START." With a word, "Rub out your letters" takes
   the place of "Lift your pencil". The line is at least as large and as dark as the words under the
   small pictures. It's on the white, at least 10 mm from every edge, and clear of everything else.
8. A whole page, with its level and seed, prints on one sheet of A4 or US Letter, with nothing
   within 8 mm of an edge. It's 210 by 297 mm, on screen and on A4, where the browser adds no
   margins of its own. On US Letter it shrinks evenly to fit and is centered.
9. Whoever drives legally to the shop, by any route, collects exactly the secret word, in order. A
   sign is collected the first time it's driven over, in either direction.
10. The shortest way that ignores the turning rule never collects the whole word. Here it's counted
    in lanes, and each way that ties misses one of the word's signs, which needn't be the same one.
    A longer way that cuts a corner may collect it.
11. A word never changes the maze, or hides a junction or a bridge.
12. The word's signs never spell it down or across the page, unless its letters are all alike. That
    goes by their centers, from top to bottom or from left to right, and ignores decoys. Two that
    are less than 5 mm apart in that direction may be read in either order.
13. A page that's made with `--decoys N` has exactly N decoys. Without that option there's one for
    each letter, and only a given seed may have fewer: as many as it has room for. The number of
    decoys never moves a letter of the word.

## Other rules
- A junction always has three lanes, so that it can't be mistaken for an overpass. A lane is either
  straight, or an arc of the one wide radius.
- A wrong turning may lead back to START.
- The maze is the same size and in the same place on the key's page as on its own.
- A seed is any whole number from 0 to 2^64 - 1. One that the program picks has at most six digits.
- The maze is written before the key, so it's kept if the key can't be. If `--key` leads to where
  the maze goes, whether that's `--out` or standard output, only the maze is written. The command
  can't see through a pipe, so this doesn't cover `--key a.svg | tee a.svg`.
- Each letter of the word has one sign. They're spread along the key as evenly as the rules allow,
  and it collects the last on a lane that's wholly in its second half, counted in lanes.
- There's one exception, so that printed pages keep their keys. If the most even signs that have one
  off all of rule 10's ways also keep rule 12, they're used, though others might be more even.
- Decoys look like the other signs. Common letters are likelier than rare ones, and they can repeat,
  as a word's do.
- The line about too few decoys comes once the pages are written, and suggests leaving out `--seed`.
  The command still exits with 0. No other run that succeeds says anything on standard error.
- If the decoys don't fit, the message names `--decoys`. If the word doesn't fit, it names just
  `--word`, whatever the decoys, and advises another seed, and also a shorter word unless it has
  just three letters.
- A sign is a disc 5 mm across on its lane, one to a lane at most, and never on a driveway. A lane
  has room for one if about 0.2 mm would be left between it and any other lane, bridge, scenery or
  sign. That gap shrinks with the maze, from 0.28 mm at easy to 0.15 mm at fiendish. A sign's letter
  is upright text, as large and as dark as the words under the small pictures.
- A sign stands where the middle half of its lane has most room. If the word wouldn't fit like that,
  its signs may also stand as far either way along that half as there's room.
- With a word, both pages have a row of boxes under the meadow, one for each letter and at least 8
  mm square, and this line: "Pick up each letter the first time you drive over it. What's the secret
  word?" The maze shrinks by less than a tenth to make room.
- The order of the signs in a page's file doesn't spell the word, unless its letters are all alike.
- The key's page has the same signs as the maze's. They cover its line, but no arrow.
