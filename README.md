# The Tractor Can't Reverse

This program makes printable mazes for a farm shop to give to older children. The farm tracks fork,
merge and pass over each other, and the tractor can't reverse or turn a sharp corner. So the obvious
way to the shop never works, and the child has to find a loop and turn around. A maze can also hide
a secret word, which the child collects on the way and says at the counter.

## Make a maze with a secret word
Run these two commands in this folder.

    stet build
    tmp/main --level easy --seed 3 --word carrot --out tmp/maze.svg --key tmp/key.svg

Open the two files in a browser, and print them. Each is an A4 page.

The maze has twelve signs on its lanes. The child picks up each letter the first time they drive
over it, and writes it in one of the empty boxes. Every legal route to the shop spells CARROT. The
other six signs are *decoys*, which show other letters and stand where no route to the shop goes. A
wrong turning can lead into tracks that go round forever, so the page tells a stuck child to begin
again.

The key has the word in its boxes, and arrows along a route of the fewest lanes. Its line keeps to
the left, and is blue where it comes back along a lane. A *lane* is one piece of track, which is a
short straight or a sixth of a circle.

## Options
Every option can be left out.

| Option | What it does |
|-|-|
| `-l`, `--level` | It chooses one of the levels below. The default is medium. |
| `-s`, `--seed` | It chooses the maze. Without it, a seed is picked that fits the word and its decoys. |
| `-w`, `--word` | It hides a word of 3 to 10 letters from A to Z, typed in either case. |
| `-d`, `--decoys` | It asks for 0 to 10 decoys, and needs `--word`. The default is one for each letter. |
| `-o`, `--out` | It saves the maze in this file. Without it, the maze goes to standard output. |
| `-k`, `--key` | It saves the key in this file. |

| Level | Times you must turn around | Forks you must get right | Usually takes |
|-|-|-|-|
| easy | 1 or more | 5 or more | 0.1 s |
| medium | 2 or more | 9 or more | 0.3 s |
| hard | 3 or more | 14 or more | 1 s |
| fiendish | 4 or more | 20 or more | 3 s, and sometimes 15 |

With few decoys, a child can unscramble the signs without driving. With many, a young one may give
up.

The level and seed are at the foot of each page, and they make the same maze again. The maze's page
doesn't name the word, so keep a note of it, and of any `--decoys`, in case you lose the key.

The command exits with 1 if a page can't be written. It exits with 2 for a wrong command line, which
includes sending the key to the maze's own file. It exits with 3 if the word or its decoys don't fit
the seed that you gave, and then nothing is printed or saved.

## Limits
- **A word may not fit,** since it never changes a seed's maze. Try another seed or a shorter word,
  or leave out `--seed`. Of seeds 1 to 100, every easy maze takes CARROT, 98 take EGG and 93 take
  STRAWBERRY, and 97 medium ones take STRAWBERRY.
- **A word that could fit may be refused.** A sign stands at its lane's roomiest spot, and one that
  has to slide tries only two more spots on that lane.
- **Decoys often don't fit,** since in many mazes nearly every lane is on some route to the shop. Of
  seeds 1 to 100, 45 easy ones have room for a decoy and 34 for ten, and at medium it's 55 and 36.
  If you give `--seed` without `--decoys`, the pages are still made, with fewer decoys or none, and
  a line on standard error says how many there are.
- **A child who knows the word may still have cut a corner.** Only the ways of fewest lanes have to
  miss a sign, and a longer way that breaks the turning rule can often collect them all.
- **Only two ways of reading the signs are ruled out.** They never spell the word from top to bottom
  or from left to right, even if two whose centers are less than 5 mm apart that way are read in
  either order. They may spell it upward, from right to left, on a slant or row by row. A word such
  as AAA is exempt.
- **The key may not be the shortest route by distance,** since a straight lane is a tenth longer
  than an arc.
- **Only two papers and one browser were tried,** by printing to PDF in headless Chromium 156. With
  the usual settings, a page takes one sheet, at full size on A4 and centered at 94% on US Letter.
- **The search for a maze has no time limit.** It tries again until it succeeds.

## What's proved and what's only tested
The proofs are about the plan of lanes and signs, and not about the pictures. Most of these rules
are checked on every run, by a judge that's proved to let nothing wrong through. A maze that fails
is thrown away, and a key or signs that failed would stop the program.

**These are proved of every maze that's made.**
- The tractor may take just those lanes that start straight ahead of it. It never backs out or
  changes lanes at an overpass.
- The key is a legal route to the shop, and no legal route has fewer lanes.
- Every legal route passes one spot in both directions. A driver who ignores the turning rule can
  leave out a stretch of it, so the shortest way is never legal, in lanes or by distance.
- There are no dead ends or hairpins, no more than three lanes meet at a junction, and the tractor
  can drive onto every lane from at least one end.

**These are proved of every word that fits.**
- Every legal route collects the same signs in the same order, and they spell exactly the word.
- Each way of fewest lanes that ignores the turning rule misses one of those signs, though not
  always the same one. The judge only rejects signs under this rule if such a way passes them all.
- The word's signs don't spell it down or across the page, unless its letters are all alike. Working
  out where each sign is on the page is only tested.
- `--decoys N` gives exactly N signs with other letters. With neither `--decoys` nor `--seed`,
  there's one for each letter. The number of decoys never moves a letter of the word.

**Everything else is only tested,** mostly on a few seeds at each level.
- Tests check that a maze is found, and that a seed always gives the same pages. For short words on
  samples of ten lanes, they check that the word fits whenever it could, and that no choice is
  more even. Nothing proves that a seed is only refused when it has no room. Of seeds 1 to 100, at
  least 85 easy ones have to take six letters, 95 easy ones EGG, and 95 medium ones ten letters.
  That's counted by slow/refusals.sh, which the gate doesn't run.
- Each level's loops and forks are checked on every run, by a count that's only tested.
- Tests read the SVG back to see that it shows the plan: the turns at each junction, the bridges,
  the key, and where each sign is, alone on its lane and hiding nothing. Some cover every lane that
  the search could lay, but only a few seeds show that it lays no others. They estimate the size of
  the lettering, since fonts differ.
- Tests run the command to check its messages, its exit codes and the files that it saves.
- test/pages.py checks in Chromium that pages print whole, and that their words are legible and
  clear of everything else. It was tried with DejaVu Sans, and not with Verdana. It needs Python
  3.10 or later, and is skipped if there's no `chromium`.

The gate is `stet prove --thorough`, and then `stet test --thorough --scripts`.

## Finding your way round the code
The code is in src/, and main.stet is the command. NOTES.md has the rules that a change must keep.

Lanes are laid in the cells of a hidden honeycomb, so they always join smoothly (grid.stet,
tiles.stet and maze.stet). A search grows and rewires them (layout.stet, survey.stet and
search.stet). A judge then accepts or rejects the maze (puzzle.stet, routes.stet and
shortcuts.stet).

A word goes on afterward (word.stet and placing.stet), where there's room for signs (room.stet) and
as the routes allow (reach.stet). Its own signs are spread along the key (spreading.stet,
chains.stet and faults.stet), and decoys.stet adds the rest. The signs have a judge of their own
(hunt.stet, signs.stet, shortcuts.stet and reading.stet).

Only what the judges accept is put on a page (sheet.stet, meadow.stet, drawing.stet, curves.stet and
scenery.stet).
