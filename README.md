# The Tractor Can't Reverse

Makes printable mazes of farm tracks that fork, merge and pass over each other. The tractor can't
reverse or turn a sharp corner, so the way it arrives at a junction decides where it can go. The
obvious way to the farm shop never works: it has to find a loop and turn around. A wrong turning
can lead into tracks that go round forever, so the maze's page tells a stuck child to begin again.

## Running it
`stet build` writes the program to tmp/main.

    tmp/main > maze.svg                                  # a new medium maze
    tmp/main --level hard --out maze.svg --key key.svg   # a maze and its key
    tmp/main --level easy --seed 42 --key key.svg > maze.svg
    tmp/main --word carrot --out maze.svg --key key.svg  # with a secret word to collect
    tmp/main --word carrot --decoys 4 > maze.svg         # and just four letters that aren't in it

Each picture is an A4 page of SVG, which a browser can print. Its level and seed are at the foot,
and make the same maze again. The key shows a route of the fewest lanes, with arrows along it. A
*lane* here is one piece of track: a short straight, or a sixth of a circle. A straight is a tenth
longer than an arc, so another route may be a little shorter by distance.

| Level | Times you must turn around | Forks you must get right | Usually takes |
|-|-|-|-|
| easy | 1 or more | 5 or more | 0.1 s |
| medium | 2 or more | 9 or more | 0.3 s |
| hard | 3 or more | 14 or more | 1 s |
| fiendish | 4 or more | 20 or more | 3 s, and sometimes 15 |

A page prints on one sheet with the browser's usual settings: at full size on A4, and centered at
94% on US Letter. Those two papers were tried, by printing to PDF in headless Chromium 156. Other
papers and browsers aren't promised.

It exits with 1 if a picture can't be written, with 2 for a wrong command line, which includes
sending the key to the same file as the maze, and with 3 if the word or its decoys don't fit the
given seed.

## A secret word
`-w` or `--word` takes 3 to 10 letters from A to Z, in either case, and puts them on signs along the
lanes. The child picks each up the first time they drive over it, writes it in a box, and says the
word at the counter. Every legal route spells it, and the shortest way that cuts a corner doesn't.
Decoys stand on lanes that no route to the shop takes. The key has the word in its boxes. A stuck
child may have picked up decoys, so the maze's page tells them to rub out their letters.

The word's own signs never spell it from top to bottom or from left to right, even if two whose
centers are less than 5 mm apart that way are read in either order. A word such as AAA is exempt. No
other way of reading is ruled out, so they may still spell it upward, from right to left, on a slant
or row by row.

A word doesn't change a seed's maze, so it may not fit. Then nothing is printed or saved: try
another seed or a shorter word, or leave out `--seed`, and one that fits is picked. Of seeds 1 to
100, every easy maze takes CARROT, 98 take EGG and 93 STRAWBERRY, and 97 medium ones take
STRAWBERRY. The maze's page doesn't name the word, so keep a note of it if you may need to make the
key again.

`-d` or `--decoys` chooses how many decoys there are, from 0 to 10, and needs `--word`. With few, a
child can unscramble the signs without driving, and with many, a young one may give up. Without it,
there's one for each letter. But a seed that you give may have room for fewer, or none: then the
pages are still made, and a line on standard error says how many there are. The word's own signs
stay where they are, whatever you choose. Keep a note of the number too, since the key needs it.

The decoys that you ask for may not fit, and then nothing is printed or saved. In many mazes, nearly
every lane is on some route to the shop: of seeds 1 to 100, 45 easy ones have room for a decoy and
34 for ten, and at medium it's 55 and 36. So it's easiest to leave out `--seed`, and have one picked
that fits both.

## How it works
Lanes are laid in the cells of a hidden honeycomb, so they always join smoothly (src/grid.stet,
tiles.stet and maze.stet). A search grows and rewires them (layout.stet, survey.stet and
search.stet). A judge then accepts or rejects the maze (routes.stet and puzzle.stet), and only one
that it accepts is put on a page (sheet.stet, meadow.stet, drawing.stet, curves.stet and
scenery.stet).

A word's signs go on afterward, where there's room (word.stet, room.stet and placing.stet). They
have a judge of their own (signs.stet, shortcuts.stet, reading.stet and hunt.stet).

## What's proved and what's tested
The proofs are about the plan of lanes and signs. That the pages show that plan is only tested. So
is finding a maze, and finding room for a word and its decoys: the proofs say what's true of those
that are found, and not that a seed is only refused when it has no room.

**Proved of every move**
- The moves that the program allows are exactly those along one lane that starts straight ahead of
  the tractor. None of them backs out the way it came, or changes lanes at an overpass.

**Proved of every maze that the judge accepts**
- There's a spot that every legal route passes in both directions, so nobody gets through without
  turning around.
- A driver who ignores the turning rule can take any legal route and leave out a stretch of it. So
  the shortest way to the shop is never legal, whether it's measured in lanes or by distance.

**Checked on every run, by checks that are proved to let nothing wrong through**

The judge can't skip any of these. A maze that fails one is thrown away, and a key that failed one
would stop the program.
- The key goes from the tractor to the shop by legal moves alone, and no legal route has fewer
  lanes.
- There are no dead ends: the tractor can always drive on, until it's at the shop or back in its
  yard.
- No more than three lanes meet at a junction, counting the driveways.
- The tractor can drive onto every lane, from one end or the other.
- There are no hairpins: no lane turns by more than a sixth of a circle.

**Checked on every run with a word, by checks that are proved to let nothing wrong through**

Signs that failed one would stop the program.
- Every legal route to the shop, however far it wanders, collects the same signs in the same order,
  and they spell exactly the word. So it collects no decoy.
- The way of fewest lanes that ignores the turning rule misses at least one of the word's signs, and
  so does any that ties, though not always the same one. A longer way that cuts a corner can often
  collect them all, so a child who knows the word may still have broken the rule. It's also proved
  that the judge only rejects signs under this rule if one of the shortest ways passes them all.
- No reading of the word's signs down or across the page spells it, unless its letters are all
  alike. Working out where each sign is on the page is only tested.

**Proved of the decoys, whenever they fit**
- If you ask for N decoys, there's a sign for each letter of the word and exactly N more, whose
  letters aren't in it. That each has a lane to itself is only tested.
- If you give neither `--seed` nor `--decoys`, there's a decoy for each letter.
- For the same maze and word, the word's letters stay in the same places, however many decoys there
  are.

**Checked on every run, by a count that's only tested**
- Each level has the loops and forks in the table above. The tests keep their own copy of its
  numbers, and count again from the picture on a page of each level.

**Only tested, by reading the SVG back and going by its shapes**
- For everything that a cell can hold: each junction permits exactly the turns that flow smoothly in
  its drawing, and lanes only touch at a junction or a bridge.
- For every lane that the search could lay, at each level: it only touches the driveways and other
  cells' lanes where it joins them, it's on the meadow, and it isn't hidden by the tractor, the word
  START or the shop. The size of the lettering is an estimate, since fonts differ. That the search
  lays no other lanes is tested on some seeds.
- For a page of each level: each crossing has one bridge, and no tree or other prop hides a lane.
  The key is one smooth line of the fewest lanes, which keeps to the left, goes over and under the
  right bridges, and is blue just where it comes back. Its red and its blue arrows all point
  forward.
- For a page of each level with a word: the signs as they're drawn keep the three rules that are
  checked on every run with a word, and the lanes, bridges, scenery and route are those without it.
  Each sign is alone on its lane, off the driveways, and hides no other lane, junction, bridge,
  scenery, sign or arrow. The key collects the last in its second half. Decoys look like the rest,
  show other letters, and are as many as the word's letters or as there's room for. The boxes are
  empty, except on the key.
- For some easy and medium pages with `--decoys`: the signs keep the same rules, but both pages have
  just the decoys that were asked for. For one seed, the word's signs are drawn just where they are
  without the option.
- For every lane that the search could lay: a sign on it hides neither the tractor nor the shop.
- For one page: the order and the colors of the layers.

**Only tested, by running the search**
- It finds a maze. It has no time limit, and tries again until it succeeds.
- A seed always gives the same maze and key. test/pins.sh pins two or three seeds at each level,
  every byte of both pages for one seed at each, and the same for three seeds with a word and two
  with `--decoys`.
- For short words, on samples of ten lanes from five easy mazes: the word fits whenever the judge
  would accept some choice of those lanes, and no such choice is more even.
- At least 85 of easy seeds 1 to 100 take six letters, 95 take EGG, and 95 medium ones ten letters.
  slow/refusals.sh counts them, and the gate doesn't run it.

**Only tested, by running the command**
- The key never replaces the maze, whether their files are named, linked to or redirected to.
- A maze's page has the line for a stuck child once, and its key doesn't have it. With a word, the
  line says to rub out the letters.
- If a word or its decoys don't fit, no file is touched, and with no seed, another is tried.
- A run with a word that succeeds only writes to standard error if it has too few decoys, and then
  gives the number that's on the page.

**Only tested, by opening a maze and a key of each level in Chromium**

test/pages.py does this. It needs Python 3.10 or later, and is skipped if there's no `chromium`.
- The line for a stuck child is as large and as dark as the words under the small pictures. It's at
  least 10 mm from the page's edges, and 2 mm from everything else. That's in the font that's
  installed: DejaVu Sans was tried, and Verdana wasn't.
- A page is 210 by 297 mm on screen. It prints whole on one sheet of A4 or US Letter, centered and
  not stretched, with nothing within 8 mm of the paper's edge.
- With a word, at easy, medium and fiendish, all of that still holds. Each sign's letter is as large
  and as dark as those words too, and inside its rim. The boxes are at least 8 mm square on either
  paper, and they and their line are clear of everything else.
