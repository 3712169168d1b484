# Reviews

## 2027-01-08, a second look after `--decoys`
**One bug found.**

### Bug: some mazes' pages spell the secret word from top to bottom
- **Input:** `--level easy --seed 338 --word CARROT`
- **The right answer:** a page that doesn't show the word to a child who hasn't driven. NOTES.md
  says that the boxes are empty "and nothing else there gives the word away". The ticket for
  `--word` asked for that too, since the word is how the shop tells who has solved the maze.
- **What it did:** it exits with 0 and no warning. The page has just six signs, and reading down it
  they are C, A, R, R, O and T, each at least 12 mm below the last. There's nothing to unscramble.
- **How often:** with CARROT, 10 of easy seeds 1 to 500, such as 191 and 340. With
  `--word PEA --decoys 0`, 13 of easy seeds 1 to 100. It also happens with long words, as in
  `--level easy --seed 135155 --word STRAWBERRY`, and at other levels, as in
  `--level medium --seed 638793 --word APPLE`. It was only seen on pages with no decoy, which about
  half of easy and medium seeds give by default.

### For the owner to decide
**Is it all right that a seed is, very rarely, refused a word that fits?** README.md names this gap,
and the ticket only asked that refusals be rare, so it isn't counted as a bug.
`--level easy --seed 959456 --word PEA` exits with 3 and suggests a shorter word, though there's
none. Yet signs on the key's 7th, 12th and 25th lanes have room and keep the rules: every legal
route spells PEA, and of the two shortest ways that cut a corner, one misses P and E and the other
misses A. It was the only such seed among 5,000 easy ones.

### What was tried
- 7,000 runs with random seeds of up to 64 bits, words of every length, and `--decoys` left out or
  from 2 to 9: 5,000 easy, 1,500 medium, 350 hard and 150 fiendish. None panicked. The slowest maze,
  fiendish seed 977579, takes 12 s on an idle machine.
- The 5,326 that weren't refused were read back from their shapes. Every legal route spells the
  word, no shortest way that cuts a corner does, in lanes or by distance, and the decoys are as many
  as were asked for. Each key is legal and of the fewest lanes, is blue just where it comes back,
  goes over the right bridges, and has every arrow pointing forward.
- Whether refusals are true, by measuring the room separately, for all 57 refused words and for 250
  of the refusals of decoys. Allowing for the 0.2 mm that's kept round a sign, only the seed above
  had room.
- Four earlier versions were built and compared with this one, on 100 seeds across the levels. Even
  the first has the same tracks, bridges, scenery and key. Pages are byte for byte as they were
  before `--word` and before `--decoys`, apart from the new line for a stuck child.
- Saving to hard links, links to a file that isn't there yet, linked folders, and names that are 255
  bytes long or aren't UTF-8. A write cut short by a size limit, which keeps the old page. Printing
  to a socket and to a slow pipe that doesn't block. Joined, repeated and empty options.
- An easy maze, a medium one with the largest seed, and a hard key were looked at in Chromium.

## 2027-01-08, after `--decoys`
**No bug found.**

### What was tried
- 3,900 runs with PEA, CARROT or BLACKTHORN, with and without `--decoys`: easy seeds 1 to 2,000,
  medium to 600, hard to 200 and fiendish to 100. 295 were refused with exit 3, and none panicked.
  The slowest took 10 s. README.md's counts of seeds that fit are right.
- The other 3,605 mazes and keys were read back by a separate checker, from their shapes alone. Each
  key is legal and of the fewest lanes, each level has its loops and forks, and every legal route
  spells the word. No shortest way that cuts a corner does, in lanes or by distance. No sign touches
  another lane, bridge, sign or arrow.
- The 370 of those with `--decoys` 0, 1 or 10 have just that many, and no letter of the word moved.
- Fiendish with ten letters, ten decoys and no seed, four times, which took at most 5 s. The seed at
  the foot of one made both its pages again, byte for byte. Words such as AAA, AAB and WWWWWMMMMM.
- Numbers at and past their limits, and odd spellings of them. Saving through links, to a pipe, a
  folder, a full disk and a closed output, and to one file by two names. A refusal over an old page.
- A fiendish maze, its key and an easy key were looked at in Chromium, and test/pages.py passed.

### For the owner to decide
These are gaps that README.md or NOTES.md names, so they aren't counted as bugs.

1. **Should a child who takes one sharp corner be able to win the prize?** Only the very shortest
   way that cuts a corner has to miss a letter. In `--level easy --seed 93 --word CARROT`, drive
   over C, A and R, bear right over the second R, and then bear left. Turn sharply right at the next
   junction, and go on over O and T. That spells CARROT in 20 lanes fewer than the key, with no lane
   driven twice. Of seeds 1 to 100 with CARROT, one sharp corner gives the whole word in fewer lanes
   than the key in 35 easy mazes and 58 medium ones. Even the shortest way may come close: in easy
   seed 67 it collects ARROT.
2. **Is it all right that about half of easy and medium seeds take no decoy?** This is the open
   question in NOTES.md. `--level easy --seed 2 --word CARROT --decoys 1` exits with 3, though the
   key leaves 39 lanes unused, since each is on some other legal route. Refusing seems right, as a
   decoy there would spoil a correct child's word. But without `--decoys`, such a page is made with
   no decoy and no warning, so its word is just an anagram. That's 55 of easy seeds 1 to 100, and 45
   medium ones.

`--key a.svg | tee a.svg` still leaves the key in a.svg and exits with 0, which the owner has
already accepted.
