# Reviews

## 2027-01-08, after `--decoys`
**No bug found.**

### What was tried
- 3,900 runs with PEA, CARROT or BLACKTHORN, with and without `--decoys`: easy seeds 1 to 2,000,
  medium to 600, hard to 200 and fiendish to 100. 295 were refused with exit 3, and none panicked.
  The slowest took 10 s. README.md's counts of seeds that fit are right.
- The other 3,605 mazes and keys were read back by a separate checker, from their shapes alone. Each
  key is legal and of the fewest lanes, each level has its loops and forks, and every legal route
  spells the word. No shortest way that cuts a corner does, in lanes or by distance. No sign touches
  another lane, bridge, sign or arrow.
- The 370 of those with `--decoys` 0, 1 or 10 have just that many, and no letter of the word moved.
- Fiendish with ten letters, ten decoys and no seed, four times, which took at most 5 s. The seed at
  the foot of one made both its pages again, byte for byte. Words such as AAA, AAB and WWWWWMMMMM.
- Numbers at and past their limits, and odd spellings of them. Saving through links, to a pipe, a
  folder, a full disk and a closed output, and to one file by two names. A refusal over an old page.
- A fiendish maze, its key and an easy key were looked at in Chromium, and test/pages.py passed.

### For the owner to decide
These are gaps that README.md or NOTES.md names, so they aren't counted as bugs.

1. **Should a child who takes one sharp corner be able to win the prize?** Only the very shortest
   way that cuts a corner has to miss a letter. In `--level easy --seed 93 --word CARROT`, drive
   over C, A and R, bear right over the second R, and then bear left. Turn sharply right at the next
   junction, and go on over O and T. That spells CARROT in 20 lanes fewer than the key, with no lane
   driven twice. Of seeds 1 to 100 with CARROT, one sharp corner gives the whole word in fewer lanes
   than the key in 35 easy mazes and 58 medium ones. Even the shortest way may come close: in easy
   seed 67 it collects ARROT.
2. **Is it all right that about half of easy and medium seeds take no decoy?** This is the open
   question in NOTES.md. `--level easy --seed 2 --word CARROT --decoys 1` exits with 3, though the
   key leaves 39 lanes unused, since each is on some other legal route. Refusing seems right, as a
   decoy there would spoil a correct child's word. But without `--decoys`, such a page is made with
   no decoy and no warning, so its word is just an anagram. That's 55 of easy seeds 1 to 100, and 45
   medium ones.

`--key a.svg | tee a.svg` still leaves the key in a.svg and exits with 0, which the owner has
already accepted.
