# Reviews

## 2027-01-09, after `plan --cull`
**No bug was found.**

### What was tried
- 6,000 random orchards of up to 36 trees, against a separate model in exact fractions. The removals,
  the trees that must stay and why, the inbreeding, the counts of faults, the exit code, the saved
  map and `check`'s totals on it all agreed. They had ties, `--cull`, `--most`, flowering over New
  Year, odd names, shuffled columns, blank rows and notes of several lines.
- About 100 odd files and options: other line ends and encodings, stray quotes, files cut short or
  doubled, numbers and dates at their limits, links, a pipe, and a pedigree that loops. None panicked.
- Saving from two runs at once, past a limit on file size, onto a taken name, and with the map
  replaced during the run. Nothing was overwritten or left half written.
- Culling from 10,000 trees at 5 m and 30 m, in 190 mixes of layout, pedigree and limits, many with
  clones just under `--max-share`. The slowest took 12 s.

### For the owner to decide
These follow the program's rules, but could hurt a user. In the first three, the clones are
unrelated and flower together, and the weighting has the one band `6,1`. The small orchard is T1 (A),
T2 (B), T3 (C) and T4 (D), in a line at 0, 6, 50 and 56 m.

1. **`plan` can make a fault much worse, and its report doesn't say so.** On the small orchard,
   `plan --cull A` fells T1 and reports 8 faults down to 5. But T2 now gets no pollen at all, and C
   and D each go from 25% to 50% of the seed. Those were faults already, so none is "added". Only
   `check` on the saved map shows it. The shares rise alike without `--cull`, if T2 is a copy of A.
   Should `plan` warn of this, or pass over such a tree?
2. **Culled trees can hold each other back.** On the small orchard,
   `plan --min-partners 1 --max-share 50 --cull A --cull B` fells nothing: T1 is "needed by T2", and
   T2 is "needed by T1". Marking both by hand adds no fault. Should a tree that's to be culled count
   as needing a partner?
3. **Relatives can be missed if positions are rounded to the centimeter,** as NOTES.md says. Two
   copies of a clone planted 6 m apart, and recorded at (0, 0) and (3.00, 5.20), aren't reported.
   README.md doesn't warn of it. Should it, or should the margin be wider?
4. **`--cull` often leaves part of the clone, and can still exit with 0.** The ticket asks for all its
   standing trees, and NOTES.md has the open question. On the ticket's orchard,
   `--min-partners 2 --max-share 30 --cull Gran` leaves B4 and exits with 0. It's the usual case where
   pollen doesn't go far: culling two clones under the default limits left some of their trees in all
   of 400 random orchards (400 trees of 8 to 15 clones, 5 m apart, a fifth dead, pollen to 7.5 m).
   In each, felling them all would have added a fault.
5. **Ditto marks typed into a map can hide trees.** If two rows running have just `"` in a last
   column of notes, CSV reads the second row as part of the first one's note. On the ticket's
   orchard, with that on A2 and A3, the only sign is "11 trees" for 12. A spreadsheet quotes such a
   cell properly, so this needs a file that's edited by hand.
6. **A pedigree row called "unknown" makes half siblings of all its offspring,** as NOTES.md says.
   The program asks for a row when a parent has none, so a user may well add one.
7. **A long north-south orchard is slower than README.md suggests.** `check` on 100,000 trees at 5 m
   and 30 m took 8 s for a square, 23 s for 500 m by 5 km, and 100 s for 100 m by 25 km. That last
   shape took 3 s when it ran east-west. It isn't counted as a bug, since no real orchard is so long.

## 2027-01-09, a second review, of what the first left out
**One bug was found, in speed. No wrong answer, lost data or panic was.**

### Bug: `plan` takes many minutes where pollen carries far
**Input.** 10,000 trees, 5 m apart, of 25 unrelated clones, with a little pollen from as far as 300 m:

    mkdir far && cd far
    printf 'up_to,weight\n7.5,1\n15,0.3\n30,0.1\n300,0.01\n' > weights.csv
    (echo clone,mother,father; seq -f 'C%g,,' 0 24) > pedigree.csv
    (echo clone,start,end; seq -f 'C%g,2026-05-01,2026-05-20' 0 24) > flowering.csv
    awk -v n=100 'BEGIN { print "tree,clone,x,y,status"
      for (y = 0; y < n; y++) for (x = 0; x < n; x++)
        print "T" y * n + x ",C" y % 5 * 5 + x % 5 "," 5 * x "," 5 * y ",alive" }' > map.csv
    relatives plan .

**The right answer** is the same report, in seconds. Wind carries pollen that far, and README.md
times `check` on this many trees with all of them in range. Seconds would do: a separate planner in C,
written for unrelated clones by the ticket's rules, chose the same trees in the same order, with the
same pairs cleared, in each of the rows below.

**The program** took 7.5 minutes, and printed nothing until the end. The tickets only set a time for
30 m, and README.md's timings for `plan` stop at 100 m. Up to four runs shared the four cores here.

| Trees | The last band ends at | `check` | The separate planner | `plan` |
|-|-|-|-|-|
| 10,000 | 100 m | 2 s | 5 s | 19 s |
| 10,000 | 200 m | 7 s | 6 s | **183 s** |
| 10,000 | 300 m | 16 s | 6 s | **450 s** |
| 4,900 (`n=70`) | 300 m | 5 s | 1.4 s | **126 s** |
| 1,600 (`n=40`) | 300 m | 0.6 s | 0.1 s | 8 s |

With 10,000 trees planted at random and pollen to 500 m, `plan` took 19 minutes, and `check` 22 s.

### What else was tried
- Over 1,600 random orchards, against a separate model in exact fractions: every row that `check` and
  `sources` print, under its heading and in order, and `kinship` both ways. All agreed. They had inbred
  and shuffled pedigrees, leap days, bands of weight 0, and coordinates near their limits.
- Saving from those maps, which had byte-order marks, mixed line ends, empty rows, and notes that look
  like rows of the map. Only the proposed trees' statuses changed.
- About 50 odd paths, arguments, dates and names, such as `..`, a linked folder, a file name that isn't
  UTF-8, a report sent to the `--save` file, and escape codes in a clone's name.
- `plan` without `--cull` on 10,000 trees at 30 m, with up to 2,000 clones close to `--max-share` (at
  most 19 s), and with a million unplanted clones in the pedigree (22 s).

### For the owner to decide
These follow the program's rules, but could hurt a user.

1. **A parent that isn't planted is never called dominant.** Take 100 seedlings on a square grid, 6 m
   apart, with the one band `6,1`. Those on the black squares of a chessboard have the father P, and
   no other parent is known. P then supplies 25% of the seed's genes, but `check --min-partners 2`
   prints "at most 20% of the seed" and "0 faults". SPEC.md says "parents likely to dominate the
   seed". Should an ancestor's share count, at least in an orchard of seedlings?
2. **`plan` can propose felling nearly the whole orchard, and exit with 0.** For the bug's orchard with
   `n=40`, it proposes 1,575 of the 1,600 trees, and reports 0 faults with them gone. One copy of each
   clone is left, as `--min-copies 1` allows. A copy 250 m away is as much a fault as a neighbor, however
   slight its weight. Should a pair need some least weight to be a fault, or should `plan` warn?
3. **A name that only looks the same can hide relatives, if the program's advice is followed.** A has
   the mother `P1`, and B has `P1` with a zero-width space (U+200B) after it, as pasted text may. The
   program says `mother "P1" has no row. Add one`, and the space can't be seen. With that row added,
   their kinship is 0, and not 1/8. So it goes with "Ås" in Unicode's two spellings, and with a no-break
   space inside a name. Should the message show the difference, or such a pair of names be refused?
4. **Seedlings can take much longer than README.md says.** It gives `plan` 2 to 8 s for 10,000 trees at
   30 m. If half have one known parent, and half have a full pedigree with 2,000 clones in each
   generation, it took 15 s and 1 GB for four generations, 52 s and 1.8 GB for six, and over 2 minutes
   for eight. At 100 m, where it gives 90 s, 8,100 full siblings among 1,900 copies of another clone
   took 340 s. These aren't counted as bugs, since few orchards would be like them.
