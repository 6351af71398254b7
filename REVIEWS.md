# Reviews

## 2027-01-09, after `plan --cull`
**No bug was found.**

### What was tried
- 6,000 random orchards of up to 36 trees, against a separate model in exact fractions. The removals,
  the trees that must stay and why, the inbreeding, the counts of faults, the exit code, the saved
  map and `check`'s totals on it all agreed. They had ties, `--cull`, `--most`, flowering over New
  Year, odd names, shuffled columns, blank rows and notes of several lines.
- About 100 odd files and options: other line ends and encodings, stray quotes, files cut short or
  doubled, numbers and dates at their limits, links, a pipe, and a pedigree that loops. None panicked.
- Saving from two runs at once, past a limit on file size, onto a taken name, and with the map
  replaced during the run. Nothing was overwritten or left half written.
- Culling from 10,000 trees at 5 m and 30 m, in 190 mixes of layout, pedigree and limits, many with
  clones just under `--max-share`. The slowest took 12 s.

### For the owner to decide
These follow the program's rules, but could hurt a user. In the first three, the clones are
unrelated and flower together, and the weighting has the one band `6,1`. The small orchard is T1 (A),
T2 (B), T3 (C) and T4 (D), in a line at 0, 6, 50 and 56 m.

1. **`plan` can make a fault much worse, and its report doesn't say so.** On the small orchard,
   `plan --cull A` fells T1 and reports 8 faults down to 5. But T2 now gets no pollen at all, and C
   and D each go from 25% to 50% of the seed. Those were faults already, so none is "added". Only
   `check` on the saved map shows it. The shares rise alike without `--cull`, if T2 is a copy of A.
   Should `plan` warn of this, or pass over such a tree?
2. **Culled trees can hold each other back.** On the small orchard,
   `plan --min-partners 1 --max-share 50 --cull A --cull B` fells nothing: T1 is "needed by T2", and
   T2 is "needed by T1". Marking both by hand adds no fault. Should a tree that's to be culled count
   as needing a partner?
3. **Relatives can be missed if positions are rounded to the centimeter,** as NOTES.md says. Two
   copies of a clone planted 6 m apart, and recorded at (0, 0) and (3.00, 5.20), aren't reported.
   README.md doesn't warn of it. Should it, or should the margin be wider?
4. **`--cull` often leaves part of the clone, and can still exit with 0.** The ticket asks for all its
   standing trees, and NOTES.md has the open question. On the ticket's orchard,
   `--min-partners 2 --max-share 30 --cull Gran` leaves B4 and exits with 0. It's the usual case where
   pollen doesn't go far: culling two clones under the default limits left some of their trees in all
   of 400 random orchards (400 trees of 8 to 15 clones, 5 m apart, a fifth dead, pollen to 7.5 m).
   In each, felling them all would have added a fault.
5. **Ditto marks typed into a map can hide trees.** If two rows running have just `"` in a last
   column of notes, CSV reads the second row as part of the first one's note. On the ticket's
   orchard, with that on A2 and A3, the only sign is "11 trees" for 12. A spreadsheet quotes such a
   cell properly, so this needs a file that's edited by hand.
6. **A pedigree row called "unknown" makes half siblings of all its offspring,** as NOTES.md says.
   The program asks for a row when a parent has none, so a user may well add one.
7. **A long north-south orchard is slower than README.md suggests.** `check` on 100,000 trees at 5 m
   and 30 m took 8 s for a square, 23 s for 500 m by 5 km, and 100 s for 100 m by 25 km. That last
   shape took 3 s when it ran east-west. It isn't counted as a bug, since no real orchard is so long.
