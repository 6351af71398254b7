# Notes

## Open questions
None.

## Rules that must always hold
1. Kinship is exact, and is the same in both directions.
2. Grafted copies of one tree are one individual: they are relatives of each other, they count
   once as a partner, and their shares of the seed are added up.
3. A dead tree is never a pollen partner, and nor are two trees that don't flower on a common day.
4. No close relatives that can pollinate each other go unreported.
5. A fault is blamed on the removals only if it isn't there now and would be there after them, and
   every such fault is shown. Dominance is judged by the estimated shares.
6. A mistake in a file is refused, and never guessed at.
7. The removals that `plan` proposes add no fault to those present after the marked removals, even
   if only the first few are felled. That goes for culled trees too.
8. `check` on a saved map finds as many faults after the removals as `plan` said.
9. No existing file is ever changed.
10. No tree is proposed twice, and none that's dead or already marked.
11. No two clones in an accepted pedigree look alike.
12. `plan` lists every fault that its removals worsen.

## Other rules
- Flowering comes round every year, so only the months and days of two periods are compared. A
  period may run over New Year, and one that ends a year or more after its start is refused.
- All copies of a clone flower together. One common day makes two trees partners, and a longer
  overlap doesn't add to the weight.
- Relatives that never flower together aren't a fault, however near they stand.
- A close relative counts toward a tree's partners, unless it's a copy of the tree itself.
- All trees bear alike. A tree's own pollen, and pollen from outside the orchard, are left out.
- An unknown parent is related to nobody, and isn't inbred. One clone may be both parents.
- A parent with no row in the pedigree is refused, since a misspelling would hide a relationship.
- Names are compared exactly, apart from spaces of any kind around them. Column names and statuses
  may be in any case. Only a column that's ignored may repeat a heading.
- Ditto marks are looked for first, in every column and in the headings, and count even if no later
  quote closes the cell.
- In judging whether names look alike, the invisible characters are those that Unicode calls
  ignorable by default, and the control characters. A tab or a line break is a kind of space, and a
  space at either end doesn't count, even behind an invisible character.
- A clone's name on the command line that only looks like one in the pedigree is refused too.
- The pedigree isn't checked for other slips. A row for a parent called "unknown" makes relatives of
  all its offspring.
- A dead tree needs a position and a clone in the pedigree, but no flowering period.
- Positions and bands are rounded to six decimal places, and a weight may have no more. Coordinates
  go up to 100,000 km either way, bands to 1,000 km and weights to 1,000,000.
- A band includes its outer edge and half a millimeter more, so rounding never moves a tree out of
  it. Two trees may share a position, which is in the first band.
- A map with no trees is refused, and so is a weighting with no weight above 0.
- Pollen from another copy of a tree's own clone counts among its sources, and sets seed.
- A share of the seed is estimated from below, to within a billionth, so one that's exactly on the
  limit is never a fault, and one that's over it by less than a billionth may pass. Printed
  percentages are rounded, after the comparison.
- A fault that the removals would only make worse is listed as one that they leave, with both
  figures. Removing an isolated tree clears its fault.
- Within each list, relatives come first and then isolated trees, in the map's order, and then
  dominant parents by name.

## Rules of `plan`
- It starts with the marked trees gone, and proposes one tree at a time. A candidate is a standing
  tree with a standing partner that's too close, which may be its own copy. Its burden is the exact
  sum of weight times kinship over those partners.
- Culled trees come first, by the rules further down. Of the other candidates that aren't barred, the
  one with the greatest burden goes. Ties go to the clone with more standing trees, and then to the
  tree that's first in the map. Then all are judged afresh.
- A candidate is barred, for the first reason that applies, if felling it would leave its clone with
  fewer than `--min-copies` standing trees, leave another standing tree with fewer partners than it
  had and fewer than `--min-partners`, or make a clone dominant that wasn't just before. The reason
  names the first such tree in the map, or the first such clone by name.
- A candidate that could go, but is left by `--most`, isn't listed as one that must stay. Its pairs
  are counted among the faults that remain, and `check` lists them.
- Worsened faults are listed with the isolated trees first, in the map's order, and then the dominant
  clones by name. They don't affect which trees are proposed, the totals or the exit code.
- The inbreeding of the seed is the mean, over the trees that get pollen, of each one's kinship with
  all its partners, averaged by weight. It's 0 if none gets pollen, and is estimated from below to
  within a billionth.
- `--save` changes only the status of the proposed trees, and writes a map even if there are none.
- Anything that has the name given to `--save` is refused with exit code 2, even a folder or a
  broken link. A missing folder isn't made, so that exits with 3.
- The map is saved before the report is printed. So there's no report if it can't be saved, and if
  the report is lost, the whole map stays.

## Rules of `plan --cull`
- At each turn, the first standing tree in the map that's of a culled clone, and isn't barred, goes
  ahead of all the candidates. It needn't have a close relative.
- A culled tree is barred only by rule 7: if felling it would isolate a tree, or make a clone
  dominant, that wasn't so after the marked removals. So `--min-copies` doesn't hold it back, and
  nor does a tree that's isolated already.
- One that's passed over is judged afresh at every turn, so it may go later, out of the map's order.
- One that was passed over, and is still barred at the end, is listed under "Culled trees that must
  stay". One whose turn never came, because of `--most`, isn't. Either is listed among the close
  relatives that must stay, if it's a barred candidate.
- A name is matched as `kinship` matches it, and one that isn't in the pedigree is refused. Only the
  clone itself is culled, and not its offspring.
