# Notes

## Open questions
None.

## Rules that must always hold
1. Kinship is exact, and is the same in both directions.
2. Grafted copies of one tree are one individual: they are relatives of each other, they count
   once as a partner, and their shares of the seed are added up.
3. A dead tree is never a pollen partner, and nor are two trees that don't flower on a common day.
4. No close relatives that can pollinate each other go unreported.
5. A fault is blamed on the removals only if it isn't there now and would be there after them, and
   every such fault is shown. Dominance is judged by the estimated shares.
6. A mistake in a file is refused, and never guessed at.
7. The removals that `plan` proposes add no fault to those present after the marked removals, even
   if only the first few are felled. That goes for culled trees too.
8. `check` on a saved map finds as many faults after the removals as `plan` said.
9. No existing file is ever changed.
10. No tree is proposed twice, and none that's dead or already marked.
11. No two clones in an accepted pedigree look alike.
12. `plan` lists every fault that its removals worsen.

## Other rules
These are the rules that neither SPEC.md nor README.md gives.

### Reading
- Wherever a name is given, in a file or on the command line, it has to match exactly, apart from
  spaces of any kind around it. In judging whether two clones' names look alike, the invisible
  characters are the control characters and those that Unicode calls ignorable by default. A tab or
  a line break is a kind of space, and a space at either end doesn't count, even behind an invisible
  character.
- Column names and statuses may be in any case. Only a column that's ignored may repeat a heading.
- Ditto marks are looked for first, in every column and in the headings, and count even if no later
  quote closes the cell.
- An unknown parent is related to nobody, and isn't inbred. But a row for a parent called "unknown"
  is a clone like any other, and makes relatives of all its offspring. One clone may be both
  parents.
- A dead tree still needs a position, and a clone in the pedigree. Two trees may share a position,
  which is in the first band.
- Positions and bands are rounded to six decimal places, and a weight may have no more. Coordinates
  go up to 100,000 km either way, bands to 1,000 km and weights to 1,000,000.
- A map with no trees is refused, and so is a weighting with no weight above 0.

### Pollen and seed
- Flowering comes round every year, so only the months and days of two periods are compared. A
  period may run over New Year, and one that ends a year or more after its start is refused. An
  overlap of more than a day doesn't add to the weight.
- A tree's own pollen, and pollen from outside the orchard, are left out. Pollen from another copy
  of its clone counts among its sources, and sets seed.
- A close relative of another clone counts toward `--min-partners`.
- The inbreeding of the seed is the mean, over the trees that get pollen, of each one's kinship with
  all its partners, averaged by weight. It's 0 if none gets pollen, and is estimated from below to
  within a billionth.

### Reports
- Each list of faults has relatives first and then isolated trees, in the map's order, and then
  dominant parents by name.
- A share is compared with `--max-share` before it's rounded for printing.
- `check` lists a fault that the removals would only make worse as one that they leave, with both
  figures. Removing an isolated tree clears its fault.

### Choosing trees to fell
- A *candidate* is a standing tree with a standing partner that's too close, which may be its own
  copy. Burdens are compared exactly. A tie goes to the clone with more standing trees, and then to
  the tree that's first in the map.
- Every tree is judged afresh at every turn, so one that was barred may go later.
- A tree is *barred* for the first of these reasons that applies. The reason names the first such
  tree in the map, or the first such clone by name.

  | Reason | Felling a candidate would | Felling a culled tree, even a candidate, would |
  |-|-|-|
  | too few copies | leave its clone fewer than `--min-copies` standing trees | (never applies) |
  | needed by | leave another standing tree fewer partners than it had, and fewer than `--min-partners` | isolate a tree that wasn't isolated after the marked removals |
  | would make dominant | make a clone dominant that wasn't just before | make a clone dominant that wasn't after the marked removals |

- Only a tree that's barred at the end is listed as one that must stay, so one that `--most` alone
  leaves isn't. Every barred candidate is listed among the close relatives. A barred culled tree is
  listed among the culled trees, unless `--most` stopped the plan before its turn came. So a tree
  may be in both lists.

### Saving
- `--save` writes a map even if no tree is proposed.
- A folder or a broken link takes a name, just as a file does. A missing folder isn't made, so the
  map can't be written there.
- If the report is lost after the map was saved, the whole map stays.
