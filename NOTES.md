# Notes

## Open questions
The spec leaves these open. Each has the answer that the program gives today.

- **How close is too close, how few is too few, and how much dominates?** A kinship of 1/8 or more
  (half siblings), fewer than 3 partners, and more than 20% of the seed. Each has an option.
- **Are relatives a fault if they stand within range but never flower together?** No. They can't
  pollinate each other, so they aren't reported.
- **Does a close relative count toward a tree's partners?** Yes, unless it's a copy of the tree
  itself. The pair is reported as close relatives anyway.
- **Do trees differ in how much seed and pollen they bear?** The spec supplies no such figures, so
  all count alike. A tree's own pollen, and pollen from outside the orchard, are left out.
- **Is a billionth close enough for a share of the seed?** It's taken to be. A clone that's over the
  limit by less than that may not count as dominant, so rule 5 is about the estimated shares.
  For example, take trees of clones A, B, B and A at 0, 1, 4 and 5 m, with a weight of 1,000,000
  up to 1 m and 0.000001 up to 3 m. B supplies 50.000000000025% of the seed, and passes
  `--max-share 50`. Exact sums would settle such a case, but cost time on a large orchard.
- **How exact is the survey?** It's taken to be good to half a millimeter. If positions were rounded
  to the centimeter, and a band ends just at the planting distance, some neighbors fall outside it,
  and relatives among them go unreported. Ending each band a little farther out avoids that. The
  alternative is an option for the margin.
- **Should the pedigree be checked for names that look like slips?** It isn't. A row for a parent
  called "unknown" makes relatives of all its offspring. Rows for both "P1" and "p1", or for "Ås"
  typed in two ways, make two clones, and hide a relationship. Refusing those would also refuse
  real names that differ only in case.
- **May orchards share one pedigree by a link?** No. A link that leaves the orchard's folder is
  refused as "access is denied". Following it would mean letting the program read other folders.

## Rules that must always hold
1. Kinship is exact, and is the same in both directions.
2. Grafted copies of one tree are one individual: they are relatives of each other, they count
   once as a partner, and their shares of the seed are added up.
3. A dead tree is never a pollen partner, and nor are two trees that don't flower on a common day.
4. No close relatives that can pollinate each other go unreported.
5. A fault is blamed on the removals only if it isn't there now and would be there after them, and
   every such fault is shown.
6. A mistake in a file is refused, and never guessed at.

## Other rules
- Flowering comes round every year, so only the months and days of two periods are compared. A
  period may run over New Year, and one that ends a year or more after its start is refused.
- All copies of a clone flower together. One common day makes two trees partners, and a longer
  overlap doesn't add to the weight.
- An unknown parent is related to nobody, and isn't inbred. One clone may be both parents.
- A parent with no row in the pedigree is refused, since a misspelling would hide a relationship.
- Names are compared exactly, apart from spaces of any kind around them. Column names and statuses
  may be in any case. Only a column that's ignored may repeat a heading.
- A dead tree needs a position and a clone in the pedigree, but no flowering period.
- Positions and bands are rounded to six decimal places, and a weight may have no more. Coordinates
  go up to 100,000 km either way, bands to 1,000 km and weights to 1,000,000.
- A band includes its outer edge and half a millimeter more, so rounding never moves a tree out of
  it. Two trees may share a position, which is in the first band.
- A map with no trees is refused, and so is a weighting with no weight above 0.
- Pollen from another copy of a tree's own clone counts among its sources, and sets seed.
- A share of the seed is estimated from below, to within a billionth, so one that's exactly on the
  limit is never a fault. Printed percentages are rounded, after the comparison.
- A fault that the removals would only make worse is listed as one that they leave, with both
  figures. Removing an isolated tree clears its fault.
- Within each list, relatives come first and then isolated trees, in the map's order, and then
  dominant parents by name.
