# Notes

## Open questions
The spec leaves these open. Each has the answer that the program gives today.

- **How close is too close, how few is too few, and how much dominates?** A kinship of 1/8 or more
  (half siblings), fewer than 3 partners, and more than 20% of the seed. Each has an option.
- **Are relatives a fault if they stand within range but never flower together?** No. They can't
  pollinate each other, so they aren't reported.
- **Does a close relative count toward a tree's partners?** Yes, unless it's a copy of the tree
  itself. The pair is reported as close relatives anyway.
- **Do trees differ in how much seed and pollen they bear?** The spec supplies no such figures, so
  all count alike. A tree's own pollen, and pollen from outside the orchard, are left out.

## Rules that must always hold
1. Kinship is exact, and is the same in both directions.
2. Grafted copies of one tree are one individual: they are relatives of each other, they count
   once as a partner, and their shares of the seed are added up.
3. A dead tree is never a pollen partner, and nor are two trees that don't flower on a common day.
4. No close relatives that can pollinate each other go unreported.
5. A fault is blamed on the removals only if it isn't there now and would be there after them, and
   every such fault is shown.
6. A mistake in a file is refused, and never guessed at.
