# Relatives Too Close Together

`relatives` checks a seed orchard's planting map against its pedigree. It reports close relatives
that can pollinate each other, trees with too few partners, and parents likely to dominate the
seed, and shows which of those faults the planned removals would create. It can also propose which
trees to fell.

Build it with `stet build -o relatives`, and try it on the orchard in example/:

    $ ./relatives check example
    15 trees: 1 dead, 3 marked for removal.
    Limits: kinship under 1/8, at least 3 partners, at most 20% of the seed.

    Faults that the removals would create (5):
      isolated  A1 (Aspa)  3 partners now, 2 without A2
      isolated  A5 (Foss)  3 partners now, 2 without A4
      isolated  C5 (Gran)  3 partners now, 2 without C4
      dominant  Dal        19.90% of the seed now, 25.76% after
      dominant  Gran       16.95% of the seed now, 20.67% after

    Faults that the removals would leave (2):
      isolated  C1 (Dal)   2 partners
      isolated  C2 (Haug)  1 partner

    Faults that the removals would clear (2):
      relatives  A1 (Aspa) and A2 (Brekke)  kinship 1/8, 6.0 m apart
      dominant   Foss                       20.68% of the seed now, 18.24% after

    4 faults now, and 7 after the removals.

    $ ./relatives sources example A1
    A1 (Aspa) gets pollen from:
      clone   trees  kinship   share  after removals
      Brekke      1      1/8  40.00%           0.00%
      Eide        1        0  40.00%          66.67%
      Foss        1        0  20.00%          33.33%

    $ ./relatives kinship example Aspa Brekke
    1/8

`sources` lists every tree if you name none. `check` takes these options:

| Option | Default | It's a fault if |
|-|-|-|
| `--close` | 1/8 | two partners have this kinship or more. Copies of one tree have at least 1/2, full siblings or a parent and child 1/4, half siblings 1/8 and first cousins 1/16 |
| `--min-partners` | 3 | a tree gets pollen from fewer clones than this, not counting its own |
| `--max-share` | 20 | one clone supplies more than this percentage of the seed's genes |

`check` exits with 1 if there would be faults after the removals, and with 0 if not. Any command
exits with 2 for a mistake in a file or an option, and with 3 if its output couldn't be written.

## Proposing which trees to fell
`plan` starts with the marked trees gone, and proposes more, one at a time. For an orchard of your own:

    $ ./relatives plan orchard --min-partners 2 --max-share 30 --save new-map.csv
    12 trees: 1 dead, 1 marked for removal.
    Limits: kinship under 1/8, at least 2 partners, at most 30% of the seed.

    Further removals (2):
      B3 (Brekke)  clears 4 pairs
      C1 (Eide)    clears 1 pair

    Close relatives that must stay (5):
      A2 (Gran)    would make Brekke dominant
      B2 (Gran)    needed by C3
      C2 (Brekke)  needed by B1
      C3 (Aspa)    too few copies
      C4 (Brekke)  would make Gran dominant

    Inbreeding of the seed: 14.17% without further removals, 7.50% with them.
    11 faults without further removals, and 5 with them.

At each turn it takes the tree with the greatest sum of weight times kinship over its partners that
are too close. It passes over one whose felling would leave too few copies of its clone, cost a tree
a partner that it needs, or make a clone dominant. So you can stop anywhere in the list, and have
added no fault. **It doesn't promise the fewest removals.** NOTES.md has the exact rules.

**A fault that's already there may get worse.** If so, the report lists it just before the inbreeding:

    Faults that the further removals would worsen (3):
      isolated  T2 (B)  1 partner without them, 0 with them
      dominant  C       25.00% of the seed without them, 50.00% with them
      dominant  D       25.00% of the seed without them, 50.00% with them

That compares the orchard after the marked removals with the orchard after all the proposed ones. It
has the trees that are isolated in both and have fewer partners, and the clones that are dominant in
both and whose printed share rises. To see what only the first few would do, use `--most`.

It takes the options of `check`, and these:

| Option | Default | What it does |
|-|-|-|
| `--cull` | | proposes this clone's standing trees first. It may be given several times |
| `--most` | no limit | proposes at most this many trees |
| `--min-copies` | 1 | keeps this many standing trees of each clone. An orchard of seedlings needs 0 |
| `--save` | | writes a new map to this file, with the proposed trees marked `remove` and every other cell as it was |

`plan` exits with 1 if any fault would remain, and with 0 if not. It never replaces a file: if the
name is taken it exits with 2, and if the map can't be written, with 3.

### Culling a poor clone
With `--cull CLONE`, that clone's standing trees come first, in the map's order, whether or not they
have close relatives. `--min-copies` doesn't apply to them, but they count toward `--most`, and
`--save` marks them. The clone's offspring aren't culled. A name that isn't in the pedigree exits
with 2.

**Culling adds no fault either, so some of the clone may be left.** A tree is passed over while
felling it would isolate another, or make a clone dominant. If that's still so at the end, the
report says why:

    $ ./relatives plan other-orchard --min-partners 2 --max-share 30 --cull Gran
    12 trees: 1 dead, 1 marked for removal.
    Limits: kinship under 1/8, at least 2 partners, at most 30% of the seed.

    Further removals (4):
      A1 (Foss)  clears 1 pair
      A2 (Gran)  clears 0 pairs
      C4 (Dal)   clears 1 pair
      C3 (Aspa)  clears 2 pairs

    Culled trees that must stay (1):
      B4 (Gran)  needed by A4

    Inbreeding of the seed: 5.97% without further removals, 0.00% with them.
    4 faults without further removals, and 0 with them.

Here A2 could only go once A1, which needed it, had gone. A culled tree that stays isn't a fault, so
it doesn't change the exit code. It stays even if the tree that needs it is to be culled too. To fell
it anyway, loosen `--min-partners` or `--max-share`, or mark it by hand and let `check` show what
that costs.

## The files
An orchard is a folder of four CSV files, in UTF-8 with commas. The first row names the columns,
and other columns are ignored. So is a line that's empty or has only spaces or tabs, which `--save`
keeps as it was. A *clone* is one genetic individual, with all its grafted copies. A seedling is a
clone that has one tree. The program reads nothing outside the folder, so a link to a file elsewhere
is refused.

| File | Columns | Each row is |
|-|-|-|
| map.csv | `tree,clone,x,y,status` | a tree, its position in meters, and `alive`, `dead` or `remove` |
| pedigree.csv | `clone,mother,father` | a clone or an ancestor. Every parent needs a row too. Leave an unknown parent empty |
| flowering.csv | `clone,start,end` | a clone's first and last days in flower, as in 2026-05-17. Every clone with a living tree needs one |
| weights.csv | `up_to,weight` | a band of distance in meters, nearest first, and the relative weight of pollen from a tree in it. No pollen comes from beyond the last |

**Don't type `"` as a ditto mark.** In CSV it opens a quoted cell, which would swallow the rows as far
as the next one. So a quoted cell is refused if it runs over more than one line and begins, spaces
aside, with a comma or a line break. That refuses a real note that begins so, too. It doesn't catch
a stray quote with other text after it, as in `" too`: if a later line has a quote that closes that
cell, the rows between are still read as one note. `check`'s count of trees would show that.

**Spell a clone's name the same way everywhere.** Two names *look alike* if they differ only by
invisible characters, by the kind of space inside them, or by Unicode's composed and decomposed
spellings, as of "Ås". A pedigree with rows for two such names is refused, and so is a name that only
looks like one with a row. The message gives both lines, so copy one name over the other. No other
likeness is noticed: `P1` and `p1` are two clones, and so are names that differ by an accent, by the
number of spaces, by `O` for `0` or by a similar letter from another alphabet. Trees' names aren't
checked for this.

Two living trees are *partners* if their distance has a weight above 0 and they flower on a common
day. A tree's pollen is shared among its partners by weight. Every tree that gets pollen bears an
equal crop, with half of the genes its own and half from that pollen. Note that:
- **Positions rounded to the centimeter need bands that end a little past the planting distance,**
  such as 6.02 for trees 6 m apart. A band allows only half a millimeter past its edge, so rounding
  could otherwise put a neighbor outside it, and relatives could be missed.
- **Only planted clones can be dominant.** A parent that has no tree in the map is never reported,
  however much of the seed descends from it.
- **Any weight above 0 makes partners,** however slight it is. So far-reaching pollen can make `plan`
  propose most of the trees. End the last band where pollen stops mattering to you.

The time depends on how many trees are in range of each other. At a spacing of 5 m, 10,000 trees
take under a second to check if pollen reaches 30 m, 2 seconds if it reaches 100 m, and some 20 if
it reaches them all. 100,000 trees take about 5 seconds at 30 m. `plan` takes 2 to 8 seconds for
10,000 trees at 30 m, with or without `--cull`, and about 20 for 40,000. For 10,000 trees of 25
clones it takes about 8 seconds at 100 m, 30 at 300 m and 45 at 500 m.

Some orchards take longer than those timings:
- **Many clones, with far-reaching pollen.** For 10,000 trees, `plan` takes about 70 seconds at 100 m
  if they're seedlings, and 3 minutes at 300 m if they're of 400 clones. It also slows, at 300 m to
  about 100 seconds, if `--max-share` holds back thousands of trees.
- **Deep pedigrees.** Seedlings with six generations of known parents can take `plan` a minute at
  30 m, and with eight, over two.
- **Long north-south orchards.** Neighbors are sought in a north-south strip, so `check` can take ten
  times as long on a strip of 100 m by 25 km as on a square. Swapping `x` and `y` avoids that.

## What's proved
The proofs are about what the program works out from the orchard that it has read, whenever it
finishes. **That the reports and the saved map show those results rightly is only tested.**

Kinship and pollen:
- Kinship equals the textbook recurrence exactly, in lowest terms, and is the same in both directions.
- A name finds the clone of that name and no other, and no two clones have names that look alike.
- A flowering period has the days from its start to its end, and no others.
- Two trees get the weight of the first band that reaches that far, allowing half a millimeter past
  its edge, or 0 if none does.
- All of a tree's partners are found, each once. None is dead, out of range, without a flowering day
  in common or, after the removals, marked.
- For `--min-partners`, each clone counts once, and the tree's own doesn't count.
- A tree's pollen from a clone adds up the weights of all that clone's copies among its partners.
- A clone's share of the seed adds up all its copies, as mothers and as fathers. It's an estimate
  that's never above the exact share, and is less than a billionth below it. So a clone is only
  called dominant if it's over the limit, and always is if it's over by a billionth or more.

`check`:
- It finds every pair of close relatives, isolated tree and dominant parent, each once, and invents
  none. Each is rightly classed as created, left or cleared by the removals, and has the right
  kinship, counts of partners or shares. The totals, now and after, are right too.
- Once it has printed its report, its exit code is 1 if any fault would be there after the removals,
  and otherwise 0.

`plan`, with or without `--cull`:
- Its removals add no fault to those left after the marked removals, even if you fell only the first
  few.
- It finds every isolated tree that all its removals leave with fewer partners, and every dominant
  clone whose share they raise, to the nearest 0.01%. Each is found once, with the right figures,
  and none is invented.
- It chooses no more trees than `--most`, none twice, and none that's dead or already marked.
- A culled tree is only said to have to stay if it's still standing, and felling it after the chosen
  trees would add a fault. Each is judged alone, so it may be safe to fell several of them together.
- Its two counts of faults are those that `check` would find after the removals, without and with
  the chosen trees marked. Its exit code is 1 if the second is above 0, and otherwise 0.
- It writes a file only with `--save`, and then prints no report unless the file was saved. The
  program's only way of writing a file refuses a name that's taken.

Reading the files, once they've been split into rows and cells:
- Each row of the map gives one tree, with that row's name, clone and status. A living tree has its
  clone's flowering period, which comes from a row with that clone's name.
- Each clone in the pedigree comes from a row, and has the mother and father that the row names.

## What's only tested
- Splitting the files into cells, and reading numbers, dates, positions, weights and options.
- Which names look alike, and the messages that say so.
- That a good file is accepted with all its pedigree and flowering rows, and that a bad one is refused.
- Passing the files and options to the calculations, and the exit code out of the program.
- The printed text: that every fault and removal is listed under the right heading, the wording and
  order, the percentages and distances, the removals that are named after "without", and all that
  `sources` and `kinship` do with the proved figures.
- Which tree `plan` chooses at each turn and when it stops, `--min-copies`, the pairs that each tree
  clears, the list of close relatives that must stay, the reason that's given for any tree that must
  stay, and the inbreeding of the seed.
- That `--cull` finds the named clones' trees and puts them first, and that none that must stay is
  left off its list.
- That a saved map marks just the chosen trees, so that `check` on it agrees with `plan`, and that
  it's written whole or not at all.
- That the calculations finish, how fast and in how much memory.

On generated orchards, the exit code and all that `check`, `plan` and `sources` print or save are
compared with a separate slow model, in src/model.tests. Kinship is compared with a count of every
way that genes can be passed down. Overflow and indexes are checked at run time where they aren't
proved, as is that every tree's clone is in the pedigree.
