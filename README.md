# Relatives Too Close Together

A seed orchard grows selected trees together, so that they pollinate one another and yield good
seed. `relatives` is a command that checks such an orchard's planting map against its pedigree. It
reports three kinds of *fault*: close relatives that can pollinate each other, trees with too few
partners, and parents likely to dominate the seed. It shows which faults your planned removals would
create, and it can propose which trees to fell.

Its calculations of kinship and of faults are [proved](#whats-proved). Splitting up the files,
choosing the trees to fell and printing the reports are [only tested](#whats-only-tested).

## A first run
In this folder, build the program with `stet build -o relatives`. Then check the orchard in
example/:

    $ ./relatives check example
    15 trees: 1 dead, 3 marked for removal.
    Limits: kinship under 1/8, at least 3 partners, at most 20% of the seed.

    Faults that the removals would create (5):
      isolated  A1 (Aspa)  3 partners now, 2 without A2
      isolated  A5 (Foss)  3 partners now, 2 without A4
      isolated  C5 (Gran)  3 partners now, 2 without C4
      dominant  Dal        19.90% of the seed now, 25.76% after
      dominant  Gran       16.95% of the seed now, 20.67% after

    Faults that the removals would leave (2):
      isolated  C1 (Dal)   2 partners
      isolated  C2 (Haug)  1 partner

    Faults that the removals would clear (2):
      relatives  A1 (Aspa) and A2 (Brekke)  kinship 1/8, 6.0 m apart
      dominant   Foss                       20.68% of the seed now, 18.24% after

    4 faults now, and 7 after the removals.

The names in parentheses are clones. A *clone* is one genetic individual, with all its grafted
copies, and a seedling is a clone that has one tree. Two living trees are *partners* if pollen
carries between them and they flower on a common day.

These options say what counts as a fault:

| Option | Default | It's a fault if |
|-|-|-|
| `--close` | 1/8 | two partners have this kinship or more. Copies of one tree have at least 1/2, full siblings or a parent and child 1/4, half siblings 1/8 and first cousins 1/16 |
| `--min-partners` | 3 | a tree gets pollen from fewer clones than this, not counting its own |
| `--max-share` | 20 | one clone supplies more than this percentage of the seed's genes |

`check` exits with 1 if there would be faults after the removals, and with 0 if not. Any command
exits with 2 for a mistake in a file or an option, and with 3 if its output couldn't be written.

## Describing your own orchard
An orchard is a folder of four CSV files, in UTF-8 with commas, so you can start from a copy of
example/. The first row of each file names its columns, and other columns are ignored.

| File | Columns | Each row is |
|-|-|-|
| map.csv | `tree,clone,x,y,status` | a tree, its position in meters, and `alive`, `dead` or `remove` |
| pedigree.csv | `clone,mother,father` | a clone or an ancestor. Every parent needs a row too. Leave an unknown parent empty |
| flowering.csv | `clone,start,end` | a clone's first and last days in flower, as in 2026-05-17. Every clone with a living tree needs one |
| weights.csv | `up_to,weight` | a band of distance in meters, nearest first, and the relative weight of pollen from a tree in it. No pollen comes from beyond the last |

Read the [warnings and limits](#warnings-and-limits) before you rely on a report.

## Looking at one tree, or one pair of clones
`sources` estimates where the trees that you name get their pollen, and lists every tree if you name
none. `kinship` prints the exact kinship of two clones.

    $ ./relatives sources example A1
    A1 (Aspa) gets pollen from:
      clone   trees  kinship   share  after removals
      Brekke      1      1/8  40.00%           0.00%
      Eide        1        0  40.00%          66.67%
      Foss        1        0  20.00%          33.33%

    $ ./relatives kinship example Aspa Brekke
    1/8

A tree's pollen is shared among its partners by the weights in weights.csv. Every tree that gets
pollen bears an equal crop, with half of the genes its own and half from that pollen.

## Proposing which trees to fell
`plan` starts with the marked trees gone, and proposes more, one at a time. The orchard in
example-plan/ has many close relatives:

    $ ./relatives plan example-plan --min-partners 2 --max-share 30 --save new-map.csv
    12 trees: 1 dead, 1 marked for removal.
    Limits: kinship under 1/8, at least 2 partners, at most 30% of the seed.

    Further removals (2):
      B3 (Brekke)  clears 4 pairs
      C1 (Eide)    clears 1 pair

    Close relatives that must stay (5):
      A2 (Gran)    would make Brekke dominant
      B2 (Gran)    needed by C3
      C2 (Brekke)  needed by B1
      C3 (Aspa)    too few copies
      C4 (Brekke)  would make Gran dominant

    Inbreeding of the seed: 14.17% without further removals, 7.50% with them.
    11 faults without further removals, and 5 with them.

At each turn it takes the tree with the greatest *burden*, which is the sum of weight times kinship
over its partners that are too close. It passes over one whose felling would leave too few copies of
its clone, cost a tree a partner that it needs, or make a clone dominant. So you can stop anywhere
in the list, and have added no fault. **It doesn't promise the fewest removals.** NOTES.md has the
exact rules.

It takes the options of `check`, and these:

| Option | Default | What it does |
|-|-|-|
| `--cull` | | proposes this clone's standing trees first. It may be given several times |
| `--most` | no limit | proposes at most this many trees |
| `--min-copies` | 1 | keeps this many standing trees of each clone. An orchard of seedlings needs 0 |
| `--save` | | writes a new map to this file, with the proposed trees marked `remove` and every other cell as it was |

`plan` exits with 1 if any fault would remain, and with 0 if not. It never replaces a file: if the
name is taken it exits with 2, and if the map can't be written, with 3.

### Culling a poor clone
With `--cull CLONE`, that clone's standing trees come first, in the map's order, whether or not they
have close relatives. `--min-copies` doesn't apply to them, but they count toward `--most`, and
`--save` marks them. The clone's offspring aren't culled. A name that isn't in the pedigree exits
with 2.

**Culling adds no fault either, so some of the clone may be left.** A tree is passed over while
felling it would isolate another, or make a clone dominant. If that's still so at the end, the
report says why:

    $ ./relatives plan example-plan --min-partners 2 --max-share 30 --cull Gran
    12 trees: 1 dead, 1 marked for removal.
    Limits: kinship under 1/8, at least 2 partners, at most 30% of the seed.

    Further removals (4):
      A2 (Gran)    clears 1 pair
      B3 (Brekke)  clears 4 pairs
      B1 (Eide)    clears 1 pair
      C4 (Brekke)  clears 1 pair

    Culled trees that must stay (1):
      B2 (Gran)  needed by A3

    Close relatives that must stay (2):
      C2 (Brekke)  needed by C1
      C3 (Aspa)    too few copies

    Inbreeding of the seed: 14.17% without further removals, 2.08% with them.
    11 faults without further removals, and 3 with them.

A culled tree that stays isn't a fault, so it doesn't change the exit code. It stays even if the
tree that needs it is to be culled too. To fell it anyway, loosen `--min-partners` or `--max-share`,
or mark it by hand and let `check` show what that costs.

### Faults that get worse
**A fault that's already there may get worse,** with or without `--cull`. If so, the report lists it
just before the inbreeding:

    $ ./relatives plan example --cull Dal
    15 trees: 1 dead, 3 marked for removal.
    Limits: kinship under 1/8, at least 3 partners, at most 20% of the seed.

    Further removals (1):
      A3 (Dal)  clears 0 pairs

    Culled trees that must stay (2):
      B5 (Dal)  needed by B4
      C1 (Dal)  needed by B1

    Faults that the further removals would worsen (1):
      dominant  Gran  20.67% of the seed without them, 20.83% with them

    Inbreeding of the seed: 0.00% without further removals, 0.00% with them.
    7 faults without further removals, and 7 with them.

That list compares the orchard after the marked removals with the orchard after all the proposed
ones. It has the trees that are isolated in both and have fewer partners, and the clones that are
dominant in both and whose printed share rises. To see what only the first few would do, use
`--most`.

## Warnings and limits
- **Positions rounded to the centimeter need bands that end a little past the planting distance,**
  such as 6.02 for trees 6 m apart. A band allows only half a millimeter past its edge, so rounding
  could otherwise put a neighbor outside it, and relatives could be missed.
- **Only planted clones can be dominant.** A parent that has no tree in the map is never reported,
  however much of the seed descends from it.
- **Any weight above 0 makes partners,** however slight it is. So far-reaching pollen can make
  `plan` propose most of the trees. End the last band where pollen stops mattering to you.
- **Don't type `"` as a ditto mark.** In CSV it opens a quoted cell, which would swallow the rows as
  far as the next one. So a quoted cell is refused if it runs over more than one line and begins,
  spaces aside, with a comma or a line break. That refuses a real note that begins so, too. It
  doesn't catch a stray quote with other text after it, as in `" too`: if a later line has a quote
  that closes that cell, the rows between are still read as one note. `check`'s count of trees would
  show that.
- **Spell a clone's name the same way everywhere.** Two names *look alike* if they differ only by
  invisible characters, by the kind of space inside them, or by Unicode's composed and decomposed
  spellings, as of "Ås". A pedigree with rows for two such names is refused, and so is a name that
  only looks like one with a row. The message gives both lines, so copy one name over the other. No
  other likeness is noticed: `P1` and `p1` are two clones, and so are names that differ by an
  accent, by the number of spaces, by `O` for `0` or by a similar letter from another alphabet.
  Trees' names aren't checked for this.
- **A line that's empty, or has only spaces or tabs, is ignored,** and `--save` keeps it as it was.
- **The program reads nothing outside the orchard's folder,** so a link to a file elsewhere is
  refused.

## How long it takes
The time depends on how many trees are in range of each other. These rough times are for trees 5 m
apart. `--cull` makes little difference to them.

| Trees | Pollen reaches | `check` | `plan` |
|-|-|-|-|
| 10,000 | 30 m | under 1 s | 2 to 8 s |
| 10,000 of 25 clones | 100 m | 2 s | 8 s |
| 10,000 of 25 clones | 300 m | 8 s | 30 s |
| 10,000 of 25 clones | 500 m | 12 s | 45 s |
| 10,000 | all of them | 20 s | not timed |
| 40,000 | 30 m | 2 s | 20 s |
| 100,000 | 30 m | 5 s | not timed |

`plan` takes longer where pollen carries far among many clones, and where the pedigree is deep. Each
of these orchards has 10,000 trees:

| The orchard | Pollen reaches | `plan` |
|-|-|-|
| Seedlings | 100 m | 70 s |
| 400 clones | 300 m | 3 minutes |
| Thousands of trees held back by `--max-share` | 300 m | 100 s |
| Seedlings with six generations of known parents | 30 m | 1 minute |
| Seedlings with eight generations | 30 m | over 2 minutes |

A long north-south orchard is slow too. Neighbors are sought in a north-south strip, so `check` can
take ten times as long on a strip of 100 m by 25 km as on a square. Swapping `x` and `y` avoids
that.

## What's proved
The proofs are about what the program works out from the orchard that it has read, whenever it
finishes. **That the reports and the saved map show those results rightly is only tested.**

These things are proved of kinship and pollen:
- Kinship equals the textbook recurrence exactly, in lowest terms, and is the same in both
  directions.
- A name finds the clone of that name and no other, and no two clones have names that look alike.
- A flowering period has the days from its start to its end, and no others.
- Two trees get the weight of the first band that reaches that far, allowing half a millimeter past
  its edge, or 0 if none does.
- All of a tree's partners are found, each once. None is dead, out of range, without a flowering day
  in common or, after the removals, marked.
- For `--min-partners`, each clone counts once, and the tree's own doesn't count.
- A tree's pollen from a clone adds up the weights of all that clone's copies among its partners.
- A clone's share of the seed adds up all its copies, as mothers and as fathers. It's an estimate
  that's never above the exact share, and is less than a billionth below it. So a clone is only
  called dominant if it's over the limit, and always is if it's over by a billionth or more.

These are proved of `check`:
- It finds every pair of close relatives, isolated tree and dominant parent, each once, and invents
  none. Each is rightly classed as created, left or cleared by the removals, and has the right
  kinship, counts of partners or shares. The totals, now and after, are right too.
- Once it has printed its report, its exit code is 1 if any fault would be there after the removals,
  and otherwise 0.

These are proved of `plan`, with or without `--cull`:
- Its removals add no fault to those left after the marked removals, even if you fell only the first
  few.
- It finds every isolated tree that all its removals leave with fewer partners, and every dominant
  clone whose share they raise, to the nearest 0.01%. Each is found once, with the right figures,
  and none is invented.
- It chooses no more trees than `--most`, none twice, and none that's dead or already marked.
- A culled tree is only said to have to stay if it's still standing, and felling it after the chosen
  trees would add a fault. Each is judged alone, so it may be safe to fell several of them together.
- Its two counts of faults are those that `check` would find after the removals, without and with
  the chosen trees marked. Its exit code is 1 if the second is above 0, and otherwise 0.
- It writes a file only with `--save`, and then prints no report unless the file was saved. The
  program's only way of writing a file refuses a name that's taken.

These are proved of reading the files, once they've been split into rows and cells:
- Each row of the map gives one tree, with that row's name, clone and status. A living tree has its
  clone's flowering period, which comes from a row with that clone's name.
- Each clone in the pedigree comes from a row, and has the mother and father that the row names.

## What's only tested
Tests check the following on many inputs, but no proof covers them:
- The files are split into the right cells, and numbers, dates, positions, weights and options are
  read rightly.
- The right names are taken to look alike, and the messages say so.
- A good file is accepted with all its pedigree and flowering rows, and a bad one is refused.
- The files and options reach the calculations, and the exit code gets out of the program.
- Every fault and removal is printed under the right heading, with the right wording, order,
  percentages and distances, and the right removals are named after "without". `sources` and
  `kinship` show the proved figures rightly.
- `plan` chooses the right tree at each turn, keeps `--min-copies` and stops when it should. It's
  right about the pairs that each tree clears, the close relatives that must stay, the reason that
  it gives for any tree that must stay, and the inbreeding of the seed.
- `--cull` finds the named clones' trees and puts them first, and leaves none that must stay off its
  list.
- A saved map marks just the chosen trees, so that `check` on it agrees with `plan`, and it's
  written whole or not at all.
- The calculations finish, in reasonable time and memory.

On generated orchards, the exit code and all that `check`, `plan` and `sources` print or save are
compared with a separate slow model, in src/model.tests. Kinship is compared with a count of every
way that genes can be passed down. Overflow and indexes are checked at run time where they aren't
proved, as is that every tree's clone is in the pedigree.

To run the proofs and the tests, use `stet prove --thorough` and `stet test --thorough --scripts`.
Without `--thorough`, the scripts get a build that's too slow for their time limits.
