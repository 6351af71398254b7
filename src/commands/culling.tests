// `plan --cull`: the order of the culled trees, and which of them must stay.
import server/scenarios { CommandResult, run_command }
import ../main { with_orchard }
import ../samples { grafts, grafts_limits, grafts_plan, map_of, seedlings, strangers }

test "a culled clone's standing trees go first, down to the last copy" with scenarios {
  expected = """
    12 trees: 1 dead, 1 marked for removal.
    Limits: kinship under 1/8, at least 2 partners, at most 30% of the seed.

    Further removals (3):
      A1 (Foss)  clears 1 pair
      B1 (Foss)  clears 0 pairs
      C4 (Dal)   clears 1 pair

    Close relatives that must stay (3):
      B2 (Dal)     too few copies
      C2 (Brekke)  too few copies
      C3 (Aspa)    needed by C2

    Inbreeding of the seed: 5.97% without further removals, 2.53% with them.
    4 faults without further removals, and 2 with them.

    """
  with_orchard(grafts(), () => {
    expect run_command("plan o --min-partners 2 --max-share 30 --cull Foss")
      == CommandResult { exit_code: 1, stdout: expected }
  })
}

test "culled trees go in the map's order, however often and in whatever order they're named"
    with scenarios {
  expected = """
    12 trees: 1 dead, 1 marked for removal.
    Limits: kinship under 1/8, at least 1 partner, at most 50% of the seed.

    Further removals (6):
      A1 (Foss)  clears 1 pair
      A2 (Gran)  clears 0 pairs
      B1 (Foss)  clears 0 pairs
      B4 (Gran)  clears 0 pairs
      C4 (Dal)   clears 1 pair
      C3 (Aspa)  clears 2 pairs

    Inbreeding of the seed: 5.97% without further removals, 0.00% with them.
    4 faults without further removals, and 0 with them.

    """
  with_orchard(grafts(), () => {
    expect run_command("plan o --min-partners 1 --max-share 50 --cull Gran --cull Foss --cull Gran")
      == CommandResult { stdout: expected }
  })
}

test "culled trees count toward --most, and one that's left isn't short of copies" with scenarios {
  expected = """
    12 trees: 1 dead, 1 marked for removal.
    Limits: kinship under 1/8, at least 1 partner, at most 50% of the seed.

    Further removals (3):
      A1 (Foss)  clears 1 pair
      B1 (Foss)  clears 0 pairs
      B2 (Dal)   clears 1 pair

    Close relatives that must stay (2):
      C2 (Brekke)  too few copies
      C3 (Aspa)    needed by C2

    Inbreeding of the seed: 5.97% without further removals, 4.11% with them.
    4 faults without further removals, and 2 with them.

    """
  with_orchard(grafts(), () => {
    expect run_command("plan o --min-partners 1 --max-share 50 --cull Foss --cull Dal --most 3")
      == CommandResult { exit_code: 1, stdout: expected }
  })
}

test "culling a parent that has no tree changes nothing" with scenarios {
  with_orchard(grafts(), () => {
    expect run_command("plan o {grafts_limits} --cull P") == CommandResult { stdout: grafts_plan }
  })
}

test "a culled seedling goes without --min-copies 0" with scenarios {
  expected = """
    9 trees: 0 dead, 0 marked for removal.
    Limits: kinship under 1/8, at least 1 partner, at most 50% of the seed.

    Further removals (1):
      T2 (S2)  clears 2 pairs

    Close relatives that must stay (2):
      T6 (S6)  too few copies
      T7 (S7)  too few copies

    Inbreeding of the seed: 3.85% without further removals, 2.62% with them.
    4 faults without further removals, and 2 with them.

    """
  with_orchard(seedlings(), () => {
    expect run_command("plan o --min-partners 1 --max-share 50 --cull S2")
      == CommandResult { exit_code: 1, stdout: expected }
  })
}

// A2 can only go once A1, which needs it, has gone.
test "a culled tree may go after a close relative, and one that stays is no fault" with scenarios {
  expected = """
    12 trees: 1 dead, 1 marked for removal.
    Limits: kinship under 1/8, at least 2 partners, at most 30% of the seed.

    Further removals (4):
      A1 (Foss)  clears 1 pair
      A2 (Gran)  clears 0 pairs
      C4 (Dal)   clears 1 pair
      C3 (Aspa)  clears 2 pairs

    Culled trees that must stay (1):
      B4 (Gran)  needed by A4

    Inbreeding of the seed: 5.97% without further removals, 0.00% with them.
    4 faults without further removals, and 0 with them.

    """
  with_orchard(grafts(), () => {
    expect run_command("plan o {grafts_limits} --cull Gran") == CommandResult { stdout: expected }
  })
}

// T1 is passed over for T5, but T6's turn never comes.
test "with --most, only a culled tree that had its turn is said to have to stay" with scenarios {
  map = map_of([
    "T1,A,0,0,alive", "T2,B,6,0,alive", "T3,C,100,0,alive", "T4,D,106,0,alive", "T5,A,200,0,alive",
    "T6,A,300,0,alive",
  ])
  expected = """
    6 trees: 0 dead, 0 marked for removal.
    Limits: kinship under 1/8, at least 0 partners, at most 30% of the seed.

    Further removals (1):
      T5 (A)  clears 0 pairs

    Culled trees that must stay (1):
      T1 (A)  would make C dominant

    Inbreeding of the seed: 0.00% without further removals, 0.00% with them.
    0 faults without further removals, and 0 with them.

    """
  with_orchard(strangers(map), () => {
    expect run_command("plan o --min-partners 0 --max-share 30 --cull A --most 1")
      == CommandResult { stdout: expected }
  })
}

// Plants trees of `grafts` along a line, from rows of `tree,clone,x`. Expects their plan to have
// just these lists, between its two opening lines and its two closing ones.
fn expect_lists(rows: [Str], options: Str, lists: Str) {
  with_orchard(grafts(map_of(rows.map(row => "{row},0,alive"))), () => {
    parts = run_command("plan o {options}").stdout.split_text("\n\n").list()
    expect parts[1..parts.size - 1].join("\n") == lists
  })
}

test "a culled tree stays if a neighbor needs it, and that's said once its turn has come"
    with scenarios {
  rows = ["T1,Foss,0", "T2,Eide,6", "T3,Foss,12"]
  options = "--min-partners 1 --max-share 100 --cull Foss"
  first = "Further removals (1):\n  T1 (Foss)  clears 0 pairs"
  (most, rest) =
    each(("", "\nCulled trees that must stay (1):\n  T3 (Foss)  needed by T2"), ("--most 1", ""))
  expect_lists(rows, "{options} {most}", first + rest)
}

test "a culled tree stays if another clone would become dominant, and later ones still go"
    with scenarios {
  rows = ["T1,Foss,0", "T2,Dal,6", "T3,Eide,100", "T4,Gran,106", "T5,Foss,200"]
  expect_lists(
    rows,
    "--min-partners 0 --max-share 30 --cull Foss {each("", "--most 1")}",
    """
      Further removals (1):
        T5 (Foss)  clears 0 pairs
      Culled trees that must stay (1):
        T1 (Foss)  would make Eide dominant
      """,
  )
}

test "a culled tree goes as soon as the tree that needed it has gone" with scenarios {
  rows = ["T1,Foss,0", "T2,Gran,-6", "T3,Eide,6", "T4,Dal,12", "T5,Foss,18"]
  expect_lists(
    rows,
    "--min-partners 1 --max-share 100 --cull Foss --cull Gran",
    """
      Further removals (3):
        T2 (Gran)  clears 0 pairs
        T1 (Foss)  clears 0 pairs
        T5 (Foss)  clears 0 pairs
      """,
  )
}

test "a tree that's isolated already doesn't hold back a culled one" with scenarios {
  expect_lists(
    ["T1,Foss,0", "T2,Eide,6"],
    "--min-partners 2 --max-share 100 --cull Foss",
    """
      Further removals (1):
        T1 (Foss)  clears 0 pairs
      Faults that the further removals would worsen (1):
        isolated  T2 (Eide)  1 partner without them, 0 with them
      """,
  )
}

// Eide has 3/8 of the seed at first, 1/3 without T1, and 1/2 without T3 too.
test "a clone that was dominant at first doesn't hold back a culled tree" with scenarios {
  rows = [
    "T1,Foss,0", "T2,Eide,6", "T3,Foss,100", "T4,Dal,106",
    "T5,Eide,200", "T6,Gran,206", "T7,Eide,300", "T8,Brekke,306",
  ]
  expect_lists(
    rows,
    "--min-partners 0 --max-share 35 --cull Foss",
    """
      Further removals (2):
        T1 (Foss)  clears 0 pairs
        T3 (Foss)  clears 0 pairs
      Faults that the further removals would worsen (1):
        dominant  Eide  37.50% of the seed without them, 50.00% with them
      """,
  )
}
