// `check`, from the command line to its report and exit code.
import server/scenarios { CommandResult, run_command }
import ../main { with_orchard }
import ../model { Files, World }
import ../samples { example, grafts, half_siblings, map_of, options_of, pedigree_of }

test "the example's whole report" with scenarios {
  expected = """
    15 trees: 1 dead, 3 marked for removal.
    Limits: kinship under 1/8, at least 3 partners, at most 20% of the seed.

    Faults that the removals would create (5):
      isolated  A1 (Aspa)  3 partners now, 2 without A2
      isolated  A5 (Foss)  3 partners now, 2 without A4
      isolated  C5 (Gran)  3 partners now, 2 without C4
      dominant  Dal        19.90% of the seed now, 25.76% after
      dominant  Gran       16.95% of the seed now, 20.67% after

    Faults that the removals would leave (2):
      isolated  C1 (Dal)   2 partners
      isolated  C2 (Haug)  1 partner

    Faults that the removals would clear (2):
      relatives  A1 (Aspa) and A2 (Brekke)  kinship 1/8, 6.0 m apart
      dominant   Foss                       20.68% of the seed now, 18.24% after

    4 faults now, and 7 after the removals.

    """
  with_orchard(example(), () => {
    expect run_command("check o") == CommandResult { exit_code: 1, stdout: expected }
  })
}

test "check reports close relatives that pollinate each other" with scenarios {
  with_orchard(example(), () => {
    checked = run_command("check o")
    expect checked.stdout.contains("A1 (Aspa) and A2 (Brekke)")
    expect checked.stdout.contains("kinship 1/8, 6.0 m apart\n")

    // C3 is Brekke too, and stands beside B4, which is Aspa. But it's dead.
    expect not checked.stdout.contains("C3")
    expect not run_command("check o --close 0.126").stdout.contains("relatives")
    expect run_command("check o --close 2").exit_code == 2
  })
}

// The first pair is from a staggered planting at 6 m, and is 5.9999997 m apart as written. The
// second is on the diagonal of a square one, at 8.48528 m.
test "relatives just inside the last band are reported, whatever the decimals" with scenarios {
  (first, second, up_to) = each(("3,15.588457", "0,20.784609", "6"), ("0,0", "6,6", "8.4853"))
  map = map_of(["T1,Aspa,{first},alive", "T2,Brekke,{second},alive"])
  with_orchard(Files { ..grafts(map), weights: "up_to,weight\n{up_to},1" }, () => {
    checked = run_command("check o --min-partners 0 --max-share 100")
    expect checked.exit_code == 1
    expect checked.stdout.contains("relatives  T1 (Aspa) and T2 (Brekke)  kinship 1/8")
  })
}

// All three clones are full siblings. T3 is a millimeter past the band, and C flowers a day late.
test "a pair is a fault half a millimeter past the band, and by one day over New Year"
    with scenarios {
  files = Files {
    pedigree: pedigree_of(["P,,", "Q,,", "A,P,Q", "B,P,Q", "C,P,Q"]),
    flowering: """
      clone,start,end
      A,2025-12-20,2026-01-10
      B,2019-01-10,2019-01-25
      C,2026-01-11,2026-01-25
      """,
    map: map_of([
      "T1,A,0,0,alive", "T2,B,6.0005,0,alive", "T3,B,-6.001,0,alive", "T4,C,0,-6,alive",
    ]),
    weights: "up_to,weight\n6,1",
  }

  expected = """
    4 trees: 0 dead, 0 marked for removal.
    Limits: kinship under 1/4, at least 0 partners, at most 100% of the seed.

    Faults (1):
      relatives  T1 (A) and T2 (B)  kinship 1/4, 6.0 m apart

    1 fault.

    """
  with_orchard(files, () => {
    expect run_command("check o --close 0.25 --min-partners 0 --max-share 100")
      == CommandResult { exit_code: 1, stdout: expected }
  })
}

test "check names the removals that would isolate a tree" with scenarios {
  with_orchard(example(), () => {
    checked = run_command("check o")
    expect checked.exit_code == 1
    expect checked.stdout.contains("A1 (Aspa)  3 partners now, 2 without A2\n")
    lenient = run_command("check o --min-partners 1 --max-share 26")
    expect lenient.exit_code == 0 and not lenient.stdout.contains("isolated")
  })
}

// A2 and A3 are copies of Eide, so both have to go for A1 to lose it. A5 isn't named, since another
// Gran stays, and nor is A7, which is a copy of A1 itself.
test "check names every removal that costs a tree a partner, in the map's order" with scenarios {
  map = """
    tree,clone,x,y,status
    A1,Dal,0,0,alive
    A4,Foss,3,0,remove
    A3,Eide,-1,0,remove
    A2,Eide,1,0,remove
    A5,Gran,0,1,remove
    A6,Gran,0,2,alive
    A7,Dal,0,3,remove
    """
  with_orchard(grafts(map), () => {
    expect run_command("check o").stdout
      .contains("  isolated  A1 (Dal)   3 partners now, 1 without A4, A3, A2\n")
  })
}

test "one removal can create some faults, leave one and clear another" with scenarios {
  map = map_of([
    "T1,A,0,0,alive", "T2,B,6,0,remove", "T3,C,12,0,alive", "T4,D,18,0,alive", "T5,E,50,0,alive",
    "T6,A,56,0,dead",
  ])
  expected = """
    6 trees: 1 dead, 1 marked for removal.
    Limits: kinship under 1/8, at least 1 partner, at most 40% of the seed.

    Faults that the removals would create (3):
      isolated  T1 (A)  1 partner now, 0 without T2
      dominant  C       31.25% of the seed now, 50.00% after
      dominant  D       18.75% of the seed now, 50.00% after

    Faults that the removals would leave (1):
      isolated  T5 (E)  0 partners

    Faults that the removals would clear (1):
      relatives  T1 (A) and T2 (B)  kinship 1/8, 6.0 m apart

    2 faults now, and 4 after the removals.

    """
  with_orchard(half_siblings(map), () => {
    expect run_command("check o --min-partners 1 --max-share 40")
      == CommandResult { exit_code: 1, stdout: expected }
  })
}

// Two copies of one tree stand beside a third tree, and a fourth is far from them all.
test "with no tree marked, the faults are in one list" with scenarios {
  expected = """
    4 trees: 0 dead, 0 marked for removal.
    Limits: kinship under 1/8, at least 1 partner, at most 50% of the seed.

    Faults (3):
      same clone  T1 (Dal) and T2 (Dal)  kinship 1/2, 5.0 m apart
      isolated    T4 (Foss)              0 partners
      dominant    Dal                    66.67% of the seed

    3 faults.

    """
  map = map_of(["T1,Dal,3,4,alive", "T2,Dal,0,0,alive", "T3,Eide,3,0,alive", "T4,Foss,99,0,alive"])
  with_orchard(grafts(map), () => {
    expect run_command("check o --min-partners 1 --max-share 50")
      == CommandResult { exit_code: 1, stdout: expected }
    expect run_command("sources o T4") == CommandResult { stdout: "T4 (Foss) gets no pollen.\n" }
  })
}

test "removing every tree clears every fault" with scenarios {
  with_orchard(grafts(map_of(["T1,Dal,0,0,remove", "T2,Dal,1,0,remove"])), () => {
    checked = run_command("check o")
    expect checked.exit_code == 0
      and checked.stdout.ends_with("4 faults now, and 0 after the removals.\n")
  })
}

// A trace of pollen between the two copies of Eide puts it at 50.0025%.
test "a share that only just crosses the limit shows both figures" with scenarios {
  map = map_of(["T1,Dal,0,0,alive", "T2,Eide,1,0,alive", "T3,Eide,4,0,remove", "T4,Dal,5,0,remove"])
  with_orchard(Files { ..grafts(map), weights: "up_to,weight\n1,1\n3,0.0001" }, () => {
    checked = run_command("check o --close 1 --min-partners 1 --max-share 50")
    expect checked.exit_code == 0
    expect checked.stdout.contains(
      "clear (1):\n  dominant  Eide  50.00% of the seed now, 50.00% after\n"
    )
  })
}

test "all that check and sources print, and the exit code, match the model" (world: World)
    with scenarios {
  exit_code: u8 = if world.faults(true).is_empty() { 0 } else { 1 }
  with_orchard(world.files(), () => {
    expect run_command("check o {options_of(world)}")
      == CommandResult { exit_code, stdout: world.report() }
    expect run_command("sources o") == CommandResult { stdout: world.sources() }
  })
}
