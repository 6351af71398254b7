// What `plan` proposes for close relatives, and the faults that it says would get worse.
import server/scenarios { CommandResult, run_command }
import ../main { with_orchard }
import ../model { Culls, Files, Level, Pick, Request, World }
import ../samples { grafts, grafts_limits, grafts_plan, map_of, options_of, seedlings, strangers }

test "plan proposes removals until no relatives are too close" with scenarios {
  with_orchard(grafts(), () => {
    expect run_command("plan o {grafts_limits}") == CommandResult { stdout: grafts_plan }
  })
}

test "plan stops at --most, and lists only the barred trees as having to stay" with scenarios {
  expected = """
    12 trees: 1 dead, 1 marked for removal.
    Limits: kinship under 1/8, at least 2 partners, at most 30% of the seed.

    Further removals (1):
      A1 (Foss)  clears 1 pair

    Close relatives that must stay (2):
      C2 (Brekke)  too few copies
      C3 (Aspa)    needed by C4

    Inbreeding of the seed: 5.97% without further removals, 2.58% with them.
    4 faults without further removals, and 3 with them.

    """
  with_orchard(grafts(), () => {
    expect run_command("plan o {grafts_limits} --most 1")
      == CommandResult { exit_code: 1, stdout: expected }
  })
}

test "plan gives each kind of reason why a tree must stay" with scenarios {
  map = """
    tree,clone,x,y,status
    A1,Gran,0,0,dead
    A2,Gran,6,0,alive
    A3,Foss,12,0,alive
    A4,Brekke,18,0,alive
    B1,Eide,0,6,alive
    B2,Gran,6,6,alive
    B3,Brekke,12,6,alive
    B4,Brekke,18,6,remove
    C1,Eide,0,12,alive
    C2,Brekke,6,12,alive
    C3,Aspa,12,12,alive
    C4,Brekke,18,12,alive
    """
  expected = """
    12 trees: 1 dead, 1 marked for removal.
    Limits: kinship under 1/8, at least 2 partners, at most 30% of the seed.

    Further removals (2):
      B3 (Brekke)  clears 4 pairs
      C1 (Eide)    clears 1 pair

    Close relatives that must stay (5):
      A2 (Gran)    would make Brekke dominant
      B2 (Gran)    needed by C3
      C2 (Brekke)  needed by B1
      C3 (Aspa)    too few copies
      C4 (Brekke)  would make Gran dominant

    Inbreeding of the seed: 14.17% without further removals, 7.50% with them.
    11 faults without further removals, and 5 with them.

    """
  with_orchard(grafts(map), () => {
    expect run_command("plan o {grafts_limits}") == CommandResult { exit_code: 1, stdout: expected }
  })
}

test "plan fells seedlings only with --min-copies 0" with scenarios {
  by_default = """
    9 trees: 0 dead, 0 marked for removal.
    Limits: kinship under 1/8, at least 1 partner, at most 50% of the seed.

    No further removals.

    Close relatives that must stay (5):
      T1 (S1)  too few copies
      T2 (S2)  too few copies
      T3 (S3)  too few copies
      T6 (S6)  too few copies
      T7 (S7)  too few copies

    Inbreeding of the seed: 3.85% without further removals, 3.85% with them.
    4 faults without further removals, and 4 with them.

    """
  with_no_copies = """
    9 trees: 0 dead, 0 marked for removal.
    Limits: kinship under 1/8, at least 1 partner, at most 50% of the seed.

    Further removals (2):
      T6 (S6)  clears 1 pair
      T2 (S2)  clears 2 pairs

    Inbreeding of the seed: 3.85% without further removals, 0.00% with them.
    4 faults without further removals, and 1 with them.

    """
  with_orchard(seedlings(), () => {
    command = "plan o --min-partners 1 --max-share 50"
    expect run_command(command) == CommandResult { exit_code: 1, stdout: by_default }
    expect run_command("{command} --min-copies 0")
      == CommandResult { exit_code: 1, stdout: with_no_copies }
  })
}

// Two pairs of trees stand far apart. T2 is of this clone.
fn two_pairs(second: Str) -> Files {
  strangers(map_of([
    "T1,A,0,0,alive",
    "T2,{second},6,0,alive",
    "T3,C,50,0,alive",
    "T4,D,56,0,alive",
  ]))
}

test "plan lists the faults that culling would worsen" with scenarios {
  expected = """
    4 trees: 0 dead, 0 marked for removal.
    Limits: kinship under 1/8, at least 3 partners, at most 20% of the seed.

    Further removals (1):
      T1 (A)  clears 0 pairs

    Faults that the further removals would worsen (3):
      isolated  T2 (B)  1 partner without them, 0 with them
      dominant  C       25.00% of the seed without them, 50.00% with them
      dominant  D       25.00% of the seed without them, 50.00% with them

    Inbreeding of the seed: 0.00% without further removals, 0.00% with them.
    8 faults without further removals, and 5 with them.

    """
  with_orchard(two_pairs("B"), () => {
    expect run_command("plan o --cull A") == CommandResult { exit_code: 1, stdout: expected }
  })
}

test "plan lists the faults that parting two copies would worsen" with scenarios {
  expected = """
    4 trees: 0 dead, 0 marked for removal.
    Limits: kinship under 1/8, at least 3 partners, at most 20% of the seed.

    Further removals (1):
      T1 (A)  clears 1 pair

    Faults that the further removals would worsen (2):
      dominant  C  25.00% of the seed without them, 50.00% with them
      dominant  D  25.00% of the seed without them, 50.00% with them

    Inbreeding of the seed: 25.00% without further removals, 0.00% with them.
    8 faults without further removals, and 5 with them.

    """
  with_orchard(two_pairs("A"), () => {
    expect run_command("plan o") == CommandResult { exit_code: 1, stdout: expected }
  })
}

// A trace of pollen between the two copies of B keeps A just under half the seed, until T2 goes.
test "a dominant clone is only listed as worse if its printed share rises" with scenarios {
  (trace, listed) = each(
    ("0.0001", ""),
    ("0.001", "  dominant  A  49.98% of the seed without them, 50.00% with them"),
  )
  map = map_of(["T1,A,0,0,alive", "T2,B,1,0,alive", "T3,B,4,0,alive", "T4,A,5,0,alive"])
  with_orchard(Files { ..strangers(map), weights: "up_to,weight\n1,1\n3,{trace}" }, () => {
    planned = run_command("plan o --min-partners 0 --max-share 40").stdout
    expect planned.contains("Further removals (1):\n  T2 (B)")
    expect planned.lines().filter(line => line.contains("dominant")).join("\n") == listed
  })
}

test "all that plan prints and saves, and the exit code, match the model" (
  world: World,
  min_copies: Level,
  most: Level?,
  culls: Culls,
) with scenarios {
  request = Request { most, min_copies, culls: each(List<Pick>(), culls) }
  (stdout, after) = world.plan(request)
  exit_code: u8 = if after.faults(true).is_empty() { 0 } else { 1 }
  var options = "--min-copies {min_copies}{most.map(n => " --most {n}") else ""}"
  for clone in request.culls { options.add(" --cull C{clone}") }
  with_orchard(world.files(), () => {
    expect run_command("plan o {options_of(world)} {options} --save new.csv")
      == CommandResult { exit_code, stdout }
    expect scenarios.read_file("new.csv") == after.files().map
  })
}
