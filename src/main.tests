// Runs the real main on a simulated machine, and tests its options. The tests of what the commands
// do are in commands/, by subject.
import server/scenarios { CommandResult, run_command, write_file }
import ./model { Files }
import ./samples { example, grafts, grafts_limits, grafts_map, grafts_plan, map_of, seedlings }

fn write_orchard(folder: Str, files: Files) {
  write_file("{folder}/pedigree.csv", files.pedigree)
  write_file("{folder}/flowering.csv", files.flowering)
  write_file("{folder}/map.csv", files.map)
  write_file("{folder}/weights.csv", files.weights)
}

// Runs the scene on a machine that has this orchard in the folder o.
pub fn with_orchard(files: Files, scene: fn()) {
  scenarios.run(main, autostart: false, () => {
    write_orchard("o", files)
    scene()
  })
}

pub fn refusal(message: Str) -> CommandResult {
  CommandResult { exit_code: 2, stderr: "relatives: {message}\n" }
}

test "a limit is shown as it was given, and refused if it's out of range" with scenarios {
  (option, message) = each(
    ("--max-share 100.01", "--max-share: must be from 0 to 100"),
    ("--max-share -1", "--max-share: must be from 0 to 100"),
    ("--max-share 20.005", "--max-share has to be a number with at most 2 decimal places"),
    ("--min-partners -1", "--min-partners must be at least 0"),
  )
  with_orchard(example(), () => {
    expect run_command("check o --max-share 19.90").stdout.contains(" at most 19.9% of ")
    expect run_command("check o {option}") == refusal("{message} (see --help)")
  })
}

test "the help goes to standard output" with scenarios {
  expected = """
    usage: relatives kinship FOLDER FIRST SECOND
    print the kinship of two clones
      -h, --help

    """
  with_orchard(example(), () => {
    expect run_command("kinship --help") == CommandResult { stdout: expected }
  })
}

test "plan's numbers are whole, and 0 or more" with scenarios {
  option = each("--most", "--min-copies")
  with_orchard(example(), () => {
    expect run_command("plan o {option} -1") == refusal("{option} must be at least 0 (see --help)")
    expect run_command("plan o {option} 1.5")
      == refusal("{option} has to be an integer (see --help)")
  })
}

const noted_map = """
  tree,clone,x,y,status,note
  A1,Foss,0,0,alive,"leans, staked"
  A2,Gran,6,0,alive,
  A3,Eide,12,0,alive,
  A4,Aspa,18,0,alive,
  B1,Foss,0,6,alive,
  B2,Dal,6,6,alive,
  B3,Foss,12,6,dead,
  B4,Gran,18,6,alive,
  C1,Gran,0,12,remove,
  C2,Brekke,6,12,alive,
  C3,Aspa,12,12,alive,
  C4,Dal,18,12,alive,

  """

// The folder next/ has all the files but the map.
fn with_next_folder(scene: fn()) {
  with_orchard(grafts(noted_map), () => {
    for name in ["pedigree.csv", "flowering.csv", "weights.csv"] {
      write_file("next/{name}", scenarios.read_file("o/{name}") else panic("it was written"))
    }

    scene()
  })
}

test "check agrees with plan about the map that it saved, which keeps its notes" with scenarios {
  checked = """
    12 trees: 1 dead, 4 marked for removal.
    Limits: kinship under 1/8, at least 2 partners, at most 30% of the seed.

    Faults that the removals would clear (4):
      same clone  A1 (Foss) and B1 (Foss)    kinship 1/2, 6.0 m apart
      relatives   B2 (Dal) and C3 (Aspa)     kinship 1/8, 8.5 m apart
      relatives   C2 (Brekke) and C3 (Aspa)  kinship 1/8, 6.0 m apart
      relatives   C3 (Aspa) and C4 (Dal)     kinship 1/8, 6.0 m apart

    4 faults now, and 0 after the removals.

    """
  with_next_folder(() => {
    expect run_command("plan o {grafts_limits} --save next/map.csv")
      == CommandResult { stdout: grafts_plan }
    expect run_command("check next {grafts_limits}") == CommandResult { stdout: checked }
    expect scenarios.read_file("next/map.csv")
      == noted_map
        .replace("A1,Foss,0,0,alive", "A1,Foss,0,0,remove")
        .replace("C3,Aspa,12,12,alive", "C3,Aspa,12,12,remove")
        .replace("C4,Dal,18,12,alive", "C4,Dal,18,12,remove")
  })
}

test "plan won't save over anything, even if the disk is full" with scenarios {
  name = each("o/map.csv", "o")
  with_orchard(grafts(), () => {
    if each(false, true) {
      scenarios.main_host().edit_disk(disk => { disk.free_bytes = 0 })
    }

    expect run_command("plan o {grafts_limits} --save {name}")
      == refusal("the map wasn't saved: \"{name}\": it already exists")
    expect scenarios.read_file("o/map.csv") == grafts_map
  })
}

test "a map that can't be written exits with 3, and leaves nothing" with scenarios {
  (name, free_bytes) = each(("new.csv", 100), ("nowhere/new.csv", 1_000_000))
  with_orchard(grafts(), () => {
    scenarios.main_host().edit_disk(disk => { disk.free_bytes = free_bytes })
    planned = run_command("plan o --save {name}")
    expect planned.exit_code == 3 and planned.stdout == ""
    scenarios.main_host()
      .edit_disk(disk => { expect disk.files.keys().all(path => path.starts_with("o/")) })
  })
}

test "a map is saved whole or not at all, whatever fails" with scenarios {
  with_orchard(grafts(), () => {
    scenarios.check_all_or_nothing("plan o {grafts_limits} --save new.csv")
  })
}

test "of two plans that save to one name at once, only one does" with scenarios {
  with_orchard(grafts(), () => {
    scenarios.check_concurrent(
      "plan o --most 0 --save new.csv",
      "plan o {grafts_limits} --save new.csv",
    )
  })
}

test "a culled clone's standing trees go first, down to the last copy" with scenarios {
  expected = """
    12 trees: 1 dead, 1 marked for removal.
    Limits: kinship under 1/8, at least 2 partners, at most 30% of the seed.

    Further removals (3):
      A1 (Foss)  clears 1 pair
      B1 (Foss)  clears 0 pairs
      C4 (Dal)   clears 1 pair

    Close relatives that must stay (3):
      B2 (Dal)     too few copies
      C2 (Brekke)  too few copies
      C3 (Aspa)    needed by C2

    Inbreeding of the seed: 5.97% without further removals, 2.53% with them.
    4 faults without further removals, and 2 with them.

    """
  with_orchard(grafts(), () => {
    expect run_command("plan o --min-partners 2 --max-share 30 --cull Foss")
      == CommandResult { exit_code: 1, stdout: expected }
  })
}

test "culled trees go in the map's order, however often and in whatever order they're named"
    with scenarios {
  expected = """
    12 trees: 1 dead, 1 marked for removal.
    Limits: kinship under 1/8, at least 1 partner, at most 50% of the seed.

    Further removals (6):
      A1 (Foss)  clears 1 pair
      A2 (Gran)  clears 0 pairs
      B1 (Foss)  clears 0 pairs
      B4 (Gran)  clears 0 pairs
      C4 (Dal)   clears 1 pair
      C3 (Aspa)  clears 2 pairs

    Inbreeding of the seed: 5.97% without further removals, 0.00% with them.
    4 faults without further removals, and 0 with them.

    """
  with_orchard(grafts(), () => {
    expect run_command("plan o --min-partners 1 --max-share 50 --cull Gran --cull Foss --cull Gran")
      == CommandResult { stdout: expected }
  })
}

test "culled trees count toward --most, and one that's left isn't short of copies" with scenarios {
  expected = """
    12 trees: 1 dead, 1 marked for removal.
    Limits: kinship under 1/8, at least 1 partner, at most 50% of the seed.

    Further removals (3):
      A1 (Foss)  clears 1 pair
      B1 (Foss)  clears 0 pairs
      B2 (Dal)   clears 1 pair

    Close relatives that must stay (2):
      C2 (Brekke)  too few copies
      C3 (Aspa)    needed by C2

    Inbreeding of the seed: 5.97% without further removals, 4.11% with them.
    4 faults without further removals, and 2 with them.

    """
  with_orchard(grafts(), () => {
    expect run_command("plan o --min-partners 1 --max-share 50 --cull Foss --cull Dal --most 3")
      == CommandResult { exit_code: 1, stdout: expected }
  })
}

test "culling a parent that has no tree changes nothing" with scenarios {
  with_orchard(grafts(), () => {
    expect run_command("plan o {grafts_limits} --cull P") == CommandResult { stdout: grafts_plan }
  })
}

test "a culled seedling goes without --min-copies 0" with scenarios {
  expected = """
    9 trees: 0 dead, 0 marked for removal.
    Limits: kinship under 1/8, at least 1 partner, at most 50% of the seed.

    Further removals (1):
      T2 (S2)  clears 2 pairs

    Close relatives that must stay (2):
      T6 (S6)  too few copies
      T7 (S7)  too few copies

    Inbreeding of the seed: 3.85% without further removals, 2.62% with them.
    4 faults without further removals, and 2 with them.

    """
  with_orchard(seedlings(), () => {
    expect run_command("plan o --min-partners 1 --max-share 50 --cull S2")
      == CommandResult { exit_code: 1, stdout: expected }
  })
}

test "culled trees are marked in the saved map, and check agrees" with scenarios {
  planned = """
    12 trees: 1 dead, 1 marked for removal.
    Limits: kinship under 1/8, at least 1 partner, at most 50% of the seed.

    Further removals (5):
      A2 (Gran)  clears 0 pairs
      B4 (Gran)  clears 0 pairs
      A1 (Foss)  clears 1 pair
      C4 (Dal)   clears 1 pair
      C3 (Aspa)  clears 2 pairs

    Inbreeding of the seed: 5.97% without further removals, 0.00% with them.
    4 faults without further removals, and 0 with them.

    """
  checked = """
    12 trees: 1 dead, 6 marked for removal.
    Limits: kinship under 1/8, at least 1 partner, at most 50% of the seed.

    Faults that the removals would clear (4):
      same clone  A1 (Foss) and B1 (Foss)    kinship 1/2, 6.0 m apart
      relatives   B2 (Dal) and C3 (Aspa)     kinship 1/8, 8.5 m apart
      relatives   C2 (Brekke) and C3 (Aspa)  kinship 1/8, 6.0 m apart
      relatives   C3 (Aspa) and C4 (Dal)     kinship 1/8, 6.0 m apart

    4 faults now, and 0 after the removals.

    """
  with_next_folder(() => {
    expect run_command("plan o --min-partners 1 --max-share 50 --cull Gran --save next/map.csv")
      == CommandResult { stdout: planned }
    expect run_command("check next --min-partners 1 --max-share 50")
      == CommandResult { stdout: checked }
  })
}

test "only plan takes --cull, and its help says so" with scenarios {
  with_orchard(grafts(), () => {
    expect run_command("plan --help").stdout.contains("  --cull CLONE ")
    expect run_command("{each("check o", "sources o", "kinship o P Q")} --cull Foss")
      == refusal("unknown option --cull (see --help)")
  })
}

// Plants trees of `grafts` along a line, from rows of `tree,clone,x`. Expects their plan to have
// just these lists, between its two opening lines and its two closing ones.
fn expect_lists(rows: [Str], options: Str, lists: Str) {
  with_orchard(grafts(map_of(rows.map(row => "{row},0,alive"))), () => {
    parts = run_command("plan o {options}").stdout.split_text("\n\n").list()
    expect parts[1..parts.size - 1].join("\n") == lists
  })
}

test "a culled tree stays if a neighbor needs it, and that's said once its turn has come"
    with scenarios {
  rows = ["T1,Foss,0", "T2,Eide,6", "T3,Foss,12"]
  options = "--min-partners 1 --max-share 100 --cull Foss"
  first = "Further removals (1):\n  T1 (Foss)  clears 0 pairs"
  (most, rest) =
    each(("", "\nCulled trees that must stay (1):\n  T3 (Foss)  needed by T2"), ("--most 1", ""))
  expect_lists(rows, "{options} {most}", first + rest)
}

test "a culled tree stays if another clone would become dominant, and later ones still go"
    with scenarios {
  rows = ["T1,Foss,0", "T2,Dal,6", "T3,Eide,100", "T4,Gran,106", "T5,Foss,200"]
  expect_lists(
    rows,
    "--min-partners 0 --max-share 30 --cull Foss {each("", "--most 1")}",
    """
      Further removals (1):
        T5 (Foss)  clears 0 pairs
      Culled trees that must stay (1):
        T1 (Foss)  would make Eide dominant
      """,
  )
}

test "a culled tree goes as soon as the tree that needed it has gone" with scenarios {
  rows = ["T1,Foss,0", "T2,Gran,-6", "T3,Eide,6", "T4,Dal,12", "T5,Foss,18"]
  expect_lists(
    rows,
    "--min-partners 1 --max-share 100 --cull Foss --cull Gran",
    """
      Further removals (3):
        T2 (Gran)  clears 0 pairs
        T1 (Foss)  clears 0 pairs
        T5 (Foss)  clears 0 pairs
      """,
  )
}

test "a tree that's isolated already doesn't hold back a culled one" with scenarios {
  expect_lists(
    ["T1,Foss,0", "T2,Eide,6"],
    "--min-partners 2 --max-share 100 --cull Foss",
    """
      Further removals (1):
        T1 (Foss)  clears 0 pairs
      Faults that the further removals would worsen (1):
        isolated  T2 (Eide)  1 partner without them, 0 with them
      """,
  )
}

// Eide has 3/8 of the seed at first, 1/3 without T1, and 1/2 without T3 too.
test "a clone that was dominant at first doesn't hold back a culled tree" with scenarios {
  rows = [
    "T1,Foss,0", "T2,Eide,6", "T3,Foss,100", "T4,Dal,106",
    "T5,Eide,200", "T6,Gran,206", "T7,Eide,300", "T8,Brekke,306",
  ]
  expect_lists(
    rows,
    "--min-partners 0 --max-share 35 --cull Foss",
    """
      Further removals (2):
        T1 (Foss)  clears 0 pairs
        T3 (Foss)  clears 0 pairs
      Faults that the further removals would worsen (1):
        dominant  Eide  37.50% of the seed without them, 50.00% with them
      """,
  )
}
