// `plan --save`: what the new map holds, and that no file is harmed.
import server/scenarios { CommandResult, run_command, write_file }
import ../main { refusal, with_orchard }
import ../samples { grafts, grafts_limits, grafts_map, grafts_plan, map_of, strangers }

const noted_map = """
  tree,clone,x,y,status,note
  A1,Foss,0,0,alive,"leans, staked"
  A2,Gran,6,0,alive,
  A3,Eide,12,0,alive,
  A4,Aspa,18,0,alive,
  B1,Foss,0,6,alive,
  B2,Dal,6,6,alive,
  B3,Foss,12,6,dead,
  B4,Gran,18,6,alive,
  C1,Gran,0,12,remove,
  C2,Brekke,6,12,alive,
  C3,Aspa,12,12,alive,
  C4,Dal,18,12,alive,

  """

// The folder next/ has all the files but the map.
fn with_next_folder(scene: fn()) {
  with_orchard(grafts(noted_map), () => {
    for name in ["pedigree.csv", "flowering.csv", "weights.csv"] {
      write_file("next/{name}", scenarios.read_file("o/{name}") else panic("it was written"))
    }

    scene()
  })
}

test "check agrees with plan about the map that it saved, which keeps its notes" with scenarios {
  checked = """
    12 trees: 1 dead, 4 marked for removal.
    Limits: kinship under 1/8, at least 2 partners, at most 30% of the seed.

    Faults that the removals would clear (4):
      same clone  A1 (Foss) and B1 (Foss)    kinship 1/2, 6.0 m apart
      relatives   B2 (Dal) and C3 (Aspa)     kinship 1/8, 8.5 m apart
      relatives   C2 (Brekke) and C3 (Aspa)  kinship 1/8, 6.0 m apart
      relatives   C3 (Aspa) and C4 (Dal)     kinship 1/8, 6.0 m apart

    4 faults now, and 0 after the removals.

    """
  with_next_folder(() => {
    expect run_command("plan o {grafts_limits} --save next/map.csv")
      == CommandResult { stdout: grafts_plan }
    expect run_command("check next {grafts_limits}") == CommandResult { stdout: checked }
    expect scenarios.read_file("next/map.csv")
      == noted_map
        .replace("A1,Foss,0,0,alive", "A1,Foss,0,0,remove")
        .replace("C3,Aspa,12,12,alive", "C3,Aspa,12,12,remove")
        .replace("C4,Dal,18,12,alive", "C4,Dal,18,12,remove")
  })
}

test "culled trees are marked in the saved map, and check agrees" with scenarios {
  planned = """
    12 trees: 1 dead, 1 marked for removal.
    Limits: kinship under 1/8, at least 1 partner, at most 50% of the seed.

    Further removals (5):
      A2 (Gran)  clears 0 pairs
      B4 (Gran)  clears 0 pairs
      A1 (Foss)  clears 1 pair
      C4 (Dal)   clears 1 pair
      C3 (Aspa)  clears 2 pairs

    Inbreeding of the seed: 5.97% without further removals, 0.00% with them.
    4 faults without further removals, and 0 with them.

    """
  checked = """
    12 trees: 1 dead, 6 marked for removal.
    Limits: kinship under 1/8, at least 1 partner, at most 50% of the seed.

    Faults that the removals would clear (4):
      same clone  A1 (Foss) and B1 (Foss)    kinship 1/2, 6.0 m apart
      relatives   B2 (Dal) and C3 (Aspa)     kinship 1/8, 8.5 m apart
      relatives   C2 (Brekke) and C3 (Aspa)  kinship 1/8, 6.0 m apart
      relatives   C3 (Aspa) and C4 (Dal)     kinship 1/8, 6.0 m apart

    4 faults now, and 0 after the removals.

    """
  with_next_folder(() => {
    expect run_command("plan o --min-partners 1 --max-share 50 --cull Gran --save next/map.csv")
      == CommandResult { stdout: planned }
    expect run_command("check next --min-partners 1 --max-share 50")
      == CommandResult { stdout: checked }
  })
}

test "plan won't save over anything, even if the disk is full" with scenarios {
  name = each("o/map.csv", "o")
  with_orchard(grafts(), () => {
    if each(false, true) {
      scenarios.main_host().edit_disk(disk => { disk.free_bytes = 0 })
    }

    expect run_command("plan o {grafts_limits} --save {name}")
      == refusal("the map wasn't saved: \"{name}\": it already exists")
    expect scenarios.read_file("o/map.csv") == grafts_map
  })
}

test "a map that can't be written exits with 3, and leaves nothing" with scenarios {
  (name, free_bytes) = each(("new.csv", 100), ("nowhere/new.csv", 1_000_000))
  with_orchard(grafts(), () => {
    scenarios.main_host().edit_disk(disk => { disk.free_bytes = free_bytes })
    planned = run_command("plan o --save {name}")
    expect planned.exit_code == 3 and planned.stdout == ""
    scenarios.main_host()
      .edit_disk(disk => { expect disk.files.keys().all(path => path.starts_with("o/")) })
  })
}

test "a missing folder is reported, even if no tree is proposed" with scenarios {
  map = map_of([
    "T1,A,0,0,alive", "T2,B,6,0,alive", "T3,C,100,0,alive", "T4,D,106,0,alive", "T5,A,200,0,alive",
    "T6,A,300,0,alive",
  ])
  message = `the map wasn't saved: "nowhere/new.csv": no such file or folder`
  with_orchard(strangers(map), () => {
    expect run_command("plan o --save nowhere/new.csv")
      == CommandResult { exit_code: 3, stderr: "relatives: {message}\n" }
  })
}

test "a map is saved whole or not at all, whatever fails" with scenarios {
  with_orchard(grafts(), () => {
    scenarios.check_all_or_nothing("plan o {grafts_limits} --save new.csv")
  })
}

test "of two plans that save to one name at once, only one does" with scenarios {
  with_orchard(grafts(), () => {
    scenarios.check_concurrent(
      "plan o --most 0 --save new.csv",
      "plan o {grafts_limits} --save new.csv",
    )
  })
}
