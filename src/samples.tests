// The orchards that the tests of the commands use. To vary one, write
// `Files { ..grafts(), weights: "…" }`.
import ./model { Files, World }

pub fn map_of(rows: [Text]) -> Text { "tree,clone,x,y,status\n{rows.join("\n")}" }

pub fn pedigree_of(rows: [Str]) -> Text { "clone,mother,father\n{rows.join("\n")}" }

fn flowering_together(clones: [Str]) -> Text {
  "clone,start,end\n{clones.map(clone => "{clone},2026-05-10,2026-05-20").join("\n")}"
}

const example_map: [u8] = embed "../example/map.csv"
const example_pedigree: [u8] = embed "../example/pedigree.csv"
const example_flowering: [u8] = embed "../example/flowering.csv"
const example_weights: [u8] = embed "../example/weights.csv"

// The orchard in example/.
pub fn example() -> Files {
  Files {
    pedigree: example_pedigree.utf8_lossy(),
    flowering: example_flowering.utf8_lossy(),
    map: example_map.utf8_lossy(),
    weights: example_weights.utf8_lossy(),
  }
}

pub const grafts_map = """
  tree,clone,x,y,status
  A1,Foss,0,0,alive
  A2,Gran,6,0,alive
  A3,Eide,12,0,alive
  A4,Aspa,18,0,alive
  B1,Foss,0,6,alive
  B2,Dal,6,6,alive
  B3,Foss,12,6,dead
  B4,Gran,18,6,alive
  C1,Gran,0,12,remove
  C2,Brekke,6,12,alive
  C3,Aspa,12,12,alive
  C4,Dal,18,12,alive
  """

// Aspa is a half sibling of both Brekke and Dal, and Eide, Foss and Gran are related to nobody. All
// flower together, and pollen reaches 9 m.
pub fn grafts(map: Str = grafts_map) -> Files {
  Files {
    pedigree: pedigree_of([
      "P,,", "Q,,", "Aspa,P,Q", "Brekke,P,", "Dal,Q,", "Eide,,", "Foss,,", "Gran,,",
    ]),
    flowering: flowering_together(["Aspa", "Brekke", "Dal", "Eide", "Foss", "Gran"]),
    map,
    weights: "up_to,weight\n6,1\n9,0.5",
  }
}

pub const grafts_limits = "--min-partners 2 --max-share 30"

// What `plan` prints for `grafts()`, under those limits.
pub const grafts_plan = """
  12 trees: 1 dead, 1 marked for removal.
  Limits: kinship under 1/8, at least 2 partners, at most 30% of the seed.

  Further removals (3):
    A1 (Foss)  clears 1 pair
    C4 (Dal)   clears 1 pair
    C3 (Aspa)  clears 2 pairs

  Inbreeding of the seed: 5.97% without further removals, 0.00% with them.
  4 faults without further removals, and 0 with them.

  """

// Each tree is a clone of its own. S9 flowers after the rest, and pollen reaches 9 m.
pub fn seedlings() -> Files {
  in_may = flowering_together(["S1", "S2", "S3", "S4", "S5", "S6", "S7", "S8"])
  Files {
    pedigree: pedigree_of([
      "P,,", "Q,,", "R,,", "U,,", "V,,",
      "S1,P,", "S2,P,Q", "S3,Q,", "S4,,", "S5,,", "S6,U,V", "S7,U,V", "S8,,", "S9,U,V",
    ]),
    flowering: "{in_may}\nS9,2026-06-10,2026-06-20",
    map: map_of([
      "T1,S1,0,0,alive", "T2,S2,8,0,alive", "T3,S3,16,0,alive",
      "T4,S4,0,6,alive", "T5,S5,8,6,alive", "T6,S6,16,6,alive",
      "T7,S7,22,6,alive", "T8,S8,22,0,alive", "T9,S9,19,3,alive",
    ]),
    weights: "up_to,weight\n6,1\n9,0.5",
  }
}

pub const two_trees = "tree,clone,x,y,status\nT1,A,0,0,alive\nT2,B,6,0,alive\n"

// The clones A to D are unrelated and flower together, and pollen reaches 6 m.
pub fn strangers(map: Str = two_trees) -> Files {
  Files {
    pedigree: pedigree_of(["A,,", "B,,", "C,,", "D,,"]),
    flowering: flowering_together(["A", "B", "C", "D"]),
    map,
    weights: "up_to,weight\n6,1\n",
  }
}

// As `strangers`, but A and B are half siblings, and there's a fifth clone, E.
pub fn half_siblings(map: Str) -> Files {
  Files {
    ..strangers(map),
    pedigree: pedigree_of(["P,,", "A,P,", "B,P,", "C,,", "D,,", "E,,"]),
    flowering: flowering_together(["P", "A", "B", "C", "D", "E"]),
  }
}

// The limits of one of the model's orchards, as options. Its files are `world.files()`.
pub fn options_of(world: World) -> Text {
  close = "--close {world.close_sixteenths + 1}/16"
  "{close} --min-partners {world.min_partners} --max-share {10 * (world.max_share_tens + 1)}"
}
