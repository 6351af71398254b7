// `sources`, from the command line to what it prints.
import server/scenarios { CommandResult, run_command }
import ../main { refusal, with_orchard }
import ../model { Files }
import ../samples { example, half_siblings, map_of }

// B4 has two copies each of Dal, Foss and Gran around it, at weights 1 and 0.5, and one of Eide.
test "sources adds up a clone's copies, before and after the removals" with scenarios {
  expected = """
    B4 (Aspa) gets pollen from:
      clone  trees  kinship   share  after removals
      Dal        2        0  27.27%          42.86%
      Foss       2        0  27.27%          14.29%
      Gran       2        0  27.27%          42.86%
      Eide       1        0  18.18%           0.00%

    C3 (Brekke) is dead.

    """
  with_orchard(example(), () => {
    expect run_command("sources o B4 C3") == CommandResult { stdout: expected }
    expect run_command("sources o A2").stdout.contains("1/8  25.00%         removed\n")
    expect run_command("sources o").stdout.lines().count(line => line.contains(" (")) == 15
    expect run_command("sources o B4 Z9") == refusal(`map.csv: there's no tree "Z9"`)
  })
}

test "sources lists every tree, whether it's marked, dead or alone" with scenarios {
  map = map_of([
    "T1,A,0,0,alive", "T2,B,6,0,remove", "T3,B,0,9,alive", "T4,C,-6,0,alive", "T5,C,0,-6,dead",
    "T6,A,50,0,alive",
  ])
  expected = """
    T1 (A) gets pollen from:
      clone  trees  kinship   share  after removals
      B          2      1/8  60.00%          33.33%
      C          1        0  40.00%          66.67%

    T2 (B) gets pollen from:
      clone  trees  kinship    share  after removals
      A          1      1/8  100.00%         removed

    T3 (B) gets pollen from:
      clone  trees  kinship    share  after removals
      A          1      1/8  100.00%         100.00%

    T4 (C) gets pollen from:
      clone  trees  kinship    share  after removals
      A          1        0  100.00%         100.00%

    T5 (C) is dead.

    T6 (A) gets no pollen.

    """
  with_orchard(Files { ..half_siblings(map), weights: "up_to,weight\n6,1\n9,0.5" }, () => {
    expect run_command("sources o") == CommandResult { stdout: expected }
  })
}
