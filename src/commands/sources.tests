// `sources`, from the command line to what it prints.
import server/scenarios { CommandResult, run_command }
import ../main { refusal, with_orchard }
import ../samples { example }

// B4 has two copies each of Dal, Foss and Gran around it, at weights 1 and 0.5, and one of Eide.
test "sources adds up a clone's copies, before and after the removals" with scenarios {
  expected = """
    B4 (Aspa) gets pollen from:
      clone  trees  kinship   share  after removals
      Dal        2        0  27.27%          42.86%
      Foss       2        0  27.27%          14.29%
      Gran       2        0  27.27%          42.86%
      Eide       1        0  18.18%           0.00%

    C3 (Brekke) is dead.

    """
  with_orchard(example(), () => {
    expect run_command("sources o B4 C3") == CommandResult { stdout: expected }
    expect run_command("sources o A2").stdout.contains("1/8  25.00%         removed\n")
    expect run_command("sources o").stdout.lines().count(line => line.contains(" (")) == 15
    expect run_command("sources o B4 Z9") == refusal(`map.csv: there's no tree "Z9"`)
  })
}
