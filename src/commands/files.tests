// Which files the commands refuse, and which untidy ones they read.
import server/scenarios { CommandResult, run_command, write_file }
import ../main { refusal, with_orchard }
import ../model { Files }
import ../samples { grafts, map_of, pedigree_of, strangers }

test "a mistake in a file stops the check before it prints anything" with scenarios {
  with_orchard(grafts(map_of(["T1,Dal,0,0,alive", "T2,dal,1,0,alive"])), () => {
    expect run_command("check o") == refusal(`map.csv, line 3: clone "dal" isn't in pedigree.csv`)
  })
}

test "a file that's damaged is refused, and not read as far as the damage" with scenarios {
  (file, text, message) = each(
    (
      "map.csv",
      "tree,clone,x,y,status,Status\nT1,Dal,0,0,alive,dead",
      "line 1: two columns have the same name",
    ),
    (
      "map.csv",
      "tree,clone,x,y,status\nT1,Dal,0,0,alive\nT2,\"Dal,1,0,alive",
      "line 3: a quote isn't closed",
    ),
    (
      "weights.csv",
      "up_to,weight\n6,1\n9,0,5",
      "line 3: a row has a different number of cells than the header",
    ),
  )
  with_orchard(grafts(), () => {
    write_file("o/{file}", text)
    expect run_command("{each("check", "sources")} o") == refusal("{file}, {message}")
  })
}

test "a pedigree that loops is refused" with scenarios {
  circle = "A comes from B comes from C comes from A"
  with_orchard(Files { ..strangers(), pedigree: pedigree_of(["A,B,", "B,,C", "C,A,"]) }, () => {
    expect run_command("kinship o A B")
      == refusal("pedigree.csv, line 2: a clone is its own ancestor: {circle}")
  })
}

test "ditto marks are refused in every file, and don't hide a row" with scenarios {
  (file, text) = each(
    (
      "map.csv",
      "tree,clone,x,y,status,note\nT1,A,0,0,alive,leaning\nT2,B,6,0,alive,\"\nT3,B,12,0,alive,\"\n",
    ),
    ("pedigree.csv", "clone,origin,mother,father\nP,Hedmark,,\nA,\",P,\nB,\",P,\n"),
    ("flowering.csv", "clone,start,end\nA,2026-05-01,2026-05-20\nB,\",2026-05-21\nC,\",2026-05-22"),
    ("weights.csv", "up_to,weight,source\n3,1,guess\n6,1,\"\n9,1,\"\n"),
  )
  message = `a quote isn't closed on this line, and may be a "ditto" mark. Write the cell out`
  with_orchard(strangers(), () => {
    write_file("o/{file}", text)
    expect run_command("{each("check", "plan")} o --min-partners 1 --max-share 100")
      == refusal("{file}, line 3: {message}")
  })
}

test "a line of spaces or tabs is ignored in every file, and other quoted cells are read"
    with scenarios {
  map = [
    "tree,clone,x,y,status,note",
    "T1,A,0,0,alive,\"leaning,\nbroken top\"",
    "   ",
    `T2,B,6,0,alive,""""`,
    `T3,B,12,0,alive,""""`,
    " \t",
    "",
  ]
  expected = """
    3 trees: 0 dead, 0 marked for removal.
    Limits: kinship under 1/8, at least 1 partner, at most 100% of the seed.

    Faults (2):
      same clone  T2 (B) and T3 (B)  kinship 1/2, 6.0 m apart
      isolated    T3 (B)             0 partners

    2 faults.

    """
  files = Files {
    pedigree: "clone,mother,father\n  \nA,,\nB,,\n\t\n",
    flowering: "clone,start,end\n  \nA,2026-05-01,2026-05-20\nB,2026-05-01,2026-05-20\n\t\n",
    map: map.join("\n"),
    weights: "up_to,weight\n  \n6,1\n\t\n",
  }

  with_orchard(files, () => {
    expect run_command("check o --min-partners 1 --max-share 100")
      == CommandResult { exit_code: 1, stdout: expected }
    _ = run_command("plan o --min-partners 1 --max-share 100 --save new.csv")
    expect scenarios.read_file("new.csv") == map.join("\n").replace("12,0,alive", "12,0,remove")
  })
}
