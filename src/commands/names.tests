// How the commands match names, and how they print odd ones.
import server/scenarios { CommandResult, run_command, write_file }
import ../main { refusal, with_orchard }
import ../samples { example, grafts, grafts_limits, map_of, strangers, two_trees }

test "spaces around a name on the command line are ignored too" with scenarios {
  with_orchard(example(), () => {
    expect run_command("kinship o Aspa\u{a0} ' Brekke'") == CommandResult { stdout: "1/8\n" }
    expect run_command("sources o C3\u{a0}") == CommandResult { stdout: "C3 (Brekke) is dead.\n" }
  })
}

test "a culled clone's name is matched exactly, apart from spaces around it" with scenarios {
  with_orchard(grafts(), () => {
    expect run_command("plan o --cull gran") == refusal(`pedigree.csv: there's no clone "gran"`)
    expect run_command("plan o --cull Foss --cull Foss,Gran --save new.csv")
      == refusal(`pedigree.csv: there's no clone "Foss,Gran"`)
    expect scenarios.read_file("new.csv") is none
    expect run_command("plan o {grafts_limits} --cull ' Foss\u{a0}'")
      == run_command("plan o {grafts_limits} --cull Foss")
  })
}

fn kinship_of_a_and_b(rows: Str) -> CommandResult {
  write_file("o/pedigree.csv", "clone,mother,father\n{rows}\n")
  run_command("kinship o A B")
}

test "names that look alike are refused, and don't hide a relationship" with scenarios {
  (name, twin) = each(("P1", "P1\u{200b}"), ("\u{c5}s", "A\u{30a}s"), ("P 1", "P\u{a0}1"))
  likeness = "looks like \"{name}\" on line 2 of pedigree.csv, but is spelled differently"
  with_orchard(strangers(), () => {
    expect kinship_of_a_and_b("{name},,\nA,{name},\nB,{twin},")
      == refusal("pedigree.csv, line 4: mother \"{twin}\" {likeness}")
    expect kinship_of_a_and_b("{name},,\n{twin},,\nA,{name},\nB,{twin},")
      == refusal("pedigree.csv, line 3: clone \"{twin}\" {likeness}")
  })
}

test "names that differ in case are two clones, and a decomposed name is fine alone"
    with scenarios {
  with_orchard(strangers(), () => {
    expect kinship_of_a_and_b("P1,,\np1,,\nA\u{30a}s,,\nA,P1,A\u{30a}s\nB,p1,A\u{30a}s")
      == CommandResult { stdout: "1/8\n" }
  })
}

test "wherever a clone is named, one that only looks like it is refused as such" with scenarios {
  twin = "B\u{200b}"
  likeness =
    "clone \"{twin}\" looks like \"B\" on line 3 of pedigree.csv, but is spelled differently"
  with_orchard(strangers(two_trees.replace("T1,A", "T1,{twin}")), () => {
    expect run_command("check o") == refusal("map.csv, line 2: {likeness}")
    write_file("o/map.csv", two_trees)
    expect run_command("{each("kinship o A", "plan o --cull")} {twin}")
      == refusal("pedigree.csv: {likeness}")
    write_file("o/flowering.csv", "clone,start,end\n{twin},2026-05-01,2026-05-20")
    expect run_command("check o") == refusal("flowering.csv, line 2: {likeness}")
  })
}

test "a name can't add a line to the output, or control the terminal" with scenarios {
  with_orchard(grafts(map_of(["\"T\n\u{1b}[2J\",Dal,0,0,alive"])), () => {
    expect run_command("sources o").stdout == "T\u{fffd}\u{fffd}[2J (Dal) gets no pollen.\n"
    expect run_command("check o").stdout.contains("T\u{fffd}\u{fffd}[2J (Dal)  0 partners\n")
  })
}

test "a name in a reason can't add a line to the plan, or control the terminal" with scenarios {
  map = map_of(["T1,Dal,0,0,alive", "T2,Dal,6,0,alive", "\"T\n\u{1b}[2J\",Eide,15,0,alive"])
  with_orchard(grafts(map), () => {
    expect run_command("plan o --most 0").stdout
      .contains("  T2 (Dal)  needed by T\u{fffd}\u{fffd}[2J\n")
  })
}
