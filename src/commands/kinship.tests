// `kinship`, from the command line to what it prints.
import server/scenarios { CommandResult, run_command, write_file }
import ../main { refusal, with_orchard }
import ../samples { example, pedigree_of, strangers }

test "kinship prints an exact fraction" with scenarios {
  with_orchard(example(), () => {
    expect run_command("kinship o Aspa Brekke") == CommandResult { stdout: "1/8\n" }
    expect run_command("kinship o Brekke Aspa") == CommandResult { stdout: "1/8\n" }
    expect run_command("kinship o Aspa Aspa") == CommandResult { stdout: "1/2\n" }
    expect run_command("kinship o Aspa Dal") == CommandResult { stdout: "0\n" }
    expect run_command("kinship o Aspa Z") == refusal(`pedigree.csv: there's no clone "Z"`)
    expect run_command("kinship nowhere A B")
      == refusal(`"nowhere/pedigree.csv": no such file or folder`)
  })
}

// The parents of X are full siblings.
test "kinship counts inbreeding, and needs only the pedigree" with scenarios {
  with_orchard(strangers(), () => {
    write_file("alone/pedigree.csv", pedigree_of(["X,A,B", "A,P,Q", "B,P,Q", "P,,", "Q,,"]))
    expect run_command("kinship alone A X") == CommandResult { stdout: "3/8\n" }
  })
}
