// These tests run the real main on a simulated machine.
import server/scenarios { CommandResult, run_command }

const example_pedigree: [u8] = embed "../example/pedigree.csv"

fn with_example(scene: fn()) {
  scenarios.run(main, autostart: false, files: [("example/pedigree.csv", example_pedigree)], scene)
}

fn refusal(message: Str) -> CommandResult {
  CommandResult { exit_code: 2, stderr: "relatives: {message}\n" }
}

test "kinship prints an exact fraction" with scenarios {
  with_example(() => {
    expect run_command("kinship example Aspa Brekke") == CommandResult { stdout: "1/8\n" }
    expect run_command("kinship example Brekke Aspa") == CommandResult { stdout: "1/8\n" }
    expect run_command("kinship example Aspa Aspa") == CommandResult { stdout: "1/2\n" }
    expect run_command("kinship example Aspa Dal") == CommandResult { stdout: "0\n" }
    expect run_command("kinship example Aspa Z") == refusal(`pedigree.csv: there's no clone "Z"`)
    expect run_command("kinship nowhere A B")
      == refusal(`"nowhere/pedigree.csv": no such file or folder`)
  })
}
