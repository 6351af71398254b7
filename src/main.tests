// Runs the real main on a simulated machine, and tests its options. The tests of what the commands
// do are in commands/, by subject.
import server/scenarios { CommandResult, run_command, write_file }
import ./model { Files }
import ./samples { example, grafts }

// Runs the scene on a machine that has this orchard in the folder o.
pub fn with_orchard(files: Files, scene: fn()) {
  scenarios.run(main, autostart: false, () => {
    write_file("o/pedigree.csv", files.pedigree)
    write_file("o/flowering.csv", files.flowering)
    write_file("o/map.csv", files.map)
    write_file("o/weights.csv", files.weights)
    scene()
  })
}

pub fn refusal(message: Str) -> CommandResult {
  CommandResult { exit_code: 2, stderr: "relatives: {message}\n" }
}

test "a limit is shown as it was given, and refused if it's out of range" with scenarios {
  (option, message) = each(
    ("--max-share 100.01", "--max-share: must be from 0 to 100"),
    ("--max-share -1", "--max-share: must be from 0 to 100"),
    ("--max-share 20.005", "--max-share has to be a number with at most 2 decimal places"),
    ("--min-partners -1", "--min-partners must be at least 0"),
  )
  with_orchard(example(), () => {
    expect run_command("check o --max-share 19.90").stdout.contains(" at most 19.9% of ")
    expect run_command("check o {option}") == refusal("{message} (see --help)")
  })
}

test "the help goes to standard output" with scenarios {
  expected = """
    usage: relatives kinship FOLDER FIRST SECOND
    print the kinship of two clones
      -h, --help

    """
  with_orchard(example(), () => {
    expect run_command("kinship --help") == CommandResult { stdout: expected }
  })
}

test "plan's numbers are whole, and 0 or more" with scenarios {
  option = each("--most", "--min-copies")
  with_orchard(example(), () => {
    expect run_command("plan o {option} -1") == refusal("{option} must be at least 0 (see --help)")
    expect run_command("plan o {option} 1.5")
      == refusal("{option} has to be an integer (see --help)")
  })
}

test "only plan takes --cull, and its help says so" with scenarios {
  with_orchard(grafts(), () => {
    expect run_command("plan --help").stdout.contains("  --cull CLONE ")
    expect run_command("{each("check o", "sources o", "kinship o P Q")} --cull Foss")
      == refusal("unknown option --cull (see --help)")
  })
}
