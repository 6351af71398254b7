// Runs the commands that README.md shows.
import server/scenarios { run_command, write_file }
import ../main { with_orchard }
import ../samples { example }

const readme: [u8] = embed "../../README.md"
const example_files = embed "../../example/"
const example_plan_files = embed "../../example-plan/"

// What's shown below a command runs as far as the next line that isn't indented.
fn shown_output(below: Str) -> Text {
  lines = below.lines()
  end = lines.find_where(line => not line.is_empty() and not line.starts_with(" ")) else lines.size
  lines[..end].map(line => line.trim_prefix("    ")).join("\n").trim_end() + "\n"
}

test "every example in README.md prints what it shows" with scenarios {
  text = readme.utf8_lossy()
  examples = text.split_text("    $ ./relatives ").list()[1..]
  expect not examples.is_empty()
  with_orchard(example(), () => {
    for (name, contents) in example_files { write_file("example/{name}", contents) }
    for (name, contents) in example_plan_files { write_file("example-plan/{name}", contents) }
    for shown in examples {
      (arguments, some(below)) = shown.cut('\n') else panic("its output follows")
      ran = run_command(arguments)
      expect ran.stdout == shown_output(below) and ran.stderr == ""
    }
  })
}
