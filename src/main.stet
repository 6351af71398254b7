// The command line. This is the only module that uses files or prints.
import cli
import io
import system
import unicode
import ./faults
import ./input
import ./kinship { Kinships }
import ./limits { Count, Limits }
import ./orchard { Orchard, TreeId }
import ./pedigree { CloneId, Pedigree }
import ./plan
import ./report
import ./sheet { Mistake }

// Checks a seed orchard's planting map against its pedigree.
type Command =
  // report the faults, and what the removals would do to them
  | check(folder: cli.File, Limits)
  // propose which trees to fell, to part the close relatives
  | plan(folder: cli.File, Limits, PlanOptions)
  // estimate where these trees, or all, get their pollen
  | sources(folder: cli.File, trees: List<Text>)
  | kinship(folder: cli.File, first: Text, second: Text)  // print the kinship of two clones

Command is cli.Cli

data PlanOptions {
  cull: List<Text>,       // propose this clone's trees first, unless that would add a fault
  most: Count?,           // propose at most this many trees
  min_copies: Count = 1,  // how many standing trees each clone has to keep
  save: cli.File?,        // write a new map here, with the proposed trees marked for removal
}

PlanOptions is cli.Cli {
  cull as "--cull CLONE", most as "--most N", min_copies as "--min-copies N", save as "--save FILE"
}

const exit_faults_found: u8 = 1
const exit_bad_input: u8 = 2
const exit_output_lost: u8 = 3

type OutputLost { reason: Text }
type NotSaved { error: io.Error }

// No existing file is ever changed.
claim never uses files except [files.read, io.save_new]

fn print(text: Str) {
  io.with_stdout(add => add(text)) catch e { fail OutputLost { reason: "{e.text()}" } }
}

fn read_file(folder: Path, name: Str) -> Text { io.read_text("{folder}/{name}") }

fn read_pedigree(folder: Path) -> Pedigree {
  input.read_pedigree(read_file(folder, input.pedigree_file))
}

fn read_orchard(folder: Path, pedigree: Pedigree) -> Orchard {
  read_orchard_and_map(folder, pedigree).0
}

// Also returns the map's text, so that a saved map is the one that was planned for.
fn read_orchard_and_map(folder: Path, pedigree: Pedigree) -> (Orchard, Text) {
  periods = input.read_flowering(read_file(folder, input.flowering_file), pedigree)
  map = read_file(folder, input.map_file)
  trees = input.read_map(map, pedigree, periods)
  (Orchard(trees, input.read_weights(read_file(folder, input.weights_file))), map)
}

fn check(folder: Path, limits: Limits) -> u8 {
  // The exit code is 0 if the orchard that was read would have no fault after the removals, or
  // else 1.
  claim if succeeds {
    last read_pedigree returned pedigree
      and last read_orchard returned orchard
      and result == if faults.is_sound_after_removals(orchard, pedigree, limits) { 0 } else { 1 }
  }

  // The report is on that orchard too, and is printed once.
  claim before report.check(reported, _, used, _) {
    last read_orchard returned orchard and identical(reported, orchard) and used == limits
  }

  claim before print(text) { last report.check returned wording and text == wording }
  claim if succeeds { print.calls.size == 1 and print never failed }

  var kinships = Kinships(read_pedigree(folder))
  orchard = read_orchard(folder, kinships.pedigree)
  found = faults.find(orchard, edit kinships, limits)
  print(report.check(orchard, kinships.pedigree, limits, found))
  if found.count_at(:after_removals) > 0 { exit_faults_found } else { 0 }
}

fn show_plan(folder: Path, limits: Limits, options: PlanOptions) -> u8 {
  // The plan is for the orchard that was read, under the options that were given.
  claim before plan.propose(planned, _, used, min_copies, most, culled) {
    last read_orchard_and_map returned loaded
      and planned == loaded.0
      and used == limits
      and min_copies == options.min_copies
      and most == options.most
      and last find_clones(_, options.cull) returned named
      and culled == named
  }

  // The exit code is 0 if that plan leaves no fault, or else 1.
  claim if succeeds {
    last plan.propose returned made and result == if made.after.faults > 0 { 1 } else { 0 }
  }

  // Nothing is saved unless it was asked for, and then there's no report until it has been.
  claim if options.save is none { io.save_new never called }
  claim before print(_) { options.save is none or io.save_new returned _ }

  var kinships = Kinships(read_pedigree(folder))
  (orchard, map) = read_orchard_and_map(folder, kinships.pedigree)
  culled = find_clones(kinships.pedigree, options.cull)
  if options.save is some(file) { refuse_if_taken(file.path()) }
  proposed = plan.propose(orchard, edit kinships, limits, options.min_copies, options.most, culled)

  // Saving comes first, since a refusal has to print no report.
  if options.save is some(file) {
    felled = proposed.removals.map(removal => orchard.trees[removal.tree])
    io.save_new(file.path(), input.with_marks(map, felled)) catch error { fail NotSaved { error } }
  }

  print(report.proposal(orchard, kinships.pedigree, limits, proposed))
  if proposed.after.faults > 0 { exit_faults_found } else { 0 }
}

// Saving would refuse it too, but only after the planning, and a full disk might be noticed first.
fn refuse_if_taken(path: Path) {
  is_taken = io.exists(path) catch error { fail NotSaved { error } }
  if is_taken { fail NotSaved { error: io.error(path, :exists) } }
}

fn find_tree(orchard: Orchard, name: Str) -> TreeId {
  wanted = unicode.trim(name)
  orchard.trees.find_where(tree => tree.name == wanted)
    else fail Mistake { file: input.map_file, line: none, message: "there's no tree \"{name}\"" }
}

fn show_sources(folder: Path, names: [Text]) -> u8 {
  var kinships = Kinships(read_pedigree(folder))
  orchard = read_orchard(folder, kinships.pedigree)
  ids = if names.is_empty() {
    orchard.in_map_order()
  } else {
    names.map(name => find_tree(orchard, name))
  }

  for at, id in ids {
    print("{if at > 0 { "\n" } else { "" }}{report.sources(orchard, edit kinships, id)}")
  }

  0
}

fn find_clone(pedigree: Pedigree, name: Str) -> CloneId {
  input.look_up_clone(pedigree, unicode.trim(name), () => {
    Mistake { file: input.pedigree_file, line: none, message: "there's no clone \"{name}\"" }
  })
}

fn find_clones(pedigree: Pedigree, names: [Text]) -> Set<CloneId> {
  Set.of(names.map(name => find_clone(pedigree, name)))
}

fn show_kinship(folder: Path, first: Str, second: Str) -> u8 {
  pedigree = read_pedigree(folder)
  (a, b) = (find_clone(pedigree, first), find_clone(pedigree, second))
  var kinships = Kinships(pedigree)
  print("{kinships.between(a, b)}\n")
  0
}

// The library could print this too, but wouldn't tell us if it was lost.
fn show_help(lines: [LogLine]) -> u8 {
  for line in lines { print("{line}\n") }
  0
}

fn run() -> u8 {
  command = cli.read<Command>("relatives", prints_help: false) catch e {
    return if e.reason is :help { show_help(e.help) } else { cli.report(e) }
  }

  match command {
    :check(folder, limits) => check(folder.path(), limits)
    :plan(folder, limits, options) => show_plan(folder.path(), limits, options)
    :sources(folder, trees) => show_sources(folder.path(), trees)
    :kinship(folder, first, second) => show_kinship(folder.path(), first, second)
  }
}

fn complain(exit_code: u8, message: Str) -> u8 {
  io.report(exit_code, "relatives: {system.unquoted_line(message)}")
}

fn main() -> u8 {
  run() catch e {
    match e {
      Mistake(mistake) => complain(exit_bad_input, "{mistake}")
      io.Error(error) => complain(exit_bad_input, "{error}")
      NotSaved(failure) => complain(
        if failure.error.reason is :exists { exit_bad_input } else { exit_output_lost },
        "the map wasn't saved: {failure.error}",
      )
      OutputLost(lost) => complain(exit_output_lost, "the output is incomplete: {lost.reason}")
    }
  }
}
