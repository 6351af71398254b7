// Words the results for a terminal.
import printf
import unicode { Align }
import ./faults { Dominant, Effect, Faults, Isolated, Relatives }
import ./kinship { Kinships }
import ./limits { Limits, rounded_percent }
import ./orchard { Orchard, TreeId }
import ./pedigree { Pedigree }
import ./plan { Plan, Removal }
import ./planner { Bar, Barred }
import ./pollen
import ./seed { Share }
import ./weighting
import ./worsened { Worsened }

fn percent(share: Share) -> Text { "{rounded_percent(share)}%" }

fn label(orchard: Orchard, pedigree: Pedigree, id: TreeId) -> Text {
  tree = orchard.trees[id]
  printf.replace_control_chars("{tree.name} ({pedigree.clones[tree.clone].name})")
}

// Returns a title with an indented table below it.
fn section(title: Str, rows: [List<Text>], alignments: [Align]) -> Text {
  var text = "{title}\n"
  for line in unicode.format_table(rows, alignments).lines() { text.add("  {line}\n") }
  text
}

// Returns a blank line and a section whose title counts its rows, or nothing if there are none.
fn counted_list(title: Str, rows: [List<Text>]) -> Text {
  if rows.is_empty() { return "" }
  "\n{section("{title} ({rows.size.with_commas()}):", rows, [])}"
}

// Lists the clones that pollinate a tree, with the largest share first.
pub fn sources(orchard: Orchard, edit kinships: Kinships, id: TreeId) -> Text {
  tree = orchard.trees[id]
  name = label(orchard, kinships.pedigree, id)
  if tree.life is :dead { return "{name} is dead.\n" }
  now = pollen.sources(orchard, id, :now)
  if now.is_empty() { return "{name} gets no pollen.\n" }

  after = pollen.sources(orchard, id, :after_removals)
  (total_now, total_after) = (pollen.total_weight(now), pollen.total_weight(after))
  largest_first = now.entry_list()
    .sorted_by(entry => (-entry.value.weight.units, kinships.pedigree.clones[entry.key].name[..]))
  var rows: List<List<Text>> = [["clone", "trees", "kinship", "share", "after removals"]]
  for entry in largest_first {
    kinship = kinships.between(tree.clone, entry.key)
    weight_after = after.get(entry.key)?.weight else 0
    share_after = Share { part: weight_after.units, whole: total_after.units }
    rows.push([
      kinships.pedigree.clones[entry.key].name,
      "{entry.value.trees}",
      "{kinship}",
      percent(Share { part: entry.value.weight.units, whole: total_now.units }),
      if tree.is_marked { "removed" } else { percent(share_after) },
    ])
  }

  section("{name} gets pollen from:", rows, [:left, :right, :right, :right, :right])
}

table heading(effect: Effect) -> Str {
  :created => "Faults that the removals would create"
  :remains => "Faults that the removals would leave"
  :cleared => "Faults that the removals would clear"
}

fn preamble(orchard: Orchard, limits: Limits) -> Text {
  dead = orchard.trees.count(tree => tree.life is :dead)
  marked = orchard.trees.count(tree => tree.is_marked)
  trees = orchard.trees.size.with_noun("tree", "trees")
  var text = "{trees}: {dead.with_commas()} dead, {marked.with_commas()} marked for removal.\n"
  text.add("Limits: kinship under {limits.close}, at least {partners(limits.min_partners)}, ")
  text.add("at most {limits.max_share.text().without_trailing_zeros()}% of the seed.\n")
  text
}

pub fn check(orchard: Orchard, pedigree: Pedigree, limits: Limits, faults: Faults) -> Text {
  proved require faults.are_those_of(orchard, pedigree, limits)

  marked = orchard.trees.count(tree => tree.is_marked)
  var text = preamble(orchard, limits)
  for effect in Effect.all {
    rows = relatives_rows(orchard, pedigree, faults.relatives, effect)
      + isolated_rows(orchard, pedigree, faults.isolated, effect)
      + dominant_rows(pedigree, faults.dominant, effect)
    text.add(counted_list(if marked > 0 { heading(effect) } else { "Faults" }, rows))
  }

  text.add("\n{faults.count_at(:now).with_noun("fault", "faults")}")
  if marked > 0 {
    text.add(" now, and {faults.count_at(:after_removals).with_commas()} after the removals")
  }

  text + ".\n"
}

fn relatives_rows(
  orchard: Orchard,
  pedigree: Pedigree,
  pairs: [Relatives],
  effect: Effect,
) -> List<List<Text>> {
  pairs
    .filter(pair => pair.effect == effect)
    .map(pair => {
      ids = [pair.first, pair.second].sorted_by(id => orchard.trees[id].line)
      Relatives { ..pair, first: ids[0], second: ids[1] }
    })
    .sorted_by(pair => (orchard.trees[pair.first].line, orchard.trees[pair.second].line))
    .map(pair => relatives_row(orchard, pedigree, pair))
}

fn relatives_row(orchard: Orchard, pedigree: Pedigree, pair: Relatives) -> List<Text> {
  (first, second) = (orchard.trees[pair.first], orchard.trees[pair.second])
  meters = weighting.approximate_meters(first.position, second.position)
  [
    if first.clone == second.clone { "same clone" } else { "relatives" },
    "{label(orchard, pedigree, pair.first)} and {label(orchard, pedigree, pair.second)}",
    "kinship {pair.kinship}, {meters.to_fixed(1)} m apart",
  ]
}

fn partners(count: Int) -> Text { count.with_noun("partner", "partners") }

fn isolated_rows(
  orchard: Orchard,
  pedigree: Pedigree,
  trees: [Isolated],
  effect: Effect,
) -> List<List<Text>> {
  trees
    .filter(fault => fault.effect == effect)
    .sorted_by(fault => orchard.trees[fault.tree].line)
    .map(fault => ["isolated", label(orchard, pedigree, fault.tree), isolation(orchard, fault)])
}

// Names the marked trees that cost this one a partner, so that the plan can be mended.
fn isolation(orchard: Orchard, fault: Isolated) -> Text {
  tree = orchard.trees[fault.tree]
  if tree.is_marked or fault.partners_after == fault.partners_now {
    return partners(fault.partners_now)
  }

  kept = pollen.partner_clones(orchard, fault.tree, :after_removals)
  lost = orchard.partners(fault.tree, :now)
    .map(id => orchard.trees[id])
    .filter(other => other.clone != tree.clone and not kept.has(other.clone))
    .sorted_by(other => other.line)
    .map(other => other.name)
  "{partners(fault.partners_now)} now, {fault.partners_after} without {lost.join(", ")}"
}

fn dominant_rows(pedigree: Pedigree, parents: [Dominant], effect: Effect) -> List<List<Text>> {
  parents
    .filter(fault => fault.effect == effect)
    .sorted_by(fault => pedigree.clones[fault.clone].name[..])
    .map(fault => ["dominant", pedigree.clones[fault.clone].name, dominance(fault)])
}

fn dominance(fault: Dominant) -> Text {
  (now, after) = (percent(fault.share_now), percent(fault.share_after))
  if now == after and fault.effect is :remains {
    "{now} of the seed"
  } else {
    "{now} of the seed now, {after} after"
  }
}

pub fn proposal(orchard: Orchard, pedigree: Pedigree, limits: Limits, plan: Plan) -> Text {
  var text = preamble(orchard, limits)
  if plan.removals.is_empty() { text.add("\nNo further removals.\n") }
  text.add(counted_list("Further removals", removal_rows(orchard, pedigree, plan.removals)))
  culled = barred_rows(orchard, pedigree, plan.culled_that_stay)
  text.add(counted_list("Culled trees that must stay", culled))
  relatives = barred_rows(orchard, pedigree, plan.relatives_that_stay)
  text.add(counted_list("Close relatives that must stay", relatives))
  worse = worsened_rows(orchard, pedigree, plan.worsened)
  text.add(counted_list("Faults that the further removals would worsen", worse))

  (before, after) = (plan.before, plan.after)
  text.add("\nInbreeding of the seed: {percent(before.inbreeding)} without further removals, ")
  text.add("{percent(after.inbreeding)} with them.\n")
  text.add("{before.faults.with_noun("fault", "faults")} without further removals, ")
  text + "and {after.faults.with_commas()} with them.\n"
}

fn removal_rows(orchard: Orchard, pedigree: Pedigree, removals: [Removal]) -> List<List<Text>> {
  removals.map(removal => [
    label(orchard, pedigree, removal.tree),
    "clears {removal.pairs.with_noun("pair", "pairs")}",
  ])
}

fn barred_rows(orchard: Orchard, pedigree: Pedigree, trees: [Barred]) -> List<List<Text>> {
  trees.map(kept => [label(orchard, pedigree, kept.tree), reason(orchard, pedigree, kept.bar)])
}

fn reason(orchard: Orchard, pedigree: Pedigree, bar: Bar) -> Text {
  match bar {
    :too_few_copies => "too few copies"
    :needed_by(tree) => "needed by {orchard.trees[tree].name}"
    :would_make_dominant(clone) => "would make {pedigree.clones[clone].name} dominant"
  }
}

fn worsened_rows(orchard: Orchard, pedigree: Pedigree, worse: Worsened) -> List<List<Text>> {
  var rows = List<List<Text>>()
  for fault in worse.isolated.sorted_by(fault => orchard.trees[fault.tree].line) {
    figures = "{partners(fault.before)} without them, {fault.after.with_commas()} with them"
    rows.push(["isolated", label(orchard, pedigree, fault.tree), figures])
  }

  for fault in worse.dominant.sorted_by(fault => pedigree.clones[fault.clone].name[..]) {
    figures = "{percent(fault.before)} of the seed without them, {percent(fault.after)} with them"
    rows.push(["dominant", pedigree.clones[fault.clone].name, figures])
  }

  rows
}
