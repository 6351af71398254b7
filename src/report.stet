// Words the results for a terminal.
import printf
import unicode { Align }
import ./kinship { Kinships }
import ./orchard { Orchard, TreeId }
import ./pedigree { CloneId, Pedigree }
import ./pollen { Source }

type Percent = Decimal(2)

fn percent(part: Int, whole: Int) -> Text {
  if part == 0 { return "0.00%" }
  share = Percent(100).mul_div(part, whole, :half_up) else panic("a part is no more than the whole")
  "{share}%"
}

fn label(orchard: Orchard, pedigree: Pedigree, id: TreeId) -> Text {
  tree = orchard.trees[id]
  printf.replace_control_chars("{tree.name} ({pedigree.clones[tree.clone].name})")
}

// Returns a title with an indented table below it.
fn section(title: Str, rows: [List<Text>], alignments: [Align]) -> Text {
  var text = "{title}\n"
  for line in unicode.format_table(rows, alignments).lines() { text.add("  {line}\n") }
  text
}

// Lists the clones that pollinate a tree, with the largest share first.
pub fn sources(orchard: Orchard, edit kinships: Kinships, id: TreeId) -> Text {
  tree = orchard.trees[id]
  name = label(orchard, kinships.pedigree, id)
  if tree.life is :dead { return "{name} is dead.\n" }
  now = pollen.sources(orchard, id, :now)
  if now.is_empty() { return "{name} gets no pollen.\n" }

  after = pollen.sources(orchard, id, :after_removals)
  (total_now, total_after) = (pollen.total_weight(now), pollen.total_weight(after))
  largest_first = now.entry_list()
    .sorted_by(entry => (-entry.value.weight.units, kinships.pedigree.clones[entry.key].name[..]))
  var rows: List<List<Text>> = [["clone", "trees", "kinship", "share", "after removals"]]
  for entry in largest_first {
    kinship = kinships.between(tree.clone, entry.key)
    weight_after = after.get(entry.key)?.weight else 0
    rows.push([
      kinships.pedigree.clones[entry.key].name,
      "{entry.value.trees}",
      "{kinship}",
      percent(entry.value.weight.units, total_now.units),
      if tree.is_marked { "removed" } else { percent(weight_after.units, total_after.units) },
    ])
  }

  section("{name} gets pollen from:", rows, [:left, :right, :right, :right, :right])
}
