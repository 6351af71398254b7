// A slow model of the spec, for small generated orchards. It uses none of the program's code.

pub type Pick = Int where 0 <= it <= 4
pub type Step = Int where -1 <= it <= 2
pub type Level = Int where 0 <= it <= 2
pub type Fate = alive | remove | dead

// A clone's parents count only if they come before it. It flowers in May.
pub data Line { mother: Pick, father: Pick, start: Level, days: Level }
pub data Plant { clone: Pick, x: Step, y: Step, fate: Fate }

// The three bands reach 1, 2 and 3 meters, and the first has a weight of 2.
pub data World {
  lines: [Line; 5],
  plants: [Plant; 7],
  outer_weights: [Level; 2],
  close_sixteenths: Pick,
  min_partners: Pick,
  max_share_tens: Pick,
}

// Kinship times 1024, which is whole for five generations.
fn World.kinship(self, a: Int, b: Int) -> Int {
  if a < b { return @kinship(b, a) }
  line = @lines[a]
  if a == b {
    has_both = line.mother < a and line.father < a
    return 512 + (if has_both { @kinship(line.mother, line.father) / 2 } else { 0 })
  }

  [line.mother, line.father].sum(parent => if parent < a { @kinship(parent, b) / 2 } else { 0 })
}

fn World.stands(self, at: Int, is_after: Bool) -> Bool {
  @plants[at].fate is :alive or (@plants[at].fate is :remove and not is_after)
}

fn World.flowers(self, at: Int, day: Int) -> Bool {
  line = @lines[@plants[at].clone]
  line.start <= day <= line.start + line.days
}

fn World.pollen(self, a: Int, b: Int, is_after: Bool) -> Int {
  if a == b or not @stands(a, is_after) or not @stands(b, is_after) { return 0 }
  if not [0, 1, 2, 3, 4].any(day => @flowers(a, day) and @flowers(b, day)) { return 0 }
  (east, north) = (@plants[a].x - @plants[b].x, @plants[a].y - @plants[b].y)
  match east * east + north * north {
    0..=1 => 2
    2..=4 => @outer_weights[0]
    5..=9 => @outer_weights[1]
    else => 0
  }
}

const places: List<Int> = [0, 1, 2, 3, 4, 5, 6]
const clones: List<Int> = [0, 1, 2, 3, 4]

// The names run against the map's order, so that a report that's sorted by name is noticed.
fn tree_name(at: Int) -> Text { "T{7 - at}" }

fn World.all_pollen(self, at: Int, is_after: Bool) -> Int {
  places.sum(other => @pollen(at, other, is_after))
}

fn World.pollen_from(self, at: Int, clone: Int, is_after: Bool) -> Int {
  places.sum(other => if @plants[other].clone == clone { @pollen(at, other, is_after) } else { 0 })
}

fn World.partners(self, at: Int, is_after: Bool) -> List<Int> {
  clones.filter(clone => clone != @plants[at].clone and @pollen_from(at, clone, is_after) > 0)
}

// The exact share, as a part and a whole. Every tree's total of pollen divides 27,720.
pub fn World.share(self, clone: Int, is_after: Bool) -> (Int, Int) {
  var part = 0, whole = 0
  for at in places {
    total = @all_pollen(at, is_after)
    if total == 0 { continue }
    whole += 2 * 27_720
    part += 27_720 / total * @pollen_from(at, clone, is_after)
    if @plants[at].clone == clone { part += 27_720 }
  }

  (part, whole)
}

pub fn World.faults(self, is_after: Bool) -> List<Text> {
  var found = List<Text>()
  for a, plant in @plants {
    for b in a + 1..7 {
      is_close = @kinship(plant.clone, @plants[b].clone) >= 64 * (@close_sixteenths + 1)
      if is_close and @pollen(a, b, is_after) > 0 {
        found.push("relatives {tree_name(a)} {tree_name(b)}")
      }
    }

    partners = @partners(a, is_after).size
    if @stands(a, is_after) and partners < @min_partners { found.push("isolated {tree_name(a)}") }
  }

  for clone in 0..5 {
    (part, whole) = @share(clone, is_after)
    if 10 * part > (@max_share_tens + 1) * whole { found.push("dominant C{clone}") }
  }

  found
}

pub fn World.expected(self) -> List<Text> {
  (now, after) = (@faults(false), @faults(true))
  changes = after.map(fault => if now.has(fault) { "{fault} remains" } else { "{fault} created" })
  (changes + now.filter(fault => not after.has(fault)).map(fault => "{fault} cleared")).sorted()
}

pub data Files { pedigree: Text, flowering: Text, map: Text, weights: Text }

// The pedigree is written with offspring first, so the program has to reorder it.
pub fn World.files(self) -> Files {
  var parents = "clone,mother,father", periods = "clone,start,end", map = "tree,clone,x,y,status"
  for id, line in reverse @lines {
    cells = [line.mother, line.father].map(parent => if parent < id { "C{parent}" } else { "" })
    parents.add("\nC{id},{cells.join(",")}")
    periods.add("\nC{id},2026-05-1{line.start},2026-05-1{line.start + line.days}")
  }

  for at, plant in @plants {
    map.add("\n{tree_name(at)},C{plant.clone},{plant.x},{plant.y},{plant.fate.name}")
  }

  weights = "up_to,weight\n1,2\n2,{@outer_weights[0]}\n3,{@outer_weights[1]}"
  Files { pedigree: parents, flowering: periods, map, weights }
}

fn World.first_lines(self) -> Text {
  dead = @plants.count(plant => plant.fate is :dead)
  marked = @plants.count(plant => plant.fate is :remove)
  close = lowest_terms(@close_sixteenths + 1, 16)
  var text = "7 trees: {dead} dead, {marked} marked for removal.\n"
  text.add("Limits: kinship under {close}, at least {plural(@min_partners, "partner")}, ")
  text.add("at most {10 * (@max_share_tens + 1)}% of the seed.\n")
  text
}

// What `check` prints.
pub fn World.report(self) -> Text {
  marked = @plants.count(plant => plant.fate is :remove)
  var text = @first_lines()
  for (verb, is_now, is_after) in [
    ("create", false, true),
    ("leave", true, true),
    ("clear", true, false),
  ] {
    rows = @fault_rows(is_now, is_after)
    if rows.is_empty() { continue }
    title = if marked == 0 { "Faults" } else { "Faults that the removals would {verb}" }
    text.add("\n{title} ({rows.size}):\n{table_of(rows, left_columns: 3)}")
  }

  text.add("\n{plural(@faults(false).size, "fault")}")
  if marked > 0 {
    text.add(" now, and {@faults(true).size} after the removals")
  }

  text + ".\n"
}

// The rows for the faults that are there now if `is_now`, and after the removals if `is_after`.
fn World.fault_rows(self, is_now: Bool, is_after: Bool) -> List<List<Text>> {
  (now, after) = (@faults(false), @faults(true))
  listed = (now + after).filter(fault => now.has(fault) == is_now and after.has(fault) == is_after)
  var rows = List<List<Text>>()
  for a in places {
    for b in places {
      if listed.has("relatives {tree_name(a)} {tree_name(b)}") { rows.push(@relatives_row(a, b)) }
    }
  }

  for at in places {
    if listed.has("isolated {tree_name(at)}") {
      rows.push(["isolated", @label(at), @isolation(at)])
    }
  }

  for clone in clones {
    if not listed.has("dominant C{clone}") { continue }
    (was, will_be) = (@printed_share(clone, false), @printed_share(clone, true))
    is_unchanged = is_now and is_after and was == will_be
    figures = if is_unchanged {
      "{was} of the seed"
    } else {
      "{was} of the seed now, {will_be} after"
    }

    rows.push(["dominant", "C{clone}", figures])
  }

  rows
}

fn World.label(self, at: Int) -> Text { "{tree_name(at)} (C{@plants[at].clone})" }

fn World.relatives_row(self, a: Int, b: Int) -> List<Text> {
  (first, second) = (@plants[a], @plants[b])
  (east, north) = (first.x - second.x, first.y - second.y)
  tenths = ((400 * (east * east + north * north)).isqrt() + 1) / 2
  kinship = lowest_terms(@kinship(first.clone, second.clone), 1024)
  [
    if first.clone == second.clone { "same clone" } else { "relatives" },
    "{@label(a)} and {@label(b)}",
    "kinship {kinship}, {tenths / 10}.{tenths % 10} m apart",
  ]
}

fn World.isolation(self, at: Int) -> Text {
  (now, after) = (@partners(at, false), @partners(at, true))
  if not @stands(at, true) or now == after { return plural(now.size, "partner") }
  lost = now.filter(clone => not after.has(clone))
  names = places
    .filter(other => @pollen(at, other, false) > 0 and lost.has(@plants[other].clone))
    .map(other => tree_name(other))
  "{plural(now.size, "partner")} now, {after.size} without {names.join(", ")}"
}

// The printed share is the estimate, in which a father gets whole billionths of each tree's seed.
// Whether it's a fault is decided by the exact `share`.
fn World.printed_share(self, clone: Int, is_after: Bool) -> Text {
  var part = 0, whole = 0
  for at in places {
    total = @all_pollen(at, is_after)
    if total == 0 { continue }
    whole += 2_000_000_000
    part += 1_000_000_000 * @pollen_from(at, clone, is_after) / total
    if @plants[at].clone == clone { part += 1_000_000_000 }
  }

  percent(part, whole)
}

pub fn World.without(self, at: Int) -> World {
  var world = self
  world.plants[at].fate = :remove
  world
}

fn World.close_partners(self, at: Int) -> List<Int> {
  places.filter(
    other => @pollen(at, other, true) > 0
      and @kinship(@plants[at].clone, @plants[other].clone) >= 64 * (@close_sixteenths + 1)
  )
}

fn World.candidates(self) -> List<Int> { places.filter(at => @close_partners(at).size > 0) }

fn World.copies(self, at: Int) -> Int {
  places.count(other => @stands(other, true) and @plants[other].clone == @plants[at].clone)
}

// Why a tree can't be felled.
fn World.bar(self, at: Int, min_copies: Int) -> Text? {
  after = @without(at)
  if after.copies(at) < min_copies { return "too few copies" }
  for other in places {
    left = after.partners(other, true).size
    if after.stands(other, true) and left < @partners(other, true).size and left < @min_partners {
      return "needed by {tree_name(other)}"
    }
  }

  for clone in clones {
    fault = "dominant C{clone}"
    if after.faults(true).has(fault) and not @faults(true).has(fault) {
      return "would make C{clone} dominant"
    }
  }

  none
}

// Why a culled tree can't be felled: it would leave a fault that isn't one of `at_first`.
fn World.cull_bar(self, at: Int, at_first: [Text]) -> Text? {
  added = @without(at).faults(true).filter(fault => not at_first.has(fault))
  if places.first_where(other => added.has("isolated {tree_name(other)}")) is some(other) {
    return "needed by {tree_name(other)}"
  }

  "would make C{try clones.first_where(clone => added.has("dominant C{clone}"))} dominant"
}

// The clones that are named by `--cull`, which may repeat.
pub type Culls = List<Pick> where it.size <= 4

// The options of `plan`.
pub data Request { most: Level?, min_copies: Level, culls: Culls }

// The places of the culled clones' standing trees.
pub fn World.culled(self, request: Request) -> List<Int> {
  places.filter(at => @stands(at, true) and request.culls.has(@plants[at].clone))
}

fn World.next_proposal(self, request: Request, at_first: [Text]) -> Int? {
  culled = @culled(request)
  if culled.first_where(at => @cull_bar(at, at_first) is none) is some(at) { return at }
  @candidates()
    .filter(at => not culled.has(at) and @bar(at, request.min_copies) is none)
    .min_by(at => (-@weighted_kinship(at, @close_partners(at)), -@copies(at), at))
}

// The places of the trees that `plan` proposes, in order.
pub fn World.proposals(self, request: Request) -> List<Int> {
  var after = self, proposed = List<Int>()
  while not (request.most is some(most) and proposed.size >= most) {
    at = after.next_proposal(request, @faults(true)) else break
    proposed.push(at)
    after = after.without(at)
  }

  proposed
}

// What `plan` prints, and the orchard with its proposals marked.
pub fn World.plan(self, request: Request) -> (Text, World) {
  var after = self, removals = List<List<Text>>(), kept = List<List<Text>>()
  var had_turn = List<Int>()
  for at in @proposals(request) {
    waiting = after.culled(request)
    had_turn.extend(waiting[..waiting.find(at) else waiting.size])
    removals.push([@label(at), "clears {plural(after.close_partners(at).size, "pair")}"])
    after = after.without(at)
  }

  if request.most.map(n => Int(n)) != removals.size { had_turn = places }
  passed_over: List<List<Text>> = after.culled(request)
    .filter(at => had_turn.has(at))
    .filter_map(at => after.cull_bar(at, @faults(true)).map(reason => [@label(at), reason]))

  for at in after.candidates() {
    bar = if @culled(request).has(at) {
      after.cull_bar(at, @faults(true))
    } else {
      after.bar(at, request.min_copies)
    }

    if bar is some(reason) { kept.push([@label(at), reason]) }
  }

  var text = @first_lines()
  if removals.is_empty() {
    text.add("\nNo further removals.\n")
  } else {
    text.add("\nFurther removals ({removals.size}):\n{table_of(removals, left_columns: 2)}")
  }

  if not passed_over.is_empty() {
    text.add("\nCulled trees that must stay ({passed_over.size}):\n")
    text.add(table_of(passed_over, left_columns: 2))
  }

  if not kept.is_empty() {
    text.add("\nClose relatives that must stay ({kept.size}):\n{table_of(kept, left_columns: 2)}")
  }

  worse = @worsened_rows(after)
  if not worse.is_empty() {
    text.add("\nFaults that the further removals would worsen ({worse.size}):\n")
    text.add(table_of(worse, left_columns: 3))
  }

  text.add("\nInbreeding of the seed: {@printed_inbreeding()} without further removals, ")
  text.add("{after.printed_inbreeding()} with them.\n")
  text.add("{plural(@faults(true).size, "fault")} without further removals, ")
  (text + "and {after.faults(true).size} with them.\n", after)
}

// The rows for the faults that both orchards have after their removals, and are worse in `after`.
fn World.worsened_rows(self, after: World) -> List<List<Text>> {
  in_both = @faults(true).filter(fault => after.faults(true).has(fault))
  var rows = List<List<Text>>()
  for at in places {
    (had, left) = (@partners(at, true).size, after.partners(at, true).size)
    if in_both.has("isolated {tree_name(at)}") and left < had {
      rows.push(["isolated", @label(at), "{plural(had, "partner")} without them, {left} with them"])
    }
  }

  for clone in clones {
    (was, will_be) = (@printed_share(clone, true), after.printed_share(clone, true))
    if in_both.has("dominant C{clone}") and will_be.pad_start(7) > was.pad_start(7) {
      rows.push(["dominant", "C{clone}", "{was} of the seed without them, {will_be} with them"])
    }
  }

  rows
}

// The printed figure is the estimate, in which each tree's average is in whole billionths.
fn World.printed_inbreeding(self) -> Text {
  bearers = places.filter(at => @all_pollen(at, true) > 0)
  part = bearers.sum(
    at => 1_000_000_000 * @weighted_kinship(at, places) / (1024 * @all_pollen(at, true))
  )
  percent(part, 1_000_000_000 * bearers.size)
}

// The exact inbreeding of the seed once the marked trees are gone, as a part and a whole.
pub fn World.inbreeding(self) -> (Int, Int) {
  bearers = places.filter(at => @all_pollen(at, true) > 0)
  part = bearers.sum(at => 27_720 / @all_pollen(at, true) * @weighted_kinship(at, places))
  (part, 27_720 * 1024 * bearers.size)
}

fn World.weighted_kinship(self, at: Int, others: [Int]) -> Int {
  others.sum(other => @pollen(at, other, true) * @kinship(@plants[at].clone, @plants[other].clone))
}

// What `sources` prints for all the trees.
pub fn World.sources(self) -> Text { places.map(at => @sources_of(at)).join("\n") }

fn World.sources_of(self, at: Int) -> Text {
  if @plants[at].fate is :dead { return "{@label(at)} is dead.\n" }
  if @all_pollen(at, false) == 0 { return "{@label(at)} gets no pollen.\n" }
  var rows: List<List<Text>> = [["clone", "trees", "kinship", "share", "after removals"]]
  for clone in clones.sorted_by(clone => -@pollen_from(at, clone, false)) {
    trees = places.count(other => @plants[other].clone == clone and @pollen(at, other, false) > 0)
    if trees == 0 { continue }
    after = percent(@pollen_from(at, clone, true), @all_pollen(at, true))
    rows.push([
      "C{clone}",
      "{trees}",
      lowest_terms(@kinship(@plants[at].clone, clone), 1024),
      percent(@pollen_from(at, clone, false), @all_pollen(at, false)),
      if @stands(at, true) { after } else { "removed" },
    ])
  }

  "{@label(at)} gets pollen from:\n{table_of(rows, left_columns: 1)}"
}

fn plural(count: Int, noun: Str) -> Text { "{count} {noun}{if count == 1 { "" } else { "s" }}" }

fn lowest_terms(top: Int, bottom: Int) -> Text {
  common = top.gcd(bottom)
  if common == bottom { "{top / common}" } else { "{top / common}/{bottom / common}" }
}

// To two places, with a half rounded up.
fn percent(part: Int, whole: Int) -> Text {
  hundredths = if whole == 0 { 0 } else { (20_000 * part + whole) / (2 * whole) }
  "{hundredths / 100}.{(hundredths % 100).zero_pad(2)}%"
}

// The columns after the first `left_columns` are aligned to the right.
fn table_of(rows: [List<Text>], left_columns: Int) -> Text {
  var text = ""
  for row in rows {
    var line = ""
    for column, cell in row {
      width = rows.map(other => other[column].size).max() else 0
      line.add(
        "  {if column < left_columns { cell.pad_end(width) } else { cell.pad_start(width) }}"
      )
    }

    text.add("{line.trim_end()}\n")
  }

  text
}
