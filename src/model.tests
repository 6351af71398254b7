// A slow model of the spec, for small generated orchards. It uses none of the program's code.

pub type Pick = Int where 0 <= it <= 4
pub type Step = Int where -1 <= it <= 2
pub type Level = Int where 0 <= it <= 2
pub type Fate = alive | remove | dead

// A clone's parents count only if they come before it. It flowers in May.
pub data Line { mother: Pick, father: Pick, start: Level, days: Level }
pub data Plant { clone: Pick, x: Step, y: Step, fate: Fate }

// The three bands reach 1, 2 and 3 meters, and the first has a weight of 2.
pub data World {
  lines: [Line; 5],
  plants: [Plant; 7],
  outer_weights: [Level; 2],
  close_sixteenths: Pick,
  min_partners: Level,
  max_share_tens: Pick,
}

// Kinship times 1024, which is whole for five generations.
fn World.kinship(self, a: Int, b: Int) -> Int {
  if a < b { return @kinship(b, a) }
  line = @lines[a]
  if a == b {
    has_both = line.mother < a and line.father < a
    return 512 + (if has_both { @kinship(line.mother, line.father) / 2 } else { 0 })
  }

  [line.mother, line.father].sum(parent => if parent < a { @kinship(parent, b) / 2 } else { 0 })
}

fn World.stands(self, at: Int, is_after: Bool) -> Bool {
  @plants[at].fate is :alive or (@plants[at].fate is :remove and not is_after)
}

fn World.flowers(self, at: Int, day: Int) -> Bool {
  line = @lines[@plants[at].clone]
  line.start <= day <= line.start + line.days
}

fn World.pollen(self, a: Int, b: Int, is_after: Bool) -> Int {
  if a == b or not @stands(a, is_after) or not @stands(b, is_after) { return 0 }
  if not [0, 1, 2, 3, 4].any(day => @flowers(a, day) and @flowers(b, day)) { return 0 }
  (east, north) = (@plants[a].x - @plants[b].x, @plants[a].y - @plants[b].y)
  match east * east + north * north {
    0..=1 => 2
    2..=4 => @outer_weights[0]
    5..=9 => @outer_weights[1]
    else => 0
  }
}

const places: List<Int> = [0, 1, 2, 3, 4, 5, 6]

fn World.pollen_from(self, at: Int, clone: Int, is_after: Bool) -> Int {
  places.sum(other => if @plants[other].clone == clone { @pollen(at, other, is_after) } else { 0 })
}

// The exact share, as a part and a whole. Every tree's total of pollen divides 27,720.
pub fn World.share(self, clone: Int, is_after: Bool) -> (Int, Int) {
  var part = 0, whole = 0
  for at in places {
    total = places.sum(other => @pollen(at, other, is_after))
    if total == 0 { continue }
    whole += 2 * 27_720
    part += 27_720 / total * @pollen_from(at, clone, is_after)
    if @plants[at].clone == clone { part += 27_720 }
  }

  (part, whole)
}

pub fn World.faults(self, is_after: Bool) -> List<Text> {
  var found = List<Text>()
  for a, plant in @plants {
    for b in a + 1..7 {
      is_close = @kinship(plant.clone, @plants[b].clone) >= 64 * (@close_sixteenths + 1)
      if is_close and @pollen(a, b, is_after) > 0 { found.push("relatives T{a} T{b}") }
    }

    partners = [0, 1, 2, 3, 4].count(c => c != plant.clone and @pollen_from(a, c, is_after) > 0)
    if @stands(a, is_after) and partners < @min_partners { found.push("isolated T{a}") }
  }

  for clone in 0..5 {
    (part, whole) = @share(clone, is_after)
    if 10 * part > (@max_share_tens + 1) * whole { found.push("dominant C{clone}") }
  }

  found
}

pub fn World.expected(self) -> List<Text> {
  (now, after) = (@faults(false), @faults(true))
  changes = after.map(fault => if now.has(fault) { "{fault} remains" } else { "{fault} created" })
  (changes + now.filter(fault => not after.has(fault)).map(fault => "{fault} cleared")).sorted()
}

pub data Files { pedigree: Text, flowering: Text, map: Text, weights: Text }

// The pedigree is written with offspring first, so the program has to reorder it.
pub fn World.files(self) -> Files {
  var parents = "clone,mother,father", periods = "clone,start,end", map = "tree,clone,x,y,status"
  for id, line in reverse @lines {
    cells = [line.mother, line.father].map(parent => if parent < id { "C{parent}" } else { "" })
    parents.add("\nC{id},{cells.join(",")}")
    periods.add("\nC{id},2026-05-1{line.start},2026-05-1{line.start + line.days}")
  }

  for at, plant in @plants {
    map.add("\nT{at},C{plant.clone},{plant.x},{plant.y},{plant.fate.name}")
  }

  weights = "up_to,weight\n1,2\n2,{@outer_weights[0]}\n3,{@outer_weights[1]}"
  Files { pedigree: parents, flowering: periods, map, weights }
}
