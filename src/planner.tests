import random
import tasks
import server/attachments
import ./block_ids { block_id }
import ./focus { Length, Region }
import ./geometry { Bounds, Point }
import ./octree
import ./state { Block, Chamber, Doorway, Survey, doorway_key }

fn cube(x: F64, side: F64 = 8.0) -> Bounds {
  Bounds { min: [x, 0.0, 0.0], max: [x + side, side, side] }
}

fn State.add_block(edit self, block: BlockId, bytes: Size) {
  @blocks.put(block.key(), Block { file: attachments.fake_file("x".repeat(bytes)) })
}

// Adds a survey whose blocks have 10 bytes each, and its chamber.
fn State.add_survey(
  edit self,
  chamber: Str,
  survey: Str,
  bounds: Bounds,
  cells: Str,
  is_published: Bool = true,
) {
  @chambers.put(chamber, Chamber { bounds })
  @surveys.put((chamber, survey), Survey {
    bounds,
    surveyor: "ann",
    began: Moment.epoch(),
    is_published,
  })

  for cell in cells.words() { @add_block(block_id("{chamber}/{survey}/{cell}"), 10) }
}

fn State.connect(edit self, one: Str, other: Str) {
  @doorways.put(doorway_key(one, other), Doorway {})
}

fn plan_at(
  state: State,
  x: F64,
  budget: Size = 1_000,
  held: Str = "",
  max_listed: Size = 100,
  region: Region? = none,
  finest: Length? = none,
  skip_empty: Bool = false,
) -> Plan {
  plan(
    state,
    View {
      position: [x, 1.0, 1.0],
      budget,
      held: held.words().map(text => block_id(text)),
      region,
      finest,
      skip_empty,
    },
    max_listed,
  )
}

fn Plan.ids(self) -> Text { @downloads.map(download => "{download.id}").join(" ") }

fn one_hall() -> State {
  var state = State {}
  state.add_survey("hall", "1", cube(0.0), "r r0 r1 r00 r11")
  state
}

test "nearby boxes are refined first" {
  expect plan_at(one_hall(), 1.0).ids() == "hall/1/r hall/1/r0 hall/1/r00 hall/1/r1 hall/1/r11"
  expect plan_at(one_hall(), 7.0).ids() == "hall/1/r hall/1/r1 hall/1/r11 hall/1/r0 hall/1/r00"
  expect plan_at(one_hall(), 7.0).downloads[1].bounds == cube(4.0, side: 4.0)
}

test "a plan says when the budget or the list's length cut it short" {
  expect plan_at(one_hall(), 1.0, budget: 50) is Plan { bytes: 50, has_more: false, .. }
  expect plan_at(one_hall(), 1.0, budget: 49) is Plan { bytes: 40, has_more: true, .. }
  expect plan_at(one_hall(), 1.0, budget: 0) is Plan { bytes: 0, has_more: true, .. }
  expect plan_at(one_hall(), 1.0, max_listed: 5) is Plan { bytes: 50, has_more: false, .. }
  expect plan_at(one_hall(), 1.0, max_listed: 4) is Plan { bytes: 40, has_more: true, .. }
}

test "a block that's too large is passed over, along with its children" {
  var state = one_hall()
  state.add_block(block_id("hall/1/r0"), 500)
  expect plan_at(state, 1.0, budget: 100).ids() == "hall/1/r hall/1/r1 hall/1/r11"
}

test "held blocks are left out, and are refined even if their own parents aren't held" {
  expect plan_at(one_hall(), 1.0, held: "hall/1/r hall/1/r0 hall/1/r0").ids()
    == "hall/1/r00 hall/1/r1 hall/1/r11"

  var state = one_hall()
  state.add_block(block_id("hall/1/r"), 500)
  expect plan_at(state, 1.0, budget: 100, held: "hall/1/r0").ids() == "hall/1/r00"
}

test "a chamber behind the wall waits for one that's farther, but through fewer doorways" {
  var state = State {}
  for (name, x) in [
    ("hall", 0.0),
    ("near", 8.0),
    ("far", -12.0),
    ("stair", 100.0),
    ("sealed", -8.0),
  ] {
    state.add_survey(name, "1", cube(x), "r")
  }

  state.connect("hall", "far")
  state.connect("far", "stair")
  state.connect("stair", "near")
  expect plan_at(state, 4.0).ids() == "hall/1/r far/1/r near/1/r stair/1/r sealed/1/r"
  state.connect("hall", "near")
  expect plan_at(state, 4.0).ids() == "hall/1/r near/1/r far/1/r stair/1/r sealed/1/r"
}

test "a viewer in a niche gets the niche before the great hall beside it" {
  var state = State {}
  state.add_survey("niche", "1", cube(0.0, side: 2.0), "r")
  state.add_survey("hall", "1", cube(2.0, side: 40.0), "r")
  state.connect("niche", "hall")
  expect plan_at(state, 1.0).ids() == "niche/1/r hall/1/r"
}

fn surveyed_thrice() -> State {
  var state = State {}
  for survey in ["1", "2", "3"] {
    state.add_survey("hall", survey, cube(0.0), "r r0", is_published: survey != "3")
  }

  state
}

test "a viewer gets the latest published survey, unless they hold another" {
  expect plan_at(surveyed_thrice(), 1.0).ids() == "hall/2/r hall/2/r0"
  expect plan_at(surveyed_thrice(), 1.0, held: "hall/1/r").ids() == "hall/1/r0"
  for held in ["hall/1/r hall/2/r", "hall/3/r", "hall/unknown/r"] {
    expect plan_at(surveyed_thrice(), 1.0, held: held).ids() == ""
  }
}

test "a viewer is told which of their surveys to drop" {
  expect plan_at(surveyed_thrice(), 1.0, held: "hall/2/r").outdated == []
  expect plan_at(surveyed_thrice(), 1.0, held: "hall/1/r hall/2/r hall/1/r0 well/2/r").outdated
    == [SurveyName { chamber: "hall", survey: "1" }, SurveyName { chamber: "well", survey: "2" }]
}

fn Plan.unscanned_names(self) -> Text {
  @unscanned.boxes
    .map(box => if box.missing is some(gap) { "{gap.cell}" } else { box.chamber })
    .join(" ")
}

fn partly_scanned() -> State {
  var state = State {}
  state.add_survey("hall", "1", cube(0.0), "r r0 r2 r3 r4 r5 r6 r00 r01 r02 r03 r04 r05 r06")
  state.add_survey("draft", "1", cube(8.0), "r r0", is_published: false)
  state.chambers.put("bare", Chamber { bounds: cube(16.0) })
  state
}

test "unsurveyed chambers are reported, and then the gaps in what the viewer will hold" {
  expect plan_at(partly_scanned(), 1.0).unscanned_names() == "bare draft r1 r07 r7"
  expect plan_at(partly_scanned(), 1.0, budget: 10).unscanned_names() == "bare draft r1 r7"
  expect plan_at(partly_scanned(), 1.0, budget: 0).unscanned_names() == "bare draft"
  expect plan_at(partly_scanned(), 1.0, budget: 0, held: "hall/1/r0 draft/1/r").unscanned_names()
    == "bare draft r07"

  boxes = plan_at(partly_scanned(), 1.0).unscanned.boxes
  expect boxes[0].bounds == cube(16.0) and boxes[2].bounds == cube(4.0, side: 4.0)
}

test "an empty block marks a box as scanned" {
  var state = partly_scanned()
  state.add_block(block_id("hall/1/r1"), 0)
  expect plan_at(state, 1.0).unscanned_names() == "bare draft r07 r7"
}

test "regions that there's no room to list are still counted" {
  most = each(1, 3)
  found = plan_at(partly_scanned(), 1.0, held: "hall/1/r hall/1/r0", max_listed: most).unscanned
  expect found.boxes.size == most and found.count == 5
}

fn State.set_box(edit self, chamber: Str, min: Point, max: Point) {
  @chambers.put(chamber, Chamber { bounds: Bounds { min, max } })
}

test "a chamber's pieces take up room in the list, and are counted even if there's none" {
  var state = partly_scanned()
  state.set_box("hall", [-1.0, 0.0, 0.0], [9.0, 8.0, 8.0])
  (most, listed) = each((3, "bare draft hall"), (5, "bare draft hall hall r1"))
  found = plan_at(state, 1.0, held: "hall/1/r hall/1/r0", max_listed: most)
  expect found.unscanned_names() == listed and found.unscanned.count == 7
}

test "a viewer who is offered nothing of a chamber gets none of its pieces" {
  var state = surveyed_thrice()
  state.set_box("hall", [0.0, 0.0, 0.0], [9.0, 8.0, 8.0])
  state.add_survey("draft", "1", cube(16.0), "r", is_published: false)
  expect plan_at(state, 1.0, budget: 0).unscanned_names() == "draft hall"
  for held in ["hall/1/r hall/2/r", "hall/3/r draft/1/r", "hall/unknown/r draft/1/r draft/2/r"] {
    expect plan_at(state, 1.0, held: held).unscanned_names() == "draft"
  }
}

test "a piece or an overlap counts even if it's so thin that its volume would round to 0" {
  var state = State {}
  state.add_survey("hall", "1", cube(0.0, side: 0.25), "r")
  least = F64.from_bits(1)
  state.set_box("hall", [-least, 0.0, 0.0], [least, 0.25, 0.25])
  expect plan_at(state, 1.0).unscanned.boxes.map(box => box.bounds)
    == [Bounds { min: [-least, 0.0, 0.0], max: [0.0, 0.25, 0.25] }]
}

test "a block that's too fine isn't more to come, even if there's no room for it" {
  expect plan_at(one_hall(), 1.0, budget: 30, finest: 4.0)
    is Plan { bytes: 30, has_more: false, .. }
  expect plan_at(one_hall(), 1.0, max_listed: 3, finest: 4.0)
    is Plan { bytes: 30, has_more: false, .. }
  expect plan_at(one_hall(), 1.0, budget: 30, finest: 2.0) is Plan { bytes: 30, has_more: true, .. }
}

// The float that the server reads when this many micrometres are written as metres.
fn as_written(micrometres: Int) -> F64 { "{micrometres}e-6".to_float() else panic("not a number") }

// A box whose longest side is `length` micrometres. It's often as far from the origin as can be.
fn random_box(edit rng: random.Rng, length: Int) -> Bounds {
  var box = cube(0.0)
  (edge, longest) = (10_000_000_000_000, rng.below(3))
  for axis in 0..3 {
    side = if axis == longest { length } else { 1 + rng.below(length) }
    inset = rng.below(2 * edge - side + 1) >> (20 * rng.below(2))
    low = if rng.below(2) == 0 { inset - edge } else { edge - inset - side }
    (box.min[axis], box.max[axis]) = (as_written(low), as_written(low + side))
  }

  box
}

test "wherever a survey of 1 cm or more lies, `finest` gets just the levels asked for" (seed: u64) {
  var rng = random.new(seed), state = State {}
  length = 10_000 + rng.below(1 << rng.below(44))
  chain = List.filled_by(21, depth => "r{"0".repeat(depth)}")
  state.add_survey("hall", "1", random_box(edit rng, length), chain.join(" "))
  for level in 1..=20 {
    side = as_written(length) / F64(1 << level)

    // Reading the coordinates can change a side by 0.19 millionths.
    for (millionths, deepest) in [(0.0, level), (0.8, level), (1.2, level - 1)] {
      found = plan_at(state, 1.0, finest: Length(side + side * millionths / 1_000_000.0))
      expect found.cells() == chain[..deepest + 1].join(" ")
    }
  }
}

test "a held block counts however fine it is, and so do the gaps in it" {
  found = plan_at(partly_scanned(), 1.0, held: "hall/1/r0", finest: 100.0)
  expect found.ids() == "hall/1/r" and found.unscanned_names() == "bare draft r1 r07 r7"
  expect plan_at(surveyed_thrice(), 1.0, held: "hall/1/r0", finest: 100.0).ids() == "hall/1/r"
}

test "what's outside the viewer's region takes no room in either list" {
  var state = partly_scanned()
  state.set_box("hall", [-1.0, 0.0, 0.0], [8.0, 8.0, 8.0])
  corner = Bounds { min: [7.0, 7.0, 3.0], max: [8.0, 8.0, 5.0] }
  found = plan_at(state, 1.0, held: "hall/1/r hall/1/r0", max_listed: 1, region: corner)
  expect found.ids() == "hall/1/r3" and not found.has_more
  expect found.unscanned_names() == "r7" and found.unscanned.count == 1
}

test "a held block outside the region still keeps the viewer on its survey" {
  corner = cube(7.0, side: 1.0)
  expect plan_at(surveyed_thrice(), 1.0, held: "hall/1/r0", region: corner).ids() == "hall/1/r"
}

test "a region that's as thin as can be still gets its blocks" {
  sliver = Bounds { min: [0.0, 0.0, 0.0], max: [F64.from_bits(1), 0.25, 0.25] }
  expect plan_at(one_hall(), 7.0, region: sliver).ids() == "hall/1/r hall/1/r0 hall/1/r00"
}

// A cell that ends in "-" is empty, and the rest have 10 bytes.
fn airy_hall(cells: Str) -> State {
  var state = State {}
  state.add_survey("hall", "1", cube(0.0), cells.replace("-", ""))
  for word in cells.words() {
    if word.strip_suffix("-") is some(cell) { state.add_block(block_id("hall/1/{cell}"), 0) }
  }

  state
}

// The cells of the downloads, with "…" if there's more.
fn Plan.cells(self) -> Text {
  cells = @downloads.map(download => "{download.id.cell}").join(" ")
  if @has_more { "{cells} …" } else { cells }
}

test "an empty block keeps its place if a later download has to come after it" {
  state = airy_hall("r r0- r1 r2- r20- r07- r071- r077")
  expect plan_at(state, 1.0).cells() == "r r0 r1 r2 r07 r20 r071 r077"
  expect plan_at(state, 1.0, skip_empty: true).cells() == "r r0 r1 r07 r077"
  expect plan_at(state, 1.0, held: "hall/1/r0", skip_empty: true).cells() == "r r1 r07 r077"
  expect plan_at(state, 1.0, held: "hall/1/r07", skip_empty: true).cells() == "r r1 r077"
}

test "an empty block is skipped if the bytes inside it aren't listed, whatever the reason" {
  state = airy_hall("r r0- r07")
  expect plan_at(state, 1.0, budget: 19, skip_empty: true).cells() == "r …"
  expect plan_at(state, 1.0, held: "hall/1/r07", skip_empty: true).cells() == "r"
  expect plan_at(state, 1.0, finest: 4.0, skip_empty: true).cells() == "r"
  expect plan_at(state, 1.0, region: cube(0.0, side: 1.0), skip_empty: true).cells() == "r"
}

test "skipped blocks take no places, and a block needs places for its empty parents" {
  state = airy_hall("r r0- r00- r000 r1- r10- r7")
  for (most, cells) in [
    (1, "r …"),
    (2, "r r7 …"),
    (3, "r r7 …"),
    (4, "r r0 r00 r000 …"),
    (5, "r r0 r00 r000 r7"),
  ] {
    expect plan_at(state, 1.0, max_listed: most, skip_empty: true).cells() == cells
  }
}

test "bytes at the deepest level are reached through 19 empty blocks" {
  chain = List.filled_by(21, depth => "r{"7".repeat(depth)}")
  found = plan_at(airy_hall(chain.join("- ")), 1.0, budget: 10, skip_empty: true)
  expect found.cells() == chain.join(" ")
}

test "a skipped block's missing siblings are reported, even if its parent is skipped too" {
  state = airy_hall("r r0- r1- r2- r3- r4- r5- r6- r00- r01- r02- r03- r04- r05- r06-")
  found = plan_at(state, 1.0, skip_empty: true)
  expect found.cells() == "r" and found.unscanned_names() == "r07 r7"
}

// A hundredth of the largest tomb, view and lists, and of the memory that a request may use.
const scale = 100

// Grows a survey from the bottom of its newest branch, where each block has up to `spread`
// children.
fn random_cells(edit rng: random.Rng, count: Int, spread: Int) -> List<octree.Cell> {
  var cells = Set.of([octree.root]), waiting = List<octree.Cell>()
  while cells.size < count {
    parent = waiting.pop() else octree.root
    for _ in 0..spread {
      child = parent.child(rng.below(8)) else break
      if cells.size < count { cells.add(child) }
      waiting.push(child)
    }
  }

  cells.keys()
}

test "a plan fits its memory, whatever the tomb's shape and however much the viewer holds" {
  set_time_limit(120s)
  (spread, chambers, held_count) = (each(1, 2, 16), each(1, 10), each(0, 100_000 / scale))
  var rng = random.new(u64(spread + chambers)), state = State {}, ids = List<BlockId>()
  for number in 0..chambers {
    (chamber, survey) = (number.zero_pad(64), number.zero_pad(32))
    state.add_survey(chamber, survey, cube(F64(8 * number)), "")
    for cell in random_cells(edit rng, 1_000_000 / scale / chambers, spread) {
      block = BlockId { chamber, survey, cell }
      state.add_block(block, if rng.below(1_000) == 0 { 10 } else { 0 })
      ids.push(block)
    }
  }

  rng.shuffle(edit ids)
  view = View { position: [1.0; 3], budget: 1_000, held: copy ids[..held_count], skip_empty: true }
  limits = tasks.Limits { memory: (256 << 20) / scale }
  found = tasks.isolated(limits, () => plan(state, view, 10_000 / scale))
  expect found.unscanned.boxes.size == 10_000 / scale
}
