// A slow, plain planner, written from README.md's words, and a test that the real one agrees with
// it on random tombs. It shares no logic with the real one, and works on cells' names as text.
import json
import random
import server/attachments
import ./block_ids { BlockId, block_id }
import ./camera { Camera }
import ./focus { Length, Region }
import ./geometry { Bounds }
import ./planner { Plan }
import ./state { Block, Chamber, Doorway, State, Survey, doorway_key }
import ./view { View }

data PlainBlock {
  chamber: Text,
  survey: Text,
  cell: Text,
  bytes: Size,
  whole: Bounds,
  is_published: Bool,
}

fn PlainBlock.id(self) -> Text { "{@chamber}/{@survey}/{@cell}" }

// A download or an unscanned region. `id` is none if it isn't a block, and `corners` is JSON.
data Place { chamber: Text, id: Text?, corners: Text }

fn PlainBlock.place(self) -> Place {
  Place { chamber: @chamber, id: @id(), corners: json.encode(corners(@whole, @cell)) }
}

type Tomb {
  chambers: Map<Text, Bounds> = Map(),
  doorways: List<(Text, Text)> = [],
  blocks: List<PlainBlock> = [],
}

type Viewer {
  position: [F64; 3],
  budget: Size,
  held: List<Text>,
  camera: Camera?,
  region: Bounds?,
  finest: F64?,
  skip_empty: Bool,
  max_listed: Size,
}

// The corners of the box that `cell` names.
fn corners(whole: Bounds, cell: Str) -> ([F64; 3], [F64; 3]) {
  var low = [0.0; 3], high = [0.0; 3]
  for axis, upper_digits in ["1357", "2367", "4567"] {
    var from = F64(whole.min[axis]), side = whole.max[axis] - whole.min[axis]
    for digit in cell[1..].bytes {
      side /= 2.0
      if upper_digits.bytes.has(digit) { from += side }
    }

    low[axis] = from
    high[axis] = from + side
  }

  (low, high)
}

fn PlainBlock.side(self) -> F64 {
  (low, high) = corners(@whole, @cell)
  max(high[0] - low[0], max(high[1] - low[1], high[2] - low[2]))
}

fn Viewer.asks_about(self, box: ([F64; 3], [F64; 3])) -> Bool {
  region = @region else return true
  (low, high) = box
  [0, 1, 2].all(axis => low[axis] < region.max[axis] and high[axis] > region.min[axis])
}

fn Viewer.allows(self, block: PlainBlock) -> Bool {
  finest = @finest else 0.0
  @asks_about(corners(block.whole, block.cell))
    and (block.cell == "r" or finest - block.side() < finest / 1_000_000.0)
}

fn Viewer.skips(self, block: PlainBlock) -> Bool {
  @skip_empty and block.bytes == 0 and block.cell != "r"
}

// Those of `reached` that the viewer doesn't skip, and the parents that those have to come after.
fn Viewer.downloads(self, reached: [PlainBlock]) -> List<PlainBlock> {
  var listed = List<PlainBlock>()
  for block in reverse reached {
    is_parent = listed.any(later => later.id()[..later.id().size - 1] == block.id())
    if is_parent or not @skips(block) { listed.insert(0, block) }
  }

  listed
}

fn dot(a: [F64; 3], b: [F64; 3]) -> F64 { a[0] * b[0] + a[1] * b[1] + a[2] * b[2] }

fn combine(f: fn(Size) -> F64) -> [F64; 3] { [f(0), f(1), f(2)] }

fn unit(v: [F64; 3]) -> [F64; 3] { combine(axis => v[axis] / dot(v, v).sqrt()) }

fn Viewer.has_in_view(self, block: PlainBlock) -> Bool {
  camera = @camera else return true
  ahead = unit(combine(axis => camera.forward[axis]))
  given_up = combine(axis => camera.up[axis])
  up = unit(combine(axis => given_up[axis] - dot(given_up, ahead) * ahead[axis]))
  left = combine(i => up[(i + 1) % 3] * ahead[(i + 2) % 3] - up[(i + 2) % 3] * ahead[(i + 1) % 3])

  // How far each of the box's corners is beyond each of the five planes.
  (low, high) = corners(block.whole, block.cell)
  beyond = List.filled_by(8, corner => {
    to = combine(
      axis => (if (corner >> axis) % 2 == 1 { high[axis] } else { low[axis] }) - @position[axis]
    )
    (depth, x, y) = (dot(to, ahead), dot(to, left), dot(to, up))
    width = depth * (camera.horizontal / 2.0).to_radians().tan()
    height = depth * (camera.vertical / 2.0).to_radians().tan()
    [-depth, x - width, -x - width, y - height, -y - height]
  })

  not [0, 1, 2, 3, 4].any(plane => beyond.all(corner => corner[plane] > 0.000_001))
}

fn distance(whole: Bounds, cell: Str, to: [F64; 3]) -> F64 {
  (low, high) = corners(whole, cell)
  gaps = [0, 1, 2].map(axis => max(0.0, max(low[axis] - to[axis], to[axis] - high[axis])))
  (gaps[0] * gaps[0] + gaps[1] * gaps[1] + gaps[2] * gaps[2]).sqrt()
}

fn Tomb.doorways_to(self, chamber: Str, position: [F64; 3]) -> Int? {
  var entered = @chambers.keys().filter(name => {
    @chambers.all(
      (_, other) => distance(@chambers[name], "r", position) <= distance(other, "r", position)
    )
  })

  for count in 0..@chambers.size {
    if entered.has(chamber) { return count }
    opened = @doorways.filter(((one, other)) => entered.has(one) or entered.has(other))
    for (one, other) in opened { entered.append([one, other]) }
  }

  none
}

fn Tomb.rank(self, block: PlainBlock, viewer: Viewer) -> (Int, F64, Text, Int, Text) {
  doorways = @doorways_to(block.chamber, viewer.position)
  weight = if viewer.has_in_view(block) { 1.0 } else { 0.125 }
  score = block.side() / (distance(block.whole, block.cell, viewer.position) + 1.0)
    / F64(1 << (doorways else 0))
  tier = if doorways is none { 2 } else if doorways == 0 and block.cell == "r" { 0 } else { 1 }
  (tier, -score * weight, block.chamber, block.cell.size, block.cell)
}

fn Tomb.latest(self, chamber: Str) -> Text? {
  @blocks
    .filter(block => block.chamber == chamber and block.is_published)
    .map(block => block.survey)
    .sorted()
    .last()
}

fn Tomb.is_shown(self, block: PlainBlock, held: [Text]) -> Bool {
  of_chamber = held.filter(id => id.starts_with("{block.chamber}/"))
  if of_chamber.is_empty() { return @latest(block.chamber) == block.survey }
  block.is_published and of_chamber.all(id => id.starts_with("{block.chamber}/{block.survey}/"))
}

// The blocks that a viewer who has `have` could take next, whatever their sizes.
fn Tomb.wanted(self, viewer: Viewer, have: [Text]) -> List<PlainBlock> {
  @blocks.filter(block => {
    id = block.id()
    @is_shown(block, viewer.held)
      and viewer.allows(block)
      and not have.has(id)
      and (block.cell == "r" or have.has(id[..id.size - 1]))
  })
}

// The blocks that the viewer downloads or skips, in order.
fn Tomb.reached(self, viewer: Viewer) -> List<PlainBlock> {
  var reached = List<PlainBlock>()
  loop {
    left = viewer.budget - reached.sum(block => block.bytes)
    wanted = @wanted(viewer, viewer.held + reached.map(block => block.id()))
    fitting = wanted.filter(block => {
      block.bytes <= left and viewer.downloads(reached + [block]).size <= viewer.max_listed
    })

    reached.push(fitting.min_by(block => @rank(block, viewer)) else return reached)
  }
}

// The corners of what's left of `chamber` without `survey`.
fn remainders(chamber: Bounds, survey: Bounds) -> List<([F64; 3], [F64; 3])> {
  // On each axis, the chamber runs from 0 to 3, and what it shares with the survey from 1 to 2.
  [(x0, x1, x2, x3), (y0, y1, y2, y3), (z0, z1, z2, z3)] = [0, 1, 2].map(axis => {
    (low, high) = (F64(chamber.min[axis]), F64(chamber.max[axis]))
    (low, F64(survey.min[axis]).clamp(low, high), F64(survey.max[axis]).clamp(low, high), high)
  }) else panic("there are three axes")

  if x1 == x2 or y1 == y2 or z1 == z2 { return [([x0, y0, z0], [x3, y3, z3])] }
  [
    ([x0, y0, z0], [x1, y3, z3]),
    ([x2, y0, z0], [x3, y3, z3]),
    ([x1, y0, z0], [x2, y1, z3]),
    ([x1, y2, z0], [x2, y3, z3]),
    ([x1, y1, z0], [x2, y2, z1]),
    ([x1, y1, z2], [x2, y2, z3]),
  ].filter(((low, high)) => [0, 1, 2].all(axis => low[axis] != high[axis]))
}

fn Tomb.pieces_of(self, chamber: Str, held: [Text]) -> List<([F64; 3], [F64; 3])> {
  if @latest(chamber) is none { return [corners(@chambers[chamber], "r")] }
  shown = @blocks.first_where(block => block.chamber == chamber and @is_shown(block, held))
  remainders(@chambers[chamber], shown?.whole else return [])
}

fn Tomb.unscanned(self, viewer: Viewer, have: [Text]) -> List<Place> {
  stored = Set.of(@blocks.map(block => block.id()))
  var gaps = List<PlainBlock>()
  for block in @blocks.filter(block => have.has(block.id()) and @is_shown(block, viewer.held)) {
    eighths = List.filled_by(8, digit => PlainBlock { ..block, cell: "{block.cell}{digit}" })
    missing = eighths.filter(eighth => not stored.has(eighth.id()))
    if missing.size < 8 { gaps.extend(missing) }
  }

  gaps.retain(gap => viewer.asks_about(corners(gap.whole, gap.cell)))
  pieces = @chambers.keys().sorted().flat_map(chamber => {
    @pieces_of(chamber, viewer.held)
      .filter(box => viewer.asks_about(box))
      .map(box => Place { chamber, id: none, corners: json.encode(box) })
  })

  pieces + gaps.sorted_by(gap => @rank(gap, viewer)).map(gap => gap.place())
}

// Each is "CHAMBER/SURVEY", once, in the order that the viewer first named it.
fn Tomb.outdated(self, viewer: Viewer) -> List<Text> {
  var names = List<Text>()
  for id in viewer.held {
    [chamber, survey, _] = id.split('/').list() else panic("not an id")
    if @latest(chamber) != survey { names.push_unique("{chamber}/{survey}") }
  }

  names
}

// Whole metres on a small grid, so that chambers often touch, overlap and tie.
fn random_bounds(edit rng: random.Rng) -> Bounds {
  var bounds = Bounds { min: [0.0; 3], max: [0.0; 3] }
  for axis in 0..3 {
    bounds.min[axis] = F64(4 * rng.below(4) - 8)
    bounds.max[axis] = bounds.min[axis] + F64(4 + 4 * rng.below(2))
  }

  bounds
}

// Moves each face by up to a metre. Two of the grid's boxes seldom overlap, and never on all sides.
fn corrected(edit rng: random.Rng, take bounds: Bounds) -> Bounds {
  for axis in 0..3 {
    bounds.min[axis] += F64(rng.below(3) - 1)
    bounds.max[axis] += F64(rng.below(3) - 1)
  }

  bounds
}

fn random_survey(edit rng: random.Rng, chamber: Str, survey: Str) -> List<PlainBlock> {
  var cells: List<Text> = ["r"], blocks = List<PlainBlock>()
  for _ in 0..rng.below(12) {
    cells.push_unique("{cells[rng.below(cells.size)]}{rng.below(8)}")
  }

  (whole, is_published) = (random_bounds(edit rng), rng.below(4) > 0)
  is_airy = rng.below(2) == 0
  for cell in cells {
    bytes = if is_airy and rng.below(3) > 0 { 0 } else { rng.below(10) }
    blocks.push(PlainBlock { chamber, survey, cell, bytes, whole, is_published })
  }

  blocks
}

fn random_tomb(edit rng: random.Rng) -> Tomb {
  var tomb = Tomb {}
  for chamber in ["c", "a", "e", "b", "d"][..rng.below(6)] {
    for other in tomb.chambers.keys() {
      if rng.below(5) < 2 { tomb.doorways.push((chamber, other)) }
    }

    tomb.chambers[chamber] = random_bounds(edit rng)
    for survey in 0..rng.below(4) {
      blocks = random_survey(edit rng, chamber, "{survey}")
      if rng.below(3) == 0 {
        tomb.chambers[chamber] = corrected(edit rng, blocks[0].whole)
      }

      tomb.blocks.extend(blocks)
    }
  }

  tomb
}

// Its vectors are small whole numbers, so that its planes often touch boxes.
fn random_camera(edit rng: random.Rng) -> Camera {
  angles = [1.0, 30.0, 60.0, 90.0, 120.0, 179.0]
  loop {
    [a, b] = List.filled_by(2, _ => combine(_ => F64(rng.below(5) - 2))) else panic("there are two")
    if dot(a, b) * dot(a, b) == dot(a, a) * dot(b, b) { continue }  // They're in line, or one is 0.
    (horizontal, vertical) = (angles[rng.below(6)], angles[rng.below(6)])
    return Camera { forward: [a[0], a[1], a[2]], up: [b[0], b[1], b[2]], horizontal, vertical }
  }
}

// It's often large, or it would seldom meet a chamber on all three axes.
fn random_region(edit rng: random.Rng) -> Bounds {
  var region = Bounds { min: [-20.0; 3], max: [20.0; 3] }
  for axis in 0..3 {
    if rng.below(2) == 0 { continue }
    region.min[axis] = F64(rng.below(16) - 9)
    region.max[axis] = region.min[axis] + F64(1 + rng.below(10))
  }

  region
}

// They hold some blocks of some surveys, whether or not that makes sense.
fn random_viewer(edit rng: random.Rng, tomb: Tomb) -> Viewer {
  var held = List<Text>(), holds_survey = false, position = [0.0; 3]
  for block in tomb.blocks {
    if block.cell == "r" { holds_survey = rng.below(3) == 0 }
    if holds_survey and rng.below(2) == 0 { held.push(block.id()) }
  }

  if rng.below(8) == 0 { held.push("a/{rng.below(4)}/r777") }
  if rng.below(4) == 0 and not held.is_empty() { held.push(held[0]) }
  rng.shuffle(edit held)
  for edit metres in position { metres = F64(rng.below(24) - 10) }
  max_listed = if rng.below(4) == 0 { rng.below(8) } else { 1_000 }
  camera = if rng.below(2) == 0 { some(random_camera(edit rng)) } else { none }
  region = if rng.below(2) == 0 { some(random_region(edit rng)) } else { none }
  finest = if rng.below(2) == 0 { some(F64(1 + rng.below(20)) / 4.0) } else { none }
  skip_empty = rng.below(2) == 0
  Viewer { position, budget: rng.below(100), held, camera, region, finest, skip_empty, max_listed }
}

fn Tomb.to_state(self) -> State {
  var state = State {}
  for name, bounds in @chambers { state.chambers.put(name, Chamber { bounds }) }
  for (one, other) in @doorways { state.doorways.put(doorway_key(one, other), Doorway {}) }
  for block in @blocks {
    survey = Survey {
      bounds: block.whole,
      surveyor: "ann",
      began: Moment.epoch(),
      is_published: block.is_published,
    }

    state.surveys.put((block.chamber, block.survey), survey)
    state.blocks.put(block_id(block.id()).key(), Block {
      file: attachments.fake_file("x".repeat(block.bytes)),
    })
  }

  state
}

fn real_plan(tomb: Tomb, viewer: Viewer) -> Plan {
  [x, y, z] = viewer.position
  view = View {
    position: [x, y, z],
    budget: viewer.budget,
    held: viewer.held.map(id => block_id(id)),
    camera: viewer.camera,
    region: viewer.region.map(box => Region(box)),
    finest: viewer.finest.map(metres => Length(metres)),
    skip_empty: viewer.skip_empty,
  }

  planner.plan(tomb.to_state(), view, viewer.max_listed)
}

fn place(chamber: Str, id: BlockId?, bounds: Bounds) -> Place {
  Place { chamber, id: id.map(block => "{block}"), corners: json.encode((bounds.min, bounds.max)) }
}

test "the planner agrees with the plain one" (seed: u64) {
  var rng = random.new(seed)
  tomb = random_tomb(edit rng)
  viewer = random_viewer(edit rng, tomb)

  // A new field won't compile until it's compared here.
  Plan { downloads, bytes, has_more, unscanned, outdated } = real_plan(tomb, viewer)

  reached = tomb.reached(viewer)
  expected = viewer.downloads(reached)
  expect downloads.map(download => place(download.id.chamber, download.id, download.bounds))
    == expected.map(block => block.place())
  expect downloads.map(download => download.bytes) == expected.map(block => block.bytes)
  expect bytes == expected.sum(block => block.bytes)

  have = viewer.held + reached.map(block => block.id())
  expect has_more == tomb.wanted(viewer, have).any(block => not viewer.skips(block))

  places = tomb.unscanned(viewer, have)
  found = unscanned.boxes.map(box => place(box.chamber, box.missing, box.bounds))
  expect found == places.first_items(viewer.max_listed) and unscanned.count == places.size

  expect outdated.map(name => "{name.chamber}/{name.survey}") == tomb.outdated(viewer)
}

// The plan as JSON, with each of its two lists in an order that no camera affects.
fn without_order(take plan: Plan) -> Text {
  plan.downloads.sort_by(download => json.encode(download))
  plan.unscanned.boxes.sort_by(box => json.encode(box))
  json.encode(plan)
}

test "with room for everything, any camera changes only the order" (seed: u64, camera: Camera) {
  var rng = random.new(seed)
  tomb = random_tomb(edit rng)
  viewer = Viewer { ..random_viewer(edit rng, tomb), budget: 1_000, max_listed: 1_000 }
  expect without_order(real_plan(tomb, Viewer { ..viewer, camera }))
    == without_order(real_plan(tomb, Viewer { ..viewer, camera: none }))
}

// The plan as JSON, with only its roots and its blocks that have bytes.
fn without_empty(take plan: Plan) -> Text {
  plan.downloads.retain(download => download.bytes > 0 or "{download.id.cell}" == "r")
  json.encode(plan)
}

test "with places for everything, skipping only takes empty blocks out of a plan" (seed: u64) {
  var rng = random.new(seed)
  tomb = random_tomb(edit rng)
  viewer = Viewer { ..random_viewer(edit rng, tomb), max_listed: 1_000 }
  expect without_empty(real_plan(tomb, Viewer { ..viewer, skip_empty: true }))
    == without_empty(real_plan(tomb, Viewer { ..viewer, skip_empty: false }))
}

test "a viewer who asks until there's no more ends up with just what they asked for" (seed: u64) {
  var rng = random.new(seed)
  tomb = random_tomb(edit rng)
  var first = Viewer { ..random_viewer(edit rng, tomb), budget: 9 + rng.below(20), max_listed: 4 }
  if first.skip_empty { first.max_listed = 12 }  // A block may need all of its ancestors with it.
  var viewer = copy first
  loop {
    plan = real_plan(tomb, viewer)
    viewer.held.extend(plan.downloads.map(download => "{download.id}"))
    if not plan.has_more { break }
    expect not plan.downloads.is_empty()  // Every block fits the budget.
  }

  asked_for = tomb.blocks.filter(block => tomb.is_shown(block, first.held) and first.allows(block))
  needed = first.downloads(asked_for.filter(block => not first.held.has(block.id())))
  expect Set.of(viewer.held) == Set.of(first.held + needed.map(block => block.id()))
}

test "a plan is the same with other drafts, or with none" (seed: u64) {
  var rng = random.new(seed)
  tomb = random_tomb(edit rng)
  viewer = random_viewer(edit rng, tomb)  // They may say that they hold a draft's blocks.
  reply = json.encode(real_plan(tomb, viewer))

  var other = Tomb { ..tomb, blocks: tomb.blocks.filter(block => block.is_published) }
  expect json.encode(real_plan(other, viewer)) == reply

  for chamber in tomb.chambers.keys() {
    for survey in ["0", "1", "2", "3"] {
      is_taken = other.blocks.any(block => block.chamber == chamber and block.survey == survey)
      if is_taken { continue }
      blocks = random_survey(edit rng, chamber, survey)
      other.blocks.extend(blocks.map(block => PlainBlock { ..block, is_published: false }))
    }
  }

  expect json.encode(real_plan(other, viewer)) == reply
}
