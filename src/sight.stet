// The tomb as one viewer sees it: one survey of each chamber, and an order on their cells.
import ./block_ids { BlockId }
import ./camera { Camera, Pyramid }
import ./download_list { DownloadList, holds_any, holds_no_other, is_source_of }
import ./focus { Focus }
import ./geometry { Bounds, Point }
import ./nearness
import ./octree { Cell, Code }
import ./state { State }

// The survey of a chamber that the viewer is shown. `doorways` is none if none lead there.
data Scene { chamber: Text, survey: Text, bounds: Bounds, doorways: Int? }

// The scenes are in the order of their chambers' names, by which `indexes` finds them.
pub type Sight {
  position: Point,
  in_view: Pyramid?,
  pub readonly focus: Focus,
  scenes: List<Scene> = [],
  indexes: Map<Text, Size> = Map(),
}
  claim every at, scene in @scenes { @indexes.get(scene.chamber) == at }
  claim every chamber, at in @indexes { at < @scenes.size and @scenes[at].chamber == chamber }

pub fn Sight.uses_survey_of(self, id: BlockId) -> Bool {
  @indexes.get(id.chamber) is some(at)
    and @scenes.get(at) is some(scene)
    and scene.survey == id.survey
}

// A block that's shown is only offered if the viewer's focus allows it.
pub spec fn Sight.has_in_focus(self, id: BlockId) -> Bool {
  @indexes.get(id.chamber) is some(at)
    and @scenes.get(at) is some(scene)
    and scene.survey == id.survey
    and @focus.should_allow(scene.bounds, id.cell)
}

// A missing block is only reported if it's in the viewer's region, but it may be of any size.
pub fn Sight.region_meets(self, id: BlockId) -> Bool {
  if @focus.region is none { return true }
  @survey_bounds(id.chamber) is some(whole) and @focus.region_meets(id.cell.bounds_in(whole))
}

// The box of the chamber's survey, or none if the viewer is shown nothing of that chamber.
pub fn Sight.survey_bounds(self, chamber: Str) -> Bounds? {
  claim (result is not none) == any id: BlockId { id.chamber == chamber and @uses_survey_of(id) }

  prove if @indexes.get(chamber) is some(at) {
    @uses_survey_of(BlockId { chamber, survey: @scenes[at].survey, cell: octree.root })
  }

  @scenes[try @indexes.get(chamber)].bounds
}

pub spec fn Sight.uses_no_draft(self, state: State) -> Bool {
  every id: BlockId {
    if @uses_survey_of(id) { state.is_published(id.chamber, id.survey) }
  }
}

// Each scene is of a stored chamber, and has the box that its survey was stored with.
pub spec fn Sight.has_stored_bounds(self, state: State) -> Bool {
  every scene in @scenes {
    state.chambers.has(scene.chamber)
      and state.surveys.row((scene.chamber, scene.survey)) is some(survey)
      and identical(scene.bounds, survey.bounds)
  }
}

// Whether this block is from the survey of its chamber that a viewer should get. That's the one
// that they hold, if it's published, or the latest if they hold nothing of the chamber.
pub spec fn is_right_survey(state: State, held: [BlockId], id: BlockId) -> Bool {
  if not state.chambers.has(id.chamber) { return false }
  if not holds_any(held, id.chamber) { return state.is_latest(id.chamber, id.survey) }
  holds_no_other(held, id.chamber, id.survey) and state.is_published(id.chamber, id.survey)
}

// The list's sources say which surveys the viewer holds. They stay with those, and get the latest
// of the rest.
pub fn Sight.new(
  state: State,
  position: Point,
  camera: Camera?,
  focus: Focus,
  list: DownloadList,
) -> Sight {
  proved require every chamber: Text { is_source_of(list.sources.get(chamber), list.held, chamber) }
  claim every id: BlockId {
    result.uses_survey_of(id) == is_right_survey(state, list.held, id)
  }

  claim result.has_stored_bounds(state) and identical(result.focus, focus)

  doorways = nearness.count_doorways(state, position)
  var sight = Sight { position, in_view: camera.map(its => its.pyramid_at(position)), focus }
  chambers = state.chambers.all().keys()
  for at, chamber in chambers {
    invariant sight.has_stored_bounds(state)
    invariant every name, _ in sight.indexes { chambers[..at].has(name) }
    invariant every block: BlockId {
      sight.uses_survey_of(block)
        == (chambers[..at].has(block.chamber) and is_right_survey(state, list.held, block))
    }

    id = match list.sources.get(chamber) {
      none => state.latest_survey(chamber) else continue
      some(:only(held)) => copy held
      some(:several) => continue
    }

    if state.surveys.get((chamber, id)) is some(survey) and survey.is_published {
      sight.indexes[chamber] = sight.scenes.size
      sight.scenes.push(Scene {
        chamber,
        survey: id,
        bounds: survey.bounds,
        doorways: doorways.get(chamber),
      })
    }
  }

  sight
}

// The viewer's own chamber is outlined first, however large the next one looks. Chambers that they
// can't walk to only get what's left of the budget.
type Urgency = own_outline | connected | unconnected

// A cell of one of a Sight's scenes, and how much it matters. It's small, since a request may rank
// hundreds of thousands.
pub type Spot { scene: Size, cell: Cell, urgency: Urgency, usefulness: F64 }

// The least goes first. A usefulness is never negative, so its bits are in the same order as it is.
pub type Rank = (Int, u64, Size, Code)

// Ties go by the chamber's name and then by the cell, so the same request gets the same list.
fn Spot.rank(self) -> Rank { (Int(@urgency), ~@usefulness.bits(), @scene, @cell.code) }

pub fn comes_before(one: Spot, other: Spot) -> Bool { one.rank() < other.rank() }

pub spec fn Sight.is_spot_of(self, spot: Spot, id: BlockId) -> Bool {
  @scenes.get(spot.scene) is some(scene)
    and scene.chamber == id.chamber
    and scene.survey == id.survey
    and spot.cell == id.cell
}

pub fn Sight.roots(self) -> List<BlockId> {
  claim every id: BlockId {
    result.has(id) == (@uses_survey_of(id) and id.cell == octree.root)
  }

  claim result.all_distinct(id => id)

  @scenes.map(scene => BlockId { chamber: scene.chamber, survey: scene.survey, cell: octree.root })
}

// Returns none if the viewer isn't shown that block's survey.
pub fn Sight.spot_of(self, id: BlockId) -> Spot? {
  claim (result is not none) == @uses_survey_of(id)
  claim if result is some(spot) { @is_spot_of(spot, id) }

  at = try @indexes.get(id.chamber)
  if @scenes[at].survey != id.survey { return none }
  @spot_at(at, id.cell)
}

fn Sight.spot_at(self, at: Size, cell: Cell) -> Spot {
  claim result.scene == at and result.cell == cell

  scene = @scenes[at]
  urgency: Urgency = match scene.doorways {
    some(0) if cell == octree.root => :own_outline
    some(_) => :connected
    none => :unconnected
  }

  // Unconnected chambers are only ranked among themselves, where no doorways count.
  usefulness = nearness.usefulness(scene.bounds, cell, @position, scene.doorways else 0, @in_view)
  Spot { scene: at, cell, urgency, usefulness }
}

// When a plan reaches the block, which is by its rank, but never before its parent.
pub fn Sight.turn_of(self, id: BlockId) -> Rank { @turn_at(@indexes[id.chamber], id.cell) }

fn Sight.turn_at(self, at: Size, cell: Cell) -> Rank {
  decreases cell.code
  claim terminates

  own = @spot_at(at, cell).rank()

  // allow(deep-input): a cell has at most 20 ancestors
  earliest = @turn_at(at, cell.parent() else return own)
  if own < earliest { earliest } else { own }
}

pub proof fn a_parent_is_no_later(seen: Sight, id: BlockId) {
  claim if id.parent() is some(parent)
      and seen.turn_of(parent) returns earlier
      and seen.turn_of(id) returns later {
    earlier <= later
  }
}

pub fn Sight.id_of(self, spot: Spot) -> BlockId {
  claim @uses_survey_of(result) and @is_spot_of(spot, result)

  scene = @scenes[spot.scene]
  BlockId { chamber: scene.chamber, survey: scene.survey, cell: spot.cell }
}

pub fn Sight.has_spot_in_focus(self, spot: Spot) -> Bool {
  claim every id: BlockId {
    if @is_spot_of(spot, id) { result == @has_in_focus(id) }
  }

  @focus.allows(@scenes[spot.scene].bounds, spot.cell)
}

pub fn Sight.bounds_of(self, spot: Spot) -> Bounds {
  spot.cell.bounds_in(@scenes[spot.scene].bounds)
}
