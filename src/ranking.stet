// The order in which the cells of a Sight matter to its viewer.
import ./block_ids { BlockId }
import ./geometry { Bounds }
import ./nearness
import ./octree { Cell, Code }
import ./sight { Sight }

// The viewer's own chamber is outlined first, however large the next one looks. Chambers that they
// can't walk to only get what's left of the budget.
type Urgency = own_outline | connected | unconnected

// A cell of one of a Sight's scenes, and how much it matters. It's small, since a request may rank
// hundreds of thousands.
pub type Spot { scene: Size, cell: Cell, urgency: Urgency, usefulness: F64 }

// Returns none if the block isn't from one of the viewer's surveys.
pub fn spot_of(seen: Sight, id: BlockId) -> Spot? {
  claim (result is not none) == seen.uses_survey_of(id)
  claim if result is some(spot) { spot.stands_for(seen, id) }

  at = try seen.indexes.get(id.chamber)
  if seen.scenes[at].survey != id.survey { return none }
  spot_at(seen, at, id.cell)
}

fn spot_at(seen: Sight, at: Size, cell: Cell) -> Spot {
  claim result.scene == at and result.cell == cell

  scene = seen.scenes[at]
  urgency: Urgency = match scene.doorways {
    some(0) if cell == octree.root => :own_outline
    some(_) => :connected
    none => :unconnected
  }

  // Unconnected chambers are only ranked among themselves, where no doorways count.
  doorways = scene.doorways else 0
  usefulness = nearness.usefulness(scene.bounds, cell, seen.position, doorways, seen.in_view)
  Spot { scene: at, cell, urgency, usefulness }
}

pub spec fn Spot.stands_for(self, seen: Sight, id: BlockId) -> Bool {
  seen.scenes.get(@scene) is some(scene)
    and scene.chamber == id.chamber
    and scene.survey == id.survey
    and @cell == id.cell
}

pub fn Spot.id(self, seen: Sight) -> BlockId {
  claim seen.uses_survey_of(result) and @stands_for(seen, result)

  scene = seen.scenes[@scene]
  BlockId { chamber: scene.chamber, survey: scene.survey, cell: @cell }
}

pub fn Spot.bounds(self, seen: Sight) -> Bounds { @cell.bounds_in(seen.scenes[@scene].bounds) }

pub fn Spot.is_in_focus(self, seen: Sight) -> Bool {
  claim every id: BlockId {
    if @stands_for(seen, id) { result == seen.has_in_focus(id) }
  }

  seen.focus.allows(seen.scenes[@scene].bounds, @cell)
}

// The least goes first. It goes by urgency and then by usefulness. Ties go by the chamber's name
// and then by the cell, so the same request gets the same list.
pub type Rank = (Int, u64, Size, Code)

// The proof that a sorted list keeps each parent first needs any two ranks to be in some order, and
// floats needn't be, since one could be NaN. So this holds the usefulness as its bits. It's never
// negative, so those are in the same order as it is, and flipping them puts the most useful first.
fn Spot.rank(self) -> Rank { (Int(@urgency), ~@usefulness.bits(), @scene, @cell.code) }

pub fn comes_before(one: Spot, other: Spot) -> Bool { one.rank() < other.rank() }

// When a plan reaches the block, which is by its rank, but never before its parent.
pub fn turn_of(seen: Sight, id: BlockId) -> Rank {
  turn_at(seen, seen.indexes[id.chamber], id.cell)
}

// This always comes to the cell's own rank, since a cell is never more useful than its parent. But
// that rests on how floats round, so it's only tested, in nearness.tests. Taking the later of the
// two lets the rule that parents come first be proved without it.
fn turn_at(seen: Sight, at: Size, cell: Cell) -> Rank {
  decreases cell.code
  claim terminates

  own = spot_at(seen, at, cell).rank()

  // allow(deep-input): a cell has at most 20 ancestors
  earliest = turn_at(seen, at, cell.parent() else return own)
  if own < earliest { earliest } else { own }
}

pub proof fn a_parent_is_no_later(seen: Sight, id: BlockId) {
  claim if id.parent() is some(parent)
      and turn_of(seen, parent) returns earlier
      and turn_of(seen, id) returns later {
    earlier <= later
  }
}
