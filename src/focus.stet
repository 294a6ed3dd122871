// The part of the scan that a viewer asks for.
import ./block_ids { BlockId }
import ./geometry { Bounds }
import ./octree { Cell }
import ./state { State }

pub type Region = Bounds where it.has_volume(), "must have its max above its min on each axis"
pub type Length = F64 where 0.0 < it <= 10_000_000.0, "must be above 0 and at most 10,000,000"

pub data Focus { region: Region?, finest: Length? }

// Whether a viewer may be offered this cell of a survey whose box is `whole`.
pub fn Focus.allows(self, whole: Bounds, cell: Cell) -> Bool {
  claim result == @should_allow(whole, cell)

  is_coarse_enough = if @finest is some(finest) {
    cell == octree.root or is_long_enough(cell.side_in(whole), finest)
  } else {
    true
  }

  // Without a region, no time goes on working out the cell's box.
  is_coarse_enough and (@region is none or @region_meets(cell.bounds_in(whole)))
}

// A side may fall short by less than a millionth of `finest`, since its coordinates were rounded as
// they were read. That's five times what rounding can take off a survey of 1 cm, 10,000 km out.
fn is_long_enough(side: F64, finest: Length) -> Bool {
  // The planner's claims call this too, so they wouldn't notice a slip in it.
  claim if side >= finest { result }
  claim if finest >= 1e-12 and 0.0 <= side <= finest {
    (if side >= finest * 0.999_999_001 { result }) and (if result { side > finest * 0.999_998_999 })
  }

  side >= finest or side > finest * 0.999_999
}

// Whether the box shares volume with the viewer's region, if they gave one.
pub fn Focus.region_meets(self, box: Bounds) -> Bool {
  claim result == if @region is some(region) { box.shares_volume(region) } else { true }

  box.intersection(@region else return true).has_volume()
}

// The viewer's region and finest allow the block, going by the box that its survey was stored with.
pub spec fn is_asked_for(state: State, focus: Focus, id: BlockId) -> Bool {
  whole = state.surveys.row((id.chamber, id.survey))?.bounds else return false
  focus.should_allow(whole, id.cell)
}

pub spec fn Focus.should_allow(self, whole: Bounds, cell: Cell) -> Bool {
  if @region is some(region) and not octree.box_of(whole, cell.code).shares_volume(region) {
    return false
  }

  finest = @finest else return true
  cell == octree.root or is_long_enough(octree.side_of(whole, cell.code), finest)
}

// So what a viewer asks for is never cut off from the root by something that they didn't.
pub proof fn a_parent_is_asked_for(state: State, focus: Focus, id: BlockId, parent: BlockId) {
  require id.parent() == some(parent), is_asked_for(state, focus, id), octree.middles_lie_between()
  claim is_asked_for(state, focus, parent)

  whole = state.surveys.row((id.chamber, id.survey))?.bounds else return
  if focus.region is some(region) {
    octree.a_parent_shares_volume(id.cell, parent.cell, whole, region)
  }

  side = octree.side_of(whole, id.cell.code)
  if side > 0.0 {
    octree.a_parent_is_no_finer(id.cell, parent.cell, whole, side)
  }
}
