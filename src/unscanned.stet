// The parts of the tomb that a viewer won't find scanned.
import json { Json }
import ./block_ids { BlockId }
import ./geometry { Bounds }
import ./sight { Sight, Spot, comes_before }
import ./state { State }

// `missing` is the block that would fill it, and is none for a chamber with no published survey.
pub data Region { chamber: Text, missing: BlockId?, bounds: Bounds }
pub Region is Json { writes_null = true }

// `count` includes those that there was no room to list.
pub data Unscanned is Json { regions: List<Region>, count: Int }

// Lists the chambers that have no published survey, and then the gaps directly inside the blocks
// that the viewer will hold, most noticeable first.
pub fn find(state: State, seen: Sight, will_hold: Set<BlockId>, max_listed: Size) -> Unscanned {
  var regions = List<Region>()
  for (chamber, row) in state.chambers.all().to_list() {
    if state.latest_survey(chamber) is none {
      regions.push(Region { chamber, missing: none, bounds: row.bounds })
    }
  }

  var gaps = Heap<Spot>()
  for parent in will_hold {
    for id in gaps_in(state, parent) {
      if seen.spot_of(id) is some(spot) { gaps.push(spot, comes_before) }
    }
  }

  count = regions.size + gaps.size
  regions.truncate(max_listed)
  while regions.size < max_listed and gaps.pop(comes_before) is some(spot) {
    id = seen.id_of(spot)
    regions.push(Region { chamber: id.chamber, missing: id, bounds: seen.bounds_of(spot) })
  }

  Unscanned { regions, count }
}

// A block with no children is the finest detail there, so it has no gaps.
fn gaps_in(state: State, parent: BlockId) -> List<BlockId> {
  stored = state.children_of(parent)
  if stored.is_empty() { return [] }
  var gaps = List<BlockId>()
  for octant in 0..8 {
    cell = parent.cell.child(octant) else panic("a cell that has one child can have all eight")
    if not stored.any(child => child.cell == cell) { gaps.push(BlockId { ..parent, cell }) }
  }

  gaps
}
