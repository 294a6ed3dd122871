// The part of the scan that a viewer asks for.
import ./block_ids { BlockId }
import ./geometry { Bounds }
import ./octree { Cell }
import ./state { State }

pub type Length = F64 where 0.0 < it <= 10_000_000.0, "must be above 0 and at most 10,000,000"

pub data Focus { finest: Length? }

// Whether a viewer may be offered this cell of a survey whose box is `whole`.
pub fn Focus.allows(self, whole: Bounds, cell: Cell) -> Bool {
  finest = @finest else return true
  cell == octree.root or cell.side_in(whole) >= finest
}

// What a plan's claims mean by that. It goes by the box that the block's survey was stored with.
pub spec fn is_asked_for(state: State, focus: Focus, id: BlockId) -> Bool {
  whole = state.surveys.row((id.chamber, id.survey))?.bounds else return false
  if focus.finest is some(finest) and id.cell != octree.root {
    id.cell.side_in(whole) >= finest
  } else {
    true
  }
}
