// The terms in which `planner.plan` makes its promises. None of this runs, and it's kept apart from
// the code that it checks, so that one slip can't change both.
import ./block_ids { BlockId }
import ./download_list { Download }
import ./focus { is_asked_for }
import ./octree
import ./sight { is_right_survey }
import ./state { State }
import ./view { View }

// The block is published, and downloading it takes just as many bytes as the list says.
pub spec fn is_served(state: State, download: Download) -> Bool {
  id = download.id
  state.surveys.row((id.chamber, id.survey)) is some(survey)
    and survey.is_published
    and state.blocks.row(id.key()) is some(block)
    and block.file.blob.size == download.bytes
}

pub spec fn size_of(state: State, id: BlockId) -> Int {
  state.blocks.row(id.key())?.file.blob.size else 0
}

pub spec fn is_skippable(state: State, skip_empty: Bool, id: BlockId) -> Bool {
  skip_empty and id.cell != octree.root and size_of(state, id) == 0
}

pub spec fn will_have(held: [BlockId], downloads: [Download], id: BlockId) -> Bool {
  held.has(id) or any download in downloads { download.id == id }
}

// The viewer's survey has the block, and their `region` and `finest` allow it.
pub spec fn is_wanted(state: State, view: View, id: BlockId) -> Bool {
  state.blocks.has(id.key())
    and is_right_survey(state, view.held, id)
    and is_asked_for(state, view.focus(), id)
}

// The block is a root, or the viewer will have its parent, or only skipped blocks stand between.
pub spec fn is_within_reach(state: State, view: View, downloads: [Download], id: BlockId) -> Bool {
  decreases id.cell.code

  parent = id.parent() else return id.cell == octree.root
  will_have(view.held, downloads, parent)
    or (is_wanted(state, view, parent)
      and is_skippable(state, view.skips_empty(), parent)
      and is_within_reach(state, view, downloads, parent))
}

// The block isn't listed, though the viewer could use it.
pub spec fn is_left_out(state: State, view: View, downloads: [Download], id: BlockId) -> Bool {
  is_wanted(state, view, id)
    and not is_skippable(state, view.skips_empty(), id)
    and not will_have(view.held, downloads, id)
    and is_within_reach(state, view, downloads, id)
}

// One for the block, and one for each ancestor that would have to be listed with it.
pub spec fn places_for(held: [BlockId], downloads: [Download], id: BlockId) -> Int {
  decreases id.cell.code
  claim result >= 1

  parent = id.parent() else return 1
  if will_have(held, downloads, parent) { 1 } else { places_for(held, downloads, parent) + 1 }
}

// Each block lies within its parent, and `State.rules` only lets it be stored after that.
pub spec fn is_nested(state: State) -> Bool {
  octree.middles_lie_between() and every id: BlockId {
    if state.blocks.has(id.key()) and id.cell != octree.root {
      id.parent() is some(parent) and state.blocks.has(parent.key())
    }
  }
}
