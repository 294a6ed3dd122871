// The blocks that are missing from a viewer's surveys. A gap is a cell that has no block, though
// one of its seven siblings does.
import ./block_ids { BlockId }
import ./ranking { Spot, comes_before }
import ./sight { Sight }
import ./state { State }

// The missing blocks directly inside some others. A tomb may have seven for each block that it
// stores, so they're all counted, but only the most noticeable are kept.
pub type Gaps {
  pub readonly max_listed: Size,
  pub readonly count: Int = 0,
  pub readonly kept: Heap<Spot> = Heap(),  // The least noticeable is first.
  // Each block that `add_inside` has been given. Only proofs keep these, so they take no memory.
  pub readonly parents: ProofOnly<List<BlockId>> = proof_only([]),
}
  claim @kept.size == min(@count, @max_listed)

fn comes_after(one: Spot, other: Spot) -> Bool { comes_before(other, one) }

// The gaps in those of `parents` that are from the viewer's surveys.
pub fn Gaps.new(state: State, seen: Sight, parents: Set<BlockId>, max_listed: Size) -> Gaps {
  proved require seen.uses_no_draft(state)
  claim result.max_listed == max_listed and result.are_missing(state, seen)
  claim result.match_parents(state, seen)
    and result.took_each_once(seen, SpecSet.of(parents.keys()))

  var gaps = Gaps { max_listed }
  for parent in parents {
    invariant gaps.match_parents(state, seen)
    invariant every id: BlockId {
      gaps.parents.count_of(id)
        == Int(parents.has(id) and seen.uses_survey_of(id) and not _rest.has(id))
    }

    if seen.uses_survey_of(parent) {
      gaps.add_inside(state, seen, parent, state.children_of(parent))
    }
  }

  gaps
}

// `stored` is the children that the parent does have.
pub fn Gaps.add_inside(edit self, state: State, seen: Sight, parent: BlockId, stored: [BlockId]) {
  proved require are_children(state, parent, stored), @are_missing(state, seen)
  claim @max_listed == old @max_listed and @are_missing(state, seen)
  claim @count == old @count + gap_count(state, seen, parent)
  claim every spot in @kept.items() { (old self).keeps(spot) or is_child_of(seen, spot, parent) }
  claim @parents == old @parents + [parent]

  for id in gaps_in(state, seen, parent, stored) {
    spot = ranking.spot_of(seen, id) else panic("a gap is in the same survey as its parent")
    if @kept.size < @max_listed {
      @kept.push(spot, comes_after)
    } else if @kept.peek() is some(least) and comes_before(spot, least) {
      @kept.replace_first(spot, comes_after)
    }

    @count += 1
  }

  @parents = proof_only(@parents + [parent])
}

// A block with no children is the finest detail there, so it has no gaps.
fn gaps_in(state: State, seen: Sight, parent: BlockId, stored: [BlockId]) -> List<BlockId> {
  proved require are_children(state, parent, stored)
  claim every id in result {
    id.parent() == some(parent) and not state.blocks.has(id.key()) and seen.region_should_meet(id)
  }

  claim result.size == gap_count(state, seen, parent)

  prove every octant in 0..8 {
    if parent.cell.child(octant) is some(cell) {
      stored.has(BlockId { ..parent, cell }) == has_child(state, parent, octant)
    }
  }

  if stored.is_empty() { return [] }
  prove has_child(state, parent, stored[0].cell.code % 8)
  var gaps = List<BlockId>()
  for octant in 0..8 {
    invariant gaps.size
      == range_list(0, octant).count(other => lacks_child(state, seen, parent, other))

    cell = parent.cell.child(octant) else panic("a cell that has one child can have all eight")
    if stored.any(child => child.cell == cell) { continue }
    gap = BlockId { ..parent, cell }
    if seen.region_meets(gap) { gaps.push(gap) }
  }

  gaps
}

pub spec fn Gaps.are_missing(self, state: State, seen: Sight) -> Bool {
  every spot in @kept.items() { is_at_gap(state, seen, spot) }
}

// The count is of all the parents' gaps, and each gap that's kept lies directly inside one of them.
pub spec fn Gaps.match_parents(self, state: State, seen: Sight) -> Bool {
  @count == total_gaps(state, seen, @parents) and every spot in @kept.items() {
    any parent in @parents { is_child_of(seen, spot, parent) }
  }
}

// The parents are just those of `blocks` that are from the viewer's surveys, and none is repeated.
pub spec fn Gaps.took_each_once(self, seen: Sight, blocks: SpecSet<BlockId>) -> Bool {
  every id: BlockId {
    @parents.count_of(id) == Int(blocks.has(id) and seen.uses_survey_of(id))
  }
}

// The block is missing from the viewer's survey, and it's in their region.
pub spec fn is_gap(state: State, seen: Sight, id: BlockId) -> Bool {
  seen.uses_survey_of(id) and seen.region_should_meet(id) and not state.blocks.has(id.key())
}

pub spec fn is_at_gap(state: State, seen: Sight, spot: Spot) -> Bool {
  every id: BlockId {
    if spot.stands_for(seen, id) { is_gap(state, seen, id) }
  }
}

spec fn is_child_of(seen: Sight, spot: Spot, parent: BlockId) -> Bool {
  every id: BlockId {
    if spot.stands_for(seen, id) { id.parent() == some(parent) }
  }
}

pub spec fn Gaps.keeps(self, spot: Spot) -> Bool {
  any kept in @kept.items() { identical(kept, spot) }
}

spec fn are_children(state: State, parent: BlockId, stored: [BlockId]) -> Bool {
  every id: BlockId {
    stored.has(id) == (id.parent() == some(parent) and state.blocks.has(id.key()))
  }
}

pub spec fn total_gaps(state: State, seen: Sight, parents: [BlockId]) -> Int {
  parents.sum(parent => gap_count(state, seen, parent))
}

spec fn gap_count(state: State, seen: Sight, parent: BlockId) -> Int {
  if not any octant in 0..8 { has_child(state, parent, octant) } { return 0 }
  range_list(0, 8).count(octant => lacks_child(state, seen, parent, octant))
}

spec fn has_child(state: State, parent: BlockId, octant: Int) -> Bool {
  0 <= octant < 8
    and parent.cell.child(octant) is some(cell)
    and state.blocks.has((parent.chamber, parent.survey, cell.code))
}

// That child is missing, and is in the viewer's region.
spec fn lacks_child(state: State, seen: Sight, parent: BlockId, octant: Int) -> Bool {
  0 <= octant < 8
    and not has_child(state, parent, octant)
    and parent.cell.child(octant) is some(cell)
    and seen.region_should_meet(BlockId { ..parent, cell })
}
