// The blocks that could come next in a list: the viewer lacks them, but will have or skip their
// parents.
// The claims say which blocks are waiting, and nothing of the order in which they're taken.
import ./block_ids { BlockId }
import ./octree
import ./ranking { Spot, comes_before }
import ./sight { Sight }
import ./state { State }

pub type Frontier { spots: Heap<Spot> = Heap() }

// `reached` is what the viewer holds, downloads or skips. A root isn't looked up, since
// `State.rules` gives every published survey one.
pub spec fn could_be_next(
  state: State,
  seen: Sight,
  reached: SpecSet<BlockId>,
  id: BlockId,
) -> Bool {
  if reached.has(id) or not seen.has_in_focus(id) { return false }
  parent = id.parent() else return id.cell == octree.root
  reached.has(parent) and state.blocks.has(id.key())
}

// The block is a root, or its parent has been reached.
pub spec fn follows(reached: SpecSet<BlockId>, id: BlockId) -> Bool {
  id.cell == octree.root or (id.parent() is some(parent) and reached.has(parent))
}

// How many times this block is waiting.
pub spec fn Frontier.count_of(self, seen: Sight, id: BlockId) -> Int {
  @spots.items().count(spot => spot.stands_for(seen, id))
}

pub spec fn one_if(condition: Bool) -> Int {
  if condition { 1 } else { 0 }
}

pub fn Frontier.new(state: State, seen: Sight, will_hold: Set<BlockId>) -> Frontier {
  proved require seen.uses_no_draft(state)
  spec reached = SpecSet.of(will_hold.keys())
  claim every id: BlockId {
    result.count_of(seen, id) == one_if(could_be_next(state, seen, reached, id))
  }

  var frontier = Frontier {}
  frontier.add_wanted(seen, will_hold, seen.roots())
  for held in will_hold {
    invariant every id: BlockId {
      is_to_come = id.parent() is some(parent) and _rest.has(parent)
      frontier.count_of(seen, id)
        == one_if(could_be_next(state, seen, reached, id) and not is_to_come)
    }

    if seen.uses_survey_of(held) {
      frontier.add_wanted(seen, will_hold, state.children_of(held))
    }
  }

  frontier
}

// Adds those of `ids` that the viewer is offered, and lacks.
pub fn Frontier.add_wanted(edit self, seen: Sight, will_hold: Set<BlockId>, ids: [BlockId]) {
  proved require ids.all_distinct(id => id)
  claim every id: BlockId {
    is_added = ids.has(id) and seen.has_in_focus(id) and not will_hold.has(id)
    @count_of(seen, id) == (old self).count_of(seen, id) + one_if(is_added)
  }

  for at, offered in ids {
    invariant every id: BlockId {
      is_added = ids[..at].has(id) and seen.has_in_focus(id) and not will_hold.has(id)
      @count_of(seen, id) == (old self).count_of(seen, id) + one_if(is_added)
    }

    if not will_hold.has(offered)
        and ranking.spot_of(seen, offered) is some(spot)
        and spot.is_in_focus(seen) {
      @spots.push(spot, comes_before)
    }
  }
}

pub fn Frontier.take_most_useful(edit self) -> Spot? {
  claim every seen: Sight {
    every id: BlockId {
      (was, now) = ((old self).count_of(seen, id), @count_of(seen, id))
      if result is some(spot) {
        now == was - one_if(spot.stands_for(seen, id))
      } else {
        was == 0 and now == 0
      }
    }
  }

  @spots.pop(comes_before)
}
