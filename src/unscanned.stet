// The parts of the tomb that a viewer won't find scanned: pieces of chambers, and gaps in surveys.
import json { Json }
import ./block_ids { BlockId }
import ./gaps { Gaps, is_at_gap, is_gap, total_gaps }
import ./geometry { Bounds }
import ./pieces { cover_the_rest, find_pieces, may_have_pieces, pieces_fit, total_pieces }
import ./ranking { comes_before }
import ./sight { Sight }
import ./state { State }

// `missing` is the block that would fill it, and is none for a piece.
pub data UnscannedBox { chamber: Text, missing: BlockId?, bounds: Bounds }
pub UnscannedBox is Json { writes_null = true }

// `count` includes those that there was no room to list.
pub data Unscanned { boxes: List<UnscannedBox>, count: Int }

// In the code, a region is only ever the box that a viewer asks about.
pub Unscanned is Json { boxes as "regions" }

// Lists the pieces, by chamber, and then the gaps, most noticeable first.
pub fn find(state: State, seen: Sight, gaps: Gaps) -> Unscanned {
  proved require seen.uses_no_draft(state), seen.has_stored_bounds(state)
  proved require gaps.are_missing(state, seen), gaps.match_parents(state, seen)

  // Both the boxes and their count come from the viewer's surveys, and no other.
  claim every box in result.boxes { is_unscanned(state, seen, box) }
  claim every box in result.boxes { seen.focus.region_meets(box.bounds) }
  claim every box in result.boxes {
    if box.missing is some(id) { id.parent() is some(parent) and gaps.parents.has(parent) }
  }

  claim result.count == total_pieces(state, seen) + total_gaps(state, seen, gaps.parents)
  claim result.boxes.size == min(result.count, gaps.max_listed)
  claim result.boxes.size == gaps.max_listed or every id: BlockId {
    if seen.uses_survey_of(id) {
      cover_the_rest(result.boxes, state, seen.focus, id.chamber, id.survey)
    }
  }

  claim every id: BlockId {
    if seen.uses_survey_of(id) { pieces_fit(result.boxes, state, id.chamber, id.survey) }
  }

  var boxes = find_pieces(state, seen)
  count = boxes.size + gaps.count
  boxes.truncate(gaps.max_listed)
  var spots = Heap.of(copy gaps.kept.unordered(), comes_before)
  while boxes.size < gaps.max_listed and spots.pop(comes_before) is some(spot) {
    invariant every other in spots.items() { is_at_gap(state, seen, other) }
    invariant every other in spots.items() { gaps.keeps(other) }
    invariant boxes.size == gaps.max_listed
      or boxes.size + spots.size >= min(count, gaps.max_listed)
    invariant boxes.size + spots.size <= count

    id = spot.id(seen)
    boxes.push(UnscannedBox { chamber: id.chamber, missing: id, bounds: spot.bounds(seen) })
  }

  Unscanned { boxes, count }
}

spec fn is_unscanned(state: State, seen: Sight, box: UnscannedBox) -> Bool {
  id = box.missing else return may_have_pieces(state, seen, box.chamber)
  box.chamber == id.chamber and is_gap(state, seen, id)
}
