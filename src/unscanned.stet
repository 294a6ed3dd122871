// The parts of the tomb that a viewer won't find scanned.
import json { Json }
import ./block_ids { BlockId }
import ./focus { Focus }
import ./geometry { Bounds, Point }
import ./ranking { Spot, comes_before }
import ./sight { Sight }
import ./state { State }

// `missing` is the block that would fill it, and is none where no survey reaches.
pub data UnscannedBox { chamber: Text, missing: BlockId?, bounds: Bounds }
pub UnscannedBox is Json { writes_null = true }

// `count` includes those that there was no room to list.
pub data Unscanned { boxes: List<UnscannedBox>, count: Int }

// In the code, a region is only ever the box that a viewer asks about.
pub Unscanned is Json { boxes as "regions" }

// The missing blocks directly inside some others. A tomb may have seven for each block that it
// stores, so they're all counted, but only the most noticeable are kept.
pub type Gaps {
  pub readonly max_listed: Size,
  pub readonly count: Int = 0,
  kept: Heap<Spot> = Heap(),  // The least noticeable is first.
}
  claim @kept.size == min(@count, @max_listed)

fn comes_after(one: Spot, other: Spot) -> Bool { comes_before(other, one) }

// The gaps in those of `parents` that the viewer is shown.
pub fn Gaps.new(state: State, seen: Sight, parents: Set<BlockId>, max_listed: Size) -> Gaps {
  proved require seen.uses_no_draft(state)
  claim result.max_listed == max_listed and result.are_missing(state, seen)
  claim result.count == total_gaps(state, seen, parents.keys())
  claim every spot in result.kept.items() {
    any parent in parents { is_child_of(seen, spot, parent) }
  }

  var gaps = Gaps { max_listed }
  for done in 0..parents.size {
    invariant gaps.count == total_gaps(state, seen, parents.keys()[..done])

    parent = parents.key_at(done)
    if seen.uses_survey_of(parent) {
      gaps.add_inside(state, seen, parent, state.children_of(parent))
    }
  }

  gaps
}

// `stored` is the children that the parent does have.
pub fn Gaps.add_inside(edit self, state: State, seen: Sight, parent: BlockId, stored: [BlockId]) {
  proved require are_children(state, parent, stored), @are_missing(state, seen)
  claim @max_listed == old @max_listed and @are_missing(state, seen)
  claim @count == old @count + gap_count(state, seen, parent)
  claim every spot in @kept.items() { (old self).keeps(spot) or is_child_of(seen, spot, parent) }

  for id in gaps_in(state, seen, parent, stored) {
    spot = ranking.spot_of(seen, id) else panic("a gap is in the same survey as its parent")
    if @kept.size < @max_listed {
      @kept.push(spot, comes_after)
    } else if @kept.peek() is some(least) and comes_before(spot, least) {
      @kept.replace_first(spot, comes_after)
    }

    @count += 1
  }
}

pub spec fn Gaps.are_missing(self, state: State, seen: Sight) -> Bool {
  every spot in @kept.items() { is_at_gap(state, seen, spot) }
}

// Lists what the viewer's surveys don't reach, by chamber, and then the gaps, most noticeable
// first. It leaves out those that share no volume with the viewer's region.
pub fn find(state: State, seen: Sight, gaps: Gaps) -> Unscanned {
  proved require seen.uses_no_draft(state), seen.has_stored_bounds(state)
  proved require gaps.are_missing(state, seen)

  // Both the boxes and their count come from the surveys that the viewer is shown, and no other.
  claim every box in result.boxes { is_unscanned(state, seen, box) }
  claim every box in result.boxes { seen.focus.region_meets(box.bounds) }
  claim result.count == total_pieces(state, seen) + gaps.count
  claim result.boxes.size == min(result.count, gaps.max_listed)
  claim result.boxes.size == gaps.max_listed or every id: BlockId {
    if seen.uses_survey_of(id) {
      cover_the_rest(result.boxes, state, seen.focus, id.chamber, id.survey)
    }
  }

  claim every id: BlockId {
    if seen.uses_survey_of(id) { pieces_fit(result.boxes, state, id.chamber, id.survey) }
  }

  var boxes = find_pieces(state, seen)
  count = boxes.size + gaps.count
  boxes.truncate(gaps.max_listed)
  var spots = Heap.of(copy gaps.kept.unordered(), comes_before)
  while boxes.size < gaps.max_listed and spots.pop(comes_before) is some(spot) {
    invariant every other in spots.items() { is_at_gap(state, seen, other) }
    invariant boxes.size == gaps.max_listed
      or boxes.size + spots.size >= min(count, gaps.max_listed)
    invariant boxes.size + spots.size <= count

    id = spot.id(seen)
    boxes.push(UnscannedBox { chamber: id.chamber, missing: id, bounds: spot.bounds(seen) })
  }

  Unscanned { boxes, count }
}

// All of each chamber that has no published survey, and the pieces of the others that lie outside
// the surveys that the viewer is shown.
fn find_pieces(state: State, seen: Sight) -> List<UnscannedBox> {
  proved require seen.uses_no_draft(state), seen.has_stored_bounds(state)
  claim every box in result {
    box.missing is none and may_have_pieces(state, seen, box.chamber)
  }

  claim every box in result { seen.focus.region_meets(box.bounds) }
  claim result.size == total_pieces(state, seen)
  claim every id: BlockId {
    if seen.uses_survey_of(id) {
      cover_the_rest(result, state, seen.focus, id.chamber, id.survey)
    }
  }

  claim every id: BlockId {
    if seen.uses_survey_of(id) { pieces_fit(result, state, id.chamber, id.survey) }
  }

  var boxes = List<UnscannedBox>()
  chambers = state.chambers.all().to_list()
  for at, (chamber, row) in chambers {
    invariant boxes.size
      == chambers[..at].sum(((name, its)) => piece_count(state, seen, name, its.bounds))
    invariant every box in boxes {
      box.missing is none
        and may_have_pieces(state, seen, box.chamber)
        and any done in 0..at { chambers[done].0 == box.chamber }
    }

    invariant every id: BlockId {
      if seen.uses_survey_of(id) and (any done in 0..at { chambers[done].0 == id.chamber }) {
        cover_the_rest(boxes, state, seen.focus, id.chamber, id.survey)
      }
    }

    invariant every id: BlockId {
      if seen.uses_survey_of(id) and (any done in 0..at { chambers[done].0 == id.chamber }) {
        pieces_fit(boxes, state, id.chamber, id.survey)
      }
    }

    if state.latest_survey(chamber) is none {
      if not seen.focus.region_meets(row.bounds) { continue }
      boxes.push(UnscannedBox { chamber, missing: none, bounds: row.bounds })
    } else if seen.survey_bounds(chamber) is some(scanned) {
      pieces = row.bounds.outside(scanned).filter(piece => seen.focus.region_meets(piece))
      boxes.append(pieces.map(bounds => UnscannedBox { chamber, missing: none, bounds }))
    }
  }

  boxes
}

// A block with no children is the finest detail there, so it has no gaps.
fn gaps_in(state: State, seen: Sight, parent: BlockId, stored: [BlockId]) -> List<BlockId> {
  proved require are_children(state, parent, stored)
  claim every id in result {
    id.parent() == some(parent) and not state.blocks.has(id.key()) and seen.region_meets(id)
  }

  claim result.size == gap_count(state, seen, parent)

  prove every octant in 0..8 {
    if parent.cell.child(octant) is some(cell) {
      stored.has(BlockId { ..parent, cell }) == has_child(state, parent, octant)
    }
  }

  if stored.is_empty() { return [] }
  prove has_child(state, parent, stored[0].cell.code % 8)
  var gaps = List<BlockId>()
  for octant in 0..8 {
    invariant gaps.size
      == range_list(0, octant).count(other => lacks_child(state, seen, parent, other))

    cell = parent.cell.child(octant) else panic("a cell that has one child can have all eight")
    if stored.any(child => child.cell == cell) { continue }
    gap = BlockId { ..parent, cell }
    if seen.region_meets(gap) { gaps.push(gap) }
  }

  gaps
}

// Every point of the chamber is in the survey's box, or in one of the chamber's pieces. If the
// viewer gave a region, that goes for the points strictly inside it, in a chamber that isn't flat.
pub spec fn cover_the_rest(
  boxes: [UnscannedBox],
  state: State,
  focus: Focus,
  chamber: Str,
  survey: Str,
) -> Bool {
  whole = state.chambers.row(chamber)?.bounds else return false
  scanned = state.surveys.row((chamber, survey))?.bounds else return false
  every point: Point {
    is_asked_about = if focus.region is some(wanted) {
      wanted.surrounds(point) and whole.has_volume()
    } else {
      true
    }

    if is_asked_about and whole.contains(point) and not scanned.contains(point) {
      any box in boxes { box.is_piece_of(chamber) and box.bounds.contains(point) }
    }
  }
}

// The chamber's pieces lie inside it, and share no volume with the survey's box or each other.
pub spec fn pieces_fit(boxes: [UnscannedBox], state: State, chamber: Str, survey: Str) -> Bool {
  whole = state.chambers.row(chamber)?.bounds else return false
  scanned = state.surveys.row((chamber, survey))?.bounds else return false
  every at, box in boxes {
    if box.is_piece_of(chamber) {
      box.bounds.is_inside(whole)
        and not box.bounds.shares_volume(scanned)
        and every earlier in 0..at {
          if boxes[earlier].is_piece_of(chamber) {
            not box.bounds.shares_volume(boxes[earlier].bounds)
          }
        }
    }
  }
}

spec fn UnscannedBox.is_piece_of(self, chamber: Str) -> Bool {
  @chamber == chamber and @missing is none
}

spec fn is_unscanned(state: State, seen: Sight, box: UnscannedBox) -> Bool {
  id = box.missing else return may_have_pieces(state, seen, box.chamber)
  box.chamber == id.chamber and is_gap(state, seen, id)
}

spec fn may_have_pieces(state: State, seen: Sight, chamber: Str) -> Bool {
  is_unsurveyed(state, chamber)
    or any id: BlockId { id.chamber == chamber and seen.uses_survey_of(id) }
}

spec fn total_pieces(state: State, seen: Sight) -> Int {
  state.chambers.entries().sum(((name, row)) => piece_count(state, seen, name, row.bounds))
}

spec fn piece_count(state: State, seen: Sight, chamber: Str, whole: Bounds) -> Int {
  if is_unsurveyed(state, chamber) { return Int(seen.focus.region_meets(whole)) }
  scanned = seen.survey_bounds(chamber) else return 0
  if seen.focus.region is none { return whole.count_outside(scanned) }
  whole.outside(scanned).count(piece => seen.focus.region_meets(piece))
}

pub spec fn is_unsurveyed(state: State, chamber: Str) -> Bool {
  state.chambers.has(chamber) and every survey: Text { not state.is_published(chamber, survey) }
}

// The block is missing from a survey that the viewer is shown, and it's in their region.
spec fn is_gap(state: State, seen: Sight, id: BlockId) -> Bool {
  seen.uses_survey_of(id) and seen.region_meets(id) and not state.blocks.has(id.key())
}

spec fn is_at_gap(state: State, seen: Sight, spot: Spot) -> Bool {
  every id: BlockId {
    if spot.stands_for(seen, id) { is_gap(state, seen, id) }
  }
}

spec fn is_child_of(seen: Sight, spot: Spot, parent: BlockId) -> Bool {
  every id: BlockId {
    if spot.stands_for(seen, id) { id.parent() == some(parent) }
  }
}

spec fn Gaps.keeps(self, spot: Spot) -> Bool {
  any kept in @kept.items() { identical(kept, spot) }
}

spec fn are_children(state: State, parent: BlockId, stored: [BlockId]) -> Bool {
  every id: BlockId {
    stored.has(id) == (id.parent() == some(parent) and state.blocks.has(id.key()))
  }
}

spec fn has_child(state: State, parent: BlockId, octant: Int) -> Bool {
  0 <= octant < 8
    and parent.cell.child(octant) is some(cell)
    and state.blocks.has((parent.chamber, parent.survey, cell.code))
}

// That child is missing, and is in the viewer's region.
spec fn lacks_child(state: State, seen: Sight, parent: BlockId, octant: Int) -> Bool {
  0 <= octant < 8
    and not has_child(state, parent, octant)
    and parent.cell.child(octant) is some(cell)
    and seen.region_meets(BlockId { ..parent, cell })
}

spec fn gap_count(state: State, seen: Sight, parent: BlockId) -> Int {
  if not any octant in 0..8 { has_child(state, parent, octant) } { return 0 }
  range_list(0, 8).count(octant => lacks_child(state, seen, parent, octant))
}

spec fn total_gaps(state: State, seen: Sight, parents: [BlockId]) -> Int {
  parents.sum(parent => if seen.uses_survey_of(parent) {
    gap_count(state, seen, parent)
  } else {
    0
  })
}
