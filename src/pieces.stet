// The pieces of chambers that lie outside a viewer's surveys. A chamber that has no published
// survey is all one piece.
import ./block_ids { BlockId }
import ./focus { Focus }
import ./geometry { Bounds, Point }
import ./sight { Sight }
import ./state { State }
import ./unscanned { UnscannedBox }

// Returns those that share volume with the viewer's region, in the order of their chambers' names.
pub fn find_pieces(state: State, seen: Sight) -> List<UnscannedBox> {
  proved require seen.uses_no_draft(state), seen.has_stored_bounds(state)
  claim every box in result {
    box.missing is none and may_have_pieces(state, seen, box.chamber)
  }

  claim every box in result { seen.focus.region_meets(box.bounds) }
  claim result.size == total_pieces(state, seen)
  claim every id: BlockId {
    if seen.uses_survey_of(id) {
      cover_the_rest(result, state, seen.focus, id.chamber, id.survey)
    }
  }

  claim every id: BlockId {
    if seen.uses_survey_of(id) { pieces_fit(result, state, id.chamber, id.survey) }
  }

  var boxes = List<UnscannedBox>()
  chambers = state.chambers.all().to_list()
  for at, (chamber, row) in chambers {
    invariant boxes.size
      == chambers[..at].sum(((name, its)) => piece_count(state, seen, name, its.bounds))
    invariant every box in boxes {
      box.missing is none
        and may_have_pieces(state, seen, box.chamber)
        and any done in 0..at { chambers[done].0 == box.chamber }
    }

    invariant every id: BlockId {
      if seen.uses_survey_of(id) and (any done in 0..at { chambers[done].0 == id.chamber }) {
        cover_the_rest(boxes, state, seen.focus, id.chamber, id.survey)
      }
    }

    invariant every id: BlockId {
      if seen.uses_survey_of(id) and (any done in 0..at { chambers[done].0 == id.chamber }) {
        pieces_fit(boxes, state, id.chamber, id.survey)
      }
    }

    if state.latest_survey(chamber) is none {
      if not seen.focus.region_meets(row.bounds) { continue }
      boxes.push(UnscannedBox { chamber, missing: none, bounds: row.bounds })
    } else if seen.survey_bounds(chamber) is some(scanned) {
      pieces = row.bounds.outside(scanned).filter(piece => seen.focus.region_meets(piece))
      boxes.append(pieces.map(bounds => UnscannedBox { chamber, missing: none, bounds }))
    }
  }

  boxes
}

// Every point of the chamber is in the survey's box, or in one of the chamber's pieces. If the
// viewer gave a region, that goes for the points strictly inside it, in a chamber that isn't flat.
pub spec fn cover_the_rest(
  boxes: [UnscannedBox],
  state: State,
  focus: Focus,
  chamber: Str,
  survey: Str,
) -> Bool {
  whole = state.chambers.row(chamber)?.bounds else return false
  scanned = state.surveys.row((chamber, survey))?.bounds else return false
  every point: Point {
    is_asked_about = if focus.region is some(wanted) {
      wanted.surrounds(point) and whole.has_volume()
    } else {
      true
    }

    if is_asked_about and whole.contains(point) and not scanned.contains(point) {
      any box in boxes { is_piece_of(box, chamber) and box.bounds.contains(point) }
    }
  }
}

// The chamber's pieces lie inside it, and share no volume with the survey's box or each other.
pub spec fn pieces_fit(boxes: [UnscannedBox], state: State, chamber: Str, survey: Str) -> Bool {
  whole = state.chambers.row(chamber)?.bounds else return false
  scanned = state.surveys.row((chamber, survey))?.bounds else return false
  every at, box in boxes {
    if is_piece_of(box, chamber) {
      box.bounds.is_inside(whole)
        and not box.bounds.shares_volume(scanned)
        and every earlier in 0..at {
          if is_piece_of(boxes[earlier], chamber) {
            not box.bounds.shares_volume(boxes[earlier].bounds)
          }
        }
    }
  }
}

spec fn is_piece_of(box: UnscannedBox, chamber: Str) -> Bool {
  box.chamber == chamber and box.missing is none
}

pub spec fn may_have_pieces(state: State, seen: Sight, chamber: Str) -> Bool {
  is_unsurveyed(state, chamber)
    or any id: BlockId { id.chamber == chamber and seen.uses_survey_of(id) }
}

pub spec fn is_unsurveyed(state: State, chamber: Str) -> Bool {
  state.chambers.has(chamber) and every survey: Text { not state.is_published(chamber, survey) }
}

pub spec fn total_pieces(state: State, seen: Sight) -> Int {
  state.chambers.entries().sum(((name, row)) => piece_count(state, seen, name, row.bounds))
}

spec fn piece_count(state: State, seen: Sight, chamber: Str, whole: Bounds) -> Int {
  if is_unsurveyed(state, chamber) { return Int(seen.focus.region_meets(whole)) }
  scanned = seen.survey_bounds(chamber) else return 0
  if seen.focus.region is none { return whole.count_outside(scanned) }
  whole.outside(scanned).count(piece => seen.focus.region_meets(piece))
}
