// Chooses a viewer's downloads, most useful first.
import json { Json }
import ./ancestors { list_with_ancestors, lists_a_child, needs, run_above }
import ./block_ids { BlockId }
import ./camera { Camera }
import ./download_list { Download, DownloadList, holds_no_other }
import ./focus { is_asked_for }
import ./frontier { Frontier, could_be_next, follows, one_if }
import ./gaps { Gaps }
import ./pieces { cover_the_rest, is_unsurveyed, pieces_fit }
import ./promises {
  is_left_out, is_nested, is_served, is_skippable, is_wanted, is_within_reach, places_for, size_of,
  will_have,
}
import ./ranking { Spot }
import ./sight { Sight, is_right_survey }
import ./skipping {
  can_skip, skipping_hides_nothing, skips_all_it_can, skips_the_rest, what_is_needed_was_skipped,
}
import ./state { State }
import ./unscanned { Unscanned }
import ./view { View }

pub data SurveyName { chamber: Text, survey: Text }

pub data Plan is Json {
  downloads: List<Download>,
  bytes: Size,
  has_more: Bool,  // whether the budget or the list's length kept a block out
  unscanned: Unscanned,
  // The held surveys that aren't their chambers' latest. Dropping their blocks brings the latest.
  outdated: List<SurveyName>,
}

// `max_listed` limits the downloads, and the unscanned regions too.
pub fn plan(state: State, view: View, max_listed: Size) -> Plan {
  claim download_list.fits_budget(result.downloads, view.budget)
  claim download_list.are_all_new(result.downloads, view.held)
  claim download_list.follow_parents(result.downloads, view.held)
  claim download_list.are_unmixed(result.downloads, view.held)
  claim result.bytes == result.downloads.sum(download => download.bytes)
  claim every download in result.downloads { is_served(state, download) }
  claim every download in result.downloads { is_right_survey(state, view.held, download.id) }
  claim every download in result.downloads { is_asked_for(state, view.focus(), download.id) }
  claim result.downloads.size <= max_listed

  // A block that the viewer would skip is only listed as the parent of another.
  claim every download in result.downloads {
    if is_skippable(state, view.skips_empty(), download.id) {
      any child in result.downloads { child.id.parent() == some(download.id) }
    }
  }

  // A block that the viewer could use is only left out if it doesn't fit the budget or the list.
  claim every id: BlockId {
    if is_left_out(state, view, result.downloads, id) {
      size_of(state, id) > view.budget - result.bytes
        or places_for(view.held, result.downloads, id) > max_listed - result.downloads.size
    }
  }

  claim result.has_more == any id: BlockId { is_left_out(state, view, result.downloads, id) }

  // Once there's no more, the viewer has all that they asked for, however deep it lies.
  claim every id: BlockId {
    if is_nested(state) and not result.has_more and is_wanted(state, view, id) {
      will_have(view.held, result.downloads, id) or is_skippable(state, view.skips_empty(), id)
    }
  } by {
    nothing_is_cut_off(state, view, result.downloads, id)
  }

  claim every name: SurveyName {
    result.outdated.has(name) == is_outdated(state, view.held, name)
  }

  claim every box in result.unscanned.boxes {
    if box.missing is some(id) {
      is_right_survey(state, view.held, id) and not state.blocks.has(id.key())
    } else {
      is_unsurveyed(state, box.chamber) or any id: BlockId {
        id.chamber == box.chamber and is_right_survey(state, view.held, id)
      }
    }
  }

  claim if view.region is some(wanted) {
    every box in result.unscanned.boxes { box.bounds.shares_volume(wanted) }
  }

  claim result.unscanned.boxes.size == max_listed or every id: BlockId {
    if is_right_survey(state, view.held, id) {
      cover_the_rest(result.unscanned.boxes, state, view.focus(), id.chamber, id.survey)
    }
  }

  claim every id: BlockId {
    if is_right_survey(state, view.held, id) {
      pieces_fit(result.unscanned.boxes, state, id.chamber, id.survey)
    }
  }

  var list = DownloadList(view.budget, view.held)
  seen = Sight(state, view.position, view.camera, view.focus(), list)
  prove every id: BlockId {
    seen.has_in_focus(id) == (seen.uses_survey_of(id) and is_asked_for(state, view.focus(), id))
  }

  var gaps = Gaps(state, seen, list.will_hold, max_listed)
  (has_more, reached) = fill(edit list, edit gaps, state, seen, view.skips_empty(), max_listed)
  downloads = if view.skips_empty() {
    skipping.in_usual_order(list, seen)
  } else {
    copy list.downloads
  }

  // These turn what `fill` claims of the frontier into what's claimed above.
  prove every download in downloads {
    any listed in list.downloads { identical(listed, download) }
  }

  prove every id: BlockId {
    will_have(view.held, downloads, id) == list.will_hold.has(id)
  }

  prove every id: BlockId {
    if lists_a_child(list, id) {
      any child in downloads { child.id.parent() == some(id) }
    }
  }

  prove every id: BlockId {
    if is_wanted(state, view, id)
        and is_skippable(state, view.skips_empty(), id)
        and follows(reached, id) {
      reached.has(id)
    }
  }

  prove every id: BlockId {
    is_within_reach(state, view, downloads, id) == follows(reached, id)
      and places_for(view.held, downloads, id) == run_above(list.will_hold, id) + 1
  } by {
    skipping_hides_nothing(state, view, downloads, list.will_hold, reached, id)
  }

  prove every id: BlockId {
    is_left_out(state, view, downloads, id)
      == (could_be_next(state, seen, reached, id)
        and state.blocks.has(id.key())
        and not is_skippable(state, view.skips_empty(), id))
  }

  Plan {
    downloads,
    bytes: list.bytes,
    has_more,
    unscanned: unscanned.find(state, seen, gaps),
    outdated: find_outdated(state, view.held),
  }
}

// If neither plan is cut short, what's downloaded with one camera, or with none, is with any other.
pub proof fn a_camera_hides_nothing(state: State, view: View, camera: Camera?, max_listed: Size) {
  require is_nested(state)

  claim if plan(state, view, max_listed) returns one
      and plan(state, View { ..view, camera }, max_listed) returns other {
    one.has_more or other.has_more or every download in one.downloads {
      any same in other.downloads { same.id == download.id }
    }
  }

  if plan(state, view, max_listed) returns one
      and plan(state, View { ..view, camera }, max_listed) returns other
      and not other.has_more {
    prove every download in one.downloads {
      any same in other.downloads { same.id == download.id }
    } by {
      parents_come_along(view.held, one.downloads, other.downloads, download.id)
    }
  }
}

// If `other` has the blocks of `one` that can't be skipped, then it has their empty parents too.
proof fn parents_come_along(held: [BlockId], one: [Download], other: [Download], id: BlockId) {
  require download_list.are_all_new(one, held), download_list.follow_parents(other, held)
  require every download in one {
    will_have(held, other, download.id)
      or any child in one { child.id.parent() == some(download.id) }
  }

  decreases (1 << 61) - id.cell.code
  claim if (any download in one { download.id == id }) {
    any same in other { same.id == id }
  }

  if one.first_where(child => child.id.parent() == some(id)) is some(child) {
    parents_come_along(held, one, other, child.id)
  }
}

// Adds blocks to the list until no more fit, and notes the gaps in each that it lists or skips.
// Returns whether any that the viewer could use were left out, and for proofs, all the blocks that
// they hold, download or skip.
fn fill(
  edit list: DownloadList,
  edit gaps: Gaps,
  state: State,
  seen: Sight,
  skip_empty: Bool,
  max_listed: Size,
) -> (Bool, ProofOnly<SpecSet<BlockId>>) {
  proved require list.downloads.is_empty() and gaps.are_missing(state, seen)
  proved require every id: BlockId {
    if seen.uses_survey_of(id) {
      state.is_published(id.chamber, id.survey) and holds_no_other(list.held, id.chamber, id.survey)
    }
  }

  claim list.budget == old list.budget and list.held == old list.held
  claim gaps.max_listed == old gaps.max_listed and gaps.are_missing(state, seen)
  claim every download in list.downloads {
    is_served(state, download) and seen.has_in_focus(download.id)
  }

  claim skips_the_rest(state, seen, skip_empty, list.will_hold, result.1)
  claim skips_all_it_can(state, skip_empty, list)
  claim list.downloads.size <= max_listed
  claim (list.downloads.size == max_listed and not skip_empty) or every id: BlockId {
    if could_be_next(state, seen, result.1, id) {
      is_passed_over(state, skip_empty, list, max_listed, id)
    }
  }

  claim result.0 == any id: BlockId {
    could_be_next(state, seen, result.1, id)
      and state.blocks.has(id.key())
      and not is_skippable(state, skip_empty, id)
  }

  spec var reached = SpecSet.of(list.will_hold.keys())
  var waiting = Frontier(state, seen, list.will_hold), has_more = false
  while waiting.take_most_useful() is some(spot) {
    invariant list.budget == old list.budget and list.held == old list.held
    invariant list.downloads.size <= max_listed
    invariant gaps.max_listed == old gaps.max_listed and gaps.are_missing(state, seen)
    invariant skips_the_rest(state, seen, skip_empty, list.will_hold, reached)
    invariant skips_all_it_can(state, skip_empty, list)
    invariant every id: BlockId {
      if reached.has(id) { list.held.has(id) or follows(reached, id) }
    }

    invariant every download in list.downloads {
      is_served(state, download) and seen.has_in_focus(download.id)
    }

    // Each block that could be next is waiting once, or has been passed over. No other is waiting.
    invariant every id: BlockId {
      waiting.count_of(seen, id) <= one_if(could_be_next(state, seen, reached, id))
    }

    invariant every id: BlockId {
      if could_be_next(state, seen, reached, id) and waiting.count_of(seen, id) == 0 {
        has_more and is_passed_over(state, skip_empty, list, max_listed, id)
      }
    }

    invariant if has_more {
      any id: BlockId {
        could_be_next(state, seen, reached, id)
          and waiting.count_of(seen, id) == 0
          and state.blocks.has(id.key())
          and not is_skippable(state, skip_empty, id)
      }
    }

    download = download_of(state, seen, spot)
    prove could_be_next(state, seen, reached, download.id)

    // Skipped blocks take no room, so a viewer who skips them goes on past a full list.
    room = max_listed - list.downloads.size
    if room == 0 and not skip_empty { return (true, proof_only(reached)) }

    is_skipped = skip_empty and can_skip(download)
    prove is_skipped == is_skippable(state, skip_empty, download.id)
    prove every id: BlockId {
      if needs(list.will_hold, download.id, id) { reached.has(id) and not list.will_hold.has(id) }
    } by {
      what_is_needed_was_skipped(list.will_hold, reached, download.id, id)
    }

    // A block that's too large, or needs too much room, is passed over, since another may fit.
    if not (is_skipped or list_with_ancestors(edit list, seen, download, room)) {
      prove is_passed_over(state, skip_empty, list, max_listed, download.id)
      has_more = true
      continue
    }

    // Reaching a block puts its children in its place, and changes nothing else.
    spec had = reached
    spec reached = reached.with_key(download.id)
    prove every id: BlockId {
      could_be_next(state, seen, reached, id)
        == if id.parent() == some(download.id) {
          state.blocks.has(id.key())
            and seen.has_in_focus(id)
            and not list.will_hold.has(id)
            and not could_be_next(state, seen, had, id)
        } else {
          could_be_next(state, seen, had, id) and id != download.id
        }
    }

    children = state.children_of(download.id)
    waiting.add_wanted(seen, list.will_hold, children)
    gaps.add_inside(state, seen, download.id, children)
  }

  (has_more, proof_only(reached))
}

fn download_of(state: State, seen: Sight, spot: Spot) -> Download {
  claim spot.stands_for(seen, result.id) and state.blocks.has(result.id.key())
  claim if state.is_published(result.id.chamber, result.id.survey) { is_served(state, result) }

  id = spot.id(seen)
  block = state.blocks.get(id.key()) else panic("the frontier only has stored blocks")
  Download { id, bytes: block.bytes(), bounds: spot.bounds(seen) }
}

// If a block that the viewer wants is out of their reach, then one of its ancestors is left out.
proof fn nothing_is_cut_off(state: State, view: View, downloads: [Download], id: BlockId) {
  decreases id.cell.code
  claim if is_nested(state) and is_wanted(state, view, id) {
    is_within_reach(state, view, downloads, id)
      or any other: BlockId { is_left_out(state, view, downloads, other) }
  }

  if is_nested(state) and is_wanted(state, view, id) and id.parent() is some(parent) {
    focus.a_parent_is_asked_for(state, view.focus(), id, parent)
    nothing_is_cut_off(state, view, downloads, parent)
  }
}

// There's a reason not to list this block, which no later download can take away.
spec fn is_passed_over(
  state: State,
  skip_empty: Bool,
  list: DownloadList,
  max_listed: Size,
  id: BlockId,
) -> Bool {
  not is_skippable(state, skip_empty, id)
    and (size_of(state, id) > list.budget - list.bytes
      or run_above(list.will_hold, id) >= max_listed - list.downloads.size)
}

spec fn is_outdated(state: State, held: [BlockId], name: SurveyName) -> Bool {
  not state.is_latest(name.chamber, name.survey)
    and any id in held { id.chamber == name.chamber and id.survey == name.survey }
}

fn find_outdated(state: State, held: [BlockId]) -> List<SurveyName> {
  claim every name: SurveyName { result.has(name) == is_outdated(state, held, name) }

  surveys = Set.of(held.map(id => SurveyName { chamber: id.chamber, survey: id.survey }))
  surveys.keys().filter(name => state.latest_survey(name.chamber) != name.survey)
}
