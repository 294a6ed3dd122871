// Fills a download list with the most useful blocks that fit.
part lemmas/filling

import ./ancestors { list_with_ancestors, needs, run_above }
import ./block_ids { BlockId }
import ./download_list { Download, DownloadList, holds_no_other }
import ./frontier { Frontier, could_be_next, follows, one_if }
import ./gaps { Gaps }
import ./promises { is_served, is_skippable, size_of }
import ./ranking { Spot }
import ./sight { Sight }
import ./skipping { can_skip, skips_all_it_can, skips_the_rest }
import ./state { State }

pub data Filled {
  has_more: Bool,                        // whether a block that the viewer could use was left out
  reached: ProofOnly<SpecSet<BlockId>>,  // all that they hold, download or skip
  gaps: Gaps,
}

// Takes the most useful block that could be next, until there are none, and skips it, lists it or
// passes it over. Unless it's passed over, its children could then be next, and its gaps are noted.
pub fn fill(
  edit list: DownloadList,
  state: State,
  seen: Sight,
  skip_empty: Bool,
  max_listed: Size,
) -> Filled {
  proved require list.downloads.is_empty(), seen.uses_no_draft(state)
  proved require every id: BlockId {
    if seen.uses_survey_of(id) { holds_no_other(list.held, id.chamber, id.survey) }
  }

  claim list.budget == old list.budget and list.held == old list.held
  claim list.downloads.size <= max_listed and are_on_offer(state, seen, list.downloads)
  claim result.gaps.max_listed == max_listed and result.gaps.are_missing(state, seen)
  claim result.gaps.match_parents(state, seen) and result.gaps.took_each_once(seen, result.reached)
  claim skips_the_rest(state, seen, skip_empty, list.will_hold, result.reached)
  claim skips_all_it_can(state, skip_empty, list)
  claim (list.downloads.size == max_listed and not skip_empty) or every id: BlockId {
    if could_be_next(state, seen, result.reached, id) {
      is_passed_over(state, skip_empty, list, max_listed, id)
    }
  }

  claim result.has_more
    == any id: BlockId { is_usable(state, seen, skip_empty, result.reached, id) }

  spec var reached = SpecSet.of(list.will_hold.keys())
  var gaps = Gaps(state, seen, list.will_hold, max_listed)
  var waiting = Frontier(state, seen, list.will_hold), has_more = false
  while waiting.take_most_useful() is some(spot) {
    invariant list.budget == old list.budget and list.held == old list.held
    invariant list.downloads.size <= max_listed and are_on_offer(state, seen, list.downloads)
    invariant gaps.max_listed == max_listed and gaps.are_missing(state, seen)
    invariant gaps.match_parents(state, seen) and gaps.took_each_once(seen, reached)
    invariant skips_the_rest(state, seen, skip_empty, list.will_hold, reached)
    invariant skips_all_it_can(state, skip_empty, list) and grew_from(list.held, reached)
    invariant only_the_next_wait(state, seen, reached, waiting)
    invariant the_rest_were_passed_over(
      state, seen, skip_empty, list, max_listed, reached, waiting, has_more,
    )

    download = download_of(state, seen, spot)
    proof what_reaching_changes(state, seen, list.will_hold, reached, download.id)

    // Skipped blocks take no room, so a viewer who skips them goes on past a full list.
    room = max_listed - list.downloads.size
    if room == 0 and not skip_empty {
      return Filled { has_more: true, reached: proof_only(reached), gaps }
    }

    // A block that's too large, or needs too much room, is passed over, since another may fit.
    is_skipped = skip_empty and can_skip(download)
    if not (is_skipped or list_with_ancestors(edit list, seen, download, room)) {
      prove is_passed_over(state, skip_empty, list, max_listed, download.id)
      has_more = true
      continue
    }

    spec reached = reached.with_key(download.id)
    children = state.children_of(download.id)
    waiting.add_wanted(seen, list.will_hold, children)
    gaps.add_inside(state, seen, download.id, children)
  }

  Filled { has_more, reached: proof_only(reached), gaps }
}

fn download_of(state: State, seen: Sight, spot: Spot) -> Download {
  claim spot.stands_for(seen, result.id) and state.blocks.has(result.id.key())
  claim if state.is_published(result.id.chamber, result.id.survey) { is_served(state, result) }
  claim can_skip(result) == is_skippable(state, true, result.id)

  id = spot.id(seen)
  block = state.blocks.get(id.key()) else panic("the frontier only has stored blocks")
  Download { id, bytes: block.bytes(), bounds: spot.bounds(seen) }
}

spec fn are_on_offer(state: State, seen: Sight, downloads: [Download]) -> Bool {
  every download in downloads {
    is_served(state, download) and seen.has_in_focus(download.id)
  }
}

// The block could be next, and the viewer wouldn't skip it.
pub spec fn is_usable(
  state: State,
  seen: Sight,
  skip_empty: Bool,
  reached: SpecSet<BlockId>,
  id: BlockId,
) -> Bool {
  could_be_next(state, seen, reached, id)
    and state.blocks.has(id.key())
    and not is_skippable(state, skip_empty, id)
}

// There's a reason not to list this block, which no later download can take away.
spec fn is_passed_over(
  state: State,
  skip_empty: Bool,
  list: DownloadList,
  max_listed: Size,
  id: BlockId,
) -> Bool {
  not is_skippable(state, skip_empty, id)
    and (size_of(state, id) > list.budget - list.bytes
      or run_above(list.will_hold, id) >= max_listed - list.downloads.size)
}
