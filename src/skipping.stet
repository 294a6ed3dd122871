// Which blocks a viewer skips, and why that hides nothing from them. A block has to come after its
// parent, so a skipped one is listed after all once its child is, and is moved to its usual place
// at the end. There may be a million, so none is remembered: they're the ancestors that the viewer
// would lack. Only proofs keep `reached`, which is all that the viewer holds, downloads or skips.
import ./ancestors { lists_a_child, needs, run_above }
import ./block_ids { BlockId }
import ./download_list { Download, DownloadList }
import ./frontier { follows }
import ./octree
import ./promises { is_skippable, is_wanted, is_within_reach, places_for, will_have }
import ./ranking
import ./sight { Sight }
import ./state { State }
import ./view { View }

// An empty root is still listed, since it names the survey.
pub fn can_skip(download: Download) -> Bool {
  download.bytes == 0 and download.id.cell != octree.root
}

// The downloads in the order that they'd have had if none had been skipped at first.
pub fn in_usual_order(list: DownloadList, seen: Sight) -> List<Download> {
  proved require every download in list.downloads { seen.uses_survey_of(download.id) }
  claim is_permutation(result, list.downloads)
  claim download_list.are_all_new(result, list.held)
  claim download_list.follow_parents(result, list.held)

  sorted = list.downloads.sorted_by(download => ranking.turn_of(seen, download.id))
  prove every at, download in sorted {
    every later in at..sorted.size { download.id.parent() != some(sorted[later].id) }
  } by {
    ranking.a_parent_is_no_later(seen, download.id)
  }

  sorted
}

// `reached` is what the viewer will hold, and blocks below those that they asked to skip.
pub spec fn skips_the_rest(
  state: State,
  seen: Sight,
  skip_empty: Bool,
  will_hold: Set<BlockId>,
  reached: SpecSet<BlockId>,
) -> Bool {
  (every id in will_hold { reached.has(id) }) and every id: BlockId {
    if reached.has(id) and not will_hold.has(id) {
      state.blocks.has(id.key())
        and seen.has_in_focus(id)
        and is_skippable(state, skip_empty, id)
        and follows(reached, id)
    }
  }
}

// Each skippable block in the list has a child there too.
pub spec fn skips_all_it_can(state: State, skip_empty: Bool, list: DownloadList) -> Bool {
  every id in list.will_hold {
    if is_skippable(state, skip_empty, id) { list.held.has(id) or lists_a_child(list, id) }
  }
}

pub proof fn what_is_needed_was_skipped(
  will_hold: Set<BlockId>,
  reached: SpecSet<BlockId>,
  id: BlockId,
  ancestor: BlockId,
) {
  require follows(reached, id)
  require every other: BlockId {
    if reached.has(other) { will_hold.has(other) or follows(reached, other) }
  }

  decreases id.cell.code
  claim if needs(will_hold, id, ancestor) { reached.has(ancestor) and not will_hold.has(ancestor) }

  if id.parent() is some(parent) and not will_hold.has(parent) {
    what_is_needed_was_skipped(will_hold, reached, parent, ancestor)
  }
}

pub proof fn skipping_hides_nothing(
  state: State,
  view: View,
  downloads: [Download],
  will_hold: Set<BlockId>,
  reached: SpecSet<BlockId>,
  id: BlockId,
) {
  require every other: BlockId {
    will_have(view.held, downloads, other) == will_hold.has(other)
  }

  require every other: BlockId {
    reached.has(other)
      == (will_hold.has(other)
        or (is_wanted(state, view, other)
          and is_skippable(state, view.skips_empty(), other)
          and follows(reached, other)))
  }

  decreases id.cell.code
  claim is_within_reach(state, view, downloads, id) == follows(reached, id)
  claim places_for(view.held, downloads, id) == run_above(will_hold, id) + 1

  if id.parent() is some(parent) {
    skipping_hides_nothing(state, view, downloads, will_hold, reached, parent)
  }
}
