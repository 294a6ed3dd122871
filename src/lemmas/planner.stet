// The steps from what `fill` claims to what `plan` promises.
part of planner

// `fill` speaks of a Sight and the blocks that it reached, and `plan` of a View and its downloads.
proof fn in_the_viewers_terms(
  state: State,
  view: View,
  seen: Sight,
  list: DownloadList,
  reached: SpecSet<BlockId>,
  downloads: [Download],
) {
  require list.held == view.held, is_permutation(downloads, list.downloads)
  require every id: BlockId {
    seen.uses_survey_of(id) == is_right_survey(state, view.held, id)
  }

  require seen.has_stored_bounds(state), identical(seen.focus, view.focus())
  require skipping.skips_the_rest(state, seen, view.skips_empty(), list.will_hold, reached)
  require every id: BlockId {
    if could_be_next(state, seen, reached, id) { not is_skippable(state, view.skips_empty(), id) }
  }

  claim every id: BlockId {
    seen.has_in_focus(id) == (seen.uses_survey_of(id) and is_asked_for(state, view.focus(), id))
  }

  claim every download in downloads {
    any listed in list.downloads { identical(listed, download) }
  }

  claim every id: BlockId {
    will_have(view.held, downloads, id) == list.will_hold.has(id)
  }

  claim every id: BlockId {
    if lists_a_child(list, id) {
      any child in downloads { child.id.parent() == some(id) }
    }
  }

  claim every id: BlockId {
    is_within_reach(state, view, downloads, id) == follows(reached, id)
      and places_for(view.held, downloads, id) == run_above(list.will_hold, id) + 1
  } by {
    skipping.skipping_hides_nothing(state, view, downloads, list.will_hold, reached, id)
  }

  claim every id: BlockId {
    is_left_out(state, view, downloads, id)
      == is_usable(state, seen, view.skips_empty(), reached, id)
  }
}

// If a block that the viewer wants is out of their reach, then one of its ancestors is left out.
proof fn nothing_is_cut_off(state: State, view: View, downloads: [Download], id: BlockId) {
  decreases id.cell.code
  claim if is_nested(state) and is_wanted(state, view, id) {
    is_within_reach(state, view, downloads, id)
      or any other: BlockId { is_left_out(state, view, downloads, other) }
  }

  if is_nested(state) and is_wanted(state, view, id) and id.parent() is some(parent) {
    focus.a_parent_is_asked_for(state, view.focus(), id, parent)
    nothing_is_cut_off(state, view, downloads, parent)
  }
}

// If `other` has the blocks of `one` that can't be skipped, then it has their empty parents too.
proof fn parents_come_along(held: [BlockId], one: [Download], other: [Download], id: BlockId) {
  require download_list.are_all_new(one, held), download_list.follow_parents(other, held)
  require every download in one {
    will_have(held, other, download.id)
      or any child in one { child.id.parent() == some(download.id) }
  }

  decreases (1 << 61) - id.cell.code
  claim if (any download in one { download.id == id }) {
    any same in other { same.id == id }
  }

  if one.first_where(child => child.id.parent() == some(id)) is some(child) {
    parents_come_along(held, one, other, child.id)
  }
}
