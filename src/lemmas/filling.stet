// What stays true each time around `fill`'s loop, and why.
part of filling

// Each block that has been reached was held from the start, or is a root, or came after its parent.
spec fn grew_from(held: [BlockId], reached: SpecSet<BlockId>) -> Bool {
  every id: BlockId {
    if reached.has(id) { held.has(id) or follows(reached, id) }
  }
}

// A block only waits if it could be next, and then only once.
spec fn only_the_next_wait(
  state: State,
  seen: Sight,
  reached: SpecSet<BlockId>,
  waiting: Frontier,
) -> Bool {
  every id: BlockId {
    waiting.count_of(seen, id) <= one_if(could_be_next(state, seen, reached, id))
  }
}

// Each block that could be next but isn't waiting was passed over. `has_more` says if there are
// any.
spec fn the_rest_were_passed_over(
  state: State,
  seen: Sight,
  skip_empty: Bool,
  list: DownloadList,
  max_listed: Size,
  reached: SpecSet<BlockId>,
  waiting: Frontier,
  has_more: Bool,
) -> Bool {
  each_has_a_reason = every id: BlockId {
    if could_be_next(state, seen, reached, id) and waiting.count_of(seen, id) == 0 {
      has_more and is_passed_over(state, skip_empty, list, max_listed, id)
    }
  }

  each_has_a_reason
    and (not has_more or any id: BlockId {
      is_usable(state, seen, skip_empty, reached, id) and waiting.count_of(seen, id) == 0
    })
}

proof fn what_reaching_changes(
  state: State,
  seen: Sight,
  will_hold: Set<BlockId>,
  reached: SpecSet<BlockId>,
  next: BlockId,
) {
  require could_be_next(state, seen, reached, next), every id in will_hold { reached.has(id) }
  require every id: BlockId {
    if reached.has(id) { will_hold.has(id) or follows(reached, id) }
  }

  // Any ancestors that are listed with the block have been reached already.
  claim every id: BlockId {
    if needs(will_hold, next, id) { reached.has(id) and not will_hold.has(id) }
  } by {
    skipping.what_is_needed_was_skipped(will_hold, reached, next, id)
  }

  // Its children take its place among those that could be next, and nothing else changes.
  claim every id: BlockId {
    could_be_next(state, seen, reached.with_key(next), id)
      == if id.parent() == some(next) {
        state.blocks.has(id.key())
          and seen.has_in_focus(id)
          and not will_hold.has(id)
          and not could_be_next(state, seen, reached, id)
      } else {
        could_be_next(state, seen, reached, id) and id != next
      }
  }
}
