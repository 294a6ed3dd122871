// The empty blocks that a viewer skips. They're put in the list like any others, so that what's
// inside them is reached in the usual order, and are taken out at the end. One stays in if a later
// download is its child, since a block has to come after its parent.
import ./block_ids { BlockId }
import ./download_list { Download, DownloadList }
import ./octree
import ./state { State }

pub type Skipped { pub readonly ids: Set<BlockId> }

pub fn Skipped.new() -> Skipped { Skipped { ids: Set() } }

// Adds the block to the list, unless that would break a rule or take more than `room` places. One
// that's skipped takes none. Returns whether it did.
pub fn Skipped.offer(
  edit self,
  edit list: DownloadList,
  download: Download,
  is_skipped: Bool,
  room: Int,
) -> Bool {
  proved require @can_leave(list), not is_skipped or download.bytes == 0
  spec places = if is_skipped { 0 } else { run_above(old @ids, download.id) + 1 }
  spec longer = old list.downloads + [download]
  claim result
    == ((is_skipped or places <= room)
      and download_list.fits_budget(longer, list.budget)
      and download_list.are_all_new(longer, list.held)
      and download_list.follow_parents(longer, list.held)
      and download_list.are_unmixed(longer, list.held))

  claim list.downloads == if result { longer } else { old list.downloads }
  claim list.budget == old list.budget and list.held == old list.held
  claim if result { @ids.size == (old @ids).size + 1 - places } else { identical(self, old self) }
  claim @can_leave(list)
  claim every id in @ids { (old @ids).has(id) or (is_skipped and id == download.id) }
  claim if result and is_skipped { @ids.has(download.id) }

  // A block only stops being skipped for the sake of a child.
  claim every id: BlockId {
    if (old @ids).has(id) and not @ids.has(id) { @leaves_a_child_in(list, id) }
  }

  claim every id: BlockId {
    if (old self).leaves_a_child_in(old list, id) { @leaves_a_child_in(list, id) }
  }

  claim if result {
    every id: BlockId { run_above(@ids, id) >= run_above(old @ids, id) - places }
  }

  if not is_skipped and @count_above(download.id) >= room { return false }
  if not list.offer(download) { return false }
  if is_skipped { @add(download.id) } else { @keep_above(download.id) }
  true
}

fn Skipped.add(edit self, id: BlockId) {
  claim every other: BlockId { @ids.has(other) == ((old @ids).has(other) or other == id) }
  claim @ids.size == (old @ids).size + Int(not (old @ids).has(id))
  claim every other: BlockId { run_above(@ids, other) >= run_above(old @ids, other) } by {
    adding_shortens_no_run(old @ids, @ids, other)
  }

  @ids.add(id)
}

// How many skipped blocks would have to stay in the list, for this one to follow its parent.
fn Skipped.count_above(self, id: BlockId) -> Int {
  decreases id.cell.code
  claim terminates
  claim result == run_above(@ids, id)

  // allow(deep-input): a cell has at most 20 ancestors
  if id.parent() is some(parent) and @ids.has(parent) { @count_above(parent) + 1 } else { 0 }
}

// Stops skipping those blocks.
fn Skipped.keep_above(edit self, id: BlockId) {
  decreases id.cell.code
  claim terminates
  claim every other in @ids { (old @ids).has(other) }
  claim @ids.size == (old @ids).size - run_above(old @ids, id)
  claim not has_parent_in(@ids, id)
  claim every kept: BlockId {
    if (old @ids).has(kept) and not @ids.has(kept) {
      kept.cell.code < id.cell.code and not has_parent_in(@ids, kept)
    }
  }

  claim every kept: BlockId {
    if (old @ids).has(kept) and not @ids.has(kept) {
      id.parent() == some(kept) or any child: BlockId {
        child.parent() == some(kept) and (old @ids).has(child) and not @ids.has(child)
      }
    }
  }

  // What this saves any other block is no more than the room that it takes.
  claim every other: BlockId {
    run_above(old @ids, other) - run_above(@ids, other) <= (old @ids).size - @ids.size
  }

  if id.parent() is some(parent) and @ids.has(parent) {
    @keep_above(parent)  // allow(deep-input): a cell has at most 20 ancestors
    spec before = @ids
    @ids.swap_remove(parent)
    prove every other: BlockId { run_above(@ids, other) >= run_above(before, other) - 1 } by {
      a_run_loses_just_its_top(before, @ids, parent, other)
    }
  }
}

// The list's downloads without the skipped ones, which still follow the list's rules.
pub fn Skipped.leave_out_of(take self, list: DownloadList) -> List<Download> {
  proved require @can_leave(list)
  spec ids = old @ids
  claim result.size == list.downloads.size - ids.size
  claim result.sum(download => download.bytes) == list.bytes
  claim download_list.are_all_new(result, list.held)
  claim download_list.follow_parents(result, list.held)
  claim every download in result {
    any listed in list.downloads { identical(listed, download) }
  }

  claim every id: BlockId {
    (any download in result { download.id == id }) == (old self).leaves_in(list, id)
  }

  var downloads = List<Download>(), to_come = take @ids
  for at, download in list.downloads {
    invariant every id: BlockId {
      to_come.has(id) == (ids.has(id) and not any done in 0..at { list.downloads[done].id == id })
    }

    invariant downloads.size == at - (ids.size - to_come.size)
    invariant downloads.sum(kept => kept.bytes) == list.downloads[..at].sum(done => done.bytes)
    invariant every kept in downloads {
      not ids.has(kept.id) and any done in 0..at { identical(list.downloads[done], kept) }
    }

    invariant every done in 0..at {
      ids.has(list.downloads[done].id)
        or any kept in downloads { kept.id == list.downloads[done].id }
    }

    invariant download_list.are_all_new(downloads, list.held)
    invariant download_list.follow_parents(downloads, list.held)

    if not to_come.swap_remove(download.id) { downloads.push(download) }
  }

  downloads
}

// Each skipped block is an empty download, and isn't the parent of one that stays.
pub spec fn Skipped.can_leave(self, list: DownloadList) -> Bool {
  (every id in @ids { list.will_hold.has(id) and not list.held.has(id) })
    and every download in list.downloads {
      if @ids.has(download.id) { download.bytes == 0 } else { not has_parent_in(@ids, download.id) }
    }
}

pub spec fn Skipped.leaves_in(self, list: DownloadList, id: BlockId) -> Bool {
  list.will_hold.has(id) and not list.held.has(id) and not @ids.has(id)
}

pub spec fn Skipped.leaves_a_child_in(self, list: DownloadList, id: BlockId) -> Bool {
  opaque
  any child: BlockId { child.parent() == some(id) and @leaves_in(list, child) }
}

// Only skippable blocks are skipped, and each that stays in the list has a child that does too.
pub spec fn Skipped.has_all_it_can(
  self,
  state: State,
  skip_empty: Bool,
  list: DownloadList,
) -> Bool {
  (every id in @ids {
    is_skippable(state, skip_empty, id) and id.parent() is not none
  })
    and every id: BlockId {
      if @leaves_in(list, id) and is_skippable(state, skip_empty, id) {
        @leaves_a_child_in(list, id)
      }
    }
}

pub spec fn is_skippable(state: State, skip_empty: Bool, id: BlockId) -> Bool {
  skip_empty and id.cell != octree.root and size_of(state, id) == 0
}

pub spec fn size_of(state: State, id: BlockId) -> Int {
  state.blocks.row(id.key())?.file.blob.size else 0
}

pub spec fn has_parent_in(ids: Set<BlockId>, id: BlockId) -> Bool {
  id.parent() is some(parent) and ids.has(parent)
}

// How many of the block's ancestors are in `ids`, from its parent up to the first that isn't.
pub spec fn run_above(ids: Set<BlockId>, id: BlockId) -> Int {
  decreases id.cell.code
  claim result >= 0

  if id.parent() is some(parent) and ids.has(parent) { run_above(ids, parent) + 1 } else { 0 }
}

proof fn adding_shortens_no_run(fewer: Set<BlockId>, more: Set<BlockId>, id: BlockId) {
  require every other in fewer { more.has(other) }
  decreases id.cell.code
  claim run_above(more, id) >= run_above(fewer, id)

  if id.parent() is some(parent) { adding_shortens_no_run(fewer, more, parent) }
}

proof fn a_run_loses_just_its_top(
  more: Set<BlockId>,
  fewer: Set<BlockId>,
  top: BlockId,
  id: BlockId,
) {
  require not has_parent_in(more, top), every other in more { other == top or fewer.has(other) }
  decreases id.cell.code
  claim run_above(fewer, id) >= run_above(more, id) - 1

  if id.parent() is some(parent) { a_run_loses_just_its_top(more, fewer, top, parent) }
}
