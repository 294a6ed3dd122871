// Lists a download along with any ancestors that the viewer would lack. Usually there are none. If
// there are, they're empty blocks that were skipped.
import ./block_ids { BlockId }
import ./download_list { Download, DownloadList, would_mix }
import ./ranking
import ./sight { Sight }

// Adds the block to the list, after the skipped ones that it needs, unless that would go over the
// budget or take more than `room` places. Returns whether it did.
pub fn list_with_ancestors(
  edit list: DownloadList,
  seen: Sight,
  download: Download,
  room: Int,
) -> Bool {
  proved require not list.will_hold.has(download.id)
  proved require every other in list.will_hold { not would_mix(download.id, other) }
  decreases download.id.cell.code
  spec had = old list.will_hold
  spec places = run_above(had, download.id) + 1
  claim terminates
  claim result == (places <= room and download.bytes <= list.budget - old list.bytes)
  claim list.budget == old list.budget and list.held == old list.held
  claim if not result { identical(list, old list) }
  claim if result { list.downloads.size == (old list.downloads).size + places }
  claim if result { list.bytes == old list.bytes + download.bytes }
  claim if result {
    every id: BlockId {
      list.will_hold.has(id) == (had.has(id) or id == download.id or needs(had, download.id, id))
    }
  }

  claim every listed in list.downloads {
    identical(listed, download)
      or (listed.bytes == 0 and needs(had, download.id, listed.id))
      or any earlier in old list.downloads { identical(earlier, listed) }
  }

  // A skipped block is only listed for the sake of a child.
  claim every id: BlockId {
    if result and needs(had, download.id, id) { lists_a_child(list, id) }
  }

  claim every id: BlockId {
    if lists_a_child(old list, id) { lists_a_child(list, id) }
  }

  // What this saves any other block is no more than the room that it takes.
  claim every id: BlockId { run_above(list.will_hold, id) >= run_above(had, id) - places }

  if room <= 0 or download.bytes > list.budget - list.bytes { return false }
  if download.id.parent() is some(parent) and not list.will_hold.has(parent) {
    spot = ranking.spot_of(seen, parent) else panic("a parent is in the same survey as its child")
    skipped = Download { id: parent, bytes: 0, bounds: spot.bounds(seen) }

    // allow(deep-input): a cell has at most 20 ancestors
    if not list_with_ancestors(edit list, seen, skipped, room - 1) { return false }
  }

  spec before = list.will_hold
  is_listed = list.offer(download)
  prove is_listed
  prove every id: BlockId {
    list.will_hold.has(id) == (before.has(id) or id == download.id)
  }

  prove every id: BlockId { run_above(list.will_hold, id) >= run_above(before, id) - 1 } by {
    a_run_loses_just_its_top(before, list.will_hold, download.id, id)
  }

  is_listed
}

pub spec fn lists_a_child(list: DownloadList, id: BlockId) -> Bool {
  opaque
  any child: BlockId {
    child.parent() == some(id) and list.will_hold.has(child) and not list.held.has(child)
  }
}

// How many of the block's ancestors the viewer would lack, from its parent up to the first that
// they'll hold.
pub spec fn run_above(will_hold: Set<BlockId>, id: BlockId) -> Int {
  decreases id.cell.code
  claim result >= 0

  parent = id.parent() else return 0
  if will_hold.has(parent) { 0 } else { run_above(will_hold, parent) + 1 }
}

// `ancestor` is one of those.
pub spec fn needs(will_hold: Set<BlockId>, id: BlockId, ancestor: BlockId) -> Bool {
  decreases id.cell.code
  claim if result {
    ancestor.cell.code < id.cell.code and not would_mix(id, ancestor)
  }

  parent = id.parent() else return false
  not will_hold.has(parent) and (parent == ancestor or needs(will_hold, parent, ancestor))
}

proof fn a_run_loses_just_its_top(
  fewer: Set<BlockId>,
  more: Set<BlockId>,
  top: BlockId,
  id: BlockId,
) {
  require run_above(fewer, top) == 0, every other in more { other == top or fewer.has(other) }
  decreases id.cell.code
  claim run_above(more, id) >= run_above(fewer, id) - 1

  if id.parent() is some(parent) { a_run_loses_just_its_top(fewer, more, top, parent) }
}
