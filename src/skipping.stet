// The empty blocks that a viewer skips. They're put in the list like any others, so that what's
// inside them is reached in the usual order, and are taken out at the end. One stays in if a later
// download is its child, since a block has to come after its parent.
import ./block_ids { BlockId }
import ./download_list { Download }

pub type Skipped { pub readonly ids: Set<BlockId> }

pub fn Skipped.new() -> Skipped { Skipped { ids: Set() } }

pub fn Skipped.add(edit self, id: BlockId) { @ids.add(id) }

// How many skipped blocks would have to stay in the list, for this one to follow its parent.
pub fn Skipped.count_above(self, id: BlockId) -> Int {
  if id.parent() is some(parent) and @ids.has(parent) { @count_above(parent) + 1 } else { 0 }
}

// Stops skipping those blocks.
pub fn Skipped.keep_above(edit self, id: BlockId) {
  if id.parent() is some(parent) and @ids.has(parent) {
    @keep_above(parent)
    @ids.swap_remove(parent)
  }
}

pub fn Skipped.leave_out_of(self, downloads: [Download]) -> List<Download> {
  downloads.filter(download => not @ids.has(download.id))
}
