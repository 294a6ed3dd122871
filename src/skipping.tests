import ./ancestors { list_with_ancestors }
import ./block_ids { block_id }
import ./focus { Focus }
import ./geometry { Bounds }
import ./state { Chamber, Survey }

const bounds = Bounds { min: [0.0, 0.0, 0.0], max: [1.0, 1.0, 1.0] }

fn id(cell: Str) -> BlockId { block_id("a/1/{cell}") }

// An empty list for a viewer who holds these cells, and what they see from the chamber's corner.
fn holding(cells: Str) -> (DownloadList, Sight) {
  var state = State {}
  state.chambers.put("a", Chamber { bounds })
  survey = Survey { bounds, surveyor: "ann", began: Moment.epoch(), is_published: true }
  state.surveys.put(("a", "1"), survey)
  list = DownloadList(10, cells.words().map(cell => id(cell)))
  (list, Sight(state, [0.0; 3], none, Focus { region: none, finest: none }, list))
}

fn block(cell: Str, bytes: Size = 1) -> Download { Download { id: id(cell), bytes, bounds } }

fn cells_of(downloads: [Download]) -> Text {
  downloads.map(download => "{download.id.cell}").join(" ")
}

test "a block needs the skipped ones above it, up to the first that isn't skipped" {
  (cell, count) = each(("r0", 0), ("r00", 1), ("r101", 0), ("r10007", 2), ("r27", 0))
  (empty, seen) = holding("r r2 r10")
  var list = copy empty
  expect not list_with_ancestors(edit list, seen, block(cell), count) and list.downloads.is_empty()
  expect not list_with_ancestors(edit list, seen, block(cell, 11), 100)
    and list.downloads.is_empty()
  expect list_with_ancestors(edit list, seen, block(cell), count + 1)
    and list.downloads.size == count + 1
}

test "the skipped blocks that a later one needs keep their places" {
  (empty, seen) = holding("")
  var list = copy empty
  for cell in ["r", "r2"] { expect list_with_ancestors(edit list, seen, block(cell), 1) }
  expect cells_of(in_usual_order(list, seen)) == "r r2"
  expect list_with_ancestors(edit list, seen, block("r007"), 3)
  expect cells_of(in_usual_order(list, seen)) == "r r0 r2 r00 r007"
  expect not list_with_ancestors(edit list, seen, block("r010"), 1)
    and list_with_ancestors(edit list, seen, block("r010"), 2)
}
