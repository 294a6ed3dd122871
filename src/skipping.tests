import ./geometry { Bounds }

fn id(cell: Str) -> BlockId { BlockId.read("a/1/{cell}") else panic("not a cell") }

fn skip(cells: Str) -> Skipped {
  var skipped = Skipped()
  for cell in cells.words() { skipped.add(id(cell)) }
  skipped
}

fn Skipped.left_of(self, cells: Str) -> Text {
  bounds = Bounds { min: [0.0, 0.0, 0.0], max: [1.0, 1.0, 1.0] }
  var list = DownloadList(0, [])
  for cell in cells.words() {
    expect list.offer(Download { id: id(cell), bytes: 0, bounds })
  }

  @leave_out_of(list).map(download => "{download.id.cell}").join(" ")
}

test "a block needs the skipped ones above it, up to the first that isn't skipped" {
  skipped = skip("r0 r1 r000 r0000")
  for (cell, count) in [("r", 0), ("r0", 0), ("r00", 1), ("r001", 0), ("r00007", 2), ("r27", 0)] {
    expect skipped.count_above(id(cell)) == count
  }
}

test "the skipped blocks that a later one needs keep their places" {
  var skipped = skip("r0 r1 r00 r01")
  expect skipped.left_of("r r0 r1 r2 r00 r01") == "r r2"
  skipped.keep_above(id("r007"))
  expect skipped.left_of("r r0 r1 r2 r00 r01 r007") == "r r0 r2 r00 r007"
  expect skipped.count_above(id("r010")) == 1
}
