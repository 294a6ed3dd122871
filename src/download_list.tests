import ./block_ids { block_id }

const anywhere = Bounds { min: [0.0, 0.0, 0.0], max: [1.0, 1.0, 1.0] }

// Offers these blocks of 10 bytes each, and returns those that were taken.
fn taken(offered: [Str], budget: Size = 1_000, held: [Str] = []) -> Text {
  var list = DownloadList(budget, held.map(text => block_id(text)))
  for text in offered {
    _ = list.offer(Download { id: block_id(text), bytes: 10, bounds: anywhere })
  }

  list.downloads.map(download => "{download.id}").join(" ")
}

test "a list may use its whole budget, and no more" {
  expect taken(["a/1/r", "a/1/r0"], budget: 20) == "a/1/r a/1/r0"
  expect taken(["a/1/r", "a/1/r0"], budget: 19) == "a/1/r"
}

test "a block that's held or listed is refused" {
  expect taken(["a/1/r", "a/1/r0", "a/1/r0"], held: ["a/1/r"]) == "a/1/r0"
}

test "a block needs its own parent, from its own survey and chamber" {
  expect taken(["a/1/r0", "a/1/r", "b/1/r0", "a/1/r10", "a/1/r1"]) == "a/1/r a/1/r1"
  expect taken(["a/1/r00"], held: ["a/1/r0"]) == "a/1/r00"
}

test "a chamber's blocks all come from one survey" {
  expect taken(["a/1/r", "a/2/r", "b/2/r"]) == "a/1/r b/2/r"
  expect taken(["a/2/r", "a/1/r"], held: ["a/1/r7"]) == "a/1/r"
  expect taken(["a/1/r0", "a/2/r0", "b/1/r"], held: ["a/1/r", "a/2/r", "a/1/r1"]) == "b/1/r"
}
