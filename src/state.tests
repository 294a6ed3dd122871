// These tests break each rule in `State.rules` on purpose, since most routes never try to.
import ./block_ids { block_id }

const cube = Bounds { min: [0.0, 0.0, 0.0], max: [8.0, 8.0, 8.0] }

const draft = Survey { bounds: cube, surveyor: "ann", began: Moment.epoch() }
const published = Survey { ..draft, is_published: true }

fn small_tomb() -> State {
  var state = State {}
  for name in ["annex", "crypt", "hall", "shaft"] {
    state.chambers.put(name, Chamber { bounds: cube })
  }

  state.doorways.put(("annex", "hall"), Doorway {})
  state.surveys.put(("shaft", "old"), published)
  state.surveys.put(("shaft", "new"), draft)
  state.surveys.put(("shaft", "empty"), draft)
  for survey in ["old", "new"] { put_block(edit state, "shaft/{survey}/r", "first") }
  state
}

fn put_block(edit state: State, id: Str, contents: Str) {
  state.blocks.put(block_id(id).key(), Block { file: attachments.fake_file(contents) })
}

fn is_allowed(make_edit: fn(edit State)) -> Bool {
  before = small_tomb()
  var after = copy before, tx = saved_state.fake_tx("ann", Moment.epoch())
  make_edit(edit after)
  saved_state.run_rules(before, after, edit tx)
  tx.broken_rule is none
}

fn add_chambers(edit state: State, count: Int) {
  for i in 0..count { state.chambers.put("room-{i}", Chamber { bounds: cube }) }
}

fn add_doorways(edit state: State, count: Int) {
  add_chambers(edit state, 200)
  for i in 0..count {
    state.doorways.put(doorway_key("room-{i / 100}", "room-{100 + i % 100}"), Doorway {})
  }
}

test "a tomb has at most 1,000 chambers and 10,000 doorways" {
  expect is_allowed(state => add_chambers(edit state, 996))
  expect not is_allowed(state => add_chambers(edit state, 997))
  expect is_allowed(state => add_doorways(edit state, 9_999))
  expect not is_allowed(state => add_doorways(edit state, 10_000))
}

test "a doorway joins two chambers" {
  expect is_allowed(state => state.doorways.put(("crypt", "hall"), Doorway {}))
  for key in [("hall", "crypt"), ("hall", "hall"), ("hall", "well"), ("attic", "hall")] {
    expect not is_allowed(state => state.doorways.put(key, Doorway {}))
  }
}

test "nothing refers to a removed chamber" {
  expect is_allowed(state => state.chambers.remove("crypt"))
  expect not is_allowed(state => state.chambers.remove("annex"))
  expect not is_allowed(state => state.chambers.remove("hall"))
  expect not is_allowed(state => state.chambers.remove("shaft"))
}

test "a survey begins as a draft, and only changes by being published" {
  expect is_allowed(state => state.surveys.put(("hall", "new"), draft))
  expect not is_allowed(state => state.surveys.put(("well", "new"), draft))
  expect not is_allowed(state => state.surveys.put(("hall", "new"), published))
  expect not is_allowed(state => state.surveys.put(("shaft", "old"), draft))
  expect not is_allowed(state => state.surveys.put(("shaft", "new"), Survey {
    ..draft,
    surveyor: "bo",
  }))

  expect not is_allowed(state => state.surveys.remove(("shaft", "old")))
}

test "a new survey's id is greater than its chamber's others" {
  expect is_allowed(state => state.surveys.put(("shaft", "older"), draft))
  expect is_allowed(state => state.surveys.put(("hall", "a"), draft))
  expect not is_allowed(state => state.surveys.put(("shaft", each("a", "next")), draft))
}

test "a block has its survey and its parent, and is never removed" {
  expect is_allowed(state => put_block(edit state, "shaft/old/r0", "a"))
  expect not is_allowed(state => put_block(edit state, "shaft/old/r00", "a"))
  expect not is_allowed(state => put_block(edit state, "hall/old/r", "a"))
  expect not is_allowed(state => state.blocks.remove(("shaft", "new", 1)))
}

test "a published block's bytes never change" {
  expect is_allowed(state => put_block(edit state, "shaft/new/r", "second"))
  expect not is_allowed(state => put_block(edit state, "shaft/old/r", "second"))
  expect not is_allowed(state => put_block(edit state, "shaft/old/r", "First"))
}

test "a published survey has a root block" {
  expect is_allowed(state => state.surveys.put(("shaft", "new"), published))
  expect not is_allowed(state => state.surveys.put(("shaft", "empty"), published))
}
