// The stored data, and the rules that every change to it follows.
import server/attachments
import server/saved_state { Tx }
import server/store
import ./block_ids { BlockId, BlockKey }
import ./geometry { Bounds }
import ./octree { Code }

const name_characters = ascii_set("abcdefghijklmnopqrstuvwxyz0123456789-_")

// A name goes in URLs and block ids as it is, so it has nothing that needs escaping.
pub type ChamberName = Text where 1 <= it.size <= 64 and it.bytes.all(b => name_characters.has(b))

pub const name_rule: Literal = "must be 1 to 64 lower-case letters, digits, hyphens or underscores"

pub data Chamber { bounds: Bounds }

pub data Doorway {}

// A doorway leads both ways, so it's stored once, under its chambers' names in order.
pub fn doorway_key(one: Str, other: Str) -> (Text, Text) {
  if one < other { (one, other) } else { (other, one) }
}

// A survey keeps the box that its chamber had when it began, since that's where its blocks are.
pub data Survey { bounds: Bounds, surveyor: Text, began: Moment, is_published: Bool = false }

// A plan finds surveys by this, so however many drafts there are, they add nothing to its work.
pub data SurveyIndexes { published: store.Index<(Text, Text)> }

pub SurveyIndexes is store.Indexes<(Text, Text), Survey> {
  fn add_keys(edit self, key: (Text, Text), survey: Survey) {
    if survey.is_published { @published.add(key) }
  }
}

pub data Block { file: attachments.File }

pub fn Block.bytes(self) -> Size { @file.blob.size }

pub fn Block.has_same_bytes(self, other: Block) -> Bool {
  @bytes() == other.bytes() and @file.sha256 == other.file.sha256
}

// Every download list starts from all of the chambers and doorways, so these bound its work.
const max_chambers = 1_000
const max_doorways = 10_000

pub type State {
  pub chambers: store.Table<Text, Chamber> = store.Table(),
  pub doorways: store.Table<(Text, Text), Doorway> = store.Table(),
  // By chamber and id. A later survey has a greater id.
  pub surveys: store.Table<(Text, Text), Survey, store.InMemory, SurveyIndexes> = store.Table(),
  pub blocks: store.Table<BlockKey, Block> = store.Table(),
}

pub State is store.Tables

pub fn State.doorways_of(self, chamber: Str) -> List<(Text, Text)> {
  @doorways.all().keys().filter(((one, other)) => one == chamber or other == chamber)
}

pub fn State.is_published(self, chamber: Str, survey: Str) -> Bool {
  // The planner's claims call this too, so they wouldn't notice a slip in it.
  claim result == (@surveys.row((chamber, survey))?.is_published == true)

  @surveys.get((chamber, survey)) is some(found) and found.is_published
}

pub spec fn State.is_latest(self, chamber: Str, survey: Str) -> Bool {
  @is_published(chamber, survey)
    and every other: Text { other <= survey or not @is_published(chamber, other) }
}

// The id of the published survey that began last.
pub fn State.latest_survey(self, chamber: Str) -> Text? {
  claim if result is some(survey) { @is_latest(chamber, survey) }
  claim if result is none {
    every survey: Text { not @is_published(chamber, survey) }
  }

  newest_first = @surveys.all_by(it => it.published).under(chamber).reversed()
  (_, id) = try newest_first.limit(1).keys().first()
  id
}

pub fn State.children_of(self, id: BlockId) -> List<BlockId> {
  // Even if the answer were dropped, the time that this takes would tell what a draft holds.
  proved require @is_published(id.chamber, id.survey)
  claim every child: BlockId {
    result.has(child) == (child.parent() == some(id) and @blocks.has(child.key()))
  }

  claim result.all_distinct(child => child)

  BlockId { chamber, survey, cell } = id
  first = (cell.child(0) else return []).code
  last = (cell.child(7) else return []).code
  prove every code: Code {
    bound(chamber, survey, first).follows((chamber, survey, code)) == (code < first)
  } by {
    blocks_go_by_code(chamber, survey, first, code)
  }

  var children = List<BlockId>()
  for row in @blocks.all().under((chamber, survey)).from(bound(chamber, survey, first)) {
    invariant every child in children {
      child.parent() == some(id)
        and @blocks.has(child.key())
        and not _rest.rows_left().has(child.key())
    }

    invariant every child: BlockId {
      if child.parent() == some(id) and @blocks.has(child.key()) {
        children.has(child) or _rest.rows_left().has(child.key())
      }
    }

    key = row.key()
    if key.2 > last { break }
    children.push(block_ids.from_key(key))
  }

  children
}

// One end of a range of blocks.
fn bound(chamber: Text, survey: Text, code: Code) -> store.Prefix<BlockKey> {
  (chamber, survey, code)
}

proof fn blocks_go_by_code(chamber: Text, survey: Text, one: Code, other: Code) {
  claim bound(chamber, survey, one).follows((chamber, survey, other)) == (other < one)
}

pub fn State.has_root(self, chamber: Str, survey: Str) -> Bool {
  @blocks.has((chamber, survey, octree.root.code))
}

// A root needs no parent, so this is true of one.
pub fn State.has_parent_of(self, id: BlockId) -> Bool {
  parent = id.parent() else return true
  @blocks.has(parent.key())
}

pub const database = saved_state.Database<State>.new()

pub State is saved_state.Stored {
  keeps_files = true

  fn rules(before: State, after: State, edit tx: Tx) {
    // A new table won't compile until it's listed here.
    State { chambers, doorways, surveys, blocks } = after

    tx.guard_rule(
      "a tomb has at most 1,000 chambers",
      chambers.size() <= max_chambers,
      message: "The tomb has too many chambers.",
    )

    tx.guard_rule(
      "a tomb has at most 10,000 doorways",
      doorways.size() <= max_doorways,
      message: "The tomb has too many doorways.",
    )

    joins_chambers = doorways.all_changes(before.doorways, ((one, other), _, doorway) => {
      doorway is none or (one < other and chambers.has(one) and chambers.has(other))
    })

    tx.guard_rule("a doorway joins two chambers", joins_chambers)

    none_in_use = chambers.all_changes(before.chambers, (name, _, chamber) => {
      chamber is not none or (after.doorways_of(name).is_empty() and surveys.count_under(name) == 0)
    })

    tx.guard_rule("nothing refers to a removed chamber", none_in_use)

    in_order = surveys.all_changes(before.surveys, ((chamber, _), was, now) => match (was, now) {
      (_, none) => false
      (none, some(survey)) => chambers.has(chamber) and not survey.is_published
      (some(earlier), some(survey)) => survey == earlier
        or survey == Survey { ..earlier, is_published: true }
    })

    kept_order =
      tx.keeps_rule("a survey begins as a draft, and only changes by being published", in_order)
    proved require kept_order

    // `latest_survey` goes by id, so a survey with a lesser one would never become the latest.
    ids_grow = surveys.all_changes(before.surveys, ((chamber, id), was, _) => {
      was is not none or before.surveys.all().under(chamber).after((chamber, id)).count() == 0
    })

    tx.guard_rule("a new survey's id is greater than its chamber's others", ids_grow)

    has_roots = surveys.all_changes(before.surveys, ((chamber, id), _, _) => {
      not after.is_published(chamber, id) or after.has_root(chamber, id)
    })

    tx.guard_rule("a published survey has a root block", has_roots)

    in_tree = blocks.all_changes(before.blocks, (key, _, block) => {
      block is not none
        and surveys.has((key.0, key.1))
        and after.has_parent_of(block_ids.from_key(key))
    })

    kept_tree =
      tx.keeps_rule("a block has its survey and its parent, and is never removed", in_tree)
    proved require kept_tree

    only_drafts = blocks.all_changes(before.blocks, ((chamber, survey, _), was, now) => {
      was is none
        or not before.is_published(chamber, survey)
        or (now?.file.sha256 == was?.file.sha256 and now?.file.blob.size == was?.file.blob.size)
    })

    kept_published = tx.keeps_rule("a published block's bytes never change", only_drafts)
    proved require kept_published
  }
}
