// The name by which viewers and surveyors know a block.
import ./octree { Cell, Code }

// It's written as "CHAMBER/SURVEY/CELL", which is also the block's address under /blocks/. It names
// its chamber and survey, so the rules for a download list can be stated on ids alone.
pub data BlockId { chamber: Text, survey: Text, cell: Cell }

pub BlockId is Shown {
  fn text(self) -> Text { "{@chamber}/{@survey}/{@cell}" }
}

pub BlockId is FromText {
  misfit = "must be a block's id, as in CHAMBER/SURVEY/r07"

  fn read(text: Str) -> BlockId? {
    (chamber, rest) = text.cut('/')
    (survey, cell) = (try rest).cut('/')
    BlockId { chamber, survey, cell: try Cell.read(try cell) }
  }
}

// The planner's claims call this and `key` too, so they wouldn't notice a slip in either.
pub fn BlockId.parent(self) -> BlockId? {
  claim result?.cell == @cell.parent()
  claim if result is some(parent) { parent.chamber == @chamber and parent.survey == @survey }
  claim if @cell == octree.root { result is none }

  BlockId { ..self, cell: try @cell.parent() }
}

pub type BlockKey = (Text, Text, Code)

pub fn BlockId.key(self) -> BlockKey {
  claim from_key(result) == self

  (@chamber, @survey, @cell.code)
}

pub fn from_key(key: BlockKey) -> BlockId {
  BlockId { chamber: key.0, survey: key.1, cell: Cell { code: key.2 } }
}

expect BlockId.read("hall/s1/r07")?.parent() == BlockId.read("hall/s1/r0")
expect BlockId.read("hall/s1/r") is some(id) and id.parent() is none and "{id}" == "hall/s1/r"
expect BlockId.read(each("", "r", "hall/r", "hall/s1/", "hall/s1/r8", "hall/s1/r/r")) is none
