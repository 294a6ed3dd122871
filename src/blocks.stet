// The routes that upload, list and download blocks. The server never looks inside one.
import error
import json { Json }
import server/attachments
import server/http { Anyone, Request, SignedIn }
import server/rules
import server/verbs { Verbs }
import ./block_ids { BlockId }
import ./octree { Cell, cell_rule }
import ./state { Block, ChamberName, State, database }
import ./surveys { Page }

const max_block_bytes = 64 << 20

// Each surveyor's quota. The library's usual 1 GiB would be less than one chamber.
pub const quota = attachments.Options {
  max_bytes_per_owner: 1 << 40,
  max_files_per_owner: 1_000_000,
}

pub fn add_routes(edit router: http.Router<Text>) {
  router.read("GET /blocks/:chamber/:survey", list)
  router.stream("GET /blocks/:chamber/:survey/:cell", download)
  router.with(http.Options { max_body: max_block_bytes, stream_body: true }, group => {
    group.write_stream("PUT /blocks/:chamber/:survey/:cell", upload)
  })
}

data BlockReply is Json { id: BlockId, bytes: Size, sha256: Text }

fn describe(id: BlockId, block: Block) -> BlockReply {
  BlockReply { id, bytes: block.bytes(), sha256: block.file.sha256 }
}

// This takes any cell, since a path that didn't fit its type would get 404 and not the rule.
fn upload(
  caller: SignedIn<Text>,
  edit out: http.Stream,
  request: Request,
  chamber: ChamberName,
  survey: Str,
  cell: Str,
) {
  id = BlockId { chamber, survey, cell: error.check_field("cell", Cell.read(cell), cell_rule) }
  attachments.receive(
    request,
    rules.caller(caller),
    database.upload_folder(),
    max_block_bytes,
    edit out,
    database,
    (state, _) => {
      check_place(state, id)
      caller.id
    },
    (state, _, file) => save(edit state, id, Block { file }),
  )
}

// Fails unless there's somewhere to put this block.
fn check_place(state: State, id: BlockId) {
  if not state.surveys.has((id.chamber, id.survey)) { fail error.not_found() }
  if not state.has_parent_of(id) {
    fail error.conflict("upload the block's parent first", code: "no_parent")
  }
}

fn save(edit state: State, id: BlockId, block: Block) -> http.Response {
  check_place(state, id)
  stored = state.blocks.get(id.key()) else {
    state.blocks.insert(id.key(), block)
    return http.json_of(201, describe(id, block))
  }

  if state.is_published(id.chamber, id.survey) and not block.has_same_bytes(stored) {
    fail error.conflict("a published block can't be changed", code: "published")
  }

  // The same bytes are stored again too, since the earlier file may have been lost or damaged.
  state.blocks.put(id.key(), block)
  http.json_of(200, describe(id, block))
}

// A draft's blocks may still be replaced, so nobody is given one to hold.
fn find_published(state: State, id: BlockId) -> Block {
  claim succeeds == (state.is_published(id.chamber, id.survey) and state.blocks.has(id.key()))
  claim if succeeds { identical(some(result), state.blocks.row(id.key())) }

  if not state.is_published(id.chamber, id.survey) { fail error.not_found() }
  error.found(state.blocks.get(id.key()))
}

fn refusal_of(state: State, id: BlockId) -> error.Error? {
  _ = find_published(state, id) catch refusal { return refusal }
  none
}

// A draft's block is refused just as it would be if its survey held anything else, or didn't exist.
pub proof fn refusal_hides_drafts(one: State, other: State, id: BlockId) {
  require not one.is_published(id.chamber, id.survey), not other.is_published(id.chamber, id.survey)
  claim refusal_of(one, id) is not none and identical(refusal_of(one, id), refusal_of(other, id))
}

fn download(
  _: Anyone,
  edit out: http.Stream,
  request: Request,
  chamber: ChamberName,
  survey: Str,
  cell: Cell,
) {
  id = BlockId { chamber, survey, cell }
  var block = database.read(request, state => find_published(state, id))
  loop {
    send(request, cell, block, edit out) catch failure {
      // An upload of the same bytes may have replaced the file before it could be opened.
      current = database.read(request, state => find_published(state, id))
      has_begun = out.status() != 0
      if has_begun or current == block { fail failure }
      block = current
      continue
    }

    return
  }
}

fn send(request: Request, cell: Cell, block: Block, edit out: http.Stream) {
  folder = database.upload_folder()
  attachments.send(request, folder, block.file, "application/octet-stream", "{cell}", edit out)
}

data BlockList { blocks: List<BlockReply>, next: Text? }
BlockList is Json { writes_null = true }

// A surveyor uses this to resume an upload, or to check one.
fn list(
  _: SignedIn<Text>,
  request: Request,
  chamber: ChamberName,
  survey: Str,
  wanted: Page,
) -> BlockList {
  database.read(request, state => {
    if not state.surveys.has((chamber, survey)) { fail error.not_found() }
    rows = state.blocks.all().under((chamber, survey))
    page = rows.page(
      wanted.from,
      wanted.limit,
      (key, block) => some(describe(block_ids.from_key(key), block)),
    )
    BlockList { blocks: page.items, next: page.next }
  })
}
