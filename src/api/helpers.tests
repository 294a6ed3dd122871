// What this folder's tests share. They run the real server on a simulated network, disk and clock.
import json
import server/scenarios { Reply, TestClient, anonymous, as_user }
import ../main { with_server, with_small_limits }

pub fn surveyor(name: Str = "ann") -> TestClient {
  as_user(name).with_header("authorization", "Bearer {name}-0123456789abcdef")
}

pub fn with_key(key: Str, name: Str = "ann") -> TestClient {
  surveyor(name).with_header("idempotency-key", key)
}

pub fn set_box(chamber: Str, low: Str, high: Str) -> Reply {
  surveyor().put("/chambers/{chamber}", "\{\"min\":{low},\"max\":{high}}")
}

// Saves a chamber that's an 8 m cube, starting at `x`.
pub fn put_chamber(name: Str, x: Int = 0) -> Reply { set_box(name, "[{x},0,0]", "[{x + 8},8,8]") }

// Returns the survey as "CHAMBER/ID".
pub fn begin_survey(chamber: Str) -> Text {
  "{chamber}/{surveyor().post("/surveys/{chamber}", "").text_at("id")}"
}

pub fn publish(survey: Str) -> Reply { surveyor().post("/surveys/{survey}/publish", "") }

pub fn upload(survey: Str, cell: Str, contents: [u8], by: Str = "ann") -> Reply {
  surveyor(by).call_with_bytes("PUT", "/blocks/{survey}/{cell}", contents)
}

pub fn download(survey: Str, cell: Str) -> Reply { anonymous().get("/blocks/{survey}/{cell}") }

// Publishes a survey in which each of `cells` has these contents, and returns it as "CHAMBER/ID".
pub fn add_survey(chamber: Str, cells: Str, contents: Str = "0123456789") -> Text {
  survey = begin_survey(chamber)
  for cell in cells.words() { expect upload(survey, cell, contents).status() == 201 }
  expect publish(survey).status() == 200
  survey
}

pub const chain_cells = "r r0 r00 r000 r0000 r00000 r000000 r0000000"

// The scene is given the hall's published survey, which has only a root.
pub fn with_surveyed_hall(scene: fn(Str)) {
  with_server(() => {
    _ = set_box("hall", "[0,0,0]", "[8,4,3]")
    scene(add_survey("hall", "r", "coarse"))
  })
}

// The scene is given a draft to upload to.
pub fn with_small_quota(scene: fn(Str)) {
  with_small_limits(() => {
    _ = put_chamber("hall")
    scene(begin_survey("hall"))
  })
}

// Asks from [x,1,1], with these fields of JSON as well.
pub fn ask_for_plan(
  fields: [Text] = [],
  budget: Int = 1_000,
  held: [Text] = [],
  x: Int = 7,
) -> Reply {
  usual: List<Text> = [
    "\"position\":[{x},1,1]",
    "\"budget\":{budget}",
    "\"held\":{json.encode(held)}",
  ]
  anonymous().post("/plan", "\{{(usual + fields).join(",")}}")
}

pub fn camera(
  forward: Str,
  up: Str = "[0,0,1]",
  horizontal: F64 = 60.0,
  vertical: F64 = 60.0,
) -> Text {
  angles = "\"horizontal\":{horizontal},\"vertical\":{vertical}"
  "\"camera\":\{\"forward\":{forward},\"up\":{up},{angles}}"
}

pub fn finest(metres: Str) -> Text { "\"finest\":{metres}" }

pub fn region(low: Str, high: Str) -> Text { "\"region\":\{\"min\":{low},\"max\":{high}}" }

// The field that a view with this one is refused for.
pub fn refused_for(field: Str) -> Text {
  reply = ask_for_plan([field])
  expect reply.status() == 400
  reply.text_at("field")
}

pub fn listed(plan: Reply) -> List<Text> {
  List.filled_by(plan.int_at("downloads.size"), i => plan.text_at("downloads.{i}.id"))
}

// Whether a viewer who holds nothing is offered this survey.
pub fn is_on_offer(survey: Str) -> Bool { listed(ask_for_plan()).has("{survey}/r") }

// Each is named by its missing block, or else by its chamber.
pub fn regions(plan: Reply) -> List<Text> {
  expect plan.int_at("unscanned.count") == plan.int_at("unscanned.regions.size")
  List.filled_by(plan.int_at("unscanned.count"), i => {
    at = "unscanned.regions.{i}"
    field = if plan.json_at("{at}.missing") == "null" { "chamber" } else { "missing" }
    (low, high) = (plan.json_at("{at}.bounds.min"), plan.json_at("{at}.bounds.max"))
    "{plan.text_at("{at}.{field}")} {low} {high}"
  })
}

// The files in which the server keeps blocks' bytes. Its own files there begin with a hyphen.
pub fn block_files() -> List<Text> {
  paths = scenarios.main_host().edit_disk(disk => disk.files.keys())
  paths.filter(path => path.strip_prefix("data/blobs/") is some(name) and not name.starts_with("-"))
}

pub type Damage = lost | cut_short | altered

pub fn damage_block_files(damage: Damage) {
  for path in block_files() {
    contents = scenarios.read_file_bytes(path) else continue  // The server has just freed it.
    match damage {
      :lost => scenarios.remove_file(path)
      :cut_short => scenarios.write_file(path, contents[..contents.size / 2])
      :altered => scenarios.write_file(path, contents.map(byte => byte +% 1))
    }
  }
}
