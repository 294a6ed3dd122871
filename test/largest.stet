// Runs the built server on real sockets and files, with the largest block, lists and view that it
// allows, and kills it in between.
import exec
import json { Json }
import settings
import tasks
import web

data Begun is Json { id: Text }
data Camera is Json { forward: List<Int>, up: List<Int>, horizontal: Int, vertical: Int }
data Bounds is Json { min: List<Int>, max: List<Int> }

data View is Json {
  position: List<Int> = [1, 1, 1],
  budget: Int = 1 << 56,
  held: List<Text>,
  camera: Camera? = none,
  region: Bounds? = none,
  finest: F64? = none,
  skip_empty: Bool? = none,
}

data Download is Json { id: Text }
data UnscannedBox is Json { missing: Text? }
data Unscanned is Json { regions: List<UnscannedBox>, count: Int }
data Plan is Json { downloads: List<Download>, bytes: Int, has_more: Bool, unscanned: Unscanned }

const token: Literal = "a-token-for-this-test"
const chamber = "c".repeat(64)
const largest_block = 64 << 20
const surveyed_box = `{"min":[0,0,0],"max":[8,6,4]}`
const cleared_box = `{"min":[-1,-1,-1],"max":[9,7,5]}`

fn start() -> exec.Child {
  program = settings.program("PROGRAM") else panic("PROGRAM isn't set")
  options = exec.Start {
    output: :pipe,
    settings: [exec.EnvVar { name: "SURVEYOR_TOKENS", value: "ann:{token}" }],
    overrides: exec.any_environment(),
  }

  :started(server) = exec.start(program, options) else panic("the server didn't start")
  if Exec.stream(server, :output)?.next() is none { panic("the server didn't start") }
  server
}

fn set_box(api: web.Client, name: Str, bounds: Str) {
  call = web.Request { method: "PUT", body: :bytes("application/json", bounds) }
  _ = api.request("/chambers/{name}", call)
}

fn upload(api: web.Client, survey: Str, cell: Str, contents: [u8], name: Str = chamber) -> u16? {
  call = web.Request { method: "PUT", body: :bytes("application/octet-stream", contents) }
  api.send("/blocks/{name}/{survey}/{cell}", call).status()
}

// Publishes a survey of 10,681 blocks. Its root is as large as can be, and the rest have one byte.
fn add_survey(api: web.Client, root: [u8]) -> Text {
  set_box(api, chamber, surveyed_box)
  survey = api.post("/surveys/{chamber}", :empty).parse_json<Begun>().id
  if upload(api, survey, "r", root + [0]) != 413 { panic("a block over the limit wasn't refused") }
  if upload(api, survey, "r", root) != 201 { panic("the largest block was refused") }
  for depth, count in [8, 64, 512, 4_096, 6_000] {
    statuses =
      tasks.map_index(count, 32, i => upload(api, survey, "r{i.to_radix(8, depth + 1)}", "x"))
    if not statuses.all(status => status == 201) { panic("an upload failed") }
  }

  _ = api.post("/surveys/{chamber}/{survey}/publish", :empty)
  survey
}

// The chamber gets six unscanned pieces, and seven missing blocks.
fn add_cleared_chamber(api: web.Client, name: Str) {
  set_box(api, name, surveyed_box)
  survey = api.post("/surveys/{name}", :empty).parse_json<Begun>().id
  for cell in ["r", "r0"] {
    if upload(api, survey, cell, "x", name) != 201 { panic("an upload failed") }
  }

  _ = api.post("/surveys/{name}/{survey}/publish", :empty)
  set_box(api, name, cleared_box)
}

fn ask_for_plan(api: web.Client, view: View) -> Plan {
  api.post_json<Plan>("/plan", json.encode(view))
}

fn main() {
  url = settings.url("URL") else panic("URL isn't set")
  viewer = web.Client { site: web.site(url), timeout: 60s }
  surveyor = web.Client {
    site: web.site(url),
    timeout: 60s,
    auth: web.bearer_from_secret(token, url),
  }

  var server = start()
  root = List.filled_by(largest_block, i => u8(i % 251))
  survey = add_survey(surveyor, root)

  _ = exec.stop(server, :kill, 0s)
  server = start()
  fetched = viewer.request("/blocks/{chamber}/{survey}/r", web.Request { max_body: largest_block })
  if fetched.body != root { panic("the largest block came back changed") }

  first = ask_for_plan(viewer, View { held: [] })
  if first.downloads.size != 10_000 or first.bytes != largest_block + 9_999 or not first.has_more {
    panic("the longest list is wrong")
  }

  // Fill the view with the longest ids that there can be.
  var held = first.downloads.map(download => download.id)
  while held.size < 100_000 { held.push("{chamber}/{survey}/r{held.size.to_radix(8, 20)}") }
  rest = ask_for_plan(viewer, View { held })
  if rest.downloads.size != 681 or rest.has_more { panic("the rest of the list is wrong") }

  // Each of 1,000 chambers outgrows its survey on every side.
  set_box(surveyor, chamber, cleared_box)
  _ = tasks.map_index(999, 32, i => add_cleared_chamber(surveyor, i.zero_pad(64)))
  Unscanned { regions, count } = ask_for_plan(viewer, View { held }).unscanned
  if regions.size != 10_000
      or count != 6_000 + 999 * 7
      or regions.find_where(box => box.missing is not none) != 6_000 {
    panic("the longest list of regions is wrong")
  }

  // This region meets one piece of each chamber, and r1, r4 and r5, which the small ones lack. Only
  // roots are coarse enough.
  narrowed = ask_for_plan(viewer, View {
    held,
    camera: Camera { forward: [1, 1, 0], up: [0, 0, 1], horizontal: 90, vertical: 60 },
    region: Bounds { min: [-1, 0, 0], max: [8, 3, 3] },
    finest: 5.0,
  })

  if narrowed.downloads.size != 999
      or narrowed.has_more
      or narrowed.unscanned.count != 1_000 + 999 * 3 {
    panic("the largest view is wrong with a camera, a region and a finest")
  }

  // These would fill a list by themselves. The viewer still lacks 2,679 blocks that have bytes.
  statuses =
    tasks.map_index(12_000, 32, i => upload(surveyor, survey, "r{(6_000 + i).to_radix(8, 5)}", ""))
  if not statuses.all(status => status == 201) { panic("an upload failed") }
  crowded = ask_for_plan(viewer, View { held })
  skipping = ask_for_plan(viewer, View { held, skip_empty: true })
  if crowded.downloads.size != 10_000 or not crowded.has_more { panic("the crowded list is wrong") }
  if skipping.downloads.size != 681 + 999 * 2
      or skipping.has_more
      or skipping.unscanned.count != count {
    panic("the largest view is wrong with `skip_empty`")
  }

  longest = ask_for_plan(viewer, View { held: [], skip_empty: true })
  if longest.downloads.size != 10_000
      or longest.bytes != largest_block + 9_999
      or not longest.has_more {
    panic("the longest list is wrong with `skip_empty`")
  }

  if exec.stop(server, :term, 10s) is not :exited(0) { panic("the server didn't stop cleanly") }
}
