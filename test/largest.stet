// Runs the built server on real sockets and files, with the largest block, list and view that it
// allows, and kills it in between.
import exec
import json { Json }
import settings
import tasks
import web

data Begun is Json { id: Text }
data View is Json { position: List<Int>, budget: Int, held: List<Text> }
data Download is Json { id: Text }
data Plan is Json { downloads: List<Download>, bytes: Int, has_more: Bool }

const token: Literal = "a-token-for-this-test"
const chamber = "c".repeat(64)
const largest_block = 64 << 20

fn start() -> exec.Child {
  program = settings.program("PROGRAM") else panic("PROGRAM isn't set")
  options = exec.Start {
    output: :pipe,
    settings: [exec.EnvVar { name: "SURVEYOR_TOKENS", value: "ann:{token}" }],
    overrides: exec.any_environment(),
  }

  :started(server) = exec.start(program, options) else panic("the server didn't start")
  if Exec.stream(server, :output)?.next() is none { panic("the server didn't start") }
  server
}

fn upload(api: web.Client, survey: Str, cell: Str, contents: [u8]) -> u16? {
  call = web.Request { method: "PUT", body: :bytes("application/octet-stream", contents) }
  api.send("/blocks/{chamber}/{survey}/{cell}", call).status()
}

// Publishes a survey of 10,681 blocks. Its root is as large as can be, and the rest have one byte.
fn add_survey(api: web.Client, root: [u8]) -> Text {
  bounds = `{"min":[0,0,0],"max":[8,6,4]}`
  _ = api.request("/chambers/{chamber}", web.Request {
    method: "PUT",
    body: :bytes("application/json", bounds),
  })

  survey = api.post("/surveys/{chamber}", :empty).parse_json<Begun>().id
  if upload(api, survey, "r", root + [0]) != 413 { panic("a block over the limit wasn't refused") }
  if upload(api, survey, "r", root) != 201 { panic("the largest block was refused") }
  for depth, count in [8, 64, 512, 4_096, 6_000] {
    statuses =
      tasks.map_index(count, 32, i => upload(api, survey, "r{i.to_radix(8, depth + 1)}", "x"))
    if not statuses.all(status => status == 201) { panic("an upload failed") }
  }

  _ = api.post("/surveys/{chamber}/{survey}/publish", :empty)
  survey
}

fn ask_for_plan(api: web.Client, held: [Text]) -> Plan {
  api.post_json<Plan>("/plan", json.encode(View {
    position: [1, 1, 1],
    budget: 1 << 56,
    held: copy held,
  }))
}

fn main() {
  url = settings.url("URL") else panic("URL isn't set")
  viewer = web.Client { site: web.site(url), timeout: 60s }
  surveyor = web.Client {
    site: web.site(url),
    timeout: 60s,
    auth: web.bearer_from_secret(token, url),
  }

  var server = start()
  root = List.filled_by(largest_block, i => u8(i % 251))
  survey = add_survey(surveyor, root)

  _ = exec.stop(server, :kill, 0s)
  server = start()
  fetched = viewer.request("/blocks/{chamber}/{survey}/r", web.Request { max_body: largest_block })
  if fetched.body != root { panic("the largest block came back changed") }

  first = ask_for_plan(viewer, [])
  if first.downloads.size != 10_000 or first.bytes != largest_block + 9_999 or not first.has_more {
    panic("the longest list is wrong")
  }

  // Fill the view with the longest ids that there can be.
  var held = first.downloads.map(download => download.id)
  while held.size < 100_000 { held.push("{chamber}/{survey}/r{held.size.to_radix(8, 20)}") }
  rest = ask_for_plan(viewer, held)
  if rest.downloads.size != 681 or rest.has_more { panic("the rest of the list is wrong") }

  if exec.stop(server, :term, 10s) is not :exited(0) { panic("the server didn't stop cleanly") }
}
