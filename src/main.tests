// Starts the real server for tests, and tests it as a whole. Each subject has its own file in api/.
import server/access_test { Customer }
import server/attachments
import server/request_search
import server/scenarios
import ./api/helpers {
  add_survey, ask_for_plan, begin_survey, download, put_chamber, surveyor, upload,
}

with scenarios

const tokens = "SURVEYOR_TOKENS=ann:ann-0123456789abcdef,bo:bo-0123456789abcdef"

pub fn with_server(scene: fn()) { scenarios.run(main, settings: [tokens], scene) }

fn serve_small_limits() -> u8 {
  files = attachments.Options { ..blocks.quota, max_bytes_per_owner: 100, max_files_per_owner: 3 }
  options = saved_state.Options { ..store_options, files, max_idempotency_keys_per_caller: 4 }
  serve(options) catch _ { return 1 }
  0
}

// Each surveyor has room for 100 bytes in three blocks, and for four keys a day.
pub fn with_small_limits(scene: fn()) {
  scenarios.run(serve_small_limits, settings: [tokens], scene)
}

test "each surveyor's quota is 1 TiB in a million blocks" {
  expect store_options.files.max_bytes_per_owner == 1_099_511_627_776
  expect store_options.files.max_files_per_owner == 1_000_000
  expect store_options.files.max_bytes_total == system.no_limit
}

test "each surveyor has room for two million keys a day" {
  expect store_options.max_idempotency_keys_per_caller == 2_000_000
  expect store_options.idempotency_key_ttl == 24h
}

// Gives the search one working request for each route, to vary and reorder.
fn set_up_chambers(name: Str) -> Customer {
  (hall, crypt) = ("{name}-hall", "{name}-crypt")
  _ = put_chamber(hall)
  _ = put_chamber(crypt, x: 8)
  _ = surveyor().put("/doorways/{hall}/{crypt}", "")
  survey = add_survey(hall, "r r0")
  _ = upload(begin_survey(hall), "r", "draft")
  _ = ask_for_plan(budget: 100, held: ["{survey}/r"])
  _ = download(survey, "r0")
  Customer { people: [surveyor()] }
}

test "no sequence of requests breaks a rule or gets a 500" (seed: request_search.Seed) {
  request_search.run(with_server, seed, set_up_chambers)
}
