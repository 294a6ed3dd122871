// These tests run the real server on a simulated network, disk and clock.
import json
import tasks
import server/access_test { Customer }
import server/attachments
import server/request_search
import server/scenarios {
  Reply, TestClient, anonymous, as_user, kill, move_clock, power_loss, start,
}
import server/two_worlds
import ./api/hall_and_well { with_hall_and_well }
import ./api/helpers {
  region, add_survey, ask_for_plan, begin_survey, chain_cells, damage_block_files, download,
  is_on_offer, listed, publish, put_chamber, regions, set_box, surveyor, upload, with_key,
  with_surveyed_hall,
}

with scenarios

const tokens = "SURVEYOR_TOKENS=ann:ann-0123456789abcdef,bo:bo-0123456789abcdef"

pub fn with_server(scene: fn()) { scenarios.run(main, settings: [tokens], scene) }

test "a survey begins as a draft, and keeps the box that its chamber had" {
  with_server(() => {
    expect surveyor().post("/surveys/hall", "").status() == 404
    expect surveyor().get("/surveys/hall").status() == 404
    _ = put_chamber("hall")
    first = begin_survey("hall")
    _ = put_chamber("hall", x: 2)
    expect surveyor("bo").post("/surveys/hall", "").status() == 201
    expect publish(first).text_at("error") == "no_root"
    _ = upload(first, "r", "a")
    expect publish(first).status() == 200 and publish(first).status() == 200
    expect publish("hall/{"0".repeat(32)}").status() == 404

    surveys = surveyor().get("/surveys/hall")
    expect surveys.text_at("surveys.0.surveyor") == "bo"
    expect surveys.json_at("surveys.0.is_published") == "false"
    expect surveys.json_at("surveys.0.bounds.min") == "[2,0,0]"
    expect surveys.json_at("surveys.1.is_published") == "true"
    expect surveys.json_at("surveys.1.bounds.min") == "[0,0,0]"
    expect surveyor().delete("/chambers/hall").text_at("error") == "surveyed"
  })
}

type Restart = keeps_running | clean | crash | power_cut

fn set_clock_back(step: Duration, restart: Restart) {
  match restart {
    :keeps_running | :clean => {}
    :crash => kill()
    :power_cut => power_loss()
  }

  move_clock(-step)
  if restart is not :keeps_running { start([]) }
}

test "the survey that began last is the latest, across a restart and a clock that's set back" {
  (step, restart) = (each(0s, 30s, 24h * 365), each(Restart.all))
  with_server(() => {
    _ = put_chamber("hall")
    first = add_survey("hall", "r")
    second = begin_survey("hall")
    set_clock_back(step, restart)
    third = add_survey("hall", "r")
    expect listed(ask_for_plan(budget: 100)) == ["{third}/r"]

    // Publishing an earlier one afterward doesn't make it the latest.
    _ = upload(second, "r", "a")
    expect publish(second).status() == 200
    expect listed(ask_for_plan(budget: 100)) == ["{third}/r"]

    newest_first = surveyor().get("/surveys/hall")
    for at, survey in [third, second, first] {
      expect "hall/{newest_first.text_at("surveys.{at}.id")}" == survey
      expect ask_for_plan(budget: 100, held: ["{survey}/r"]).int_at("outdated.size")
        == if at == 0 { 0 } else { 1 }
    }
  })
}

test "surveys that begin at once are all accepted, and the next one is later than them all" {
  with_server(() => {
    _ = put_chamber("hall")
    begun = simulate(only: [], () => tasks.map_index(3, _ => begin_survey("hall")))
    expect Set.of(begun).size == 3
    next = begin_survey("hall")
    expect begun.all(survey => survey < next)
  })
}

// The chamber's surveys, newest first, each with its `is_latest`.
fn surveys_of(chamber: Str, page_size: Int = 100) -> List<(Text, Bool)> {
  var surveys = List<(Text, Bool)>(), from = ""
  loop {
    page = json.parse(surveyor().get("/surveys/{chamber}?limit={page_size}&from={from}").body)
    for survey in page.at("surveys").items() {
      surveys.push(("{chamber}/{survey.at("id").text()}", survey.at("is_latest").bool()))
    }

    from = page.at("next").opt_text() else return surveys
  }
}

test "a surveyor is told whether the survey that they published is the latest" {
  with_hall_and_well(_ => {
    _ = set_box("gallery", "[30,0.2,0]", "[34,8.2,3]")
    g = add_survey("gallery", chain_cells, "a")
    [d, e] = List.filled_by(2, _ => {
      begun = surveyor().post("/surveys/gallery", "")
      expect begun.json_at("is_latest") == "false"
      "gallery/{begun.text_at("id")}"
    }) else panic("there are two")

    for survey in [d, e] { _ = upload(survey, "r", "a") }
    for (survey, is_latest) in [(e, "true"), (d, "false")] {
      reply = publish(survey)
      expect reply.status() == 200 and reply.json_at("is_published") == "true"
      expect reply.json_at("is_latest") == is_latest
    }

    twice = List.filled_by(2, _ => with_key("begin").post("/surveys/gallery", ""))
    expect twice.all(reply => reply.status() == 201 and reply.body == twice[0].body)
    f = "gallery/{twice[0].text_at("id")}"
    expect surveys_of("gallery") == [(f, false), (e, true), (d, false), (g, false)]

    plan = ask_for_plan([region("[30,0.2,0]", "[34,8.2,3]")], x: 31)
    expect listed(plan) == ["{e}/r"] and plan.json_at("has_more") == "false"
  })
}

// Three of the hall's surveys, and one of the crypt's. Naming one begins it, or else publishes it.
type SurveyNumber = Int where 0 <= it <= 3
type SurveySteps = List<SurveyNumber> where it.size <= 8

test "a survey is called the latest just when a new viewer is offered it" (steps: SurveySteps) {
  set_time_limit(120s)
  with_server(() => {
    for chamber in ["hall", "crypt"] { _ = put_chamber(chamber) }
    var begun = Map<Int, Text>()
    for number in steps {
      chamber = if number == 3 { "crypt" } else { "hall" }
      reply = if begun.get(number) is some(survey) {
        _ = upload(survey, "r", "a")
        publish(survey)
      } else {
        surveyor().post("/surveys/{chamber}", "")
      }

      begun[number] = "{chamber}/{reply.text_at("id")}"
      expect reply.json_at("is_latest") == "{is_on_offer(begun[number])}"
      for (survey, is_latest) in surveys_of(chamber, page_size: 2) {
        expect is_latest == is_on_offer(survey)
      }
    }
  })
}

test "a repeated key's reply says whether the survey was the latest the first time" {
  with_server(() => {
    _ = put_chamber("hall")
    earlier = begin_survey("hall")
    _ = upload(earlier, "r", "a")
    first = with_key("publish").post("/surveys/{earlier}/publish", "")
    later = add_survey("hall", "r")
    expect with_key("publish").post("/surveys/{earlier}/publish", "").body == first.body
    expect publish(earlier).json_at("is_latest") == "false" and is_on_offer(later)
  })
}

test "when two surveys are published at once, the one that began last is the latest" {
  with_server(() => {
    _ = put_chamber("hall")
    drafts = List.filled_by(2, _ => begin_survey("hall"))
    for draft in drafts { _ = upload(draft, "r", "a") }
    replies = simulate(only: [], () => tasks.map_index(2, i => publish(drafts[i])))
    expect replies[0].status() == 200 and replies[1].json_at("is_latest") == "true"
    expect surveys_of("hall") == [(drafts[1], true), (drafts[0], false)]
  })
}

const viewers_routes = [
  "GET /tomb",
  "POST /plan",
  "GET /blocks/:chamber/:survey/:cell",
  "GET /healthz",
]

test "every route but the viewers' refuses a stranger, and none saves anything for one" {
  with_server(() => {
    for name in ["hall", "crypt"] { _ = put_chamber(name) }
    _ = surveyor().put("/doorways/hall/crypt", "")
    draft = begin_survey("hall")
    _ = upload(draft, "r", "a")
    values: List<Text> = ["hall", "crypt", draft.trim_prefix("hall/"), "r"]
    (routes, rows) = (scenarios.served_routes(), scenarios.stored_rows())
    expect routes.has(("PUT", "/blocks/:chamber/:survey/:cell")) and not rows.is_empty()

    for (method, pattern) in routes {
      is_public = viewers_routes.has("{method} {pattern}")
      body = if method == "GET" { "" } else { `{"min":[0,0,0],"max":[1,1,1]}` }
      for path in scenarios.fill_in_path(pattern, values) {
        for stranger in [anonymous(), surveyor("eve")] {
          expect (stranger.call(method, path, body).status() == 401) == not is_public
        }
      }
    }

    expect scenarios.stored_rows() == rows
  })
}

// Asks as a viewer who has learned a draft's id, and probes for its blocks.
fn probe(published: Str, draft: Str) {
  for budget in [0, 10, 1_000] {
    _ = ask_for_plan(budget: budget)
    _ = ask_for_plan(budget: budget, held: ["{published}/r"])
    _ = ask_for_plan(budget: budget, held: ["{draft}/r"])
    _ = ask_for_plan(budget: budget, held: ["{published}/r", "{draft}/r0"])
  }

  for cell in ["r", "r0", "r1"] { _ = download(draft, cell) }
}

test "a viewer can't tell what a draft holds" {
  set_time_limit(5m)
  chamber = each("hall", "crypt")
  two_worlds.run(with_server, worlds => {
    _ = put_chamber("hall")
    _ = put_chamber("crypt", x: 8)
    published = add_survey("hall", "r r0")
    draft = begin_survey(chamber)

    // Ids count upward while the clock is behind, so a later survey's might count the uploads.
    move_clock(-24h)
    _ = worlds.secretly(owner: surveyor(), outsiders: [anonymous()], () => {
      _ = upload(draft, "r", "coarse")
      _ = upload(draft, "r0", "finer")
      upload(draft, "r03", "finest")
    })

    probe(published, draft)
    probe(add_survey("hall", "r r0"), draft)
  })
}

test "a viewer can't tell that a draft has begun" {
  set_time_limit(5m)
  chamber = each("hall", "crypt")
  two_worlds.run(with_server, worlds => {
    _ = put_chamber("hall")
    _ = put_chamber("crypt", x: 8)
    earlier = add_survey("hall", "r r0")
    begun = worlds.secretly(
      owner: surveyor(),
      outsiders: [anonymous()],
      () => surveyor().post("/surveys/{chamber}", ""),
    )
    draft = "{chamber}/{begun.text_at("id")}"
    probe(earlier, draft)
    probe(add_survey("hall", "r r0"), draft)
  })
}

test "each surveyor's quota is 1 TiB in a million blocks" {
  expect store_options.files.max_bytes_per_owner == 1_099_511_627_776
  expect store_options.files.max_files_per_owner == 1_000_000
  expect store_options.files.max_bytes_total == system.no_limit
}

test "each surveyor has room for two million keys a day" {
  expect store_options.max_idempotency_keys_per_caller == 2_000_000
  expect store_options.idempotency_key_ttl == 24h
}

fn serve_small_quota() -> u8 {
  files = attachments.Options { ..blocks.quota, max_bytes_per_owner: 100, max_files_per_owner: 3 }
  options = saved_state.Options { ..store_options, files, max_idempotency_keys_per_caller: 4 }
  serve(options) catch _ { return 1 }
  0
}

// The scene is given a draft to upload to.
fn with_small_quota(scene: fn(Str)) {
  scenarios.run(serve_small_quota, settings: [tokens], () => {
    _ = put_chamber("hall")
    scene(begin_survey("hall"))
  })
}

test "a surveyor may fill their quota of bytes, and no more, and it's theirs alone" {
  with_small_quota(survey => {
    expect upload(survey, "r", "a".repeat(60)).status() == 201
    expect upload(survey, "r0", "b".repeat(41)).text_at("error") == "over_quota"
    expect upload(survey, "r0", "b".repeat(40)).status() == 201

    kill()
    start([])
    refused = upload(begin_survey("hall"), "r", "c")
    expect refused.status() == 403 and refused.text_at("error") == "over_quota"
    expect upload(survey, "r1", "d".repeat(100), by: "bo").status() == 201
  })
}

test "a surveyor may fill their quota of blocks, and an empty one counts" {
  with_small_quota(survey => {
    for cell in ["r", "r0", "r1"] { expect upload(survey, cell, "").status() == 201 }
    kill()
    start([])
    refused = upload(survey, "r2", "")
    expect refused.status() == 507 and refused.text_at("error") == "too_many_files"
    expect upload(survey, "r2", "", by: "bo").status() == 201
  })
}

test "with a full quota, a surveyor can still repeat an upload, replace a block and publish" {
  with_small_quota(survey => {
    for (cell, size) in [("r", 60), ("r0", 40), ("r1", 0)] {
      expect upload(survey, cell, "a".repeat(size)).status() == 201
    }

    expect upload(survey, "r", "a".repeat(60)).status() == 200
    expect upload(survey, "r", "b".repeat(61)).status() == 403

    // A smaller block gives back the difference.
    expect upload(survey, "r0", "c".repeat(10)).status() == 200
    expect upload(survey, "r1", "d".repeat(30)).status() == 200
    expect publish(survey).status() == 200
    expect download(survey, "r").body == "a".repeat(60)
  })
}

test "a block counts against the surveyor who sent it last" {
  with_small_quota(survey => {
    expect upload(survey, "r", "a".repeat(100)).status() == 201
    _ = publish(survey)
    expect upload(survey, "r", "a".repeat(100), by: "bo").status() == 200
    expect upload(survey, "r0", "b", by: "bo").text_at("error") == "over_quota"
    expect upload(survey, "r0", "b").status() == 201

    expect upload(survey, "r", "a".repeat(100)).text_at("error") == "over_quota"
    expect download(survey, "r").body == "a".repeat(100)
  })
}

test "uploads at once can't take a surveyor past their quota" {
  with_small_quota(survey => {
    _ = upload(survey, "r", "a".repeat(60))
    statuses = simulate(
      only: [],
      () => tasks.map_index(2, i => upload(survey, "r{i}", "b".repeat(30)).status()),
    )
    expect statuses.sorted() == [201, 403]
    expect surveyor().get("/blocks/{survey}").int_at("blocks.size") == 2
  })
}

test "a surveyor whose keys are used up waits a day, unless they repeat one or send none" {
  with_small_quota(survey => {
    for cell in ["r", "r0", "r1"] {
      expect with_key(cell).put("/blocks/{survey}/{cell}", "a").status() == 201
    }

    expect with_key("publish").post("/surveys/{survey}/publish", "").status() == 200
    refused = with_key("begin").post("/surveys/hall", "")
    expect refused.status() == 429 and refused.text_at("error") == "too_many"

    expect with_key("r").put("/blocks/{survey}/r", "a").status() == 201
    expect surveyor().post("/surveys/hall", "").status() == 201
    expect with_key("begin", "bo").post("/surveys/hall", "").status() == 201
    scenarios.wait(25h)
    expect with_key("begin").post("/surveys/hall", "").status() == 201
  })
}

test "a repeated key gets the first reply, so mending a block takes a new key or none" {
  has_new_key = each(false, true)
  with_server(() => {
    _ = put_chamber("hall")
    survey = begin_survey("hall")
    root = "/blocks/{survey}/r"
    first = with_key("first").put(root, "coarse")
    _ = publish(survey)
    damage_block_files(:lost)

    repeat = with_key("first").put(root, "coarse")
    expect repeat.status() == 201 and repeat.body == first.body
    expect repeat.contains("x-already-done") and download(survey, "r").status() == 503
    expect with_key("first").put("{root}0", "finer").text_at("error") == "key_reused"

    mender = if has_new_key { with_key("second") } else { surveyor() }
    expect mender.put(root, "coarse").status() == 200
    expect download(survey, "r").body == "coarse"
  })
}

// Gives the search one working request for each route, to vary and reorder.
fn set_up_chambers(name: Str) -> Customer {
  (hall, crypt) = ("{name}-hall", "{name}-crypt")
  _ = put_chamber(hall)
  _ = put_chamber(crypt, x: 8)
  _ = surveyor().put("/doorways/{hall}/{crypt}", "")
  survey = add_survey(hall, "r r0")
  _ = upload(begin_survey(hall), "r", "draft")
  _ = ask_for_plan(budget: 100, held: ["{survey}/r"])
  _ = download(survey, "r0")
  Customer { people: [surveyor()] }
}

test "no sequence of requests breaks a rule or gets a 500" (seed: request_search.Seed) {
  request_search.run(with_server, seed, set_up_chambers)
}
