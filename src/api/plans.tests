// Asking for a plan with a position, a budget and the blocks that are held.
import server/scenarios { anonymous }
import ../main { with_server }
import ./hall_and_well { with_hall_and_well }
import ./helpers {
  add_survey, ask_for_plan, download, listed, put_chamber, region, regions, set_box, surveyor,
  upload,
}

with scenarios

test "a viewer fetches the tomb a budget at a time" {
  with_server(() => {
    _ = put_chamber("hall")
    _ = put_chamber("crypt", x: 8)
    _ = surveyor().put("/doorways/hall/crypt", "")
    (hall, crypt) = (add_survey("hall", "r r0 r7"), add_survey("crypt", "r r0"))

    first = ask_for_plan(budget: 25, x: 1)
    expect listed(first) == ["{hall}/r", "{hall}/r0"]
    expect first.int_at("bytes") == 20 and first.json_at("has_more") == "true"
    expect first.json_at("downloads.1.bounds") == `{"min":[0,0,0],"max":[4,4,4]}`
    for id in listed(first) { expect anonymous().get("/blocks/{id}").body.size == 10 }

    second = ask_for_plan(budget: 30, held: listed(first), x: 1)
    expect listed(second) == ["{hall}/r7", "{crypt}/r", "{crypt}/r0"]
    expect second.json_at("has_more") == "false"
    expect second.int_at("unscanned.count") == 6 + 7
    expect second.text_at("unscanned.regions.0.missing") == "{hall}/r1"
  })
}

test "a viewer stays with their survey until they drop it" {
  with_server(() => {
    _ = put_chamber("hall")
    earlier = add_survey("hall", "r r0")
    held = listed(ask_for_plan(budget: 10))
    later = add_survey("hall", "r r0")

    plan = ask_for_plan(budget: 100, held: held)
    expect listed(plan) == ["{earlier}/r0"] and download(earlier, "r0").status() == 200
    expect "{plan.text_at("outdated.0.chamber")}/{plan.text_at("outdated.0.survey")}" == earlier
    expect listed(ask_for_plan(budget: 100)) == ["{later}/r", "{later}/r0"]
  })
}

// The scene is given the surveys of a niche and a stair, which share a wall at x = 102.
fn with_niche_and_stair(scene: fn(Str, Str)) {
  with_hall_and_well(_ => {
    _ = set_box("niche", "[100,0,0]", "[102,2,2]")
    _ = set_box("stair", "[102,0,0]", "[110,2,2]")
    (niche, stair) = (add_survey("niche", "r"), add_survey("stair", "r"))
    for survey in [niche, stair] { expect upload(survey, "r0", "a").status() == 201 }
    scene(niche, stair)
  })
}

// Asks for all of those two chambers.
fn order_from(x: Int, budget: Int = 1_000) -> List<Text> {
  plan = ask_for_plan([region("[100,0,0]", "[110,2,2]")], budget, x: x)
  expect plan.int_at("bytes") == 22 and plan.json_at("has_more") == "false"
  expect regions(plan).size == 14
  listed(plan)
}

test "a viewer on a wall that two chambers share is in both" {
  with_niche_and_stair((niche, stair) => {
    expect order_from(102) == ["{stair}/r", "{niche}/r", "{stair}/r0", "{niche}/r0"]
  })
}

test "a chamber comes sooner for as long as a doorway leads to it" {
  with_niche_and_stair((niche, stair) => {
    walled_off = order_from(101)
    expect walled_off == ["{niche}/r", "{niche}/r0", "{stair}/r", "{stair}/r0"]
    expect surveyor().put("/doorways/stair/niche", "").status() == 204
    expect order_from(101) == ["{niche}/r", "{stair}/r", "{niche}/r0", "{stair}/r0"]
    expect surveyor().delete("/doorways/niche/stair").status() == 204
    expect order_from(101) == walled_off
  })
}

test "a budget is a whole number of bytes, up to 2^56" {
  with_niche_and_stair((niche, stair) => {
    expect order_from(101, budget: 72_057_594_037_927_936)
      == ["{niche}/r", "{niche}/r0", "{stair}/r", "{stair}/r0"]
    for budget in ["72057594037927937", "1.5"] {
      reply = anonymous().post("/plan", "\{\"position\":[101,1,1],\"budget\":{budget}}")
      expect reply.status() == 400 and reply.text_at("field") == "budget"
    }
  })
}

test "a view that makes no sense is refused" {
  with_server(() => {
    expect ask_for_plan(budget: 0).status() == 200
    for view in [
      `{"position":[0,0,0],"budget":-1}`,
      `{"position":[0,0,0]}`,
      `{"position":[0,0],"budget":1}`,
      `{"position":[0,0,1e300],"budget":1}`,
      `{"position":[0,0,0],"budget":1,"held":["hall/r"]}`,
      `{"position":[0,0,0],"budget":1,"hold":[]}`,
    ] {
      expect anonymous().post("/plan", view).status() == 400
    }
  })
}

test "the largest view is served, and a larger one gets 400 and not 500" {
  set_time_limit(120s)
  with_server(() => {
    _ = put_chamber("hall")
    survey = add_survey("hall", "r")
    held = List.filled_by(100_001, i => "{survey}/r{i.to_radix(8, 20)}")
    expect listed(ask_for_plan(budget: 10, held: held[1..])) == ["{survey}/r"]
    expect ask_for_plan(budget: 10, held: held).status() == 400

    // Just parsing this one takes more than a request's usual CPU time.
    expect ask_for_plan(budget: 10, held: List.filled(2_000_000, "a/1/r")).status() == 400
  })
}
