// Asking for a plan with a position, a budget and the blocks that are held.
import server/scenarios { anonymous }
import ../main { with_server }
import ./helpers { add_survey, ask_for_plan, download, listed, put_chamber, surveyor }

with scenarios

test "a viewer fetches the tomb a budget at a time" {
  with_server(() => {
    _ = put_chamber("hall")
    _ = put_chamber("crypt", x: 8)
    _ = surveyor().put("/doorways/hall/crypt", "")
    (hall, crypt) = (add_survey("hall", "r r0 r7"), add_survey("crypt", "r r0"))

    first = ask_for_plan(budget: 25, x: 1)
    expect listed(first) == ["{hall}/r", "{hall}/r0"]
    expect first.int_at("bytes") == 20 and first.json_at("has_more") == "true"
    expect first.json_at("downloads.1.bounds") == `{"min":[0,0,0],"max":[4,4,4]}`
    for id in listed(first) { expect anonymous().get("/blocks/{id}").body.size == 10 }

    second = ask_for_plan(budget: 30, held: listed(first), x: 1)
    expect listed(second) == ["{hall}/r7", "{crypt}/r", "{crypt}/r0"]
    expect second.json_at("has_more") == "false"
    expect second.int_at("unscanned.count") == 6 + 7
    expect second.text_at("unscanned.regions.0.missing") == "{hall}/r1"
  })
}

test "a viewer stays with their survey until they drop it" {
  with_server(() => {
    _ = put_chamber("hall")
    earlier = add_survey("hall", "r r0")
    held = listed(ask_for_plan(budget: 10))
    later = add_survey("hall", "r r0")

    plan = ask_for_plan(budget: 100, held: held)
    expect listed(plan) == ["{earlier}/r0"] and download(earlier, "r0").status() == 200
    expect "{plan.text_at("outdated.0.chamber")}/{plan.text_at("outdated.0.survey")}" == earlier
    expect listed(ask_for_plan(budget: 100)) == ["{later}/r", "{later}/r0"]
  })
}

test "a view that makes no sense is refused" {
  with_server(() => {
    expect ask_for_plan(budget: 0).status() == 200
    for view in [
      `{"position":[0,0,0],"budget":-1}`,
      `{"position":[0,0,0]}`,
      `{"position":[0,0],"budget":1}`,
      `{"position":[0,0,1e300],"budget":1}`,
      `{"position":[0,0,0],"budget":1,"held":["hall/r"]}`,
      `{"position":[0,0,0],"budget":1,"hold":[]}`,
    ] {
      expect anonymous().post("/plan", view).status() == 400
    }
  })
}

test "the largest view is served, and a larger one gets 400 and not 500" {
  set_time_limit(120s)
  with_server(() => {
    _ = put_chamber("hall")
    survey = add_survey("hall", "r")
    held = List.filled_by(100_001, i => "{survey}/r{i.to_radix(8, 20)}")
    expect listed(ask_for_plan(budget: 10, held: held[1..])) == ["{survey}/r"]
    expect ask_for_plan(budget: 10, held: held).status() == 400

    // Just parsing this one takes more than a request's usual CPU time.
    expect ask_for_plan(budget: 10, held: List.filled(2_000_000, "a/1/r")).status() == 400
  })
}
