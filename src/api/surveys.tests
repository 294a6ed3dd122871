// Beginning and publishing surveys, and which of them is the latest.
import json
import tasks
import server/scenarios { kill, move_clock, power_loss, start }
import ../main { with_server }
import ./hall_and_well { with_hall_and_well }
import ./helpers {
  add_survey, ask_for_plan, begin_survey, chain_cells, is_on_offer, listed, publish, put_chamber,
  region, set_box, surveyor, upload, with_key,
}

with scenarios

test "a survey begins as a draft, and keeps the box that its chamber had" {
  with_server(() => {
    expect surveyor().post("/surveys/hall", "").status() == 404
    expect surveyor().get("/surveys/hall").status() == 404
    _ = put_chamber("hall")
    first = begin_survey("hall")
    _ = put_chamber("hall", x: 2)
    expect surveyor("bo").post("/surveys/hall", "").status() == 201
    expect publish(first).text_at("error") == "no_root"
    _ = upload(first, "r", "a")
    expect publish(first).status() == 200 and publish(first).status() == 200
    expect publish("hall/{"0".repeat(32)}").status() == 404

    surveys = surveyor().get("/surveys/hall")
    expect surveys.text_at("surveys.0.surveyor") == "bo"
    expect surveys.json_at("surveys.0.is_published") == "false"
    expect surveys.json_at("surveys.0.bounds.min") == "[2,0,0]"
    expect surveys.json_at("surveys.1.is_published") == "true"
    expect surveys.json_at("surveys.1.bounds.min") == "[0,0,0]"
    expect surveyor().delete("/chambers/hall").text_at("error") == "surveyed"
  })
}

type Restart = keeps_running | clean | crash | power_cut

fn set_clock_back(step: Duration, restart: Restart) {
  match restart {
    :keeps_running | :clean => {}
    :crash => kill()
    :power_cut => power_loss()
  }

  move_clock(-step)
  if restart is not :keeps_running { start([]) }
}

test "the survey that began last is the latest, across a restart and a clock that's set back" {
  (step, restart) = (each(0s, 30s, 24h * 365), each(Restart.all))
  with_server(() => {
    _ = put_chamber("hall")
    first = add_survey("hall", "r")
    second = begin_survey("hall")
    set_clock_back(step, restart)
    third = add_survey("hall", "r")
    expect listed(ask_for_plan(budget: 100)) == ["{third}/r"]

    // Publishing an earlier one afterward doesn't make it the latest.
    _ = upload(second, "r", "a")
    expect publish(second).status() == 200
    expect listed(ask_for_plan(budget: 100)) == ["{third}/r"]

    newest_first = surveyor().get("/surveys/hall")
    for at, survey in [third, second, first] {
      expect "hall/{newest_first.text_at("surveys.{at}.id")}" == survey
      expect ask_for_plan(budget: 100, held: ["{survey}/r"]).int_at("outdated.size")
        == if at == 0 { 0 } else { 1 }
    }
  })
}

test "surveys that begin at once are all accepted, and the next one is later than them all" {
  with_server(() => {
    _ = put_chamber("hall")
    begun = simulate(only: [], () => tasks.map_index(3, _ => begin_survey("hall")))
    expect Set.of(begun).size == 3
    next = begin_survey("hall")
    expect begun.all(survey => survey < next)
  })
}

// The chamber's surveys, newest first, each with its `is_latest`.
fn surveys_of(chamber: Str, page_size: Int = 100) -> List<(Text, Bool)> {
  var surveys = List<(Text, Bool)>(), from = ""
  loop {
    page = json.parse(surveyor().get("/surveys/{chamber}?limit={page_size}&from={from}").body)
    for survey in page.at("surveys").items() {
      surveys.push(("{chamber}/{survey.at("id").text()}", survey.at("is_latest").bool()))
    }

    from = page.at("next").opt_text() else return surveys
  }
}

test "a surveyor is told whether the survey that they published is the latest" {
  with_hall_and_well(_ => {
    _ = set_box("gallery", "[30,0.2,0]", "[34,8.2,3]")
    g = add_survey("gallery", chain_cells, "a")
    [d, e] = List.filled_by(2, _ => {
      begun = surveyor().post("/surveys/gallery", "")
      expect begun.json_at("is_latest") == "false"
      "gallery/{begun.text_at("id")}"
    }) else panic("there are two")

    for survey in [d, e] { _ = upload(survey, "r", "a") }
    for (survey, is_latest) in [(e, "true"), (d, "false")] {
      reply = publish(survey)
      expect reply.status() == 200 and reply.json_at("is_published") == "true"
      expect reply.json_at("is_latest") == is_latest
    }

    twice = List.filled_by(2, _ => with_key("begin").post("/surveys/gallery", ""))
    expect twice.all(reply => reply.status() == 201 and reply.body == twice[0].body)
    f = "gallery/{twice[0].text_at("id")}"
    expect surveys_of("gallery") == [(f, false), (e, true), (d, false), (g, false)]

    plan = ask_for_plan([region("[30,0.2,0]", "[34,8.2,3]")], x: 31)
    expect listed(plan) == ["{e}/r"] and plan.json_at("has_more") == "false"
  })
}

// Three of the hall's surveys, and one of the crypt's. Naming one begins it, or else publishes it.
type SurveyNumber = Int where 0 <= it <= 3
type SurveySteps = List<SurveyNumber> where it.size <= 8

test "a survey is called the latest just when a new viewer is offered it" (steps: SurveySteps) {
  set_time_limit(120s)
  with_server(() => {
    for chamber in ["hall", "crypt"] { _ = put_chamber(chamber) }
    var begun = Map<Int, Text>()
    for number in steps {
      chamber = if number == 3 { "crypt" } else { "hall" }
      reply = if begun.get(number) is some(survey) {
        _ = upload(survey, "r", "a")
        publish(survey)
      } else {
        surveyor().post("/surveys/{chamber}", "")
      }

      begun[number] = "{chamber}/{reply.text_at("id")}"
      expect reply.json_at("is_latest") == "{is_on_offer(begun[number])}"
      for (survey, is_latest) in surveys_of(chamber, page_size: 2) {
        expect is_latest == is_on_offer(survey)
      }
    }
  })
}

test "when two surveys are published at once, the one that began last is the latest" {
  with_server(() => {
    _ = put_chamber("hall")
    drafts = List.filled_by(2, _ => begin_survey("hall"))
    for draft in drafts { _ = upload(draft, "r", "a") }
    replies = simulate(only: [], () => tasks.map_index(2, i => publish(drafts[i])))
    expect replies[0].status() == 200 and replies[1].json_at("is_latest") == "true"
    expect surveys_of("hall") == [(drafts[1], true), (drafts[0], false)]
  })
}
