// These tests run the real server on a simulated network, disk and clock.
import json
import tasks
import server/access_test { Customer }
import server/attachments
import server/request_search
import server/scenarios {
  Reply, TestClient, anonymous, as_user, kill, move_clock, power_loss, start,
}
import server/two_worlds
import ./api/helpers {
  add_survey, ask_for_plan, begin_survey, chain_cells, damage_block_files, download, is_on_offer,
  listed, publish, put_chamber, regions, set_box, surveyor, upload, with_key, with_surveyed_hall,
}

with scenarios

const tokens = "SURVEYOR_TOKENS=ann:ann-0123456789abcdef,bo:bo-0123456789abcdef"

pub fn with_server(scene: fn()) { scenarios.run(main, settings: [tokens], scene) }

test "a survey begins as a draft, and keeps the box that its chamber had" {
  with_server(() => {
    expect surveyor().post("/surveys/hall", "").status() == 404
    expect surveyor().get("/surveys/hall").status() == 404
    _ = put_chamber("hall")
    first = begin_survey("hall")
    _ = put_chamber("hall", x: 2)
    expect surveyor("bo").post("/surveys/hall", "").status() == 201
    expect publish(first).text_at("error") == "no_root"
    _ = upload(first, "r", "a")
    expect publish(first).status() == 200 and publish(first).status() == 200
    expect publish("hall/{"0".repeat(32)}").status() == 404

    surveys = surveyor().get("/surveys/hall")
    expect surveys.text_at("surveys.0.surveyor") == "bo"
    expect surveys.json_at("surveys.0.is_published") == "false"
    expect surveys.json_at("surveys.0.bounds.min") == "[2,0,0]"
    expect surveys.json_at("surveys.1.is_published") == "true"
    expect surveys.json_at("surveys.1.bounds.min") == "[0,0,0]"
    expect surveyor().delete("/chambers/hall").text_at("error") == "surveyed"
  })
}

test "a viewer fetches the tomb a budget at a time" {
  with_server(() => {
    _ = put_chamber("hall")
    _ = put_chamber("crypt", x: 8)
    _ = surveyor().put("/doorways/hall/crypt", "")
    (hall, crypt) = (add_survey("hall", "r r0 r7"), add_survey("crypt", "r r0"))

    first = ask_for_plan(budget: 25, x: 1)
    expect listed(first) == ["{hall}/r", "{hall}/r0"]
    expect first.int_at("bytes") == 20 and first.json_at("has_more") == "true"
    expect first.json_at("downloads.1.bounds") == `{"min":[0,0,0],"max":[4,4,4]}`
    for id in listed(first) { expect anonymous().get("/blocks/{id}").body.size == 10 }

    second = ask_for_plan(budget: 30, held: listed(first), x: 1)
    expect listed(second) == ["{hall}/r7", "{crypt}/r", "{crypt}/r0"]
    expect second.json_at("has_more") == "false"
    expect second.int_at("unscanned.count") == 6 + 7
    expect second.text_at("unscanned.regions.0.missing") == "{hall}/r1"
  })
}

test "a viewer stays with their survey until they drop it" {
  with_server(() => {
    _ = put_chamber("hall")
    earlier = add_survey("hall", "r r0")
    held = listed(ask_for_plan(budget: 10))
    later = add_survey("hall", "r r0")

    plan = ask_for_plan(budget: 100, held: held)
    expect listed(plan) == ["{earlier}/r0"] and download(earlier, "r0").status() == 200
    expect "{plan.text_at("outdated.0.chamber")}/{plan.text_at("outdated.0.survey")}" == earlier
    expect listed(ask_for_plan(budget: 100)) == ["{later}/r", "{later}/r0"]
  })
}

test "the part of a chamber that was cleared after its survey is unscanned" {
  with_surveyed_hall(survey => {
    _ = set_box("hall", "[0,0,0]", "[80,4,3]")
    plan = ask_for_plan(x: 79)
    expect listed(plan) == ["{survey}/r"]
    expect plan.json_at("downloads.0.bounds") == `{"min":[0,0,0],"max":[8,4,3]}`
    expect regions(plan) == ["hall [8,0,0] [80,4,3]"]
    expect regions(ask_for_plan(budget: 0, x: 79)) == regions(plan)

    kill()
    start([])
    expect regions(ask_for_plan(x: 79)) == regions(plan)
  })
}

fn regions_once_hall_is(low: Str, high: Str) -> List<Text> {
  expect set_box("hall", low, high).status() == 200
  regions(ask_for_plan())
}

test "what a survey doesn't reach is cut off below and above it in x, then y, then z" {
  with_surveyed_hall(_ => {
    expect regions_once_hall_is("[-1,-1,-1]", "[9,5,4]") == [
      "hall [-1,-1,-1] [0,5,4]",
      "hall [8,-1,-1] [9,5,4]",
      "hall [0,-1,-1] [8,0,4]",
      "hall [0,4,-1] [8,5,4]",
      "hall [0,0,-1] [8,4,0]",
      "hall [0,0,3] [8,4,4]",
    ]

    expect regions_once_hall_is("[1,1,1]", "[7,3,2]") == []
    expect regions_once_hall_is("[0,0,0]", "[8,4,3.001]") == ["hall [0,0,3] [8,4,3.001]"]
    expect regions_once_hall_is("[4,2,0]", "[12,6,3]")
      == ["hall [8,2,0] [12,6,3]", "hall [4,4,0] [8,6,3]"]

    // This only touches the survey's box, so it isn't cut.
    expect regions_once_hall_is("[-2,4,0]", "[10,8,3]") == ["hall [-2,4,0] [10,8,3]"]
  })
}

test "a chamber's pieces go by the viewer's survey, and are listed by name before missing blocks" {
  with_surveyed_hall(earlier => {
    _ = set_box("hall", "[0,0,0]", "[16,4,3]")
    later = begin_survey("hall")
    _ = upload(later, "r", "coarse")
    expect regions(ask_for_plan()) == ["hall [8,0,0] [16,4,3]"]
    _ = publish(later)
    expect regions(ask_for_plan()) == []

    plan = ask_for_plan(held: ["{earlier}/r"])
    expect regions(plan) == ["hall [8,0,0] [16,4,3]"]
    expect "hall/{plan.text_at("outdated.0.survey")}" == earlier
    expect regions(ask_for_plan(held: ["{earlier}/r", "{later}/r"])) == []

    _ = set_box("well", "[20,0,0]", "[22,2,3]")
    _ = set_box("annexe", "[-5,0,0]", "[-1,4,3]")
    for octant in 0..7 { _ = upload(earlier, "r{octant}", "a") }
    expect regions(ask_for_plan(held: ["{earlier}/r"])) == [
      "annexe [-5,0,0] [-1,4,3]",
      "hall [8,0,0] [16,4,3]",
      "well [20,0,0] [22,2,3]",
      "{earlier}/r7 [4,2,1.5] [8,4,3]",
    ]
  })
}

// The hall's first survey is of half of it, and its latest is of the whole. Both lack r7.
data Surveys { first: Text, latest: Text, well: Text }

// The well is through a doorway from the hall, and the annexe has no survey.
fn with_hall_and_well(scene: fn(Surveys)) {
  with_server(() => {
    _ = set_box("hall", "[0,0,0]", "[8,4,3]")
    first = add_survey("hall", "r r0 r1 r2 r3 r4 r5 r6")
    _ = set_box("hall", "[0,0,0]", "[16,4,3]")
    _ = set_box("well", "[20,0,0]", "[22,2,3]")
    _ = set_box("annexe", "[-5,0,0]", "[-1,4,3]")
    _ = surveyor().put("/doorways/hall/well", "")
    latest = add_survey("hall", "r r0 r1 r2 r3 r4 r5 r6 r10 r11 r12 r13 r14 r15 r16 r17")
    scene(Surveys { first, latest, well: add_survey("well", "r") })
  })
}

fn camera(forward: Str, up: Str = "[0,0,1]", horizontal: F64 = 60.0, vertical: F64 = 60.0) -> Text {
  angles = "\"horizontal\":{horizontal},\"vertical\":{vertical}"
  "\"camera\":\{\"forward\":{forward},\"up\":{up},{angles}}"
}

fn finest(metres: Str) -> Text { "\"finest\":{metres}" }

fn region(low: Str, high: Str) -> Text { "\"region\":\{\"min\":{low},\"max\":{high}}" }

// The cells of the hall's latest survey, with W for the well's root and "…" if there's more.
fn Surveys.cells(self, plan: Reply) -> Text {
  var cells = listed(plan).map(id => id.replace("{@well}/r", "W").replace("{@latest}/", ""))
  if plan.json_at("has_more") != "false" { cells.push("…") }
  cells.join(" ")
}

fn Surveys.usual_regions(self) -> List<Text> {
  ["annexe [-5,0,0] [-1,4,3]", "{@latest}/r7 [8,2,1.5] [16,4,3]"]
}

test "`finest` keeps out the smaller blocks, but no root and no unscanned region" {
  with_hall_and_well(surveys => {
    for (metres, cells) in [
      ("null", "r r0 r4 r1 r2 r5 r6 r3 r14 r16 r10 r12 r15 r17 r11 r13 W"),
      ("8", "r r0 r4 r1 r2 r5 r6 r3 W"),
      ("8.5", "r W"),
      ("100", "r W"),
      ("10000000", "r W"),
    ] {
      plan = ask_for_plan([finest(metres)])
      expect surveys.cells(plan) == cells and regions(plan) == surveys.usual_regions()
    }
  })
}

fn chain_in(survey: Str) -> List<Text> { chain_cells.words().map(cell => "{survey}/{cell}") }

test "a side that's short of `finest` by less than a millionth is long enough" {
  with_hall_and_well(_ => {
    _ = set_box("gallery", "[30,0.2,0]", "[34,8.2,3]")
    chain = chain_in(add_survey("gallery", chain_cells, "a"))
    gallery = region("[30,0.2,0]", "[34,8.2,3]")
    for (metres, blocks, gaps) in [("0.25", 6, 42), ("0.2500002", 6, 42), ("0.2500003", 5, 35)] {
      plan = ask_for_plan([gallery, finest(metres)], x: 31)
      expect listed(plan) == chain[..blocks] and regions(plan).size == gaps
      expect plan.json_at("has_more") == "false"
    }

    tight = ask_for_plan([gallery, finest("0.25")], budget: 5, x: 31)
    expect listed(tight) == chain[..5] and tight.json_at("has_more") == "true"
  })
}

test "rounding loses no level of detail 9,000 km from the origin" {
  with_hall_and_well(_ => {
    _ = set_box("far", "[9000000.3,0,0]", "[9000006.7,3,3]")
    chain = chain_in(add_survey("far", chain_cells, "a"))
    plan = ask_for_plan([region("[9000000.3,0,0]", "[9000006.7,3,3]"), finest("0.1")], x: 31)
    expect listed(plan) == chain[..7] and regions(plan).size == 49
    expect plan.json_at("has_more") == "false"
  })
}

test "a viewer fetches all of a region, over several budgets" {
  with_hall_and_well(surveys => {
    wall = region("[12,0,0]", "[16,1,1.5]")
    plan = ask_for_plan([wall], budget: 40)
    expect surveys.cells(plan) == "r r1 r15 r11" and regions(plan) == []

    first = ask_for_plan([wall], budget: 30)
    expect surveys.cells(first) == "r r1 r15 …" and regions(first) == []
    rest = ask_for_plan([wall], budget: 30, held: listed(first))
    expect surveys.cells(rest) == "r11" and regions(rest) == []
  })
}

test "a region that only touches the viewer's chamber doesn't get its root" {
  with_hall_and_well(surveys => {
    touching = ask_for_plan([region("[16,0,0]", "[21,4,3]")])
    expect surveys.cells(touching) == "W" and regions(touching) == []
    nowhere = ask_for_plan([region("[30,0,0]", "[31,1,1]")])
    expect surveys.cells(nowhere) == "" and regions(nowhere) == []
  })
}

test "unscanned regions that meet the viewer's are listed whole, and `outdated` is the same" {
  with_hall_and_well(surveys => {
    held: List<Text> = ["{surveys.first}/r"]
    corner = ask_for_plan([region("[7,3,2]", "[9,4,3]")], held: held)
    expect surveys.cells(corner) == ""
    expect regions(corner) == ["hall [8,0,0] [16,4,3]", "{surveys.first}/r7 [4,2,1.5] [8,4,3]"]

    well = ask_for_plan([region("[20,0,0]", "[22,2,3]")], held: held)
    expect surveys.cells(well) == "W" and regions(well) == []
    for plan in [corner, well] {
      expect plan.int_at("outdated.size") == 1
      expect "hall/{plan.text_at("outdated.0.survey")}" == surveys.first
    }

    expect regions(ask_for_plan([region("[-2,0,0]", "[1,1,1]")])) == ["annexe [-5,0,0] [-1,4,3]"]
  })
}

test "what's out of a camera's view comes later" {
  with_hall_and_well(surveys => {
    no_camera = ask_for_plan([])
    expect surveys.cells(no_camera) == "r r0 r4 r1 r2 r5 r6 r3 r14 r16 r10 r12 r15 r17 r11 r13 W"
    expect ask_for_plan([`"camera":null`]).body == no_camera.body

    ahead = ask_for_plan([camera("[1,0,0]")])
    expect surveys.cells(ahead) == "r r0 r4 r1 r5 r3 r14 r16 r10 r12 r15 r17 r11 r13 r2 r6 W"
    behind = ask_for_plan([camera("[-1,0,0]")], budget: 50)
    expect surveys.cells(behind) == "r r0 r4 r2 r6 …"

    // Here r4 ties with r15 and r17.
    wide = ask_for_plan([camera("[1,0,0]", "[0,0,1]", 120.0, 10.0)])
    expect surveys.cells(wide) == "r r0 r1 r2 r5 r3 r14 r16 r10 r12 r4 r15 r17 r11 r13 r6 W"
    on_its_side = ask_for_plan([camera("[2,0,0]", "[3,5,0]", 120.0, 10.0)])
    expect surveys.cells(on_its_side) == "r r0 r4 r1 r5 r14 r16 r10 r12 r15 r17 r11 r13 r2 r6 r3 W"

    for plan in [no_camera, ahead, behind, wide, on_its_side] {
      expect regions(plan) == surveys.usual_regions()
    }
  })
}

test "a camera, a region and `finest` work together" {
  with_hall_and_well(surveys => {
    fields = [camera("[-1,0,0]"), region("[6,0,0]", "[10,4,1]"), finest("8")]
    plan = ask_for_plan(fields, held: ["{surveys.latest}/r"])
    expect surveys.cells(plan) == "r0 r2 r1 r3" and regions(plan) == []
  })
}

// The field that a view with this one is refused for.
fn refused_for(field: Str) -> Text {
  reply = ask_for_plan([field])
  expect reply.status() == 400
  reply.text_at("field")
}

const skipping: Text = `"skip_empty":true`

// The hall's latest survey gains r01 and empty blocks, and now lacks only r07. Its first gains r7.
fn with_empty_blocks(scene: fn(Surveys)) {
  with_hall_and_well(surveys => {
    expect upload(surveys.latest, "r01", "0123456789").status() == 201
    for cell in "r7 r00 r02 r03 r04 r05 r06".words() {
      expect upload(surveys.latest, cell, "").status() == 201
    }

    expect upload(surveys.first, "r7", "").status() == 201
    scene(surveys)
  })
}

fn Surveys.annexe_and_r07(self) -> List<Text> {
  ["annexe [-5,0,0] [-1,4,3]", "{@latest}/r07 [4,1,0.75] [8,2,1.5]"]
}

test "`skip_empty` leaves out the empty blocks, and the others keep their order" {
  with_empty_blocks(surveys => {
    plan = ask_for_plan([skipping])
    expect surveys.cells(plan) == "r r0 r4 r1 r2 r5 r6 r3 r01 r14 r16 r10 r12 r15 r17 r11 r13 W"
    expect plan.int_at("bytes") == 180 and regions(plan) == surveys.annexe_and_r07()

    usual = ask_for_plan([])
    expect surveys.cells(usual)
      == "r r0 r4 r1 r2 r05 r5 r6 r3 r7 r01 r03 r14 r16 r10 r12 r04 r06 r00 r02 r15 r17 r11 r13 W"
    expect regions(usual) == surveys.annexe_and_r07()
    for value in ["false", "null"] {
      expect ask_for_plan(["\"skip_empty\":{value}"]).body == usual.body
    }
  })
}

test "a skipped block is never more to come, though one that's too large still is" {
  with_empty_blocks(surveys => {
    held = listed(ask_for_plan([skipping]))
    for (plan, cells) in [
      (ask_for_plan([skipping], budget: 30), "r r0 r4 …"),
      (ask_for_plan([`"skip_empty":false`], budget: 30), "r r0 r4 r05 r7 r03 r04 r06 r00 r02 …"),
      (ask_for_plan([skipping], budget: 0, held: held), ""),
      (ask_for_plan([`"skip_empty":false`], budget: 0, held: held), "r05 r7 r03 r04 r06 r00 r02"),
    ] {
      expect surveys.cells(plan) == cells and regions(plan) == surveys.annexe_and_r07()
    }
  })
}

test "`skip_empty` works with a camera, a region and `finest`" {
  with_empty_blocks(surveys => {
    air = ask_for_plan([skipping, region("[9,3,2]", "[10,4,3]")])
    expect surveys.cells(air) == "r" and regions(air) == []

    plan = ask_for_plan([skipping, region("[0,0,0]", "[8,2,1.5]"), finest("4"), camera("[-1,0,0]")])
    expect surveys.cells(plan) == "r r0 r01" and regions(plan) == surveys.annexe_and_r07()[1..]
  })
}

test "an empty block that's held keeps a viewer who skips them on its survey" {
  with_empty_blocks(surveys => {
    plan = ask_for_plan([skipping], held: ["{surveys.first}/r7"])
    expect surveys.cells(plan).replace(surveys.first, "A")
      == "A/r A/r1 A/r5 A/r3 A/r0 A/r4 A/r2 A/r6 W"
    expect plan.int_at("outdated.size") == 1
    expect "hall/{plan.text_at("outdated.0.survey")}" == surveys.first
    expect regions(plan) == ["annexe [-5,0,0] [-1,4,3]", "hall [8,0,0] [16,4,3]"]
  })
}

test "a `skip_empty` that isn't true or false is refused by name, and an empty block is served" {
  with_empty_blocks(surveys => {
    for value in [`"true"`, "1", "0", `""`, "[]", `{}`] {
      expect refused_for("\"skip_empty\":{value}") == "skip_empty"
    }

    empty = download(surveys.latest, "r7")
    expect empty.status() == 200 and empty.body == ""
  })
}

test "an empty root isn't skipped" {
  with_empty_blocks(_ => {
    annexe = begin_survey("annexe")
    _ = upload(annexe, "r", "")
    expect publish(annexe).status() == 200
    plan = ask_for_plan([skipping], budget: 0)
    expect listed(plan) == ["{annexe}/r"]
    expect plan.json_at("has_more") == "true" and regions(plan) == []
  })
}

test "a `finest` that's out of range is refused by name" {
  with_server(() => {
    for metres in ["0", "-0.0", "-1", "10000000.001", "1e999", `"8"`] {
      expect refused_for(finest(metres)) == "finest"
    }

    expect ask_for_plan([finest("1e-300")]).status() == 200
  })
}

test "a region that's flat, incomplete or out of range is refused by name" {
  with_server(() => {
    expect refused_for(region("[1,1,1]", "[2,1,2]")) == "region"
    expect refused_for(region("[1,1,3]", "[2,2,2]")) == "region"
    expect refused_for(region("[1,1]", "[2,2,2]")) == "region.min"
    expect refused_for(region("[1,1,1]", "[2,2,10000001]")) == "region.max[2]"
    expect refused_for(`"region":{"min":[1,1,1]}`) == "region.max"
    expect refused_for(`"region":{"min":[1,1,1],"max":[2,2,2],"side":1}`) == "region.side"
    expect ask_for_plan([region("[-1e7,-1e7,-1e7]", "[1e7,1e7,1e7]")]).status() == 200
    expect ask_for_plan([`"region":null`]).status() == 200
  })
}

test "a camera that makes no sense is refused by name" {
  with_server(() => {
    for short in ["[0,0,0]", "[0.0005,0.0005,0.0005]"] {
      expect refused_for(camera(short)) == "camera.forward"
      expect refused_for(camera("[1,0,0]", short)) == "camera.up"
    }

    // The last two are 0.0097 degrees from the line of `up`.
    for in_line in ["[0,0,-2]", "[0,0,1]", "[0.00017,0,1]", "[0,1700,-10000000]"] {
      expect refused_for(camera(in_line)) == "camera"
      expect ask_for_plan([camera(in_line)])
        .text_at("message")
        .contains("an up that's over 0.01 degrees")
    }

    for angle in [0.5, 0.999, 179.001, 180.0] {
      expect refused_for(camera("[1,0,0]", horizontal: angle)) == "camera.horizontal"
      expect refused_for(camera("[1,0,0]", vertical: angle)) == "camera.vertical"
    }

    usual = camera("[1,0,0]")
    expect refused_for(usual.replace(`"up":[0,0,1],`, "")) == "camera.up"
    expect refused_for(usual.replace(`"up"`, `"roll":0,"up"`)) == "camera.roll"
    expect refused_for(camera("[10000001,0,0]")) == "camera.forward[0]"
  })
}

test "a camera at the edge of what's allowed is accepted" {
  with_hall_and_well(surveys => {
    for field in [
      camera("[0,0,1]", "[0,1,0]", 179.0, 1.0),
      camera("[0.001,0,0]", "[0,0,-0.001]", 1.0, 179.0),
      camera("[0.00018,0,1]"),
      camera("[0,1800,-10000000]"),
    ] {
      plan = ask_for_plan([field])
      expect listed(plan).size == 17 and regions(plan) == surveys.usual_regions()
    }
  })
}

type Restart = keeps_running | clean | crash | power_cut

fn set_clock_back(step: Duration, restart: Restart) {
  match restart {
    :keeps_running | :clean => {}
    :crash => kill()
    :power_cut => power_loss()
  }

  move_clock(-step)
  if restart is not :keeps_running { start([]) }
}

test "the survey that began last is the latest, across a restart and a clock that's set back" {
  (step, restart) = (each(0s, 30s, 24h * 365), each(Restart.all))
  with_server(() => {
    _ = put_chamber("hall")
    first = add_survey("hall", "r")
    second = begin_survey("hall")
    set_clock_back(step, restart)
    third = add_survey("hall", "r")
    expect listed(ask_for_plan(budget: 100)) == ["{third}/r"]

    // Publishing an earlier one afterward doesn't make it the latest.
    _ = upload(second, "r", "a")
    expect publish(second).status() == 200
    expect listed(ask_for_plan(budget: 100)) == ["{third}/r"]

    newest_first = surveyor().get("/surveys/hall")
    for at, survey in [third, second, first] {
      expect "hall/{newest_first.text_at("surveys.{at}.id")}" == survey
      expect ask_for_plan(budget: 100, held: ["{survey}/r"]).int_at("outdated.size")
        == if at == 0 { 0 } else { 1 }
    }
  })
}

test "surveys that begin at once are all accepted, and the next one is later than them all" {
  with_server(() => {
    _ = put_chamber("hall")
    begun = simulate(only: [], () => tasks.map_index(3, _ => begin_survey("hall")))
    expect Set.of(begun).size == 3
    next = begin_survey("hall")
    expect begun.all(survey => survey < next)
  })
}

// The chamber's surveys, newest first, each with its `is_latest`.
fn surveys_of(chamber: Str, page_size: Int = 100) -> List<(Text, Bool)> {
  var surveys = List<(Text, Bool)>(), from = ""
  loop {
    page = json.parse(surveyor().get("/surveys/{chamber}?limit={page_size}&from={from}").body)
    for survey in page.at("surveys").items() {
      surveys.push(("{chamber}/{survey.at("id").text()}", survey.at("is_latest").bool()))
    }

    from = page.at("next").opt_text() else return surveys
  }
}

test "a surveyor is told whether the survey that they published is the latest" {
  with_hall_and_well(_ => {
    _ = set_box("gallery", "[30,0.2,0]", "[34,8.2,3]")
    g = add_survey("gallery", chain_cells, "a")
    [d, e] = List.filled_by(2, _ => {
      begun = surveyor().post("/surveys/gallery", "")
      expect begun.json_at("is_latest") == "false"
      "gallery/{begun.text_at("id")}"
    }) else panic("there are two")

    for survey in [d, e] { _ = upload(survey, "r", "a") }
    for (survey, is_latest) in [(e, "true"), (d, "false")] {
      reply = publish(survey)
      expect reply.status() == 200 and reply.json_at("is_published") == "true"
      expect reply.json_at("is_latest") == is_latest
    }

    twice = List.filled_by(2, _ => with_key("begin").post("/surveys/gallery", ""))
    expect twice.all(reply => reply.status() == 201 and reply.body == twice[0].body)
    f = "gallery/{twice[0].text_at("id")}"
    expect surveys_of("gallery") == [(f, false), (e, true), (d, false), (g, false)]

    plan = ask_for_plan([region("[30,0.2,0]", "[34,8.2,3]")], x: 31)
    expect listed(plan) == ["{e}/r"] and plan.json_at("has_more") == "false"
  })
}

// Three of the hall's surveys, and one of the crypt's. Naming one begins it, or else publishes it.
type SurveyNumber = Int where 0 <= it <= 3
type SurveySteps = List<SurveyNumber> where it.size <= 8

test "a survey is called the latest just when a new viewer is offered it" (steps: SurveySteps) {
  set_time_limit(120s)
  with_server(() => {
    for chamber in ["hall", "crypt"] { _ = put_chamber(chamber) }
    var begun = Map<Int, Text>()
    for number in steps {
      chamber = if number == 3 { "crypt" } else { "hall" }
      reply = if begun.get(number) is some(survey) {
        _ = upload(survey, "r", "a")
        publish(survey)
      } else {
        surveyor().post("/surveys/{chamber}", "")
      }

      begun[number] = "{chamber}/{reply.text_at("id")}"
      expect reply.json_at("is_latest") == "{is_on_offer(begun[number])}"
      for (survey, is_latest) in surveys_of(chamber, page_size: 2) {
        expect is_latest == is_on_offer(survey)
      }
    }
  })
}

test "a repeated key's reply says whether the survey was the latest the first time" {
  with_server(() => {
    _ = put_chamber("hall")
    earlier = begin_survey("hall")
    _ = upload(earlier, "r", "a")
    first = with_key("publish").post("/surveys/{earlier}/publish", "")
    later = add_survey("hall", "r")
    expect with_key("publish").post("/surveys/{earlier}/publish", "").body == first.body
    expect publish(earlier).json_at("is_latest") == "false" and is_on_offer(later)
  })
}

test "when two surveys are published at once, the one that began last is the latest" {
  with_server(() => {
    _ = put_chamber("hall")
    drafts = List.filled_by(2, _ => begin_survey("hall"))
    for draft in drafts { _ = upload(draft, "r", "a") }
    replies = simulate(only: [], () => tasks.map_index(2, i => publish(drafts[i])))
    expect replies[0].status() == 200 and replies[1].json_at("is_latest") == "true"
    expect surveys_of("hall") == [(drafts[1], true), (drafts[0], false)]
  })
}

test "a view that makes no sense is refused" {
  with_server(() => {
    expect ask_for_plan(budget: 0).status() == 200
    for view in [
      `{"position":[0,0,0],"budget":-1}`,
      `{"position":[0,0,0]}`,
      `{"position":[0,0],"budget":1}`,
      `{"position":[0,0,1e300],"budget":1}`,
      `{"position":[0,0,0],"budget":1,"held":["hall/r"]}`,
      `{"position":[0,0,0],"budget":1,"hold":[]}`,
    ] {
      expect anonymous().post("/plan", view).status() == 400
    }
  })
}

test "the largest view is served, and a larger one gets 400 and not 500" {
  set_time_limit(120s)
  with_server(() => {
    _ = put_chamber("hall")
    survey = add_survey("hall", "r")
    held = List.filled_by(100_001, i => "{survey}/r{i.to_radix(8, 20)}")
    expect listed(ask_for_plan(budget: 10, held: held[1..])) == ["{survey}/r"]
    expect ask_for_plan(budget: 10, held: held).status() == 400

    // Just parsing this one takes more than a request's usual CPU time.
    expect ask_for_plan(budget: 10, held: List.filled(2_000_000, "a/1/r")).status() == 400
  })
}

const viewers_routes = [
  "GET /tomb",
  "POST /plan",
  "GET /blocks/:chamber/:survey/:cell",
  "GET /healthz",
]

test "every route but the viewers' refuses a stranger, and none saves anything for one" {
  with_server(() => {
    for name in ["hall", "crypt"] { _ = put_chamber(name) }
    _ = surveyor().put("/doorways/hall/crypt", "")
    draft = begin_survey("hall")
    _ = upload(draft, "r", "a")
    values: List<Text> = ["hall", "crypt", draft.trim_prefix("hall/"), "r"]
    (routes, rows) = (scenarios.served_routes(), scenarios.stored_rows())
    expect routes.has(("PUT", "/blocks/:chamber/:survey/:cell")) and not rows.is_empty()

    for (method, pattern) in routes {
      is_public = viewers_routes.has("{method} {pattern}")
      body = if method == "GET" { "" } else { `{"min":[0,0,0],"max":[1,1,1]}` }
      for path in scenarios.fill_in_path(pattern, values) {
        for stranger in [anonymous(), surveyor("eve")] {
          expect (stranger.call(method, path, body).status() == 401) == not is_public
        }
      }
    }

    expect scenarios.stored_rows() == rows
  })
}

// Asks as a viewer who has learned a draft's id, and probes for its blocks.
fn probe(published: Str, draft: Str) {
  for budget in [0, 10, 1_000] {
    _ = ask_for_plan(budget: budget)
    _ = ask_for_plan(budget: budget, held: ["{published}/r"])
    _ = ask_for_plan(budget: budget, held: ["{draft}/r"])
    _ = ask_for_plan(budget: budget, held: ["{published}/r", "{draft}/r0"])
  }

  for cell in ["r", "r0", "r1"] { _ = download(draft, cell) }
}

test "a viewer can't tell what a draft holds" {
  set_time_limit(5m)
  chamber = each("hall", "crypt")
  two_worlds.run(with_server, worlds => {
    _ = put_chamber("hall")
    _ = put_chamber("crypt", x: 8)
    published = add_survey("hall", "r r0")
    draft = begin_survey(chamber)

    // Ids count upward while the clock is behind, so a later survey's might count the uploads.
    move_clock(-24h)
    _ = worlds.secretly(owner: surveyor(), outsiders: [anonymous()], () => {
      _ = upload(draft, "r", "coarse")
      _ = upload(draft, "r0", "finer")
      upload(draft, "r03", "finest")
    })

    probe(published, draft)
    probe(add_survey("hall", "r r0"), draft)
  })
}

test "a viewer can't tell that a draft has begun" {
  set_time_limit(5m)
  chamber = each("hall", "crypt")
  two_worlds.run(with_server, worlds => {
    _ = put_chamber("hall")
    _ = put_chamber("crypt", x: 8)
    earlier = add_survey("hall", "r r0")
    begun = worlds.secretly(
      owner: surveyor(),
      outsiders: [anonymous()],
      () => surveyor().post("/surveys/{chamber}", ""),
    )
    draft = "{chamber}/{begun.text_at("id")}"
    probe(earlier, draft)
    probe(add_survey("hall", "r r0"), draft)
  })
}

test "each surveyor's quota is 1 TiB in a million blocks" {
  expect store_options.files.max_bytes_per_owner == 1_099_511_627_776
  expect store_options.files.max_files_per_owner == 1_000_000
  expect store_options.files.max_bytes_total == system.no_limit
}

test "each surveyor has room for two million keys a day" {
  expect store_options.max_idempotency_keys_per_caller == 2_000_000
  expect store_options.idempotency_key_ttl == 24h
}

fn serve_small_quota() -> u8 {
  files = attachments.Options { ..blocks.quota, max_bytes_per_owner: 100, max_files_per_owner: 3 }
  options = saved_state.Options { ..store_options, files, max_idempotency_keys_per_caller: 4 }
  serve(options) catch _ { return 1 }
  0
}

// The scene is given a draft to upload to.
fn with_small_quota(scene: fn(Str)) {
  scenarios.run(serve_small_quota, settings: [tokens], () => {
    _ = put_chamber("hall")
    scene(begin_survey("hall"))
  })
}

test "a surveyor may fill their quota of bytes, and no more, and it's theirs alone" {
  with_small_quota(survey => {
    expect upload(survey, "r", "a".repeat(60)).status() == 201
    expect upload(survey, "r0", "b".repeat(41)).text_at("error") == "over_quota"
    expect upload(survey, "r0", "b".repeat(40)).status() == 201

    kill()
    start([])
    refused = upload(begin_survey("hall"), "r", "c")
    expect refused.status() == 403 and refused.text_at("error") == "over_quota"
    expect upload(survey, "r1", "d".repeat(100), by: "bo").status() == 201
  })
}

test "a surveyor may fill their quota of blocks, and an empty one counts" {
  with_small_quota(survey => {
    for cell in ["r", "r0", "r1"] { expect upload(survey, cell, "").status() == 201 }
    kill()
    start([])
    refused = upload(survey, "r2", "")
    expect refused.status() == 507 and refused.text_at("error") == "too_many_files"
    expect upload(survey, "r2", "", by: "bo").status() == 201
  })
}

test "with a full quota, a surveyor can still repeat an upload, replace a block and publish" {
  with_small_quota(survey => {
    for (cell, size) in [("r", 60), ("r0", 40), ("r1", 0)] {
      expect upload(survey, cell, "a".repeat(size)).status() == 201
    }

    expect upload(survey, "r", "a".repeat(60)).status() == 200
    expect upload(survey, "r", "b".repeat(61)).status() == 403

    // A smaller block gives back the difference.
    expect upload(survey, "r0", "c".repeat(10)).status() == 200
    expect upload(survey, "r1", "d".repeat(30)).status() == 200
    expect publish(survey).status() == 200
    expect download(survey, "r").body == "a".repeat(60)
  })
}

test "a block counts against the surveyor who sent it last" {
  with_small_quota(survey => {
    expect upload(survey, "r", "a".repeat(100)).status() == 201
    _ = publish(survey)
    expect upload(survey, "r", "a".repeat(100), by: "bo").status() == 200
    expect upload(survey, "r0", "b", by: "bo").text_at("error") == "over_quota"
    expect upload(survey, "r0", "b").status() == 201

    expect upload(survey, "r", "a".repeat(100)).text_at("error") == "over_quota"
    expect download(survey, "r").body == "a".repeat(100)
  })
}

test "uploads at once can't take a surveyor past their quota" {
  with_small_quota(survey => {
    _ = upload(survey, "r", "a".repeat(60))
    statuses = simulate(
      only: [],
      () => tasks.map_index(2, i => upload(survey, "r{i}", "b".repeat(30)).status()),
    )
    expect statuses.sorted() == [201, 403]
    expect surveyor().get("/blocks/{survey}").int_at("blocks.size") == 2
  })
}

test "a surveyor whose keys are used up waits a day, unless they repeat one or send none" {
  with_small_quota(survey => {
    for cell in ["r", "r0", "r1"] {
      expect with_key(cell).put("/blocks/{survey}/{cell}", "a").status() == 201
    }

    expect with_key("publish").post("/surveys/{survey}/publish", "").status() == 200
    refused = with_key("begin").post("/surveys/hall", "")
    expect refused.status() == 429 and refused.text_at("error") == "too_many"

    expect with_key("r").put("/blocks/{survey}/r", "a").status() == 201
    expect surveyor().post("/surveys/hall", "").status() == 201
    expect with_key("begin", "bo").post("/surveys/hall", "").status() == 201
    scenarios.wait(25h)
    expect with_key("begin").post("/surveys/hall", "").status() == 201
  })
}

test "a repeated key gets the first reply, so mending a block takes a new key or none" {
  has_new_key = each(false, true)
  with_server(() => {
    _ = put_chamber("hall")
    survey = begin_survey("hall")
    root = "/blocks/{survey}/r"
    first = with_key("first").put(root, "coarse")
    _ = publish(survey)
    damage_block_files(:lost)

    repeat = with_key("first").put(root, "coarse")
    expect repeat.status() == 201 and repeat.body == first.body
    expect repeat.contains("x-already-done") and download(survey, "r").status() == 503
    expect with_key("first").put("{root}0", "finer").text_at("error") == "key_reused"

    mender = if has_new_key { with_key("second") } else { surveyor() }
    expect mender.put(root, "coarse").status() == 200
    expect download(survey, "r").body == "coarse"
  })
}

// Gives the search one working request for each route, to vary and reorder.
fn set_up_chambers(name: Str) -> Customer {
  (hall, crypt) = ("{name}-hall", "{name}-crypt")
  _ = put_chamber(hall)
  _ = put_chamber(crypt, x: 8)
  _ = surveyor().put("/doorways/{hall}/{crypt}", "")
  survey = add_survey(hall, "r r0")
  _ = upload(begin_survey(hall), "r", "draft")
  _ = ask_for_plan(budget: 100, held: ["{survey}/r"])
  _ = download(survey, "r0")
  Customer { people: [surveyor()] }
}

test "no sequence of requests breaks a rule or gets a 500" (seed: request_search.Seed) {
  request_search.run(with_server, seed, set_up_chambers)
}
