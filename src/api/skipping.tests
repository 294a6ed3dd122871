// A view's `skip_empty`.
import server/scenarios
import ./hall_and_well { Surveys, with_hall_and_well }
import ./helpers {
  ask_for_plan, begin_survey, camera, download, finest, listed, publish, refused_for, region,
  regions, upload,
}

with scenarios

const skipping: Text = `"skip_empty":true`

// The hall's latest survey gains r01 and empty blocks, and now lacks only r07. Its first gains r7.
fn with_empty_blocks(scene: fn(Surveys)) {
  with_hall_and_well(surveys => {
    expect upload(surveys.latest, "r01", "0123456789").status() == 201
    for cell in "r7 r00 r02 r03 r04 r05 r06".words() {
      expect upload(surveys.latest, cell, "").status() == 201
    }

    expect upload(surveys.first, "r7", "").status() == 201
    scene(surveys)
  })
}

fn Surveys.annexe_and_r07(self) -> List<Text> {
  ["annexe [-5,0,0] [-1,4,3]", "{@latest}/r07 [4,1,0.75] [8,2,1.5]"]
}

test "`skip_empty` leaves out the empty blocks, and the others keep their order" {
  with_empty_blocks(surveys => {
    plan = ask_for_plan([skipping])
    expect surveys.cells(plan) == "r r0 r4 r1 r2 r5 r6 r3 r01 r14 r16 r10 r12 r15 r17 r11 r13 W"
    expect plan.int_at("bytes") == 180 and regions(plan) == surveys.annexe_and_r07()

    usual = ask_for_plan([])
    expect surveys.cells(usual)
      == "r r0 r4 r1 r2 r05 r5 r6 r3 r7 r01 r03 r14 r16 r10 r12 r04 r06 r00 r02 r15 r17 r11 r13 W"
    expect regions(usual) == surveys.annexe_and_r07()
    for value in ["false", "null"] {
      expect ask_for_plan(["\"skip_empty\":{value}"]).body == usual.body
    }
  })
}

test "a skipped block is never more to come, though one that's too large still is" {
  with_empty_blocks(surveys => {
    held = listed(ask_for_plan([skipping]))
    for (plan, cells) in [
      (ask_for_plan([skipping], budget: 30), "r r0 r4 …"),
      (ask_for_plan([`"skip_empty":false`], budget: 30), "r r0 r4 r05 r7 r03 r04 r06 r00 r02 …"),
      (ask_for_plan([skipping], budget: 0, held: held), ""),
      (ask_for_plan([`"skip_empty":false`], budget: 0, held: held), "r05 r7 r03 r04 r06 r00 r02"),
    ] {
      expect surveys.cells(plan) == cells and regions(plan) == surveys.annexe_and_r07()
    }
  })
}

test "`skip_empty` works with a camera, a region and `finest`" {
  with_empty_blocks(surveys => {
    air = ask_for_plan([skipping, region("[9,3,2]", "[10,4,3]")])
    expect surveys.cells(air) == "r" and regions(air) == []

    plan = ask_for_plan([skipping, region("[0,0,0]", "[8,2,1.5]"), finest("4"), camera("[-1,0,0]")])
    expect surveys.cells(plan) == "r r0 r01" and regions(plan) == surveys.annexe_and_r07()[1..]
  })
}

test "an empty block that's held keeps a viewer who skips them on its survey" {
  with_empty_blocks(surveys => {
    plan = ask_for_plan([skipping], held: ["{surveys.first}/r7"])
    expect surveys.cells(plan).replace(surveys.first, "A")
      == "A/r A/r1 A/r5 A/r3 A/r0 A/r4 A/r2 A/r6 W"
    expect plan.int_at("outdated.size") == 1
    expect "hall/{plan.text_at("outdated.0.survey")}" == surveys.first
    expect regions(plan) == ["annexe [-5,0,0] [-1,4,3]", "hall [8,0,0] [16,4,3]"]
  })
}

test "an empty root isn't skipped" {
  with_empty_blocks(_ => {
    annexe = begin_survey("annexe")
    _ = upload(annexe, "r", "")
    expect publish(annexe).status() == 200
    plan = ask_for_plan([skipping], budget: 0)
    expect listed(plan) == ["{annexe}/r"]
    expect plan.json_at("has_more") == "true" and regions(plan) == []
  })
}

test "a `skip_empty` that isn't true or false is refused by name, and an empty block is served" {
  with_empty_blocks(surveys => {
    for value in [`"true"`, "1", "0", `""`, "[]", `{}`] {
      expect refused_for("\"skip_empty\":{value}") == "skip_empty"
    }

    empty = download(surveys.latest, "r7")
    expect empty.status() == 200 and empty.body == ""
  })
}
