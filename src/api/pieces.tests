// The pieces of a chamber that lie outside its survey.
import server/scenarios { kill, start }
import ./helpers {
  ask_for_plan, begin_survey, listed, publish, regions, set_box, upload, with_surveyed_hall,
}

with scenarios

test "the part of a chamber that was cleared after its survey is unscanned" {
  with_surveyed_hall(survey => {
    _ = set_box("hall", "[0,0,0]", "[80,4,3]")
    plan = ask_for_plan(x: 79)
    expect listed(plan) == ["{survey}/r"]
    expect plan.json_at("downloads.0.bounds") == `{"min":[0,0,0],"max":[8,4,3]}`
    expect regions(plan) == ["hall [8,0,0] [80,4,3]"]
    expect regions(ask_for_plan(budget: 0, x: 79)) == regions(plan)

    kill()
    start([])
    expect regions(ask_for_plan(x: 79)) == regions(plan)
  })
}

fn regions_once_hall_is(low: Str, high: Str) -> List<Text> {
  expect set_box("hall", low, high).status() == 200
  regions(ask_for_plan())
}

test "what a survey doesn't reach is cut off below and above it in x, then y, then z" {
  with_surveyed_hall(_ => {
    expect regions_once_hall_is("[-1,-1,-1]", "[9,5,4]") == [
      "hall [-1,-1,-1] [0,5,4]",
      "hall [8,-1,-1] [9,5,4]",
      "hall [0,-1,-1] [8,0,4]",
      "hall [0,4,-1] [8,5,4]",
      "hall [0,0,-1] [8,4,0]",
      "hall [0,0,3] [8,4,4]",
    ]

    expect regions_once_hall_is("[1,1,1]", "[7,3,2]") == []
    expect regions_once_hall_is("[0,0,0]", "[8,4,3.001]") == ["hall [0,0,3] [8,4,3.001]"]
    expect regions_once_hall_is("[4,2,0]", "[12,6,3]")
      == ["hall [8,2,0] [12,6,3]", "hall [4,4,0] [8,6,3]"]

    // This only touches the survey's box, so it isn't cut.
    expect regions_once_hall_is("[-2,4,0]", "[10,8,3]") == ["hall [-2,4,0] [10,8,3]"]
  })
}

test "a chamber's pieces go by the viewer's survey, and are listed by name before missing blocks" {
  with_surveyed_hall(earlier => {
    _ = set_box("hall", "[0,0,0]", "[16,4,3]")
    later = begin_survey("hall")
    _ = upload(later, "r", "coarse")
    expect regions(ask_for_plan()) == ["hall [8,0,0] [16,4,3]"]
    _ = publish(later)
    expect regions(ask_for_plan()) == []

    plan = ask_for_plan(held: ["{earlier}/r"])
    expect regions(plan) == ["hall [8,0,0] [16,4,3]"]
    expect "hall/{plan.text_at("outdated.0.survey")}" == earlier
    expect regions(ask_for_plan(held: ["{earlier}/r", "{later}/r"])) == []

    _ = set_box("well", "[20,0,0]", "[22,2,3]")
    _ = set_box("annexe", "[-5,0,0]", "[-1,4,3]")
    for octant in 0..7 { _ = upload(earlier, "r{octant}", "a") }
    expect regions(ask_for_plan(held: ["{earlier}/r"])) == [
      "annexe [-5,0,0] [-1,4,3]",
      "hall [8,0,0] [16,4,3]",
      "well [20,0,0] [22,2,3]",
      "{earlier}/r7 [4,2,1.5] [8,4,3]",
    ]
  })
}
