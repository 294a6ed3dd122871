// A view's `finest` and `region`.
import server/scenarios
import ../main { with_server }
import ./hall_and_well { with_hall_and_well }
import ./helpers {
  add_survey, ask_for_plan, chain_cells, finest, listed, refused_for, region, regions, set_box,
}

with scenarios

test "`finest` keeps out the smaller blocks, but no root and no unscanned region" {
  with_hall_and_well(surveys => {
    for (metres, cells) in [
      ("null", "r r0 r4 r1 r2 r5 r6 r3 r14 r16 r10 r12 r15 r17 r11 r13 W"),
      ("8", "r r0 r4 r1 r2 r5 r6 r3 W"),
      ("8.5", "r W"),
      ("100", "r W"),
      ("10000000", "r W"),
    ] {
      plan = ask_for_plan([finest(metres)])
      expect surveys.cells(plan) == cells and regions(plan) == surveys.usual_regions()
    }
  })
}

fn chain_in(survey: Str) -> List<Text> { chain_cells.words().map(cell => "{survey}/{cell}") }

test "a side that's short of `finest` by less than a millionth is long enough" {
  with_hall_and_well(_ => {
    _ = set_box("gallery", "[30,0.2,0]", "[34,8.2,3]")
    chain = chain_in(add_survey("gallery", chain_cells, "a"))
    gallery = region("[30,0.2,0]", "[34,8.2,3]")
    for (metres, blocks, gaps) in [("0.25", 6, 42), ("0.2500002", 6, 42), ("0.2500003", 5, 35)] {
      plan = ask_for_plan([gallery, finest(metres)], x: 31)
      expect listed(plan) == chain[..blocks] and regions(plan).size == gaps
      expect plan.json_at("has_more") == "false"
    }

    tight = ask_for_plan([gallery, finest("0.25")], budget: 5, x: 31)
    expect listed(tight) == chain[..5] and tight.json_at("has_more") == "true"
  })
}

test "rounding loses no level of detail 9,000 km from the origin" {
  with_hall_and_well(_ => {
    _ = set_box("far", "[9000000.3,0,0]", "[9000006.7,3,3]")
    chain = chain_in(add_survey("far", chain_cells, "a"))
    plan = ask_for_plan([region("[9000000.3,0,0]", "[9000006.7,3,3]"), finest("0.1")], x: 31)
    expect listed(plan) == chain[..7] and regions(plan).size == 49
    expect plan.json_at("has_more") == "false"
  })
}

test "a `finest` that's out of range is refused by name" {
  with_server(() => {
    for metres in ["0", "-0.0", "-1", "10000000.001", "1e999", `"8"`] {
      expect refused_for(finest(metres)) == "finest"
    }

    expect ask_for_plan([finest("1e-300")]).status() == 200
  })
}

test "a viewer fetches all of a region, over several budgets" {
  with_hall_and_well(surveys => {
    wall = region("[12,0,0]", "[16,1,1.5]")
    plan = ask_for_plan([wall], budget: 40)
    expect surveys.cells(plan) == "r r1 r15 r11" and regions(plan) == []

    first = ask_for_plan([wall], budget: 30)
    expect surveys.cells(first) == "r r1 r15 …" and regions(first) == []
    rest = ask_for_plan([wall], budget: 30, held: listed(first))
    expect surveys.cells(rest) == "r11" and regions(rest) == []
  })
}

test "a region that only touches the viewer's chamber doesn't get its root" {
  with_hall_and_well(surveys => {
    touching = ask_for_plan([region("[16,0,0]", "[21,4,3]")])
    expect surveys.cells(touching) == "W" and regions(touching) == []
    nowhere = ask_for_plan([region("[30,0,0]", "[31,1,1]")])
    expect surveys.cells(nowhere) == "" and regions(nowhere) == []
  })
}

test "unscanned regions that meet the viewer's are listed whole, and `outdated` is the same" {
  with_hall_and_well(surveys => {
    held: List<Text> = ["{surveys.first}/r"]
    corner = ask_for_plan([region("[7,3,2]", "[9,4,3]")], held: held)
    expect surveys.cells(corner) == ""
    expect regions(corner) == ["hall [8,0,0] [16,4,3]", "{surveys.first}/r7 [4,2,1.5] [8,4,3]"]

    well = ask_for_plan([region("[20,0,0]", "[22,2,3]")], held: held)
    expect surveys.cells(well) == "W" and regions(well) == []
    for plan in [corner, well] {
      expect plan.int_at("outdated.size") == 1
      expect "hall/{plan.text_at("outdated.0.survey")}" == surveys.first
    }

    expect regions(ask_for_plan([region("[-2,0,0]", "[1,1,1]")])) == ["annexe [-5,0,0] [-1,4,3]"]
  })
}

test "a region that's flat, incomplete or out of range is refused by name" {
  with_server(() => {
    expect refused_for(region("[1,1,1]", "[2,1,2]")) == "region"
    expect refused_for(region("[1,1,3]", "[2,2,2]")) == "region"
    expect refused_for(region("[1,1]", "[2,2,2]")) == "region.min"
    expect refused_for(region("[1,1,1]", "[2,2,10000001]")) == "region.max[2]"
    expect refused_for(`"region":{"min":[1,1,1]}`) == "region.max"
    expect refused_for(`"region":{"min":[1,1,1],"max":[2,2,2],"side":1}`) == "region.side"
    expect ask_for_plan([region("[-1e7,-1e7,-1e7]", "[1e7,1e7,1e7]")]).status() == 200
    expect ask_for_plan([`"region":null`]).status() == 200
  })
}
