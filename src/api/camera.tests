// A view's `camera`.
import server/scenarios
import ../main { with_server }
import ./hall_and_well { with_hall_and_well }
import ./helpers { ask_for_plan, camera, finest, listed, refused_for, region, regions }

with scenarios

test "what's out of a camera's view comes later" {
  with_hall_and_well(surveys => {
    no_camera = ask_for_plan([])
    expect surveys.cells(no_camera) == "r r0 r4 r1 r2 r5 r6 r3 r14 r16 r10 r12 r15 r17 r11 r13 W"
    expect ask_for_plan([`"camera":null`]).body == no_camera.body

    ahead = ask_for_plan([camera("[1,0,0]")])
    expect surveys.cells(ahead) == "r r0 r4 r1 r5 r3 r14 r16 r10 r12 r15 r17 r11 r13 r2 r6 W"
    behind = ask_for_plan([camera("[-1,0,0]")], budget: 50)
    expect surveys.cells(behind) == "r r0 r4 r2 r6 …"

    // Here r4 ties with r15 and r17.
    wide = ask_for_plan([camera("[1,0,0]", "[0,0,1]", 120.0, 10.0)])
    expect surveys.cells(wide) == "r r0 r1 r2 r5 r3 r14 r16 r10 r12 r4 r15 r17 r11 r13 r6 W"
    on_its_side = ask_for_plan([camera("[2,0,0]", "[3,5,0]", 120.0, 10.0)])
    expect surveys.cells(on_its_side) == "r r0 r4 r1 r5 r14 r16 r10 r12 r15 r17 r11 r13 r2 r6 r3 W"

    for plan in [no_camera, ahead, behind, wide, on_its_side] {
      expect regions(plan) == surveys.usual_regions()
    }
  })
}

test "a camera, a region and `finest` work together" {
  with_hall_and_well(surveys => {
    fields = [camera("[-1,0,0]"), region("[6,0,0]", "[10,4,1]"), finest("8")]
    plan = ask_for_plan(fields, held: ["{surveys.latest}/r"])
    expect surveys.cells(plan) == "r0 r2 r1 r3" and regions(plan) == []
  })
}

test "a camera that makes no sense is refused by name" {
  with_server(() => {
    for short in ["[0,0,0]", "[0.0005,0.0005,0.0005]"] {
      expect refused_for(camera(short)) == "camera.forward"
      expect refused_for(camera("[1,0,0]", short)) == "camera.up"
    }

    // The last two are 0.0097 degrees from the line of `up`.
    for in_line in ["[0,0,-2]", "[0,0,1]", "[0.00017,0,1]", "[0,1700,-10000000]"] {
      expect refused_for(camera(in_line)) == "camera"
      expect ask_for_plan([camera(in_line)])
        .text_at("message")
        .contains("an up that's over 0.01 degrees")
    }

    for angle in [0.5, 0.999, 179.001, 180.0] {
      expect refused_for(camera("[1,0,0]", horizontal: angle)) == "camera.horizontal"
      expect refused_for(camera("[1,0,0]", vertical: angle)) == "camera.vertical"
    }

    usual = camera("[1,0,0]")
    expect refused_for(usual.replace(`"up":[0,0,1],`, "")) == "camera.up"
    expect refused_for(usual.replace(`"up"`, `"roll":0,"up"`)) == "camera.roll"
    expect refused_for(camera("[10000001,0,0]")) == "camera.forward[0]"
  })
}

test "a camera at the edge of what's allowed is accepted" {
  with_hall_and_well(surveys => {
    for field in [
      camera("[0,0,1]", "[0,1,0]", 179.0, 1.0),
      camera("[0.001,0,0]", "[0,0,-0.001]", 1.0, 179.0),
      camera("[0.00018,0,1]"),
      camera("[0,1800,-10000000]"),
    ] {
      plan = ask_for_plan([field])
      expect listed(plan).size == 17 and regions(plan) == surveys.usual_regions()
    }
  })
}
