// A small tomb that several of this folder's tests look at.
import server/scenarios { Reply }
import ../main { with_server }
import ./helpers { add_survey, listed, set_box, surveyor }

// The hall's first survey is of half of it, and its latest is of the whole. Both lack r7.
pub data Surveys { first: Text, latest: Text, well: Text }

// `ask_for_plan`'s usual position is in the hall's r0. The well is through a doorway from the hall,
// and the annexe has no survey.
pub fn with_hall_and_well(scene: fn(Surveys)) {
  with_server(() => {
    _ = set_box("hall", "[0,0,0]", "[8,4,3]")
    first = add_survey("hall", "r r0 r1 r2 r3 r4 r5 r6")
    _ = set_box("hall", "[0,0,0]", "[16,4,3]")
    _ = set_box("well", "[20,0,0]", "[22,2,3]")
    _ = set_box("annexe", "[-5,0,0]", "[-1,4,3]")
    _ = surveyor().put("/doorways/hall/well", "")
    latest = add_survey("hall", "r r0 r1 r2 r3 r4 r5 r6 r10 r11 r12 r13 r14 r15 r16 r17")
    scene(Surveys { first, latest, well: add_survey("well", "r") })
  })
}

// The cells of the hall's latest survey, with W for the well's root and "…" if there's more.
pub fn Surveys.cells(self, plan: Reply) -> Text {
  var cells = listed(plan).map(id => id.replace("{@well}/r", "W").replace("{@latest}/", ""))
  if plan.json_at("has_more") != "false" { cells.push("…") }
  cells.join(" ")
}

pub fn Surveys.usual_regions(self) -> List<Text> {
  ["annexe [-5,0,0] [-1,4,3]", "{@latest}/r7 [8,2,1.5] [16,4,3]"]
}
