// The routes for the tomb's layout.
import error
import json { Json }
import server/http { Request, Response, SignedIn }
import server/verbs { Verbs }
import ./geometry { Bounds }
import ./state { Chamber, ChamberName, database }

pub fn add_routes(edit router: http.Router<Text>) {
  router.write("PUT /chambers/:chamber", put_chamber)
}

data ChamberReply is Json { name: Text, bounds: Bounds }

fn put_chamber(
  caller: SignedIn<Text>,
  request: Request,
  chamber: ChamberName,
  bounds: Bounds,
) -> Response {
  error.check(bounds.has_volume(), "max must be above min on each axis", code: "flat_bounds")
  database.write(request, caller, (state, _) => {
    status: u16 = if state.chambers.has(chamber) { 200 } else { 201 }
    state.chambers.put(chamber, Chamber { bounds })
    http.json_of(status, ChamberReply { name: chamber, bounds })
  })
}
