// The routes for the tomb's layout: its chambers, and the doorways between them.
import error
import json { Json }
import server/http { Anyone, Request, Response, SignedIn }
import server/verbs { Verbs }
import ./geometry { Bounds }
import ./state { Chamber, ChamberName, Doorway, database, doorway_key, name_rule }

pub fn add_routes(edit router: http.Router<Text>) {
  router.read("GET /tomb", show_tomb)
  router.write("PUT /chambers/:chamber", put_chamber)
  router.write("DELETE /chambers/:chamber", remove_chamber)
  router.write("PUT /doorways/:one/:other", put_doorway)
  router.write("DELETE /doorways/:one/:other", remove_doorway)
}

data ChamberReply is Json { name: Text, bounds: Bounds }
data TombReply is Json { chambers: List<ChamberReply>, doorways: List<(Text, Text)> }

fn show_tomb(_: Anyone, request: Request) -> TombReply {
  database.read(request, state => {
    var chambers = List<ChamberReply>()
    for row in state.chambers.all() {
      chambers.push(ChamberReply { name: row.key(), bounds: row.value().bounds })
    }

    TombReply { chambers, doorways: state.doorways.all().keys() }
  })
}

// This takes any name, since a path that didn't fit its type would get 404 and not the rule.
fn put_chamber(caller: SignedIn<Text>, request: Request, chamber: Str, bounds: Bounds) -> Response {
  name = error.check_field("chamber", ChamberName.of(chamber), name_rule)
  error.check(bounds.has_volume(), "max must be above min on each axis", code: "flat_bounds")
  database.write(request, caller, (state, _) => {
    status: u16 = if state.chambers.has(name) { 200 } else { 201 }
    state.chambers.put(name, Chamber { bounds })
    http.json_of(status, ChamberReply { name, bounds })
  })
}

fn remove_chamber(caller: SignedIn<Text>, request: Request, chamber: ChamberName) -> Response {
  database.write(request, caller, (state, _) => {
    if not state.chambers.has(chamber) { fail error.not_found() }
    if state.surveys.count_under(chamber) > 0 {
      fail error.conflict("a chamber that has surveys can't be removed", code: "surveyed")
    }

    for key in state.doorways_of(chamber) { state.doorways.remove(key) }
    state.chambers.remove(chamber)
    http.empty(204)
  })
}

fn put_doorway(
  caller: SignedIn<Text>,
  request: Request,
  one: ChamberName,
  other: ChamberName,
) -> Response {
  error.check(one != other, "a doorway joins two different chambers", code: "same_chamber")
  database.write(request, caller, (state, _) => {
    if not (state.chambers.has(one) and state.chambers.has(other)) { fail error.not_found() }
    state.doorways.put(doorway_key(one, other), Doorway {})
    http.empty(204)
  })
}

fn remove_doorway(
  caller: SignedIn<Text>,
  request: Request,
  one: ChamberName,
  other: ChamberName,
) -> Response {
  database.write(request, caller, (state, _) => {
    key = doorway_key(one, other)
    if not state.doorways.has(key) { fail error.not_found() }
    state.doorways.remove(key)
    http.empty(204)
  })
}
