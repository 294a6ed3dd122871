// The routes by which surveyors begin and publish surveys.
import error
import json { Json }
import server/http { Request, Response, SignedIn }
import server/verbs { Verbs }
import ./geometry { Bounds }
import ./state { ChamberName, State, Survey, database }

pub fn add_routes(edit router: http.Router<Text>) {
  router.read("GET /surveys/:chamber", list)
  router.write("POST /surveys/:chamber", begin)
  router.write("POST /surveys/:chamber/:survey/publish", publish)
}

data SurveyReply is Json {
  id: Text,
  bounds: Bounds,
  surveyor: Text,
  began: Moment,
  is_published: Bool,
  is_latest: Bool,
}

fn describe(state: State, chamber: Str, id: Str, survey: Survey) -> SurveyReply {
  claim result.id == id and result.is_latest == state.is_latest(chamber, id)

  Survey { bounds, surveyor, began, is_published } = survey
  is_latest = state.latest_survey(chamber) == id
  SurveyReply { id, bounds, surveyor, began, is_published, is_latest }
}

type PageSize = Int where 1 <= it <= 1_000
pub data Page is http.Query { from: Text = "", limit: PageSize = 100 }

data SurveyList { surveys: List<SurveyReply>, next: Text? }
SurveyList is Json { writes_null = true }

// The newest come first.
fn list(_: SignedIn<Text>, request: Request, chamber: ChamberName, wanted: Page) -> SurveyList {
  database.read(request, state => {
    if not state.chambers.has(chamber) { fail error.not_found() }
    rows = state.surveys.all().under(chamber).reversed()
    page = rows.page(
      wanted.from,
      wanted.limit,
      ((_, id), survey) => some(describe(state, chamber, id, survey)),
    )
    SurveyList { surveys: page.items, next: page.next }
  })
}

fn begin(caller: SignedIn<Text>, request: Request, chamber: ChamberName) -> Response {
  database.write(request, caller, (state, tx) => {
    bounds = error.found(state.chambers.get(chamber)).bounds
    id = tx.new_id()
    survey = Survey { bounds, surveyor: tx.user_id, began: tx.now }
    state.surveys.insert((chamber, id), survey)
    http.json_of(201, describe(state, chamber, id, survey))
  })
}

fn publish(
  caller: SignedIn<Text>,
  request: Request,
  chamber: ChamberName,
  survey: Str,
) -> Response {
  database.write(request, caller, (state, _) => {
    published = Survey { ..error.found(state.surveys.get((chamber, survey))), is_published: true }

    // It would hide the chamber's earlier survey, and show nothing in its place.
    if not state.has_root(chamber, survey) {
      fail error.conflict("upload the survey's root block first", code: "no_root")
    }

    state.surveys.put((chamber, survey), published)
    http.json_of(200, describe(state, chamber, survey, published))
  })
}
