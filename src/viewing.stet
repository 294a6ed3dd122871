// The route by which a viewer asks what to download.
import server/http { Anyone, Request }
import server/verbs { Verbs }
import ./planner { Plan, View }
import ./state { database }

const max_listed = 10_000

pub fn add_routes(edit router: http.Router<Text>) {
  // This saves nothing. It's a POST because the held blocks wouldn't fit in a URL, and its body has
  // room for the most that a view may list, with the longest ids. Such a view takes longer than a
  // request's usual CPU time, so it's let run on behind other work.
  options = http.Options { max_body: 16 << 20, slow: :cut }
  router.with(options, group => group.read("POST /plan", plan))
}

fn plan(_: Anyone, request: Request, view: View) -> Plan {
  database.read(request, state => planner.plan(state, view, max_listed))
}
