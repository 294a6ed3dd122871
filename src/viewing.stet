// The route by which a viewer asks what to download.
import server/http { Anyone, Request, Response }
import server/verbs { Verbs }
import ./planner
import ./state { database }
import ./view { View }

const max_listed = 10_000

pub fn add_routes(edit router: http.Router<Text>) {
  // This saves nothing. It's a POST because the held blocks wouldn't fit in a URL, and its body has
  // room for the most that a view may list, with the longest ids. Such a view takes longer than a
  // request's usual CPU time. `slow` alone wouldn't do, since a request that reaches its limit just
  // outside `database.read` is still stopped, with a 500.
  options = http.Options { max_body: 16 << 20, cpu: 5s, slow: :cut }
  router.with(options, group => group.read("POST /plan", plan))
}

// The view is parsed and the reply written inside the read too, where they hold up no other
// request.
fn plan(_: Anyone, request: Request, view: http.Later<View>) -> Response {
  database.read(request, state => http.json_of(200, planner.plan(state, view.read(), max_listed)))
}
