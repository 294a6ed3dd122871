// Stores a tomb's scan as nested blocks, and picks the most useful ones for a viewer's budget.
// NOTES.md lists the rules that must always hold, and README.md says what checks each of them.

import cores
import settings
import system
import server/auth
import server/config
import server/http
import server/saved_state
import ./blocks
import ./layout
import ./state { database }
import ./surveys
import ./viewing

// Every route that can save anything needs a surveyor's token.
claim before http.Router.adds(_, route, _) { route.entry is :credential or not route.writes }

// So does every other route but these. Before you add one, test that it shows nothing of a draft.
claim before http.Router.adds(_, route, _) {
  route.entry is :credential
    or route.text is "GET /tomb" | "POST /plan" | "GET /blocks/:chamber/:survey/:cell"
      | "GET /healthz"
}

fn add_routes(edit router: http.Router<Text>) {
  layout.add_routes(edit router)
  surveys.add_routes(edit router)
  blocks.add_routes(edit router)
  viewing.add_routes(edit router)
  router.health("/healthz", () => true)
}

// A surveyor has keys enough to upload their whole quota twice in a day.
const store_options = saved_state.Options {
  files: blocks.quota,
  max_idempotency_keys_per_caller: 2_000_000,
}

fn main() { serve(store_options) }

// Tests pass limits that are small enough to reach.
fn serve(options: saved_state.Options) {
  system.private_file_modes()  // so that this machine's other users can't read what it saves
  host = settings.host("HOST") else "127.0.0.1"
  port = settings.port("PORT") else 8080
  surveyors = config.tokens_from_env("SURVEYOR_TOKENS")
  http_config = http.Config { max_body: 65_536 }

  // Check the settings first, since opening the data may upgrade it, and that can't be undone.
  http_config.validate(host)
  with saved_state.Store = database.open(options) {
    cores.each(config.core_count(port), _ => {
      http.serve(
        host,
        port,
        http_config,
        request => auth.by_token(request.bearer(), surveyors),
        http.coded_errors,
        add_routes,
        store: database.upkeep(),
      )
    })
  }
}
