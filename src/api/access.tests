// What a stranger may call, and what they can learn of drafts.
import server/scenarios { anonymous, move_clock }
import server/two_worlds
import ../main { with_server }
import ./helpers { add_survey, ask_for_plan, begin_survey, download, put_chamber, surveyor, upload }

with scenarios

const viewers_routes = [
  "GET /tomb",
  "POST /plan",
  "GET /blocks/:chamber/:survey/:cell",
  "GET /healthz",
]

test "every route but the viewers' refuses a stranger, and none saves anything for one" {
  with_server(() => {
    for name in ["hall", "crypt"] { _ = put_chamber(name) }
    _ = surveyor().put("/doorways/hall/crypt", "")
    draft = begin_survey("hall")
    _ = upload(draft, "r", "a")
    values: List<Text> = ["hall", "crypt", draft.trim_prefix("hall/"), "r"]
    (routes, rows) = (scenarios.served_routes(), scenarios.stored_rows())
    expect routes.has(("PUT", "/blocks/:chamber/:survey/:cell")) and not rows.is_empty()

    for (method, pattern) in routes {
      is_public = viewers_routes.has("{method} {pattern}")
      body = if method == "GET" { "" } else { `{"min":[0,0,0],"max":[1,1,1]}` }
      for path in scenarios.fill_in_path(pattern, values) {
        for stranger in [anonymous(), surveyor("eve")] {
          expect (stranger.call(method, path, body).status() == 401) == not is_public
        }
      }
    }

    expect scenarios.stored_rows() == rows
  })
}

// Asks as a viewer who has learned a draft's id, and probes for its blocks.
fn probe(published: Str, draft: Str) {
  for budget in [0, 10, 1_000] {
    _ = ask_for_plan(budget: budget)
    _ = ask_for_plan(budget: budget, held: ["{published}/r"])
    _ = ask_for_plan(budget: budget, held: ["{draft}/r"])
    _ = ask_for_plan(budget: budget, held: ["{published}/r", "{draft}/r0"])
  }

  for cell in ["r", "r0", "r1"] { _ = download(draft, cell) }
}

test "a viewer can't tell what a draft holds" {
  set_time_limit(5m)
  chamber = each("hall", "crypt")
  two_worlds.run(with_server, worlds => {
    _ = put_chamber("hall")
    _ = put_chamber("crypt", x: 8)
    published = add_survey("hall", "r r0")
    draft = begin_survey(chamber)

    // Ids count upward while the clock is behind, so a later survey's might count the uploads.
    move_clock(-24h)
    _ = worlds.secretly(owner: surveyor(), outsiders: [anonymous()], () => {
      _ = upload(draft, "r", "coarse")
      _ = upload(draft, "r0", "finer")
      upload(draft, "r03", "finest")
    })

    probe(published, draft)
    probe(add_survey("hall", "r r0"), draft)
  })
}

test "a viewer can't tell that a draft has begun" {
  set_time_limit(5m)
  chamber = each("hall", "crypt")
  two_worlds.run(with_server, worlds => {
    _ = put_chamber("hall")
    _ = put_chamber("crypt", x: 8)
    earlier = add_survey("hall", "r r0")
    begun = worlds.secretly(
      owner: surveyor(),
      outsiders: [anonymous()],
      () => surveyor().post("/surveys/{chamber}", ""),
    )
    draft = "{chamber}/{begun.text_at("id")}"
    probe(earlier, draft)
    probe(add_survey("hall", "r r0"), draft)
  })
}
