// What becomes of blocks when the server crashes, or its disk fails.
import tasks
import server/scenarios { kill, start }
import ../main { with_server }
import ./helpers {
  Damage, add_survey, ask_for_plan, begin_survey, block_files, damage_block_files, download, listed,
  publish, put_chamber, upload,
}

with scenarios

test "uploading a published block again brings back its lost file" {
  with_server(() => {
    _ = put_chamber("hall")
    survey = add_survey("hall", "r")
    for path in block_files() { scenarios.remove_file(path) }
    expect download(survey, "r").status() == 503

    expect upload(survey, "r", "0123456789").status() == 200
    expect download(survey, "r").body == "0123456789"
  })
}

table Scan | contents: Str {
  blank    | ""
  rough    | "rough"
  clean    | "clean"
}

type Step = uploaded(Scan) | damaged(Damage) | published | crashed
type Steps = List<Step> where it.size <= 6

test "whatever came before, viewers get the bytes of the last upload that was acknowledged" (
  first: Scan,
  steps: Steps,
) {
  with_server(() => {
    _ = put_chamber("hall")
    survey = begin_survey("hall")
    expect upload(survey, "r", first.contents).status() == 201
    var stored = first, is_published = false
    for step in steps {
      match step {
        :uploaded(scan) => {
          is_refused = is_published and scan != stored
          expect upload(survey, "r", scan.contents).status() == if is_refused { 409 } else { 200 }
          if not is_refused { stored = scan }
        }
        :damaged(damage) => damage_block_files(damage)
        :published => {
          expect publish(survey).status() == 200
          is_published = true
        }
        :crashed => {
          kill()
          start([])
        }
      }
    }

    expect upload(survey, "r", stored.contents, by: "bo").status() == 200
    expect publish(survey).status() == 200
    expect download(survey, "r").body == stored.contents
  })
}

test "a viewer gets a block even while it's being uploaded again" {
  is_damaged = each(false, true)
  with_server(() => {
    _ = put_chamber("hall")
    survey = add_survey("hall", "r")

    // The download starts on the old file, and is held up until that has been replaced.
    old_file = block_files()[0]
    if is_damaged { damage_block_files(:altered) }
    scenarios.set_disk_fault(:stalled(old_file))
    replies = tasks.map_index(2, i => {
      if i == 0 { return download(survey, "r") }
      scenarios.wait(100ms)
      repeated = upload(survey, "r", "0123456789")
      scenarios.set_disk_fault(:ok)
      repeated
    })

    expect replies[0].body == "0123456789" and replies[1].status() == 200
  })
}

test "whatever fails, an acknowledged block is kept, and a listed one can be downloaded" {
  set_time_limit(120s)
  with_server(() => {
    _ = put_chamber("hall")
    survey = add_survey("hall", "r")
    replies = simulate(() => tasks.map_index(2, i => upload(survey, "r{i}", "block {i}")))

    offered = listed(ask_for_plan(budget: 100))
    for i, reply in replies {
      is_offered = offered.has("{survey}/r{i}")
      if reply.end is :status(201) { expect is_offered }
      if is_offered { expect download(survey, "r{i}").body == "block {i}" }
      expect upload(survey, "r{i}", "block {i}").status() == if is_offered { 200 } else { 201 }
    }
  })
}

test "whatever fails, uploading a published block again doesn't lose it" {
  set_time_limit(120s)
  with_server(() => {
    _ = put_chamber("hall")
    survey = add_survey("hall", "r")
    _ = simulate(() => upload(survey, "r", "0123456789"))
    expect download(survey, "r").body == "0123456789"
  })
}
