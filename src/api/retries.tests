// Writes that have an `Idempotency-Key`.
import server/scenarios { kill, start }
import ../main { with_server }
import ./helpers {
  add_survey, begin_survey, damage_block_files, download, is_on_offer, publish, put_chamber,
  surveyor, upload, with_key, with_small_quota, with_surveyed_hall,
}

with scenarios

test "a repeated key gets the first reply, so mending a block takes a new key or none" {
  has_new_key = each(false, true)
  with_server(() => {
    _ = put_chamber("hall")
    survey = begin_survey("hall")
    root = "/blocks/{survey}/r"
    first = with_key("first").put(root, "coarse")
    _ = publish(survey)
    damage_block_files(:lost)

    repeat = with_key("first").put(root, "coarse")
    expect repeat.status() == 201 and repeat.body == first.body
    expect repeat.contains("x-already-done") and download(survey, "r").status() == 503
    expect with_key("first").put("{root}0", "finer").text_at("error") == "key_reused"

    mender = if has_new_key { with_key("second") } else { surveyor() }
    expect mender.put(root, "coarse").status() == 200
    expect download(survey, "r").body == "coarse"
  })
}

test "a repeated key's reply says whether the survey was the latest the first time" {
  with_server(() => {
    _ = put_chamber("hall")
    earlier = begin_survey("hall")
    _ = upload(earlier, "r", "a")
    first = with_key("publish").post("/surveys/{earlier}/publish", "")
    later = add_survey("hall", "r")
    expect with_key("publish").post("/surveys/{earlier}/publish", "").body == first.body
    expect publish(earlier).json_at("is_latest") == "false" and is_on_offer(later)
  })
}

test "a refused write doesn't use up its key, and one that's saved keeps it through a crash" {
  with_surveyed_hall(survey => {
    path = "/blocks/{survey}/r10"
    refused = with_key("k").put(path, "a")
    expect refused.status() == 409 and refused.text_at("error") == "no_parent"
    expect upload(survey, "r1", "a").status() == 201
    saved = with_key("k").put(path, "a")
    expect saved.status() == 201 and not saved.contains("x-already-done")

    kill()
    start([])
    repeat = with_key("k").put(path, "a")
    expect repeat.status() == 201 and repeat.body == saved.body
    expect repeat.contains("x-already-done")
  })
}

test "a surveyor whose keys are used up waits a day, unless they repeat one or send none" {
  with_small_quota(survey => {
    for cell in ["r", "r0", "r1"] {
      expect with_key(cell).put("/blocks/{survey}/{cell}", "a").status() == 201
    }

    expect with_key("publish").post("/surveys/{survey}/publish", "").status() == 200
    refused = with_key("begin").post("/surveys/hall", "")
    expect refused.status() == 429 and refused.text_at("error") == "too_many"

    expect with_key("r").put("/blocks/{survey}/r", "a").status() == 201
    expect surveyor().post("/surveys/hall", "").status() == 201
    expect with_key("begin", "bo").post("/surveys/hall", "").status() == 201
    scenarios.wait(25h)
    expect with_key("begin").post("/surveys/hall", "").status() == 201
  })
}
