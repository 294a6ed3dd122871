// Each surveyor's quota of bytes and blocks.
import tasks
import server/scenarios { kill, start }
import ./helpers { begin_survey, download, publish, surveyor, upload, with_small_quota }

with scenarios

test "a surveyor may fill their quota of bytes, and no more, and it's theirs alone" {
  with_small_quota(survey => {
    expect upload(survey, "r", "a".repeat(60)).status() == 201
    expect upload(survey, "r0", "b".repeat(41)).text_at("error") == "over_quota"
    expect upload(survey, "r0", "b".repeat(40)).status() == 201

    kill()
    start([])
    refused = upload(begin_survey("hall"), "r", "c")
    expect refused.status() == 403 and refused.text_at("error") == "over_quota"
    expect upload(survey, "r1", "d".repeat(100), by: "bo").status() == 201
  })
}

test "a surveyor may fill their quota of blocks, and an empty one counts" {
  with_small_quota(survey => {
    for cell in ["r", "r0", "r1"] { expect upload(survey, cell, "").status() == 201 }
    kill()
    start([])
    refused = upload(survey, "r2", "")
    expect refused.status() == 507 and refused.text_at("error") == "too_many_files"
    expect upload(survey, "r2", "", by: "bo").status() == 201
  })
}

test "with a full quota, a surveyor can still repeat an upload, replace a block and publish" {
  with_small_quota(survey => {
    for (cell, size) in [("r", 60), ("r0", 40), ("r1", 0)] {
      expect upload(survey, cell, "a".repeat(size)).status() == 201
    }

    expect upload(survey, "r", "a".repeat(60)).status() == 200
    expect upload(survey, "r", "b".repeat(61)).status() == 403

    // A smaller block gives back the difference.
    expect upload(survey, "r0", "c".repeat(10)).status() == 200
    expect upload(survey, "r1", "d".repeat(30)).status() == 200
    expect publish(survey).status() == 200
    expect download(survey, "r").body == "a".repeat(60)
  })
}

test "a block counts against the surveyor who sent it last" {
  with_small_quota(survey => {
    expect upload(survey, "r", "a".repeat(100)).status() == 201
    _ = publish(survey)
    expect upload(survey, "r", "a".repeat(100), by: "bo").status() == 200
    expect upload(survey, "r0", "b", by: "bo").text_at("error") == "over_quota"
    expect upload(survey, "r0", "b").status() == 201

    expect upload(survey, "r", "a".repeat(100)).text_at("error") == "over_quota"
    expect download(survey, "r").body == "a".repeat(100)
  })
}

test "uploads at once can't take a surveyor past their quota" {
  with_small_quota(survey => {
    _ = upload(survey, "r", "a".repeat(60))
    statuses = simulate(
      only: [],
      () => tasks.map_index(2, i => upload(survey, "r{i}", "b".repeat(30)).status()),
    )
    expect statuses.sorted() == [201, 403]
    expect surveyor().get("/blocks/{survey}").int_at("blocks.size") == 2
  })
}
