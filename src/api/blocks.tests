// Uploading, listing and downloading blocks.
import tasks
import server/scenarios { anonymous, kill, start }
import ../main { with_server }
import ./helpers { add_survey, begin_survey, download, publish, put_chamber, surveyor, upload }

with scenarios

test "a block comes back byte for byte, once its survey is published" {
  with_server(() => {
    _ = put_chamber("hall")
    survey = begin_survey("hall")
    every_byte = List.filled_by(256, i => u8(i))
    expect upload(survey, "r", every_byte).int_at("bytes") == 256
    expect upload(survey, "r5", "").status() == 201
    expect download(survey, "r").status() == 404

    _ = publish(survey)
    kill()
    start([])
    expect download(survey, "r").bytes() == every_byte
    expect download(survey, "r5").status() == 200 and download(survey, "r5").body == ""
    expect download(survey, "r6").status() == 404
  })
}

test "a download is only resumed with its own ETag" {
  with_server(() => {
    _ = put_chamber("niche")
    survey = add_survey("niche", "r r0")
    (root, etag) = ("/blocks/{survey}/r", download(survey, "r").header("etag"))
    resuming = anonymous().with_header("range", "bytes=4-")
    rest = resuming.with_header("if-range", etag).get(root)
    expect rest.status() == 206 and rest.body == "456789"
    for viewer in [resuming, resuming.with_header("if-range", `"other"`)] {
      whole = viewer.get(root)
      expect whole.status() == 200 and whole.body == "0123456789"
    }
  })
}

test "a block needs its survey and its parent" {
  with_server(() => {
    _ = put_chamber("hall")
    _ = put_chamber("crypt")
    survey = begin_survey("hall")
    expect upload(survey.replace("hall", "crypt"), "r", "a").status() == 404
    expect upload(survey, "r8", "a").status() == 400
    expect upload(survey, "r0", "a").text_at("error") == "no_parent"
    for cell in ["r", "r1", "r10", "r0"] { expect upload(survey, cell, "a").status() == 201 }
    expect upload(begin_survey("hall"), "r0", "a").text_at("error") == "no_parent"

    first = surveyor().get("/blocks/{survey}?limit=3")
    expect first.text_at("blocks.1.id") == "{survey}/r0"
    rest = surveyor().get("/blocks/{survey}?from={first.text_at("next")}")
    expect rest.int_at("blocks.size") == 1 and rest.text_at("blocks.0.id") == "{survey}/r10"
  })
}

test "a page lists from 1 to 1,000 blocks, with their sizes and hashes" {
  with_server(() => {
    _ = put_chamber("niche")
    survey = add_survey("niche", "r r0")
    first = surveyor().get("/blocks/{survey}?limit=1")
    expect first.int_at("blocks.size") == 1 and first.json_at("next") != "null"
    expect first.text_at("blocks.0.id") == "{survey}/r" and first.int_at("blocks.0.bytes") == 10
    expect first.text_at("blocks.0.sha256")
      == "84d89877f0d4041efb6bf91a16f0248f2fd573e6af05c19f96bedb9f882f7882"

    both = surveyor().get("/blocks/{survey}?limit=1000")
    expect both.int_at("blocks.size") == 2 and both.json_at("next") == "null"
    for limit in [0, 1_001] {
      refused = surveyor().get("/blocks/{survey}?limit={limit}")
      expect refused.status() == 400 and refused.text_at("field") == "limit"
    }
  })
}

test "a garbled `from` starts a list at its first page" {
  with_server(() => {
    _ = put_chamber("hall")
    survey = add_survey("hall", "r r0")
    _ = begin_survey("hall")
    for list in ["/surveys/hall?limit=1", "/blocks/{survey}?limit=1"] {
      first = surveyor().get(list)
      next = first.text_at("next")
      expect surveyor().get("{list}&from={next}").body != first.body
      for garbled in ["nonsense", "{next[1..]}", "%00"] {
        expect surveyor().get("{list}&from={garbled}").body == first.body
      }

      for escape in ["%FF", "%zz"] {
        expect surveyor().get("{list}&from={escape}").status() == 400
      }
    }
  })
}

test "a draft's block can be replaced, and a published survey can only gain blocks" {
  with_server(() => {
    _ = put_chamber("hall")
    survey = begin_survey("hall")
    expect upload(survey, "r", "wrong").status() == 201
    expect upload(survey, "r", "right").status() == 200
    _ = publish(survey)
    expect upload(survey, "r", "other").text_at("error") == "published"
    expect upload(survey, "r", "right").status() == 200
    expect upload(survey, "r3", "finer").status() == 201
    expect download(survey, "r").body == "right" and download(survey, "r3").body == "finer"
  })
}

test "when a replacement races with publishing, what viewers are first given never changes" {
  with_server(() => {
    _ = put_chamber("hall")
    survey = begin_survey("hall")
    _ = upload(survey, "r", "first")
    replies = simulate(only: [], () => tasks.map_index(2, i => {
      if i == 0 { return upload(survey, "r", "second") }
      _ = publish(survey)
      download(survey, "r")
    }))

    expect (replies[0].status(), replies[1].body) is (200, "second") | (409, "first")
    expect download(survey, "r").body == replies[1].body
  })
}

test "when two surveyors fill the same gap at once, one of them is refused" {
  with_server(() => {
    _ = put_chamber("hall")
    survey = add_survey("hall", "r")
    names: List<Text> = ["ann", "bo"]
    statuses = simulate(only: [], () => tasks.map_index(2, i => {
      surveyor(names[i]).call_with_bytes("PUT", "/blocks/{survey}/r0", names[i]).status()
    }))

    expect statuses.sorted() == [201, 409]
    expect download(survey, "r0").body == if statuses[0] == 201 { "ann" } else { "bo" }
  })
}
