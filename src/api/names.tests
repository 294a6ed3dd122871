// The chambers' names and the cells that a path may have.
import server/scenarios { Reply, anonymous }
import ../main { with_server }
import ./helpers {
  begin_survey, download, publish, put_chamber, surveyor, upload, with_surveyed_hall,
}

with scenarios

const name_rule = "1 to 64 lower-case letters, digits, hyphens or underscores"
const cell_rule = "r and then up to 20 digits from 0 to 7"

fn expect_refusal(reply: Reply, field: Str, rule: Str) {
  expect reply.status() == 400 and reply.text_at("field") == field
  expect reply.text_at("message").contains(rule)
}

test "a surveyor is told why a new chamber's name isn't allowed" {
  with_server(() => {
    for name in ["KV62-J", "burial%20chamber", "a".repeat(65)] {
      expect_refusal(put_chamber(name), "chamber", name_rule)
      expect anonymous().put("/chambers/{name}", `{"min":[0,0,0],"max":[1,1,1]}`).status() == 401
    }

    expect anonymous().get("/tomb").int_at("chambers.size") == 0
  })
}

test "a surveyor is told why a new block's cell isn't allowed" {
  with_server(() => {
    _ = put_chamber("hall")
    draft = begin_survey("hall")
    for cell in ["r8", "0", "r{"0".repeat(21)}"] {
      expect_refusal(upload(draft, cell, "a"), "cell", cell_rule)
      expect anonymous().put("/blocks/{draft}/{cell}", "a").status() == 401
    }
  })
}

test "an upload's cell is refused before its survey is looked up" {
  with_server(() => {
    _ = put_chamber("niche")
    expect_refusal(upload("niche/nothing", "r8", "a"), "cell", cell_rule)
    expect upload("niche/nothing", "r", "a").status() == 404
  })
}

test "a name with an encoded slash is an odd path, whoever sends it" {
  with_server(() => {
    for caller in [surveyor(), anonymous()] {
      reply = caller.put("/chambers/a%2Fb", `{"min":[0,0,0],"max":[1,1,1]}`)
      expect reply.status() == 400 and reply.text_at("error") == "odd_path"
      expect not reply.body.contains(`"field"`)
    }
  })
}

// As they're written in a URL: what names and cells are made of, and what they mustn't have.
const path_parts: [Str] = ["r", "0", "7", "8", "z", "-", "_", "R", "a.b", "%20", "%25", "%C3%A9"]

type PathPart = Int where 0 <= it < path_parts.size
type PathParts = List<PathPart> where 1 <= it.size <= 4
type Padding = Int where 0 <= it <= 65

test "any name or cell is either saved, or refused with its rule" (
  parts: PathParts,
  zeros: Padding,
) {
  word = parts.map(at => path_parts[at]).join("") + "0".repeat(zeros)
  is_name = word.size <= 64 and word.bytes.all(byte => byte is 'a'..='z' | '0'..='9' | '-' | '_')
  is_cell = word.size <= 21 and word[0] == 'r' and word[1..].bytes.all(byte => byte is '0'..='7')
  with_server(() => {
    chamber = put_chamber(word)
    if is_name {
      expect chamber.status() == 201
    } else {
      expect_refusal(chamber, "chamber", name_rule)
    }

    _ = put_chamber("hall")
    draft = begin_survey("hall")
    if not is_cell {
      return expect_refusal(upload(draft, word, "a"), "cell", cell_rule)
    }

    for size in 1..=word.size { expect upload(draft, word[..size], "a").status() == 201 }
  })
}

test "a name or a cell that's only looked up isn't found" {
  with_surveyed_hall(survey => {
    misnamed = survey.replace("hall", "Hall")
    for reply in [
      download(survey, "r8"),
      download(misnamed, "r"),
      upload(misnamed, "r", "a"),
      publish(misnamed),
      surveyor().get("/blocks/{misnamed}"),
      surveyor().get("/surveys/Hall"),
      surveyor().post("/surveys/Hall", ""),
      surveyor().put("/doorways/hall/Hall", ""),
      surveyor().delete("/chambers/Hall"),
    ] {
      expect reply.status() == 404
    }
  })
}
