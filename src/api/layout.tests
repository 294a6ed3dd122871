// Chambers and doorways.
import server/scenarios { anonymous, kill, start }
import ../main { with_server }
import ./helpers { put_chamber, surveyor }

with scenarios

test "a chamber is created once, and survives a crash" {
  with_server(() => {
    expect put_chamber("hall").status() == 201
    kill()
    start([])
    moved = put_chamber("hall", x: 2)
    expect moved.status() == 200
    expect moved.json_at("bounds") == `{"min":[2,0,0],"max":[10,8,8]}`
  })
}

test "a chamber needs a plain name and a box with some volume" {
  with_server(() => {
    expect put_chamber("Great%20Hall").status() == 400
    for bounds in [
      `{"min":[0,0,0],"max":[1,0,1]}`,
      `{"min":[2,0,0],"max":[1,1,1]}`,
      `{"min":[0,0],"max":[1,1]}`,
      `{"min":[0,0,0],"max":[1e300,1,1]}`,
    ] {
      expect surveyor().put("/chambers/hall", bounds).status() == 400
    }
  })
}

test "a doorway leads both ways, and goes with either of its chambers" {
  with_server(() => {
    for name in ["hall", "crypt", "annex"] { _ = put_chamber(name) }
    for path in ["hall/crypt", "crypt/hall", "annex/hall", "annex/crypt"] {
      expect surveyor().put("/doorways/{path}", "").status() == 204
    }

    expect surveyor().put("/doorways/hall/hall", "").status() == 400
    expect surveyor().put("/doorways/hall/well", "").status() == 404
    expect anonymous().get("/tomb").int_at("doorways.size") == 3

    expect surveyor().delete("/doorways/hall/annex").status() == 204
    expect surveyor().delete("/doorways/hall/annex").status() == 404
    expect anonymous().get("/tomb").json_at("doorways") == `[["annex","crypt"],["crypt","hall"]]`

    expect surveyor().delete("/chambers/crypt").status() == 204
    expect surveyor().delete("/chambers/crypt").status() == 404
    tomb = anonymous().get("/tomb")
    expect tomb.int_at("chambers.size") == 2 and tomb.int_at("doorways.size") == 0
  })
}
