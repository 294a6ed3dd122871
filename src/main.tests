// These tests run the real server on a simulated network, disk and clock.
import server/scenarios { Reply, TestClient, anonymous, as_user, kill, start }

with scenarios

fn with_server(scene: fn()) {
  tokens = "SURVEYOR_TOKENS=ann:ann-0123456789abcdef,bo:bo-0123456789abcdef"
  scenarios.run(main, settings: [tokens], scene)
}

fn surveyor(name: Str = "ann") -> TestClient {
  as_user(name).with_header("authorization", "Bearer {name}-0123456789abcdef")
}

// Saves a chamber that's an 8 m cube, starting at `x`.
fn put_chamber(name: Str, x: Int = 0) -> Reply {
  surveyor().put("/chambers/{name}", "\{\"min\":[{x},0,0],\"max\":[{x + 8},8,8]}")
}

test "a chamber is created once, and survives a crash" {
  with_server(() => {
    expect put_chamber("hall").status() == 201
    kill()
    start([])
    moved = put_chamber("hall", x: 2)
    expect moved.status() == 200
    expect moved.json_at("bounds") == `{"min":[2,0,0],"max":[10,8,8]}`
  })
}

test "a chamber needs a plain name and a box with some volume" {
  with_server(() => {
    expect put_chamber("Great%20Hall").status() == 404
    for bounds in [
      `{"min":[0,0,0],"max":[1,0,1]}`,
      `{"min":[2,0,0],"max":[1,1,1]}`,
      `{"min":[0,0],"max":[1,1]}`,
      `{"min":[0,0,0],"max":[1e300,1,1]}`,
    ] {
      expect surveyor().put("/chambers/hall", bounds).status() == 400
    }
  })
}

test "only a surveyor changes anything" {
  with_server(() => {
    for stranger in [anonymous(), surveyor("eve")] {
      expect stranger.put("/chambers/hall", `{"min":[0,0,0],"max":[1,1,1]}`).status() == 401
    }
  })
}
