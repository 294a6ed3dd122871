import ./camera { Camera }
import ./octree { Octant }
import ./state { Chamber, Doorway, doorway_key }

fn cube_at(x: F64) -> Bounds { Bounds { min: [x, 0.0, 0.0], max: [x + 8.0, 8.0, 8.0] } }

// Chambers a to d are in a row and e is beyond a gap. Nothing leads to f, which is beside e.
fn counts_at(x: F64) -> Text {
  var state = State {}
  for (name, from) in [("a", 0.0), ("b", 8.0), ("c", 16.0), ("d", 24.0), ("e", 40.0), ("f", 48.0)] {
    state.chambers.put(name, Chamber { bounds: cube_at(from) })
  }

  for (one, other) in [("a", "b"), ("b", "c"), ("c", "d"), ("d", "e"), ("d", "b")] {
    state.doorways.put(doorway_key(one, other), Doorway {})
  }

  count_doorways(state, [x, 4.0, 4.0]).map((name, count) => "{name}{count}").sorted().join(" ")
}

test "doorways are counted along the shortest way" {
  expect counts_at(4.0) == "a0 b1 c2 d2 e3"
  expect counts_at(44.0) == "a3 b2 c2 d1 e0"
  expect counts_at(50.0) == "f0"
}

test "a viewer is in the nearest chamber, or in both on a tie" {
  expect counts_at(-100.0) == "a0 b1 c2 d2 e3"
  expect counts_at(33.0) == "a2 b1 c1 d0 e1"
  expect counts_at(8.0) == "a0 b0 c1 d1 e2"
}

expect count_doorways(State {}, [0.0, 0.0, 0.0]).is_empty()

test "usefulness falls with distance, doorways and depth" {
  expect usefulness(cube_at(0.0), octree.root, [4.0, 4.0, 4.0], 0) == 8.0
  expect usefulness(cube_at(0.0), octree.root, [17.0, 20.0, 4.0], 0) == 0.5
  expect usefulness(cube_at(0.0), octree.root, [4.0, 4.0, 4.0], 3) == 1.0
  expect usefulness(cube_at(0.0), Cell { code: 8 }, [7.0, 0.0, 0.0], 0) == 1.0
}

test "a cell is never more useful than its parent" (
  whole: Bounds,
  position: Point,
  octants: List<Octant>,
  doorways: u8,
  camera: Camera?,
) {
  if not whole.has_volume() { return }
  in_view = camera.map(its => its.pyramid_at(position))
  var parent = octree.root
  for octant in octants {
    child = parent.child(octant) else return
    expect usefulness(whole, child, position, doorways, in_view)
      <= usefulness(whole, parent, position, doorways, in_view)
    parent = child
  }
}
