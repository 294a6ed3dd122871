import random

fn speck(at: Vec3<F64>) -> Bounds { Bounds { min: [at.x, at.y, at.z], max: [at.x, at.y, at.z] } }

const along_x = Camera {
  forward: [1.0, 0.0, 0.0],
  up: [0.0, 0.0, 1.0],
  horizontal: 90.0,
  vertical: 60.0,
}

fn is_missed(min: Point, max: Point) -> Bool {
  along_x.pyramid_at([0.0, 0.0, 0.0]).misses(Bounds { min, max })
}

test "a box is out of view only if one plane has all of it beyond" {
  expect not is_missed([5.0, -1.0, -1.0], [6.0, 1.0, 1.0])
  expect is_missed([1.0, 2.1, 0.0], [2.0, 3.0, 1.0])
    and is_missed([1.0, -3.0, 0.0], [2.0, -2.1, 1.0])
  expect is_missed([1.0, 0.0, 1.2], [2.0, 1.0, 3.0])
    and is_missed([1.0, 0.0, -3.0], [2.0, 1.0, -1.2])

  // None of this one's corners is in view.
  expect not is_missed([1.0, -9.0, -9.0], [2.0, 9.0, 9.0])

  // This wall is behind the viewer, but reaches past all four sides.
  expect is_missed([-2.0, -9.0, -9.0], [-1.0, 9.0, 9.0])
}

test "a box that touches a plane is in view" {
  expect not is_missed([1.0, 2.0, 0.0], [2.0, 3.0, 1.0])
  expect not is_missed([1.0, -3.0, 0.0], [2.0, -2.0, 1.0])
  expect not is_missed([-2.0, -9.0, -9.0], [0.0, 9.0, 9.0])
}

test "each side is right to a micrometre, 9,000 km away and with `up` nearly in line" (seed: u64) {
  var rng = random.new(seed)
  forward = vec3(1.0 + rng.float(), -1.0 - rng.float(), 1.0 + rng.float())
  up = forward + vec3(0.0005, 0.0005, 0.0005 * rng.float())
  (horizontal, vertical) = (1.0 + 178.0 * rng.float(), 1.0 + 178.0 * rng.float())
  camera = Camera { forward: speck(forward).min, up: speck(up).min, horizontal, vertical }
  pyramid = camera.pyramid_at([0.0, 0.0, 0.0])

  // This difference is exact, and is far from being in line with `forward`.
  right = unit(forward.cross(up - forward))
  (ahead, above) = (unit(forward), unit(right.cross(forward)))
  for (across, angle, along, other_angle) in [
    (right, horizontal, above, vertical),
    (above, vertical, right, horizontal),
  ] {
    for sign in [1.0, -1.0] {
      (sin, cos) = ((angle / 2.0).to_radians().sin(), (angle / 2.0).to_radians().cos())
      outward = across.scale(sign * cos) - ahead.scale(sin)

      // Halfway from the middle of the side to its edge, so that a twist about `forward` shows.
      aside = along.scale(cos * (other_angle / 2.0).to_radians().tan() / 2.0)
      on_side = unit(ahead.scale(cos) + across.scale(sign * sin) + aside).scale(9_000_000.0)
      expect pyramid.misses(speck(on_side + outward.scale(0.000_001)))
      expect not pyramid.misses(speck(on_side - outward.scale(0.000_001)))
    }
  }
}

test "any camera that's accepted sees what's straight ahead, and not what's behind" (
  camera: Camera,
) {
  (pyramid, ahead) = (camera.pyramid_at([0.0, 0.0, 0.0]), vector(camera.forward))
  expect not pyramid.misses(speck(ahead)) and pyramid.misses(speck(-ahead))
}
