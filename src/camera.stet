// Which way a viewer is looking, and which boxes that leaves out of view.
import json { Json }
import math
import vectors { Vec3, vec3 }
import ./geometry { Bounds, Point }

pub type Direction = Point where vector(it).length() >= 0.001, "must be at least 0.001 long"
pub type Degrees = F64 where 1.0 <= it <= 179.0

// Each angle is the full one, between two opposite sides of the view.
pub data Camera is Json {
  forward: Direction,
  up: Direction,
  horizontal: Degrees,
  vertical: Degrees,
}
  where not are_in_line(forward, up),
    "must have an up that's over 0.01 degrees from forward and from its opposite"

fn vector(point: Point) -> Vec3<F64> { vec3(F64(point[0]), point[1], point[2]) }

fn are_in_line(one: Point, other: Point) -> Bool {
  (a, b) = (vector(one), vector(other))
  a.cross(b).length() <= F64(0.01).to_radians().sin() * a.length() * b.length()
}

// What a camera sees: five planes through its tip, each with a unit normal that points inward.
pub type Pyramid { tip: Point, normals: [Vec3<F64>; 5] }

pub fn Camera.pyramid_at(self, tip: Point) -> Pyramid {
  ahead = unit(vector(@forward))
  right = unit(exact_cross(vector(@forward), vector(@up)))
  above = right.cross(ahead)
  (left_side, right_side) = opposite_sides(ahead, right, @horizontal)
  (bottom, top) = opposite_sides(ahead, above, @vertical)
  Pyramid { tip, normals: [ahead, left_side, right_side, bottom, top] }
}

fn unit(v: Vec3<F64>) -> Vec3<F64> {
  v.normalize() else panic("a camera's vectors are neither short nor in line")
}

// The usual cross product loses four digits if the vectors are nearly in line, and that would move
// a far-off part of a plane by more than a micrometre.
fn exact_cross(a: Vec3<F64>, b: Vec3<F64>) -> Vec3<F64> {
  vec3(
    math.exact_dot([a.y, -a.z], [b.z, b.y]),
    math.exact_dot([a.z, -a.x], [b.x, b.z]),
    math.exact_dot([a.x, -a.y], [b.y, b.x]),
  )
}

fn opposite_sides(ahead: Vec3<F64>, across: Vec3<F64>, angle: Degrees) -> (Vec3<F64>, Vec3<F64>) {
  half = angle.to_radians() / 2.0
  (along, inward) = (ahead.scale(half.sin()), across.scale(half.cos()))
  (along + inward, along - inward)
}

// Half of the micrometre within which either answer will do. So rounding doesn't decide for a box
// that just touches a plane.
const margin = 0.000_000_5

// Whether the box lies wholly beyond one of the planes.
pub fn Pyramid.misses(self, box: Bounds) -> Bool {
  (low, high) = (vector(box.min) - vector(@tip), vector(box.max) - vector(@tip))
  @normals.any(normal => {
    // This is how far inside the plane the box's innermost corner is.
    inside = normal.times(low).max(normal.times(high))
    inside.x + inside.y + inside.z < -margin
  })
}
