// Points and boxes in the tomb's own coordinates, which are in metres.
import json { Json }

// The range has room for a map grid's coordinates, and keeps every distance finite.
pub type Metres = F64 where -10_000_000.0 <= it <= 10_000_000.0

// x, y and z.
pub type Point = [Metres; 3]

// A box whose sides run along the axes.
pub data Bounds is Json { min: Point, max: Point }

pub fn Bounds.has_volume(self) -> Bool { [0, 1, 2].all(axis => @min[axis] < @max[axis]) }

pub fn Bounds.longest_side(self) -> F64 {
  max(@max[0] - @min[0], max(@max[1] - @min[1], @max[2] - @min[2]))
}

// The distance to the nearest part of the box, which is 0 inside it.
pub fn Bounds.distance_to(self, point: Point) -> F64 {
  var squares = 0.0
  for axis in 0..3 {
    gap = point[axis] - point[axis].clamp(@min[axis], @max[axis])
    squares += gap * gap
  }

  squares.sqrt()
}

// The part of this box that's outside `other`, as up to six pieces: what's below it in x and what's
// above, and then the same of what's left in y, and in z. If they share no volume, it isn't cut.
pub fn Bounds.outside(self, other: Bounds) -> List<Bounds> {
  claim result.size == @count_outside(other)
  claim every piece in result { piece.is_inside(self) and not piece.shares_volume(other) }
  claim every piece in result { piece.has_volume() or not @has_volume() }
  claim are_apart(result)
  claim every point: Point {
    if @contains(point) and not other.contains(point) {
      any piece in result { piece.contains(point) }
    }
  }

  if not @intersection(other).has_volume() { return [self] }
  var rest = copy self, pieces = List<Bounds>()
  for axis in 0..3 {
    invariant rest.is_inside(self) and rest.shares_volume(other)

    // What's left is within `other` on the axes that are done, and untouched on the rest.
    invariant every cut in 0..axis {
      other.min[cut] <= rest.min[cut] and rest.max[cut] <= other.max[cut]
    }

    invariant every uncut in axis..3 {
      rest.min[uncut] == @min[uncut] and rest.max[uncut] == @max[uncut]
    }

    invariant every piece in pieces {
      piece.is_inside(self) and not piece.shares_volume(other) and not piece.shares_volume(rest)
    }

    invariant are_apart(pieces)
    invariant every point: Point {
      if @contains(point) and not rest.contains(point) {
        any piece in pieces { piece.contains(point) }
      }
    }

    if rest.min[axis] < other.min[axis] {
      var below = copy rest
      below.max[axis] = other.min[axis]
      rest.min[axis] = other.min[axis]
      pieces.push(below)
    }

    if other.max[axis] < rest.max[axis] {
      var above = copy rest
      above.min[axis] = other.max[axis]
      rest.max[axis] = other.max[axis]
      pieces.push(above)
    }
  }

  pieces
}

pub fn Bounds.intersection(self, other: Bounds) -> Bounds {
  var common = copy self
  for axis in 0..3 {
    common.min[axis] = max(@min[axis], other.min[axis])
    common.max[axis] = min(@max[axis], other.max[axis])
  }

  common
}

// There's a piece for each face that sticks out.
pub spec fn Bounds.count_outside(self, other: Bounds) -> Int {
  if not @shares_volume(other) { return 1 }
  range_list(0, 3).sum(axis => @faces_outside(other, axis))
}

spec fn Bounds.faces_outside(self, other: Bounds, axis: Int) -> Int {
  if not (0 <= axis < 3) { return 0 }
  Int(@min[axis] < other.min[axis]) + Int(other.max[axis] < @max[axis])
}

// A box contains the points on its faces, but doesn't surround them.
pub spec fn Bounds.contains(self, point: Point) -> Bool {
  every axis in 0..3 { @min[axis] <= point[axis] <= @max[axis] }
}

pub spec fn Bounds.surrounds(self, point: Point) -> Bool {
  every axis in 0..3 { @min[axis] < point[axis] < @max[axis] }
}

pub spec fn Bounds.is_inside(self, outer: Bounds) -> Bool {
  every axis in 0..3 {
    outer.min[axis] <= @min[axis] and @max[axis] <= outer.max[axis]
  }
}

// Boxes that only touch share none.
pub spec fn Bounds.shares_volume(self, other: Bounds) -> Bool {
  every axis in 0..3 {
    @min[axis] < @max[axis]
      and other.min[axis] < other.max[axis]
      and @min[axis] < other.max[axis]
      and other.min[axis] < @max[axis]
  }
}

pub spec fn are_apart(boxes: [Bounds]) -> Bool {
  every at, box in boxes {
    every earlier in 0..at { not box.shares_volume(boxes[earlier]) }
  }
}
