// Points and boxes in the tomb's own coordinates, which are in metres.
import json { Json }

// The range has room for a map grid's coordinates, and keeps every distance finite.
pub type Metres = F64 where -10_000_000.0 <= it <= 10_000_000.0

// x, y and z.
pub type Point = [Metres; 3]

// A box whose sides run along the axes.
pub data Bounds is Json { min: Point, max: Point }

pub fn Bounds.has_volume(self) -> Bool { [0, 1, 2].all(axis => @min[axis] < @max[axis]) }

pub fn Bounds.longest_side(self) -> F64 {
  max(@max[0] - @min[0], max(@max[1] - @min[1], @max[2] - @min[2]))
}

// The distance to the nearest part of the box, which is 0 inside it.
pub fn Bounds.distance_to(self, point: Point) -> F64 {
  var squares = 0.0
  for axis in 0..3 {
    gap = point[axis] - point[axis].clamp(@min[axis], @max[axis])
    squares += gap * gap
  }

  squares.sqrt()
}

// A box includes its faces.
pub spec fn Bounds.contains(self, point: Point) -> Bool {
  every axis in 0..3 { @min[axis] <= point[axis] <= @max[axis] }
}

pub spec fn Bounds.is_inside(self, outer: Bounds) -> Bool {
  every axis in 0..3 {
    outer.min[axis] <= @min[axis] and @max[axis] <= outer.max[axis]
  }
}

// Boxes that only touch share none.
pub spec fn Bounds.shares_volume(self, other: Bounds) -> Bool {
  every axis in 0..3 {
    @min[axis] < @max[axis]
      and other.min[axis] < other.max[axis]
      and @min[axis] < other.max[axis]
      and other.min[axis] < @max[axis]
  }
}
