// Points and boxes in the tomb's own coordinates, which are in metres.
import json { Json }

// The range has room for a map grid's coordinates, and keeps every distance finite.
pub type Metres = F64 where -10_000_000.0 <= it <= 10_000_000.0

// x, y and z.
pub type Point = [Metres; 3]

// A box whose sides run along the axes.
pub data Bounds is Json { min: Point, max: Point }

pub fn Bounds.has_volume(self) -> Bool { [0, 1, 2].all(axis => @min[axis] < @max[axis]) }
