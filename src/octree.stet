// The nested boxes of a survey. The root is the whole chamber, and each box divides into eight.
import ./geometry { Bounds, Point }

pub const max_depth = 20

// Which eighth of a box: add 1 for the upper half in x, 2 in y and 4 in z.
pub type Octant = Int where 0 <= it <= 7

// In octal, a 1 and then the octant that's taken at each level. So siblings have consecutive codes,
// and a parent's code is below its children's.
pub type Code = Int where 1 <= it < 2 << (3 * max_depth)

// One box of an octree. It's written as "r" and then its octants, as in "r", "r0" and "r07".
pub data Cell { code: Code }

pub const root = Cell { code: 1 }

pub Cell is Shown {
  fn text(self) -> Text { "r{@code.to_radix(8, 1)[1..]}" }
}

pub Cell is FromText {
  misfit = "must be r and then up to 20 digits from 0 to 7"

  fn read(text: Str) -> Cell? {
    var cell = root
    for digit in (try text.strip_prefix("r")).bytes {
      cell = try cell.child(try Octant.of(Int(digit) - '0'))
    }

    cell
  }
}

pub fn Cell.parent(self) -> Cell? {
  if @code < 8 { none } else { Cell { code: @code / 8 } }
}

// Returns none below the deepest level.
pub fn Cell.child(self, octant: Octant) -> Cell? {
  claim if result is some(child) { child.parent() == some(self) and child.code % 8 == octant }

  if @code >= 1 << (3 * max_depth) { return none }
  Cell { code: @code * 8 + octant }
}

pub fn Cell.depth(self) -> Int {
  var depth = 0, code = Int(@code)
  while code >= 8 {
    code /= 8
    depth += 1
  }

  depth
}

// Where this box is, in an octree whose root is `whole`.
pub fn Cell.bounds_in(self, whole: Bounds) -> Bounds {
  var bounds = whole
  for level in reverse 0..@depth() { bounds = eighth(bounds, (@code >> (3 * level)) % 8) }
  bounds
}

// The box's longest side. It's halved from the root's, so it's the same for all cells of a level.
pub fn Cell.side_in(self, whole: Bounds) -> F64 {
  claim terminates

  parent = @parent() else return whole.longest_side()
  parent.side_in(whole) / 2.0
}

fn eighth(bounds: Bounds, octant: Octant) -> Bounds {
  var part = copy bounds
  for axis in 0..3 {
    middle = (bounds.min[axis] + bounds.max[axis]) / 2.0
    if (octant >> axis) % 2 == 1 { part.min[axis] = middle } else { part.max[axis] = middle }
  }

  part
}
