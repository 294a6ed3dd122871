// The nested boxes of a survey. The root is the whole chamber, and each box divides into eight.
import ./geometry { Bounds, Metres, Point }

pub const max_depth = 20

// Which eighth of a box: add 1 for the upper half in x, 2 in y and 4 in z.
pub type Octant = Int where 0 <= it <= 7

// In octal, a 1 and then the octant that's taken at each level. So siblings have consecutive codes,
// and a parent's code is below its children's.
pub type Code = Int where 1 <= it < 2 << (3 * max_depth)

// One box of an octree. It's written as "r" and then its octants, as in "r", "r0" and "r07".
pub data Cell { code: Code }

pub const root = Cell { code: 1 }

pub Cell is Shown {
  fn text(self) -> Text { "r{@code.to_radix(8, 1)[1..]}" }
}

pub const cell_rule: Literal = "must be r and then up to 20 digits from 0 to 7"

pub Cell is FromText {
  misfit = cell_rule

  fn read(text: Str) -> Cell? {
    var cell = root
    for digit in (try text.strip_prefix("r")).bytes {
      cell = try cell.child(try Octant.of(Int(digit) - '0'))
    }

    cell
  }
}

pub fn Cell.parent(self) -> Cell? {
  if @code < 8 { none } else { Cell { code: @code / 8 } }
}

// Returns none below the deepest level.
pub fn Cell.child(self, octant: Octant) -> Cell? {
  claim if result is some(child) { child.parent() == some(self) and child.code % 8 == octant }

  if @code >= 2 << (3 * (max_depth - 1)) { return none }
  Cell { code: @code * 8 + octant }
}

pub fn Cell.depth(self) -> Int {
  claim result == level_of(@code)

  var depth = 0, code = Int(@code)
  while code >= 8 {
    code /= 8
    depth += 1
  }

  depth
}

spec fn level_of(code: Int) -> Int {
  claim result >= 0

  if code < 8 { 0 } else { level_of(code / 8) + 1 }
}

// Where this box is, in an octree whose root is `whole`.
pub fn Cell.bounds_in(self, whole: Bounds) -> Bounds {
  claim identical(result, box_of(whole, @code))

  var bounds = whole
  for level in reverse 0..@depth() {
    invariant identical(bounds, box_of(whole, @code >> (3 * level)))

    bounds = eighth(bounds, (@code >> (3 * level)) % 8)
  }

  bounds
}

pub spec fn box_of(whole: Bounds, code: Int) -> Bounds {
  if code < 8 { whole } else { eighth(box_of(whole, code / 8), code % 8) }
}

// The box's longest side. It's halved from the root's, so it's the same for all cells of a level.
pub fn Cell.side_in(self, whole: Bounds) -> F64 {
  claim identical(result, side_of(whole, @code))

  var side = whole.longest_side()
  for level in 0..@depth() {
    invariant identical(side, halved(whole.longest_side(), level))

    side /= 2.0
  }

  side
}

pub spec fn side_of(whole: Bounds, code: Int) -> F64 {
  halved(whole.longest_side(), level_of(code))
}

spec fn halved(length: F64, times: Int) -> F64 {
  if times <= 0 { length } else { halved(length, times - 1) / 2.0 }
}

fn eighth(bounds: Bounds, octant: Octant) -> Bounds {
  claim every other: Bounds {
    if middles_lie_between() and result.shares_volume(other) { bounds.shares_volume(other) }
  }

  var part = copy bounds
  for axis in 0..3 {
    middle = halfway(bounds.min[axis], bounds.max[axis])
    if (octant >> axis) % 2 == 1 { part.min[axis] = middle } else { part.max[axis] = middle }
  }

  part
}

fn halfway(one: Metres, other: Metres) -> F64 { (one + other) / 2.0 }

// This is true of floats, since doubling one is exact. The prover can't show it, so it's tested,
// and is a condition of the claims that need it.
pub spec fn middles_lie_between() -> Bool {
  every one: Metres {
    every other: Metres {
      one <= halfway(one, other) <= other or other <= halfway(one, other) <= one
    }
  }
}

pub proof fn a_parent_is_no_finer(cell: Cell, parent: Cell, whole: Bounds, length: F64) {
  require cell.parent() == some(parent), length > 0.0
  claim if side_of(whole, cell.code) >= length { side_of(whole, parent.code) >= length }
}

pub proof fn a_parent_shares_volume(cell: Cell, parent: Cell, whole: Bounds, other: Bounds) {
  require cell.parent() == some(parent), middles_lie_between()
  claim if box_of(whole, cell.code).shares_volume(other) {
    box_of(whole, parent.code).shares_volume(other)
  }
}
