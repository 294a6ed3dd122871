// How much a box matters to a viewer.
import ./camera { Pyramid }
import ./geometry { Bounds, Point }
import ./octree { Cell }
import ./state { State }

// Returns the fewest doorways between a viewer and each chamber that they can walk to. They're in
// the nearest chamber, or in each of the nearest if there's a tie, as on a shared wall.
pub fn count_doorways(state: State, position: Point) -> Map<Text, Int> {
  var neighbors = Map<Text, List<Text>>()
  for (one, other) in state.doorways.all().keys() {
    neighbors.get_or_insert(one, []).push(other)
    neighbors.get_or_insert(other, []).push(one)
  }

  var counts = Map<Text, Int>(), waiting = Deque<Text>()
  for name in nearest_chambers(state, position) {
    counts[name] = 0
    waiting.push_back(name)
  }

  while waiting.pop_front() is some(name) {
    for neighbor in neighbors.get(name) else continue {
      if counts.has(neighbor) { continue }
      counts[neighbor] = counts[name] + 1
      waiting.push_back(neighbor)
    }
  }

  counts
}

fn nearest_chambers(state: State, position: Point) -> List<Text> {
  var nearest = List<Text>(), least = F64.infinity()
  for row in state.chambers.all() {
    distance = row.value().bounds.distance_to(position)
    if distance < least {
      nearest.clear()
      least = distance
    }

    if distance == least { nearest.push(row.key()) }
  }

  nearest
}

// Added to every distance, or the boxes that the viewer is inside would all be infinitely useful.
const arms_length = 1.0

// Roughly how large a cell of `whole` looks from `position`, halved for each doorway on the way,
// and an eighth of that if it's out of view. A cell is never more useful than its parent, since
// it's smaller, no nearer and no more in view.
pub fn usefulness(
  whole: Bounds,
  cell: Cell,
  position: Point,
  doorways: Int,
  in_view: Pyramid? = none,
) -> F64 {
  box = cell.bounds_in(whole)
  distance = box.distance_to(position)
  looks = whole.longest_side() / (distance + arms_length) * F64(0.5).powi(cell.depth() + doorways)
  if in_view is some(pyramid) and pyramid.misses(box) { looks / 8.0 } else { looks }
}
