// The tomb as one viewer sees it: one survey of each chamber, and an order on their cells.
import ./block_ids { BlockId }
import ./download_list { Source }
import ./geometry { Bounds, Point }
import ./nearness
import ./octree { Cell, Code }
import ./state { State }

// The survey of a chamber that the viewer is shown. `doorways` is none if none lead there.
data Scene { chamber: Text, survey: Text, bounds: Bounds, doorways: Int? }

// The scenes are in the order of their chambers' names, by which `indexes` finds them.
pub type Sight { position: Point, scenes: List<Scene> = [], indexes: Map<Text, Size> = Map() }

pub spec fn Sight.shows_only_published(self, state: State) -> Bool {
  every scene in @scenes { state.is_published(scene.chamber, scene.survey) }
}

// `sources` says which surveys the viewer holds. They stay with those, and get the latest of the
// rest.
pub fn Sight.new(state: State, position: Point, sources: Map<Text, Source>) -> Sight {
  claim result.shows_only_published(state)

  doorways = nearness.count_doorways(state, position)
  var sight = Sight { position }
  for chamber in state.chambers.all().keys() {
    id = match sources.get(chamber) {
      none => state.latest_survey(chamber) else continue
      some(:only(held)) => copy held
      some(:several) => continue
    }

    if state.surveys.get((chamber, id)) is some(survey) and survey.is_published {
      sight.indexes[chamber] = sight.scenes.size
      sight.scenes.push(Scene {
        chamber,
        survey: id,
        bounds: survey.bounds,
        doorways: doorways.get(chamber),
      })
    }
  }

  sight
}

// The viewer's own chamber is outlined first, however large the next one looks. Chambers that they
// can't walk to only get what's left of the budget.
type Urgency = own_outline | reachable | unreachable

// A cell of one of a Sight's scenes, and how much it matters. It's small, since a request may rank
// hundreds of thousands.
pub type Spot { scene: Size, cell: Cell, urgency: Urgency, usefulness: F64 }

// Ties go by the chamber's name and then by the cell, so the same request gets the same list.
fn Spot.rank(self) -> (Int, F64, Size, Code) { (Int(@urgency), -@usefulness, @scene, @cell.code) }

pub fn comes_before(one: Spot, other: Spot) -> Bool { one.rank() < other.rank() }

pub fn Sight.roots(self) -> List<BlockId> {
  @scenes.map(scene => BlockId { chamber: scene.chamber, survey: scene.survey, cell: octree.root })
}

// Returns none if the viewer isn't shown that block's survey.
pub fn Sight.spot_of(self, id: BlockId) -> Spot? {
  at = try @indexes.get(id.chamber)
  scene = @scenes[at]
  if scene.survey != id.survey { return none }
  urgency: Urgency = match scene.doorways {
    some(0) if id.cell == octree.root => :own_outline
    some(_) => :reachable
    none => :unreachable
  }

  // Unreachable chambers are only ranked among themselves, where no doorways count.
  usefulness = nearness.usefulness(scene.bounds, id.cell, @position, scene.doorways else 0)
  Spot { scene: at, cell: id.cell, urgency, usefulness }
}

pub fn Sight.id_of(self, spot: Spot) -> BlockId {
  scene = @scenes[spot.scene]
  BlockId { chamber: scene.chamber, survey: scene.survey, cell: spot.cell }
}

pub fn Sight.bounds_of(self, spot: Spot) -> Bounds {
  spot.cell.bounds_in(@scenes[spot.scene].bounds)
}
