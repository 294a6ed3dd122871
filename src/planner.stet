// Chooses a viewer's downloads, most useful first.
import json { Json }
import ./block_ids { BlockId }
import ./download_list { Download, DownloadList }
import ./geometry { Bounds, Point }
import ./nearness
import ./octree { Cell, Code }
import ./state { State }

pub type Held = List<BlockId> where it.size <= 100_000, "can have at most 100,000 blocks"

pub data View is Json { position: Point, budget: Size, held: Held = [] }

pub data SurveyName { chamber: Text, survey: Text }

pub data Plan is Json {
  downloads: List<Download>,
  bytes: Size,
  has_more: Bool,  // whether the budget or the list's length kept a block out
  // The held surveys that aren't their chambers' latest. Dropping their blocks brings the latest.
  outdated: List<SurveyName>,
}

// `max_listed` limits the length of the list. A viewer can ask again for the rest.
pub fn plan(state: State, view: View, max_listed: Size) -> Plan {
  claim download_list.fits_budget(result.downloads, view.budget)
  claim download_list.are_all_new(result.downloads, view.held)
  claim download_list.follow_parents(result.downloads, view.held)
  claim download_list.are_unmixed(result.downloads, view.held)
  claim result.bytes == result.downloads.sum(download => download.bytes)
  claim every download in result.downloads { is_served(state, download) }

  var list = DownloadList(view.budget, view.held)
  scenes = choose_scenes(state, list, view.position)
  var frontier = Frontier(state, scenes, list.will_hold, view.position), has_more = false
  while frontier.pop() is some(spot) {
    if list.downloads.size == max_listed {
      has_more = true
      break
    }

    // A block that's too large is passed over, since a smaller one may still fit.
    if list.offer(download_of(state, scenes[spot.scene], spot.cell)) {
      frontier.refine(state, scenes, spot.scene, spot.cell, list.will_hold)
    } else {
      has_more = true
    }
  }

  Plan {
    downloads: list.downloads,
    bytes: list.bytes,
    has_more,
    outdated: find_outdated(state, view.held),
  }
}

// The block is published, and downloading it takes just as many bytes as the list says.
spec fn is_served(state: State, download: Download) -> Bool {
  id = download.id
  state.surveys.row((id.chamber, id.survey)) is some(survey)
    and survey.is_published
    and state.blocks.row(id.key()) is some(block)
    and block.file.blob.size == download.bytes
}

fn find_outdated(state: State, held: [BlockId]) -> List<SurveyName> {
  surveys = Set.of(held.map(id => SurveyName { chamber: id.chamber, survey: id.survey }))
  surveys.keys().filter(name => state.latest_survey(name.chamber) != name.survey)
}

// The one survey of a chamber that this viewer is shown. `doorways` is none if none lead there.
data Scene { chamber: Text, survey: Text, bounds: Bounds, doorways: Int? }

fn Scene.id_of(self, cell: Cell) -> BlockId { BlockId { chamber: @chamber, survey: @survey, cell } }

fn choose_scenes(state: State, list: DownloadList, position: Point) -> List<Scene> {
  claim every scene in result { state.is_published(scene.chamber, scene.survey) }

  doorways = nearness.count_doorways(state, position)
  var scenes = List<Scene>()
  for chamber in state.chambers.all().keys() {
    id = match list.sources.get(chamber) {
      none => state.latest_survey(chamber) else continue
      some(:only(held)) => copy held
      some(:several) => continue
    }

    if state.surveys.get((chamber, id)) is some(survey) and survey.is_published {
      scenes.push(Scene {
        chamber,
        survey: id,
        bounds: survey.bounds,
        doorways: doorways.get(chamber),
      })
    }
  }

  scenes
}

fn download_of(state: State, scene: Scene, cell: Cell) -> Download {
  id = scene.id_of(cell)
  block = state.blocks.get(id.key()) else panic("the frontier only has stored blocks")
  Download { id, bytes: block.bytes(), bounds: cell.bounds_in(scene.bounds) }
}

// The viewer's own chamber is outlined first, however large the next one looks. Chambers that they
// can't walk to only get what's left of the budget.
type Urgency = own_outline | reachable | unreachable

// A cell of the scene at index `scene`, and how much it matters.
data Spot { scene: Size, cell: Cell, urgency: Urgency, usefulness: F64 }

// Ties go by the chamber's name and then by the cell, so the same request gets the same list.
fn Spot.rank(self) -> (Int, F64, Size, Code) { (Int(@urgency), -@usefulness, @scene, @cell.code) }

fn comes_before(one: Spot, other: Spot) -> Bool { one.rank() < other.rank() }

// The blocks that could come next: the viewer lacks them, but will have their parents.
type Frontier { position: Point, spots: Heap<Spot> = Heap() }

fn Frontier.new(state: State, scenes: [Scene], held: Set<BlockId>, position: Point) -> Frontier {
  var frontier = Frontier { position }, indexes = Map<Text, Size>()
  for at, scene in scenes {
    indexes[scene.chamber] = at
    if not held.has(scene.id_of(octree.root)) {
      frontier.spots.push(frontier.spot(scenes, at, octree.root), comes_before)
    }
  }

  // A chamber only has a scene if all that's held of it is from that scene's survey.
  for id in held {
    if indexes.get(id.chamber) is some(at) { frontier.refine(state, scenes, at, id.cell, held) }
  }

  frontier
}

fn Frontier.spot(self, scenes: [Scene], at: Size, cell: Cell) -> Spot {
  scene = scenes[at]
  urgency: Urgency = match scene.doorways {
    some(0) if cell == octree.root => :own_outline
    some(_) => :reachable
    none => :unreachable
  }

  // Unreachable chambers are only ranked among themselves, where no doorways count.
  usefulness = nearness.usefulness(scene.bounds, cell, @position, scene.doorways else 0)
  Spot { scene: at, cell, urgency, usefulness }
}

fn Frontier.pop(edit self) -> Spot? { @spots.pop(comes_before) }

// Adds the children of a block that the viewer will have.
fn Frontier.refine(
  edit self,
  state: State,
  scenes: [Scene],
  at: Size,
  parent: Cell,
  will_hold: Set<BlockId>,
) {
  for child in state.children_of(scenes[at].id_of(parent)) {
    if not will_hold.has(child) { @spots.push(@spot(scenes, at, child.cell), comes_before) }
  }
}
