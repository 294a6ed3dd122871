// The tomb as one viewer sees it: from one position, with one survey of each chamber.
import ./block_ids { BlockId }
import ./camera { Camera, Pyramid }
import ./download_list { DownloadList, holds_any, holds_no_other, is_source_of }
import ./focus { Focus }
import ./geometry { Bounds, Point }
import ./nearness
import ./octree
import ./state { State }

// The survey of a chamber that the viewer is shown. `doorways` is none if none lead there.
pub data Scene { chamber: Text, survey: Text, bounds: Bounds, doorways: Int? }

// The scenes are in the order of their chambers' names, by which `indexes` finds them.
pub type Sight {
  pub readonly position: Point,
  pub readonly in_view: Pyramid?,
  pub readonly focus: Focus,
  pub readonly scenes: List<Scene> = [],
  pub readonly indexes: Map<Text, Size> = Map(),
}
  claim every at, scene in @scenes { @indexes.get(scene.chamber) == at }
  claim every chamber, at in @indexes { at < @scenes.size and @scenes[at].chamber == chamber }

pub fn Sight.uses_survey_of(self, id: BlockId) -> Bool {
  @indexes.get(id.chamber) is some(at)
    and @scenes.get(at) is some(scene)
    and scene.survey == id.survey
}

// The block is from the viewer's survey, and their `region` and `finest` allow it.
pub spec fn Sight.has_in_focus(self, id: BlockId) -> Bool {
  @indexes.get(id.chamber) is some(at)
    and @scenes.get(at) is some(scene)
    and scene.survey == id.survey
    and @focus.should_allow(scene.bounds, id.cell)
}

// A missing block is only reported if it's in the viewer's region, but it may be of any size.
pub fn Sight.region_meets(self, id: BlockId) -> Bool {
  claim result == @region_should_meet(id)

  if @focus.region is none { return true }
  @survey_bounds(id.chamber) is some(whole) and @focus.region_meets(id.cell.bounds_in(whole))
}

pub spec fn Sight.region_should_meet(self, id: BlockId) -> Bool {
  region = @focus.region else return true
  @indexes.get(id.chamber) is some(at)
    and @scenes.get(at) is some(scene)
    and octree.box_of(scene.bounds, id.cell.code).shares_volume(region)
}

// The box of the viewer's survey of that chamber, if they have one.
pub fn Sight.survey_bounds(self, chamber: Str) -> Bounds? {
  claim (result is not none) == any id: BlockId { id.chamber == chamber and @uses_survey_of(id) }

  prove if @indexes.get(chamber) is some(at) {
    @uses_survey_of(BlockId { chamber, survey: @scenes[at].survey, cell: octree.root })
  }

  @scenes[try @indexes.get(chamber)].bounds
}

pub spec fn Sight.uses_no_draft(self, state: State) -> Bool {
  every id: BlockId {
    if @uses_survey_of(id) { state.is_published(id.chamber, id.survey) }
  }
}

// Each scene is of a stored chamber, and has the box that its survey was stored with.
pub spec fn Sight.has_stored_bounds(self, state: State) -> Bool {
  every scene in @scenes {
    state.chambers.has(scene.chamber)
      and state.surveys.row((scene.chamber, scene.survey)) is some(survey)
      and identical(scene.bounds, survey.bounds)
  }
}

// Whether this block is from the survey of its chamber that a viewer should get. That's the one
// that they hold, if it's published, or the latest if they hold nothing of the chamber.
pub spec fn is_right_survey(state: State, held: [BlockId], id: BlockId) -> Bool {
  if not state.chambers.has(id.chamber) { return false }
  if not holds_any(held, id.chamber) { return state.is_latest(id.chamber, id.survey) }
  holds_no_other(held, id.chamber, id.survey) and state.is_published(id.chamber, id.survey)
}

// The list's sources say which surveys the viewer holds. They stay with those, and get the latest
// of the rest.
pub fn Sight.new(
  state: State,
  position: Point,
  camera: Camera?,
  focus: Focus,
  list: DownloadList,
) -> Sight {
  proved require every chamber: Text { is_source_of(list.sources.get(chamber), list.held, chamber) }
  claim every id: BlockId {
    result.uses_survey_of(id) == is_right_survey(state, list.held, id)
  }

  claim result.has_stored_bounds(state) and identical(result.focus, focus)

  doorways = nearness.count_doorways(state, position)
  var sight = Sight { position, in_view: camera.map(its => its.pyramid_at(position)), focus }
  chambers = state.chambers.all().keys()
  for at, chamber in chambers {
    invariant sight.has_stored_bounds(state)
    invariant every name, _ in sight.indexes { chambers[..at].has(name) }
    invariant every block: BlockId {
      sight.uses_survey_of(block)
        == (chambers[..at].has(block.chamber) and is_right_survey(state, list.held, block))
    }

    id = match list.sources.get(chamber) {
      none => state.latest_survey(chamber) else continue
      some(:only(held)) => copy held
      some(:several) => continue
    }

    if state.surveys.get((chamber, id)) is some(survey) and survey.is_published {
      sight.indexes[chamber] = sight.scenes.size
      sight.scenes.push(Scene {
        chamber,
        survey: id,
        bounds: survey.bounds,
        doorways: doorways.get(chamber),
      })
    }
  }

  sight
}

pub fn Sight.roots(self) -> List<BlockId> {
  claim every id: BlockId {
    result.has(id) == (@uses_survey_of(id) and id.cell == octree.root)
  }

  claim result.all_distinct(id => id)

  @scenes.map(scene => BlockId { chamber: scene.chamber, survey: scene.survey, cell: octree.root })
}
