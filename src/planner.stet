// Chooses a viewer's downloads, most useful first.
import json { Json }
import ./block_ids { BlockId }
import ./download_list { Download, DownloadList }
import ./geometry { Point }
import ./sight { Sight, Spot, comes_before, is_right_survey }
import ./state { State }
import ./unscanned { Unscanned }

pub type Held = List<BlockId> where it.size <= 100_000, "can have at most 100,000 blocks"

pub data View is Json { position: Point, budget: Size, held: Held = [] }

pub data SurveyName { chamber: Text, survey: Text }

pub data Plan is Json {
  downloads: List<Download>,
  bytes: Size,
  has_more: Bool,  // whether the budget or the list's length kept a block out
  unscanned: Unscanned,
  // The held surveys that aren't their chambers' latest. Dropping their blocks brings the latest.
  outdated: List<SurveyName>,
}

// `max_listed` limits the downloads, and the unscanned regions too.
pub fn plan(state: State, view: View, max_listed: Size) -> Plan {
  claim download_list.fits_budget(result.downloads, view.budget)
  claim download_list.are_all_new(result.downloads, view.held)
  claim download_list.follow_parents(result.downloads, view.held)
  claim download_list.are_unmixed(result.downloads, view.held)
  claim result.bytes == result.downloads.sum(download => download.bytes)
  claim every download in result.downloads { is_served(state, download) }
  claim every download in result.downloads { is_right_survey(state, view.held, download.id) }

  var list = DownloadList(view.budget, view.held)
  seen = Sight(state, view.position, list)

  // The blocks that could come next: the viewer lacks them, but will have their parents.
  var frontier = Heap<Spot>(), has_more = false
  add_wanted(edit frontier, seen, list, seen.roots())
  for id in list.will_hold { add_wanted(edit frontier, seen, list, state.children_of(id)) }

  while frontier.pop(comes_before) is some(spot) {
    if list.downloads.size == max_listed {
      has_more = true
      break
    }

    // A block that's too large is passed over, since a smaller one may still fit.
    download = download_of(state, seen, spot)
    if list.offer(download) {
      add_wanted(edit frontier, seen, list, state.children_of(download.id))
    } else {
      has_more = true
    }
  }

  Plan {
    downloads: list.downloads,
    bytes: list.bytes,
    has_more,
    unscanned: unscanned.find(state, seen, list.will_hold, max_listed),
    outdated: find_outdated(state, view.held),
  }
}

fn add_wanted(edit frontier: Heap<Spot>, seen: Sight, list: DownloadList, ids: [BlockId]) {
  for id in ids {
    if not list.will_hold.has(id) and seen.spot_of(id) is some(spot) {
      frontier.push(spot, comes_before)
    }
  }
}

fn download_of(state: State, seen: Sight, spot: Spot) -> Download {
  claim seen.shows(result.id)
  claim if state.is_published(result.id.chamber, result.id.survey) { is_served(state, result) }

  id = seen.id_of(spot)
  block = state.blocks.get(id.key()) else panic("the frontier only has stored blocks")
  Download { id, bytes: block.bytes(), bounds: seen.bounds_of(spot) }
}

// The block is published, and downloading it takes just as many bytes as the list says.
spec fn is_served(state: State, download: Download) -> Bool {
  id = download.id
  state.surveys.row((id.chamber, id.survey)) is some(survey)
    and survey.is_published
    and state.blocks.row(id.key()) is some(block)
    and block.file.blob.size == download.bytes
}

fn find_outdated(state: State, held: [BlockId]) -> List<SurveyName> {
  surveys = Set.of(held.map(id => SurveyName { chamber: id.chamber, survey: id.survey }))
  surveys.keys().filter(name => state.latest_survey(name.chamber) != name.survey)
}
