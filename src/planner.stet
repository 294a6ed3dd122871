// Chooses a viewer's downloads, most useful first. The claims on `plan` say what a plan promises,
// mostly in the terms of promises.stet, and filling.stet has the loop that makes one.
part lemmas/planner

import json { Json }
import ./ancestors { lists_a_child, run_above }
import ./block_ids { BlockId }
import ./camera { Camera }
import ./download_list { Download, DownloadList }
import ./filling { fill, is_usable }
import ./focus { is_asked_for }
import ./frontier { could_be_next, follows }
import ./octree
import ./pieces { cover_the_rest, is_unsurveyed, pieces_fit }
import ./promises {
  is_left_out, is_nested, is_served, is_skippable, is_wanted, is_within_reach, places_for, size_of,
  will_have,
}
import ./sight { Sight, is_right_survey }
import ./skipping { in_usual_order }
import ./state { State }
import ./unscanned { Unscanned }
import ./view { View }

pub data SurveyName { chamber: Text, survey: Text }

pub data Plan is Json {
  downloads: List<Download>,
  bytes: Size,
  has_more: Bool,  // whether the budget or the list's length kept a block out
  unscanned: Unscanned,
  // The held surveys that aren't their chambers' latest. Dropping their blocks brings the latest.
  outdated: List<SurveyName>,
}

// `max_listed` limits the downloads, and the unscanned boxes too.
pub fn plan(state: State, view: View, max_listed: Size) -> Plan {
  // These are SPEC.md's rules.
  claim download_list.fits_budget(result.downloads, view.budget)
  claim download_list.are_all_new(result.downloads, view.held)
  claim download_list.follow_parents(result.downloads, view.held)
  claim download_list.are_unmixed(result.downloads, view.held)

  // Each download is a published block of the viewer's survey, which they asked for.
  claim result.bytes == result.downloads.sum(download => download.bytes)
  claim every download in result.downloads { is_served(state, download) }
  claim every download in result.downloads { is_right_survey(state, view.held, download.id) }
  claim every download in result.downloads { is_asked_for(state, view.focus(), download.id) }
  claim result.downloads.size <= max_listed

  // A block that the viewer would skip is only listed as the parent of another.
  claim every download in result.downloads {
    if is_skippable(state, view.skips_empty(), download.id) {
      any child in result.downloads { child.id.parent() == some(download.id) }
    }
  }

  // A block that the viewer could use is only left out if it doesn't fit the budget or the list.
  claim every id: BlockId {
    if is_left_out(state, view, result.downloads, id) {
      size_of(state, id) > view.budget - result.bytes
        or places_for(view.held, result.downloads, id) > max_listed - result.downloads.size
    }
  }

  claim result.has_more == any id: BlockId { is_left_out(state, view, result.downloads, id) }

  // Once there's no more, the viewer has all that they asked for, however deep it lies.
  claim every id: BlockId {
    if is_nested(state) and not result.has_more and is_wanted(state, view, id) {
      will_have(view.held, result.downloads, id) or is_skippable(state, view.skips_empty(), id)
    }
  } by {
    nothing_is_cut_off(state, view, result.downloads, id)
  }

  claim every name: SurveyName {
    result.outdated.has(name) == is_outdated(state, view.held, name)
  }

  // An unscanned box is a block that the viewer's survey lacks, or else a piece of a chamber.
  claim every box in result.unscanned.boxes {
    if box.missing is some(id) {
      is_right_survey(state, view.held, id) and not state.blocks.has(id.key())
    } else {
      is_unsurveyed(state, box.chamber) or any id: BlockId {
        id.chamber == box.chamber and is_right_survey(state, view.held, id)
      }
    }
  }

  // A missing block lies directly inside one that the viewer holds, downloads or skips.
  claim every box in result.unscanned.boxes {
    if box.missing is some(id) {
      id.cell != octree.root and is_within_reach(state, view, result.downloads, id)
    }
  }

  claim if view.region is some(wanted) {
    every box in result.unscanned.boxes { box.bounds.shares_volume(wanted) }
  }

  // A chamber's pieces cover what's outside the viewer's survey, and nothing else.
  claim result.unscanned.boxes.size == max_listed or every id: BlockId {
    if is_right_survey(state, view.held, id) {
      cover_the_rest(result.unscanned.boxes, state, view.focus(), id.chamber, id.survey)
    }
  }

  claim every id: BlockId {
    if is_right_survey(state, view.held, id) {
      pieces_fit(result.unscanned.boxes, state, id.chamber, id.survey)
    }
  }

  var list = DownloadList(view.budget, view.held)
  seen = Sight(state, view.position, view.camera, view.focus(), list)
  filled = fill(edit list, state, seen, view.skips_empty(), max_listed)
  downloads = if view.skips_empty() { in_usual_order(list, seen) } else { copy list.downloads }
  proof in_the_viewers_terms(state, view, seen, list, filled.reached, downloads)

  Plan {
    downloads,
    bytes: list.bytes,
    has_more: filled.has_more,
    unscanned: unscanned.find(state, seen, filled.gaps),
    outdated: find_outdated(state, view.held),
  }
}

spec fn is_outdated(state: State, held: [BlockId], name: SurveyName) -> Bool {
  not state.is_latest(name.chamber, name.survey)
    and any id in held { id.chamber == name.chamber and id.survey == name.survey }
}

fn find_outdated(state: State, held: [BlockId]) -> List<SurveyName> {
  claim every name: SurveyName { result.has(name) == is_outdated(state, held, name) }

  surveys = Set.of(held.map(id => SurveyName { chamber: id.chamber, survey: id.survey }))
  surveys.keys().filter(name => state.latest_survey(name.chamber) != name.survey)
}

// If neither plan is cut short, what's downloaded with one camera, or with none, is with any other.
pub proof fn a_camera_hides_nothing(state: State, view: View, camera: Camera?, max_listed: Size) {
  require is_nested(state)

  claim if plan(state, view, max_listed) returns one
      and plan(state, View { ..view, camera }, max_listed) returns other {
    one.has_more or other.has_more or every download in one.downloads {
      any same in other.downloads { same.id == download.id }
    }
  }

  if plan(state, view, max_listed) returns one
      and plan(state, View { ..view, camera }, max_listed) returns other
      and not other.has_more {
    prove every download in one.downloads {
      any same in other.downloads { same.id == download.id }
    } by {
      parents_come_along(view.held, one.downloads, other.downloads, download.id)
    }
  }
}
