// A download list that can't break the rules, whatever blocks it's offered and in whatever order.
// The planner only decides that order.
import json { Json }
import ./block_ids { BlockId }
import ./geometry { Bounds }

pub data Download is Json { id: BlockId, bytes: Size, bounds: Bounds }

pub spec fn fits_budget(downloads: [Download], budget: Int) -> Bool {
  downloads.sum(download => download.bytes) <= budget
}

// No block is held already, or listed twice.
pub spec fn are_all_new(downloads: [Download], held: [BlockId]) -> Bool {
  every at, download in downloads {
    not held.has(download.id) and every earlier in 0..at { downloads[earlier].id != download.id }
  }
}

pub spec fn follow_parents(downloads: [Download], held: [BlockId]) -> Bool {
  every at, download in downloads {
    if download.id.parent() is some(parent) {
      held.has(parent) or any earlier in 0..at { downloads[earlier].id == parent }
    }
  }
}

pub spec fn would_mix(one: BlockId, other: BlockId) -> Bool {
  one.chamber == other.chamber and one.survey != other.survey
}

pub spec fn are_unmixed(downloads: [Download], held: [BlockId]) -> Bool {
  every download in downloads {
    (every other in downloads { not would_mix(download.id, other.id) })
      and every other in held { not would_mix(download.id, other) }
  }
}

// Which surveys a viewer's blocks of one chamber are from.
pub type Source = only(Text) | several

// `source` is none if they hold nothing of the chamber.
pub spec fn is_source_of(source: Source?, held: [BlockId], chamber: Str) -> Bool {
  match source {
    none => not holds_any(held, chamber)
    some(:only(survey)) => holds_any(held, chamber) and holds_no_other(held, chamber, survey)
    some(:several) => holds_any(held, chamber)
      and every survey: Text { not holds_no_other(held, chamber, survey) }
  }
}

pub spec fn holds_any(held: [BlockId], chamber: Str) -> Bool {
  any id in held { id.chamber == chamber }
}

pub spec fn holds_no_other(held: [BlockId], chamber: Str, survey: Str) -> Bool {
  every id in held { id.chamber != chamber or id.survey == survey }
}

pub type DownloadList {
  pub readonly budget: Size,
  pub readonly held: List<BlockId>,
  pub readonly downloads: List<Download> = [],
  pub readonly bytes: Size = 0,
  // What the viewer will have once it has downloaded the list, and where that's from, by chamber.
  pub readonly will_hold: Set<BlockId>,
  pub readonly sources: Map<Text, Source>,
}
  claim fits_budget(@downloads, @budget)
  claim are_all_new(@downloads, @held)
  claim follow_parents(@downloads, @held)
  claim are_unmixed(@downloads, @held)

  claim @bytes == @downloads.sum(download => download.bytes)
  claim every id: BlockId {
    @will_hold.has(id) == (@held.has(id) or any download in @downloads { download.id == id })
  }

  claim every id in @will_hold { accounts_for(@sources, id) }
  claim every id: BlockId {
    is_compatible(@sources, id) or any other in @will_hold { would_mix(id, other) }
  }

spec fn accounts_for(sources: Map<Text, Source>, id: BlockId) -> Bool {
  sources.get(id.chamber) is some(source) and (source is :several or source == :only(id.survey))
}

pub fn DownloadList.new(budget: Size, held: [BlockId]) -> DownloadList {
  claim result.budget == budget and result.held == held and result.downloads.is_empty()
  claim every chamber: Text { is_source_of(result.sources.get(chamber), held, chamber) }

  var sources = Map<Text, Source>()
  for at, id in held {
    invariant every earlier in 0..at { accounts_for(sources, held[earlier]) }
    invariant every other: BlockId {
      is_compatible(sources, other) or any earlier in 0..at { would_mix(other, held[earlier]) }
    }

    invariant every chamber: Text { is_source_of(sources.get(chamber), held[..at], chamber) }

    sources[id.chamber] = if is_compatible(sources, id) { :only(id.survey) } else { :several }
  }

  DownloadList { budget, held: copy held, will_hold: Set.of(held), sources }
}

fn is_compatible(sources: Map<Text, Source>, id: BlockId) -> Bool {
  source = sources.get(id.chamber) else return true
  source is :only(survey) and survey == id.survey
}

// Adds the block to the end of the list, unless that would break a rule. Returns whether it did.
pub fn DownloadList.offer(edit self, download: Download) -> Bool {
  spec longer = old @downloads + [download]
  claim result
    == (fits_budget(longer, @budget)
      and are_all_new(longer, @held)
      and follow_parents(longer, @held)
      and are_unmixed(longer, @held))

  claim @downloads == if result { longer } else { old @downloads }
  claim @budget == old @budget and @held == old @held

  id = download.id
  if download.bytes > @budget - @bytes { return false }
  if @will_hold.has(id) { return false }
  if id.parent() is some(parent) and not @will_hold.has(parent) { return false }
  if not is_compatible(@sources, id) { return false }

  @downloads.push(download)
  @bytes += download.bytes
  @will_hold.add(id)
  @sources[id.chamber] = :only(id.survey)
  true
}
