# Notes

## Open questions
SPEC.md is a short brief. These are the readings that its owner is most likely to want changed.

- **May anyone view the scan?** Today they may. Only changes need a surveyor's token, and any
  surveyor may change anything. Viewers have no rate limit, and a 60-byte request for a plan can cost
  0.1 s of CPU and a reply of megabytes, so a stranger can slow everyone's plans. The cure is a token
  for viewers, or a limit for each address, which a whole institute might share.
- **What counts as unscanned?** Today it's a chamber with no published survey, or a box that has no
  block although one of its seven siblings does. A block with no finer blocks at all is taken to be
  the finest detail there. A viewer is only told of the gaps directly inside blocks that it holds or
  is about to download, so a larger budget can reveal more of them.
- **If a chamber grows after its survey, is the new part unscanned?** Today it isn't reported. Enlarge
  a scanned chamber from 8 m to 80 m, and a viewer at its far end is told of no unscanned region.
  The part outside the survey's box could be listed, but a small correction to a box would then
  show as slivers. For now, record newly found space as a chamber of its own.
- **May a viewer hold more than 100,000 blocks?** Today they can't say so. One who keeps following
  plans through a larger tomb gets 400, and has to drop blocks to go on. If they just leave some out
  of `held`, those may be offered again, or another survey's if a whole chamber is left out. Holding
  more would take a shorter way to name blocks, such as by whole subtrees.
- **What if a chamber is surveyed again while a viewer holds the old survey?** Today the viewer goes
  on with the old one, and is told that it's outdated. It gets the new one once it drops the old.
- **Should a survey ever be deleted?** Today none is, not even an abandoned draft. A bad survey is
  put right by publishing a newer one.
- **May a viewer learn that drafts were begun?** They learn nothing of what one holds. But a survey's
  id shows when it began, and while the server's clock is set back, ids count upward instead. A gap
  between two published ids then shows that other surveys began in between. Hiding that would take
  random ids, and a stored order beside them.
- **Does one server hold one tomb?** Today it does.

## Rules that must always hold
1. My download list never adds up to more than my budget.
2. I'm never told to download a block that I hold, or the same block twice.
3. Every block in my list comes after its parent, unless I hold the parent.
4. I never end up with blocks from two surveys of one chamber because of my list.
5. Nearby detail comes first, and no block that I could use and afford is left out of a list that
   has room for it.
6. A published block never changes or disappears, and an upload that was acknowledged isn't lost.
7. Only surveyors change the scan, and viewers see nothing of a survey's blocks until it's published.
8. If I hold nothing of a chamber, I'm offered its latest survey.

## Other rules
- A chamber's name has 1 to 64 lower-case letters, digits, hyphens or underscores.
- Coordinates are within 10,000 km of the origin, and a budget is at most 2^56 bytes. A budget counts
  the blocks' own bytes, and not headers or the plan itself.
- A doorway leads both ways, and is removed with either of its chambers.
- Chambers may overlap. A viewer who is equally near to several is in all of them.
- A survey keeps the box that its chamber had when it began. Moving the chamber later only changes
  where a viewer counts as being in it, and the box of surveys begun afterward.
- A chamber's latest survey is the published one that began last, whenever it was published.
- A survey can't be published without its root block.
- A draft's block may be replaced, and nobody can download it. A published survey may gain blocks.
  Sending a block's same bytes again is never a conflict.
- A download can only be resumed with `If-Range` and its ETag. `Range` alone gets the whole block.
- An upload past a surveyor's quota gets 403 `over_quota` for its bytes, or 507 `too_many_files` for
  the count of blocks, which includes empty ones. A block counts against whoever sent it last, even
  if its bytes were the same.
- `outdated` names each survey once, in the order that `held` first names it.
- A viewer who holds blocks of two surveys of a chamber, or of one that's unknown or unpublished, is
  offered nothing for that chamber. `outdated` says what to drop.
- A held block's children are offered even if its own parent isn't held, and so is that parent.
- Equally useful blocks go in the order of their chambers' names, then coarser first, then by cell.
