# Notes

## Open questions
- Should a repeat under an `Idempotency-Key` bring `is_latest` up to date? The ticket says that a
  repeated key works as before, and so gets the first reply, but also that `is_latest` is true just
  when the survey is now the latest. The first reply is kept, and `x-already-done` marks it as a copy.
  So for a repeat, rule 16 holds of the time of the first request.

## Rules that must always hold
1. My download list never adds up to more than my budget.
2. I'm never told to download a block that I hold, or the same block twice.
3. Every block in my list comes after its parent, unless I hold the parent.
4. I never end up with blocks from two surveys of one chamber because of my list.
5. Nearby detail comes first, though what my camera can't see counts for an eighth. No block that I
   could use and afford is left out of a list that has room for it. I can't use one that my `region`
   or `finest` rules out, or one that I skip.
6. A published block never changes or disappears, and an upload that was acknowledged isn't lost.
7. Only surveyors change the scan, and viewers see nothing of a survey's blocks until it's published.
8. If I hold nothing of a chamber, I'm offered its latest survey.
9. If I'm offered a chamber's survey, and my list of regions isn't full, every point of that chamber
   is inside that survey's box or inside a region that I'm told is unscanned. If I give a `region`,
   that goes for the points strictly inside it.
10. A chamber's unscanned pieces lie inside it, and share no volume with each other or with that
    survey's box.
11. I'm never offered a block that shares no volume with my `region`, or one other than a root that's
    short of my `finest` by more than a millionth of it. A block whose side is exactly my `finest`, by
    the coordinates as they were written, is never too fine, wherever a survey of 1 cm or more lies.
12. When `has_more` is false, I'll have every block of the surveys that I'm offered that my `region`
    and `finest` allow. If I give `skip_empty`, that goes for roots and for blocks with any bytes.
13. If my budget and my lists have room for everything, a camera changes only the order of my
    downloads and unscanned regions.
14. A box that has a block, even an empty one, is never reported as a missing block.
15. If I give `skip_empty`, the only empty blocks in my list are roots and those that rule 3 needs.
16. A survey is called the latest just when it's the one offered to a viewer who holds nothing of its
    chamber.

## Other rules
The owner has settled these:
- Anyone may view, with no token and no rate limit. Any surveyor may change anything.
- Three things are unscanned: a chamber with no published survey, the part of a chamber that's outside
  the box of the survey that the viewer gets, and a box that has no block although one of its seven
  siblings does. A block with no finer blocks at all is the finest detail there.
- A viewer is only told of the missing blocks directly inside blocks that they hold or are about to
  download or skip, so a larger budget can reveal more of them.
- With `skip_empty`, an empty block stays in the list just when a later download is its child.
- A view names at most 100,000 held blocks.
- A tomb of up to a million blocks gets its plans, whatever its names and shape, in a request's usual
  256 MiB. They may take seconds.
- A viewer stays on the survey that they hold until they drop it.
- No survey is ever deleted, not even an abandoned draft. A bad one is put right by publishing a newer.
- Survey ids may show that drafts were begun. An id shows when its survey began, and while the clock
  is set back, ids count upward instead, so a gap between two shows that others began in between.
- One server holds one tomb.
- A garbled `from` starts a list at its first page.
- Uploading the same bytes again may replace a published block's file.
- A lost file only shows when its block is downloaded.
- Saved data that's cut short after a kill is accepted.
- A viewer who holds blocks of two surveys of a chamber, or of one that's unknown or unpublished, is
  offered nothing for that chamber. Only `outdated` tells them, by saying what to drop.

The rest fill in what the brief leaves out:
- An upload to something that isn't a cell gets 400 even if there's no such survey.
- A path with an encoded slash, a control byte, or a segment that's `.` or `..` gets 400 `odd_path`,
  with no `field`, whoever sends it.
- Coordinates are within 10,000 km of the origin, and a budget is at most 2^56 bytes. A budget counts
  the blocks' own bytes, and not headers or the plan itself.
- A doorway leads both ways, and is removed with either of its chambers.
- Chambers may overlap. A viewer who is equally near to several is in all of them.
- A survey keeps the box that its chamber had when it began. Moving the chamber later only changes
  where a viewer counts as being in it, which part of it is unscanned, and the box of surveys begun
  afterward.
- A chamber's latest survey is the published one that began last, whenever it was published.
- A survey can't be published without its root block.
- A draft's block may be replaced, and nobody can download it. A published survey may gain blocks.
  Sending a block's same bytes again is never a conflict.
- A download can only be resumed with `If-Range` and its ETag. `Range` alone gets the whole block.
- An upload past a surveyor's quota gets 403 `over_quota` for its bytes, or 507 `too_many_files` for
  the count of blocks, which includes empty ones. A block counts against whoever sent it last, even
  if its bytes were the same.
- `outdated` names each survey once, in the order that `held` first names it.
- A held block's children are offered even if its own parent isn't held, and so is that parent.
- Equally useful blocks go in the order of their chambers' names, then coarser first, then by cell.
- A `camera`, `region`, `finest` or `skip_empty` that's null is the same as one that's left out.
- With `skip_empty`, a list only has room for a block if it also has room for the empty ones that must
  come before it. If it hasn't, the block is passed over, like one that's too large.
- A box that touches one of a camera's planes isn't beyond it.
- Coordinates are kept as 64-bit floats, and `region` is compared with those, with no allowance. A side
  is measured between them too, so a survey's may be up to 2 nm longer or shorter than it was written.
