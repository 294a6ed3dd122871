# Notes

## Rules that must always hold
These are in a viewer's words.

1. My download list never adds up to more than my budget.
2. I'm never told to download a block that I hold, or the same block twice.
3. Every block in my list comes after its parent, unless I hold the parent.
4. I never end up with blocks from two surveys of one chamber because of my list.
5. Nearby detail comes first, though what my camera can't see counts for an eighth. No block that I
   could use and afford is left out of a list that has room for it. I can't use one that my `region`
   or `finest` rules out, or one that I skip.
6. A published block never changes or disappears, and an upload that was acknowledged isn't lost.
7. Only surveyors change the scan, and I see nothing of a survey's blocks until it's published.
8. If I hold nothing of a chamber, I'm offered its latest survey, and just that survey is called the
   latest. A repeated `Idempotency-Key` gets the first reply, with `is_latest` as it was then.
9. If I'm offered a chamber's survey, the chamber's unscanned pieces lie inside it, and share no volume
   with each other or with that survey's box. Unless my list of unscanned regions is full, the pieces
   and that box cover every point of the chamber, or every one that's strictly inside my `region`.
10. I'm never offered a block that shares no volume with my `region`, or one other than a root that's
    short of my `finest` by more than a millionth of it. A block whose side is exactly my `finest`, by
    the coordinates as they were written, is never too fine, wherever a survey of 1 cm or more lies.
11. When `has_more` is false, I'll have every block of the surveys that I'm offered that my `region`
    and `finest` allow. If I give `skip_empty`, that goes for roots and for blocks with any bytes.
12. If my budget and my lists have room for everything, a camera changes only the order of my
    downloads and unscanned regions.
13. A box that has a block, even an empty one, is never reported as a missing block.
14. If I give `skip_empty`, the only empty blocks in my list are roots and those that rule 3 needs.

## Other rules
Neither SPEC.md nor README.md gives these.

### The tomb
- One server holds one tomb, and any surveyor may change any of it.
- Coordinates are within 10,000 km of the origin. They're kept as 64-bit floats, and `region` is compared
  with those, with no allowance. A side is measured between them too, so a survey's may be up to 2 nm
  longer or shorter than it was written.
- Chambers may overlap. A viewer who is equally near to several is in all of them.
- A doorway leads both ways, and is removed with either of its chambers.
- A path with an encoded slash, a control byte, or a segment that's `.` or `..` gets 400 `odd_path`,
  with no `field`, whoever sends it.

### Surveys and blocks
- A survey keeps the box that its chamber had when it began. Moving the chamber later only changes
  where a viewer counts as being in it, which part of it is unscanned, and the box of surveys begun
  afterward.
- A survey can't be published without its root block.
- Survey ids may show that drafts were begun. An id shows when its survey began, and while the clock
  is set back, ids count upward instead, so a gap between two shows that others began in between.
- A draft's block may be replaced, and a published survey may gain blocks. Sending a block's same bytes
  again is never a conflict.
- An upload to something that isn't a cell gets 400 even if there's no such survey.
- An upload past a surveyor's quota gets 403 `over_quota` for its bytes, or 507 `too_many_files` for
  the count of blocks, which includes empty ones. A block counts against whoever sent it last, even
  if its bytes were the same.
- A download can only be resumed with `If-Range` and its ETag. `Range` alone gets the whole block.
- A lost file only shows when its block is downloaded.

### Plans
- A tomb of up to a million blocks gets its plans, whatever its names and shape, within a request's
  memory.
- A budget is a whole number of bytes, up to 2^56. It counts the blocks' own bytes, and not headers or
  the plan itself.
- A `camera`, `region`, `finest` or `skip_empty` that's null is the same as one that's left out.
- A held block's children are offered even if its own parent isn't held, and so is that parent.
- Equally useful blocks go in the order of their chambers' names, then coarser first, then by cell.
- A box that touches one of a camera's planes isn't beyond it.
- With `skip_empty`, if a list has no room for a block and the empty ones that must come before it, the
  block is passed over, like one that's too large.
- `outdated` names each survey once, in the order that `held` first names it.
