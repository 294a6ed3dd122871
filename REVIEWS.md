# Reviews

## 2027-01-08, at 645d04d
**No bug found.** All of this was tried on the built server:
- About 9,000 plans on 61 random tombs matched a separately written planner in every field. They mixed
  `skip_empty`, cameras, regions, `finest`, ties, drafts, moved chambers, mixed and unknown held
  surveys, and lists that ran out of their 10,000 places. A chain of 1,000 chambers matched too.
- README.md's wall example, odd and out-of-range fields, a 64 MiB block, and 100,000 and 100,001 held
  blocks.
- A stranger and a wrong token on the surveyors' routes and on a draft, 16 uploads racing for one gap,
  a reused idempotency key, and uploads that were cut short, compressed or partial.
- Block files that were changed, cut short or removed. Their downloads failed, resumed ones included,
  and uploading again mended the changed ones.
- Killing the server four times during uploads. None of 5,149 acknowledged blocks was lost.
- Twelve slow plans at once. An upload and a small plan were still answered in about 10 ms.

### Known gaps, for the owner to decide
README.md or NOTES.md names each of these, so they aren't counted as bugs.

1. **With `skip_empty`, a scan that's within the quota can get 507 `over_memory`, and sooner than
   README.md's "around half a million".** Upload a root of 10 bytes, every block five levels down as
   empty, and a chain of 15 more empty blocks (`0`, `00`, …) under each of the finest. Then send
   `{"position":[1,1,1],"budget":1000,"skip_empty":true}`, whose answer is just the root.
   - With a chamber name of 64 letters, it worked at 311,881 blocks that have children, and got 507
     at 373,321, even with a budget of 0.
   - With a name of 14 letters, it worked at 496,201, and got 507 once the viewer held 100,000 of them.
   - Without `skip_empty`, both scans were planned in under a second. A real scan is unlikely to have
     this shape.
2. **On such a scan, a stranger's small request costs seconds and much memory, whatever its budget.**
   Twelve at once took up to 20 s, and took the server from 190 MB to 2.3 GB. With `STET_MEMORY` at
   1 GiB, seven of them got 503 or 507, and the server stayed up and went on saving. The owner settled
   on no rate limit before `skip_empty` made a plan this costly.
3. **`skip_empty` still lists empty parents,** though its ticket leaves out every empty block but a
   root. This is NOTES.md's first open question. On a wall with bytes only in its finest blocks,
   README.md's example fetched 1,365 blocks, of which 341 were empty.
4. **A viewer who holds an unknown survey of a chamber gets a plan that looks complete.** With `held`
   of `["hall/x/r"]`, there's no download, `has_more` is false and nothing is unscanned. Only
   `outdated` shows that anything is wrong, and the wall example doesn't read it. Holding two surveys
   of a chamber does the same.
