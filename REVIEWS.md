# Reviews

## 2027-01-08, at 645d04d
**No bug found.** All of this was tried on the built server:
- About 9,000 plans on 61 random tombs matched a separately written planner in every field. They mixed
  `skip_empty`, cameras, regions, `finest`, ties, drafts, moved chambers, mixed and unknown held
  surveys, and lists that ran out of their 10,000 places. A chain of 1,000 chambers matched too.
- README.md's wall example, odd and out-of-range fields, a 64 MiB block, and 100,000 and 100,001 held
  blocks.
- A stranger and a wrong token on the surveyors' routes and on a draft, 16 uploads racing for one gap,
  a reused idempotency key, and uploads that were cut short, compressed or partial.
- Block files that were changed, cut short or removed. Their downloads failed, resumed ones included,
  and uploading again mended the changed ones.
- Killing the server four times during uploads. None of 5,149 acknowledged blocks was lost.
- Twelve slow plans at once. An upload and a small plan were still answered in about 10 ms.

### Known gaps, for the owner to decide
README.md or NOTES.md names each of these, so they aren't counted as bugs.

1. **With `skip_empty`, a scan that's within the quota can get 507 `over_memory`, and sooner than
   README.md's "around half a million".** Upload a root of 10 bytes, every block five levels down as
   empty, and a chain of 15 more empty blocks (`0`, `00`, …) under each of the finest. Then send
   `{"position":[1,1,1],"budget":1000,"skip_empty":true}`, whose answer is just the root.
   - With a chamber name of 64 letters, it worked at 311,881 blocks that have children, and got 507
     at 373,321, even with a budget of 0.
   - With a name of 14 letters, it worked at 496,201, and got 507 once the viewer held 100,000 of them.
   - Without `skip_empty`, both scans were planned in under a second. A real scan is unlikely to have
     this shape.
2. **On such a scan, a stranger's small request costs seconds and much memory, whatever its budget.**
   Twelve at once took up to 20 s, and took the server from 190 MB to 2.3 GB. With `STET_MEMORY` at
   1 GiB, seven of them got 503 or 507, and the server stayed up and went on saving. The owner settled
   on no rate limit before `skip_empty` made a plan this costly.
3. **`skip_empty` still lists empty parents,** though its ticket leaves out every empty block but a
   root. This is NOTES.md's first open question. On a wall with bytes only in its finest blocks,
   README.md's example fetched 1,365 blocks, of which 341 were empty.
4. **A viewer who holds an unknown survey of a chamber gets a plan that looks complete.** With `held`
   of `["hall/x/r"]`, there's no download, `has_more` is false and nothing is unscanned. Only
   `outdated` shows that anything is wrong, and the wall example doesn't read it. Holding two surveys
   of a chamber does the same.

## 2027-01-08, a second review, at c26fbf9
**No bug found.** This one looked where the first didn't, on the built server:
- The surveyors' lists, with cursors that were cut, changed or from another list, and a million blocks
  in pages. `HEAD`, conditional and ranged downloads, chunked uploads, and odd paths and held ids.
- Racing past 1,000 chambers and 10,000 doorways. Publishing while a root was being replaced, and
  removing a chamber while it gained a survey and a doorway, 300 times each.
- 27,000 downloads of blocks that were being sent again, and a paused one. All got the right bytes.
- A full quota of a million blocks, then a kill and a restart, which took 4 s. The quota still held.
- Views of 100,000 held blocks that had 700,000 children or 760,000 gaps, or named 100,000 surveys.
  Each took at most 2 s.
- Data saved by the first version (6e0d97c), which gave the same plan and bytes. A second server on one
  folder, linked folders, a folder of blocks that was away and came back, and one block's file copied
  over another's. None served wrong bytes.
- A journal that couldn't grow. Uploads got 507, and all 6,005 acknowledged ones survived a restart.
- A journal that was changed, emptied, removed or cut short. The server refused to start, but for gap 8.

A clock that's set back wasn't tried, since I had no way to change it for the built server alone.

### More gaps, for the owner to decide
NOTES.md or README.md names 5, 7 and 9. Neither names 6 or 8, which are the server library's ways.

5. **Rounding can cost a viewer the whole level of detail that they asked for, with no warning.** Survey
   an 8 m hall from [0,0.2,0] to [4,8.2,3], with its wall at x = 0 scanned five levels down, to blocks
   of 25 cm. README.md's wall example, whose `finest` is 0.25, fetched 171 blocks, none finer than
   50 cm, and ended with `has_more` false and nothing unscanned. With the hall from [0,0,0] to [4,8,3],
   it fetched 683, down to 25 cm. Only NOTES.md says that there's no allowance for rounding.
6. **A surveyor who sends an `Idempotency-Key` with each upload is stopped at a tenth of their quota.**
   After 100,000 keys, each write with a new one, publishing included, got 429 with the message
   `too_many` and a `Retry-After` of nearly a day. A restart didn't clear it. The same writes worked
   without a key. README.md mentions neither the header nor this limit.
7. **A surveyor can't tell that a block's file is lost, except by downloading it.** After removing one
   and restarting, the survey's list, plans and `/healthz` were as before. The download got 503 with
   `Retry-After: 1`, as if it would pass. Sending the same bytes under the first upload's
   `Idempotency-Key` got 201 with `x-already-done`, and didn't mend it. Without the key, it did.
8. **After a kill, a journal that's cut short is accepted, and acknowledged writes are gone.** Publish
   73 blocks, kill the server, and cut data/state.1 to 6,000 bytes, as an unfinished copy would. The
   server started, and all 73 downloads got 404. Its log only said that 156 bytes were removed. After a
   clean stop, the same cut is refused.
9. **Publishing can succeed and change nothing for new viewers.** Begin A and then B, and publish B and
   then A. Both got 200, and B was still offered, since it began last. Nothing in the reply tells A's
   surveyor, who would have to upload every block again to a new survey.
