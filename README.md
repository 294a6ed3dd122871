# Tomb Scan Detail Server

A tomb's three-dimensional scan is too large for a researcher to download whole. This HTTP service
stores it as nested blocks, and picks the most useful ones for a viewpoint within a download budget.

*Surveyors* record the chambers and the doorways between them. They upload each *survey* of a chamber as
an octree of opaque blocks, in which each box divides into eight finer ones, and then publish it. A
published block never changes, so a bad survey is put right by publishing a newer one.

A *viewer* sends a *view*: their position, a byte budget and the blocks that they hold. They get a
*plan*, which has an ordered download list and the regions that aren't scanned. They may also say which
way they're facing, ask for just one region or level of detail, and skip empty blocks.

## Run it
Run these commands in one shell, from the project's folder. First build the server, start it with one
surveyor, and wait until it's ready.

    stet build
    TOKEN=$(python3 -c 'import secrets; print(secrets.token_hex(16))')
    SURVEYOR_TOKENS=ann:$TOKEN tmp/main &
    server=$!
    url=http://127.0.0.1:8080
    curl -s --retry 5 --retry-connrefused $url/healthz

`SURVEYOR_TOKENS` is a comma-separated list of `name:token`. `HOST`, `PORT` and `DATA` default to
127.0.0.1, 8080 and ./data. Viewers need no token and have no rate limit. A flood of plans slows
everyone's, so a public server needs a rate limit in front of it.

As the surveyor, record a hall and a crypt. Then publish a survey of the hall, with one coarse block for
all of it and finer ones for seven of its eighths.

    auth="Authorization: Bearer $TOKEN"
    curl -X PUT -H "$auth" $url/chambers/hall --json '{"min":[0,0,0],"max":[8,4,3]}'
    curl -X PUT -H "$auth" $url/chambers/crypt --json '{"min":[9,0,0],"max":[15,4,3]}'
    curl -X PUT -H "$auth" $url/doorways/hall/crypt
    survey=$(curl -s -X POST -H "$auth" $url/surveys/hall | cut -d '"' -f 4)
    curl -X PUT -H "$auth" $url/blocks/hall/$survey/r --data-binary 'coarse'
    for cell in r0 r1 r2 r3 r4 r5 r6; do
      curl -X PUT -H "$auth" $url/blocks/hall/$survey/$cell --data-binary 'finer'
    done
    curl -X POST -H "$auth" $url/surveys/hall/$survey/publish

As a viewer who stands in a corner of the hall and holds its coarse block, ask for the best 10 bytes.

    curl $url/plan --json '{"position":[1,1,1],"budget":10,"held":["hall/'$survey'/r"]}'

The plan comes back on one line, with the survey's id in place of `SURVEY`.

```json
{
  "downloads": [
    {"id": "hall/SURVEY/r0", "bytes": 5, "bounds": {"min": [0,0,0], "max": [4,2,1.5]}},
    {"id": "hall/SURVEY/r4", "bytes": 5, "bounds": {"min": [0,0,1.5], "max": [4,2,3]}}
  ],
  "bytes": 10,
  "has_more": true,
  "unscanned": {
    "regions": [
      {"chamber": "crypt", "missing": null, "bounds": {"min": [9,0,0], "max": [15,4,3]}},
      {"chamber": "hall", "missing": "hall/SURVEY/r7", "bounds": {"min": [4,2,1.5], "max": [8,4,3]}}
    ],
    "count": 2
  },
  "outdated": []
}
```

The budget bought the two nearest blocks, and there are more to come. The crypt and the hall's far
corner haven't been scanned. Fetch each download by its id, add it to `held`, and ask again.

    curl $url/blocks/hall/$survey/r0

Leave the server running to try [fetching a whole wall](#fetching-all-of-one-wall), and stop it with
`kill $server`.

## Routes

| Route | Who | What it does |
|-|-|-|
| `POST /plan` | anyone | Returns a download list for `{position, budget, held}`, with an optional `camera`, `region`, `finest` and `skip_empty` |
| `GET /blocks/:chamber/:survey/:cell` | anyone | Returns a published block's bytes |
| `GET /tomb` | anyone | Lists the chambers and doorways |
| `PUT`, `DELETE /chambers/:chamber` | surveyor | Sets a chamber's box, `{min, max}`, or removes a chamber that has no surveys |
| `PUT`, `DELETE /doorways/:one/:other` | surveyor | Connects or disconnects two chambers |
| `POST`, `GET /surveys/:chamber` | surveyor | Begins a draft survey, or lists the surveys, newest first |
| `PUT /blocks/:chamber/:survey/:cell` | surveyor | Uploads a block, after its parent |
| `GET /blocks/:chamber/:survey` | surveyor | Lists a survey's blocks, with their sizes and hashes |
| `POST /surveys/:chamber/:survey/publish` | surveyor | Shows a survey to viewers, for good |
| `GET /healthz` | anyone | Says whether the server is ready |

The surveyors' lists take `?limit=`, which is from 1 to 1,000 and defaults to 100, and `?from=` with the
last page's `next`. A garbled `from` starts the list at its first page, though a URL whose percent
escapes can't be decoded gets 400. An error is `{"error": CODE, "message": …}`.

A chamber's name has 1 to 64 lower-case letters, digits, hyphens or underscores. Putting a chamber under
any other name, or uploading to something that isn't a cell, gets 400. The error's `field` is `chamber`
or `cell`, and its message gives the rule. Anywhere else in a path, such a name or cell gets 404.

Coordinates are `[x, y, z]` in metres. A cell is `r` for the whole chamber, with one more digit for
each division: add 1 for the upper half in x, 2 in y and 4 in z. So `r07` is a child of `r0`. A
block's id is `CHAMBER/SURVEY/CELL`, and its bytes are at `/blocks/ID`. Upload an empty block for a
box that was scanned and has nothing in it, so that it isn't reported as unscanned.

Each survey in the replies to beginning, publishing and listing has `is_latest`. It's true just of the
chamber's published survey that began last, which is the one offered to a viewer who holds nothing of
the chamber. If it's false when you publish, a survey that began later is already published, and no
new viewer will be offered yours.

If a block's file is lost or damaged, its download fails. Upload the same bytes again to mend it,
with a new `Idempotency-Key` or none.

### Retrying a write
A surveyor may send an `Idempotency-Key` header with any write, and use the same key if they retry it.
- For a day, a repeat of a write that succeeded does nothing. It gets the first reply as it was then,
  with an `x-already-done` header. A different request under that key gets 409 `key_reused`.
- A write that's refused doesn't use up its key, and a key that's used outlasts a restart.
- A repeat's `is_published` and `is_latest` may be out of date. List the surveys to see them now.
- Each surveyor has room for two million keys a day. Past that, a write with a new key gets 429
  `too_many`, and one with no key still works.
- Keys are kept in memory. With two million of them and a million blocks, the server took about 900 MB.

## A plan

| Field | What it holds |
|-|-|
| `downloads` | The blocks to fetch, in order, each with its `id`, `bytes` and `bounds` |
| `bytes` | Their total |
| `has_more` | Whether the budget or the list's length kept out a block that `region` and `finest` allow, and that isn't skipped |
| `unscanned` | `regions`, each with its `chamber`, `bounds` and `missing` block (null for a chamber or a piece of one), and their full `count` |
| `outdated` | The held surveys that aren't their chambers' latest. Drop their blocks and ask again to get the latest |

The viewer is in the nearest chamber, whose root comes first. After that, the next download is always
the most useful block that still fits and whose parent the viewer will have:

    usefulness = longest side / (distance to the box + 1 m) / 2^doorways

Chambers that no doorways lead to come last. Each chamber's blocks are from the survey that the
viewer holds, or else from the latest published one. So they stay on a survey until they drop it.

The unscanned regions begin with what no survey of the viewer's reaches, in the order of the chambers'
names. These are the same for every position and budget:
- A chamber with no published survey is listed whole.
- So is one that shares no volume with the box of the survey that the viewer gets.
- Any other part of a chamber that's outside that box is listed in up to six pieces, however thin: what's
  below the box in x and what's above it, and then the same of what's left in y, and in z.

A viewer who holds two surveys of a chamber, or an unknown or unpublished one, is offered nothing of
it, and gets no pieces for it. `has_more` may still be false, and only `outdated` tells them why.

Then come the missing children of blocks that the viewer will hold or skips, and that have other
children, in the same order as downloads. So a larger budget can reveal more of them. A block with no
children at all is the finest detail there.

## Saying what you're looking at
A view may have any of four more fields. One that breaks a rule below, has a part that's missing or
unknown, or has a coordinate beyond 10,000 km gets 400, and the error's `field` names it.

**`camera`** is `{"forward": [x,y,z], "up": [x,y,z], "horizontal": H, "vertical": V}`. It sees an
endless pyramid from `position`, centred on `forward`, and walls hide nothing.
- A download or a missing block that's out of view has an eighth of its usefulness, and is still
  offered. A box is out of view if it's wholly beyond one of the four sides, or wholly behind the
  viewer. Within a micrometre, it may count as either.
- H and V are the full angles from left to right and from top to bottom, from 1 to 179 degrees.
- Each vector is at least 0.001 long, and `up` is over 0.01 degrees from `forward` and its opposite.
  Only the part of `up` that's at right angles to `forward` counts.

**`region`** is a box, `{"min": [x,y,z], "max": [x,y,z]}`, with `max` above `min` on each axis. It may
span chambers, or lie in none.
- Only blocks that share volume with it are offered. Touching isn't enough, and that goes for the root
  of the viewer's own chamber too.
- Only unscanned regions that share volume with it are listed and counted. They aren't clipped to it.

**`finest`** is a length in metres, above 0 and at most 10,000,000.
- A block other than a root is only offered if its longest side is at least that. That side is its
  survey's longest, halved for each level.
- A side that falls short by less than a millionth of `finest` counts as long enough. So rounding never
  rules out a side of exactly `finest`, wherever a survey of a centimetre or more lies.
- A block that's too fine isn't unscanned. Missing blocks directly inside what the viewer will hold are
  reported however small they are.

**`skip_empty`** is true or false. If it's true, blocks of 0 bytes are left out of `downloads` and take
none of its places. The others keep their order.
- An empty root is still offered, since it names the survey.
- So is an empty block whose child is in the list, since a block always comes after its parent. It has
  its usual place in the order, and counts toward the 10,000.
- A skipped block never makes `has_more` true, and the viewer needn't have it when that's false.
- A skipped block was still scanned, so it's never reported as missing. Missing blocks beside it or
  directly inside it still are.

Held blocks count wherever they lie, however fine they are, and even if they're empty. They keep the
viewer on their survey, and `outdated` names it as usual.

### Fetching all of one wall
Put a thin box around the wall, and ask again with what you've fetched until `has_more` is false. This
gets the hall's wall at x = 0, in blocks of 25 cm and larger, 5 MB at a time, and skips the empty ones.
Run it with Python while the server from [Run it](#run-it) is up, and it prints
`5 blocks, and 0 unscanned regions`.

    import json, urllib.request

    url = "http://127.0.0.1:8080"
    wall = {"min": [-0.1, 0, 0], "max": [0.1, 4, 3]}
    view = {"position": [1.5, 2, 1.5], "budget": 5_000_000, "region": wall, "finest": 0.25,
            "skip_empty": True}
    blocks = {}
    while True:
        body = json.dumps({**view, "held": list(blocks)}).encode()
        request = urllib.request.Request(url + "/plan", body, {"content-type": "application/json"})
        plan = json.load(urllib.request.urlopen(request))
        for download in plan["downloads"]:
            blocks[download["id"]] = urllib.request.urlopen(url + "/blocks/" + download["id"]).read()
        if not plan["has_more"]:
            break
        if not plan["downloads"]:
            view["budget"] *= 2  # The next block is larger than the whole budget.
    print(len(blocks), "blocks, and", plan["unscanned"]["count"], "unscanned regions")

Go by the last plan's `unscanned`, since earlier ones may not reach every gap. It says nothing of gaps
inside blocks that were too fine to fetch. If the wall takes over 100,000 blocks, fetch it in parts.

## Limits
A tomb has up to 1,000 chambers and 10,000 doorways. A block has up to 64 MiB and is up to 20 levels
below its root, and each surveyor may store 1 TiB in a million blocks. A view may hold 100,000
blocks, and a plan lists up to 10,000 downloads and 10,000 regions.

A view that names more than 100,000 blocks gets 400. So a viewer at that limit drops blocks that they
no longer need, such as the finest ones of distant chambers, and leaves those out of `held`. They may
be offered again. `held` has to name at least one block of each chamber that the viewer keeps anything
of, or the plan may offer another survey of it.

With 1,000 chambers and 121,000 blocks, the server took 65 MB at rest. A plan of 100 blocks took
about 20 ms, and the largest view about half a second and another 100 MB. With a camera, a region and
a `finest`, a plan took under twice as long, in about the same memory.

With `skip_empty`, a plan looks at every empty block that it skips, so it can take seconds. A request
may use 256 MiB. These were measured on four cores, on tombs of a million blocks that were mostly empty,
with names of 64 letters. Each gives a plan's time, and what it added to the server's memory.

| Tomb | At rest | Holding nothing | Holding 100,000, with a camera, a region and a `finest` |
|-|-|-|-|
| One chamber, whose blocks have eight children or none | 350 MB | 3 s, 20 MB | 3 s, 75 MB |
| One chamber of chains, with 6 million gaps | 350 MB | 4 s, 10 MB | 6 s, 70 MB |
| 1,000 chambers of chains that end in bytes | 420 MB | 0.2 s, 20 MB | 3 s, 70 MB |

Four of the largest at once took 290 MB between them, and up to 7 s, or 11 s on a busy machine. A view
that named 99,000 unknown surveys took about 180 MB.

## Backing up
**An unfinished copy of the data loses uploads.** If the server was running or had been killed when the
copy was made, a file that's cut short is accepted, and the writes that were cut off are gone. So stop
the server cleanly, copy the whole folder, and only give the copy its name once it's complete:

    kill -TERM $server && wait $server
    cp -a data backup.partial && sync && mv backup.partial backup-$(date +%F-%H%M)

If the server was killed, start it and stop it cleanly first. To restore, stop the server, move its
folder aside, and copy the backup into its place in the same way.

## What's proved, and what's tested
`stet prove --thorough` checks the proofs, and `stet test --thorough --scripts` runs the tests.

### The three rules
SPEC.md's rules are proved of every plan that the planner returns, for any stored scan and any view.
1. The list never exceeds the budget, and never has a block that the viewer holds or the same one twice.
2. Every block comes after its parent, unless the viewer holds the parent.
3. Surveys are never mixed. A download is from the same survey as every other block of its chamber that
   the viewer downloads or holds.

That the most useful blocks come first is only tested.

### What else is proved of every plan
A *viewer's survey* of a chamber is the published one that they hold. If they hold nothing of the
chamber, it's the latest, which to the proofs is the published survey with the greatest id. If they hold
two surveys of it, or an unknown or unpublished one, they have none.

**The viewer gets only what they asked for.**
- Each download is a published block of the viewer's survey, listed with its stored size, and those
  sizes add up to `bytes`.
- Each download's cell shares volume with `region`, and is a root or no finer than `finest` allows.
- With `skip_empty`, an empty download is a root or the parent of another download.

**Nothing is left out without a reason.** A block of the viewer's survey is *usable* if `region` and
`finest` allow it, they neither hold it nor skip it, and they can get to it. They can if it's a root, or
they'll have its parent, or they would if they didn't skip empty blocks.
- A usable block is only left out if it's larger than what's left of the budget, or the list has no
  room for it and the empty parents that it needs.
- `has_more` is true just when a usable block is left out.
- If `has_more` is false, the viewer will have every block of their surveys that `region` and `finest`
  allow, apart from the empty ones that they skip. So two such plans that differ only in their camera
  download the same blocks. Both proofs suppose that each stored block but a root has its parent,
  which is a rule on the store below, and that the middle of two floats lies between them, which is
  only tested.
- `outdated` has every held survey that isn't its chamber's latest, and no other.

**What's called unscanned really is.**
- Each unscanned region shares volume with the viewer's `region`.
- Its `missing` only names a block that the viewer's survey lacks, so never one that was uploaded, even
  empty. That block lies directly inside one that the viewer holds, downloads or skips. That the
  `bounds` are its box is only tested.
- Any other unscanned region names a chamber that has no published survey, or one where the viewer
  has a survey. In the second case it's a piece that lies inside the chamber, and shares no volume with
  the chamber's other pieces or with that survey's box.
- Unless the list of regions is full, every point of a chamber where the viewer has a survey is in
  that survey's box, or in a listed piece. With a `region`, that's proved of the points strictly
  inside it, in a chamber that has volume. That a flat one is refused is only tested.

### What's proved of single functions
Each of these is proved of a step in answering a request. How the steps are put together is only tested.
- The planner looks for missing blocks just once in each block of the viewer's surveys that they hold,
  download or skip, and in no other. The unscanned `count` adds up those blocks' missing children, the
  chambers with no published survey, and the pieces. That `region` keeps just the right ones out of the
  count is only tested.
- Looking up a block to download finds every published block and no other. It refuses a draft's just
  as it would if there were no such draft.
- A side that's at least `finest` is long enough. For a `finest` of a picometre or more, the allowance
  is between 0.999 and 1.001 millionths of it.
- Describing a survey sets `is_latest` just when it's the latest, in the sense given above.

### What's proved of the routes and the store
Every route needs a surveyor's token, unless it's one of the four that the table of routes opens to
anyone, and none of those is a route that writes.

These rules are proved of every route, and are checked again at each change.
- A published block's size and SHA-256 never change, and no block or survey is removed, even a draft.
- A block is only stored if its survey and its parent are.
- A survey begins as a draft, and only changes by being published.

These aren't proved, but are checked at each change.
- The tomb is within its limits on chambers and doorways.
- A doorway joins two chambers, and nothing refers to a removed chamber.
- A published survey has a root, and a new survey's id is greater than its chamber's others.

### Where the proofs stop
The proofs take the server library's word for how its tables and routes work. Those of a plan stop at
the planner's answer, before it's written as JSON, and they don't show:
- that every missing block, or every chamber with no published survey, is listed
- that a cell's box and a survey's longest side are worked out rightly
- that each list has 10,000 places, since they hold for any limit
- that a plan is returned at all, within a request's memory and time.

### What's only tested
**Plans.** Each field of a plan is compared with a slow, plain planner's, on random tombs. That covers
the order of both lists, and so which downloads a tight budget buys. It also covers every box, which
missing blocks and unsurveyed chambers are listed, and where one piece ends and the next begins. Other
tests show these things.
- A camera sees what the plain planner's does, and is right to a micrometre at 9,000 km. With room for
  everything, it changes only the order of the two lists, on random tombs.
- With places for everything, `skip_empty` only takes empty blocks out of a plan, and leaves the others'
  order and the unscanned regions as they were, on random tombs.
- A side of exactly `finest`, by the coordinates as they were written, is offered, on random surveys of
  a centimetre or more, up to 10,000 km out.
- A plan fits its memory, on tombs of several shapes at a hundredth of the real size.

**Surveys.**
- The survey that began last gets the greatest id, across restarts and a clock that's set back.
- Each reply's `is_latest` agrees with what a new viewer is offered, in random orders of beginning and
  publishing.
- A viewer's whole replies are the same whatever the drafts hold. Plans are compared on random tombs
  with other drafts and with none, and the server's replies are compared byte for byte. test/drafts.py
  checks that many drafts, or a full one, don't make a plan noticeably slower. NOTES.md has one thing
  that a survey's id can give away.

**Requests.**
- Ids and JSON are read and written rightly, and a surveyor's token is told from a stranger's.
- A bad name, cell, budget, camera, region, `finest` or `skip_empty` gets 400, with its field.
- An acknowledged upload survives crashes, disk faults and races, and replaces a damaged file, in
  simulation.
- The quota holds at 100 bytes in three blocks. No test stores 1 TiB, but one checks that it's the
  setting.
- A repeat under an `Idempotency-Key` gets the first reply, and the limit on keys holds at four a day.

**The real limits.** Three scripts take minutes, so they're run by hand, as in `slow/plans.py tmp/main`.
- slow/plans.py plans a million blocks in chains.
- slow/quota.py fills the quota of a million blocks, stores over 1 GiB, and uses two million keys.
- slow/keys.py uploads and publishes 102,985 blocks with keys.
