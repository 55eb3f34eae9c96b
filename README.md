# Drill Core Depth Scales

An HTTP service for sediment cores. Lab leads define measurement types, and technicians record values by section and offset. Correlators define depth scales by shifting and stretching cores between matched points, and pick pieces to form a continuous record, called a *splice*. Readers get measurements on any scale, and convert depths between scales.

## Run it

    stet build
    ADMIN_NAME=chief ADMIN_PASSWORD='a long password' tmp/main

It listens on `HOST` and `PORT` (127.0.0.1:8080), and saves its data in the folder `DATA` (data). The two settings above create the first admin, and never reset their password. The data is also held in memory, where a million samples take about 500 MB, and 3 seconds to load. So are idempotency keys, each with its reply. A million with short replies take about 300 MB, so a whole year at 100,000 a day needs 11 GB. Writes get 507 once three quarters of memory is full.

## An example

    U=127.0.0.1:8080
    TOKEN=$(curl -s $U/login --json '{"name":"chief","password":"a long password"}' | sed 's/.*"token":"\([^"]*\)".*/\1/')
    api() { curl -s -w '\n' -H "Authorization: Bearer $TOKEN" "$@"; }
    api $U/members/chief/roles -X PUT --json '{"roles":["lab_lead","technician","correlator"]}'

    # A type, a core in each of two holes, and some samples.
    api $U/types --json '{"name":"caco3","values":{"kind":"number","unit":"wt%","min":0,"max":100}}'
    api $U/cores --json '{"hole":"A","core":1,"top_m":0,"section_lengths_cm":[150,150]}'
    api $U/cores --json '{"hole":"B","core":1,"top_m":2,"section_lengths_cm":[150,150]}'
    api $U/samples --json '{"type":"caco3","hole":"B","core":1,"samples":[
      {"section":1,"offset_cm":20,"value":41.50},{"section":1,"offset_cm":100,"value":63.2}]}'

    # B-1's top matches a point 2.5 m down A-1, and its first 2 m are stretched to 3 m.
    api $U/scales --json '{"name":"ccsf","cores":[{"hole":"B","core":1,"ties":[
      {"section":1,"offset_cm":0,"matches":{"hole":"A","core":1,"section":2,"offset_cm":100}},
      {"section":2,"offset_cm":50,"depth_m":5.5}]}]}'
    api "$U/measurements?type=caco3&scale=ccsf"                # at 2.8 m and 4 m
    api "$U/conversions?hole=B&depth_m=4&from=ccsf&to=drilled" # 3 m

    # This splice has only the second sample, and reports a gap from 3 m to 3.5 m.
    api $U/splices --json '{"name":"main","scale":"ccsf","pieces":[
      {"hole":"A","core":1,"top_m":0,"bottom_m":3},{"hole":"B","core":1,"top_m":3.5,"bottom_m":6.5}]}'
    api "$U/splices/main/measurements?type=caco3"

## Routes

| Route | Who | What it does |
|-|-|-|
| `POST /join`, `/login` | anyone | Takes `name` and `password`, and returns a `token`, which `POST /logout` ends. A new member has no role |
| `POST /password` | any member | Takes `old_password` and `new_password`, and returns a new `token`. The old password and all of their earlier tokens stop working. A wrong old one gets 403, and a new one that `/join` would refuse, or that's the old one, gets 400 |
| `GET /members`, `PUT /members/:name/roles` | admin | Lists members, or sets one's `roles`: any of `reader`, `lab_lead`, `technician` and `correlator` |
| `POST /types` | lab lead | Defines a type, whose `values` have the `kind` `number` (with a `unit`, and maybe `min` and `max`), `choice` (with `choices`) or `text` |
| `POST /cores` | technician | Logs a core, with its drilled top and its sections' lengths |
| `PUT /cores/:hole/:core/sections` | technician | Corrects a core's `section_lengths_cm`, as described below |
| `DELETE /cores/:hole/:core` | technician | Removes a core, unless a sample, a scale or a splice refers to it |
| `POST /samples` | technician | Records a batch from one core, all or none, and returns their `ids` |
| `POST /withdrawals` | technician | Takes `samples` (ids) and a `reason`. Those then leave every list but the one of withdrawn samples |
| `POST /scales`, `/splices` | correlator | Defines or revises one, as described below |
| `GET /types`, `/scales`, `/splices` | any role | Lists them. Add `/:name` for one in full |
| `GET /cores`, `/cores/:hole/:core`, `/samples/:id` | any role | Shows them on `?scale=` |
| `GET /measurements?type=` | any role | Lists samples by depth on `scale`, from each `hole` that's given or else all, and from `from_m` through `to_m`. With `withdrawn=true` it lists only the withdrawn ones, each with its `withdrawal` |
| `GET /splices/:name/measurements?type=` | any role | The same along a splice, with all of its `gaps`. It takes `from_m` and `to_m`, but not `hole` or `withdrawn` |
| `GET /conversions?hole=&depth_m=&from=&to=` | any role | Returns a point for each of the hole's cores that has that depth: two in an overlap, and none in a gap |
| `GET /healthz` | anyone | Says that the server is up |

- A type, a scale or a splice may have a `description`. None of them can be changed, so a revision takes a new name.
- A list has `items`, and a `next` to pass as `cursor`. Its `limit` is 1,000, or up to 10,000.
- A list of samples takes only a `next` from the same list: the same route, splice, type, scale, holes, `from_m`, `to_m` and `withdrawn`, however they're written. Any other cursor gets 400 `bad_cursor`. `limit` may change between pages, and a cursor outlasts a restart and any withdrawal.
- Every route but `/healthz` refuses a query parameter that it doesn't take, with 400 and the first such name in `field`. A write takes none. Names are compared exactly, after percent-decoding.
- A refusal has an `error` code and a `message`, and often the `field` at fault.
- A write that's repeated with the same `idempotency-key` header is only done once, for 365 days from the key's first use, through restarts and new tokens. After that the key is new, and the write is done again. Until then, a different request with that key gets 409 `key_reused`. A member may use 100,000 keys a day. `/join`, `/login`, `/logout` and `/password` take no notice of a key.
- Lengths are exact to 0.1 mm, and a finer one is refused. A measured number is kept as it was written.
- A request may have 10,000 samples, cores or pieces, in 4 MB. A core may have 100 sections of up to 10 m, and a depth may be up to 100 km.

**Corrections.** A correction takes the whole list of lengths, as it should have been logged, and returns the core on `drilled`. The new lengths count at once, on every scale. The core keeps its top and `logged`, and from then on also shows `corrected`, with the `by` and `at` of its latest correction. Sending the lengths that it already has changes nothing. An unused core may be given any lengths. One that a sample, a scale or a splice refers to can only be *extended*: its last section may be lengthened, and sections added below. Any other change would move or cut off a point whose depth someone may have quoted, and gets 409 `in_use`. So once a core is in use, a wrong drilled top, a wrong length in any section but the last, or a last section that's too long can't be put right.

**Scales.** The default scale, `drilled`, is a core's drilled top plus the length of core above the sample. Any other lists cores with *ties*. A tie pins a section and offset to a `depth_m`, or to the point that it `matches` in another core. The cores may come in any order, but matches that go round in a circle, or a core that matches itself, are refused with `circular`. A core is stretched evenly between its ties, rounding down to 0.1 mm, and is only shifted outside them, so one tie is a plain shift. Ties of one core that give the same point exactly the same depth count as one, as when one section's bottom and the next one's top are both tied. Otherwise ties have to go strictly deeper as they go down the core, or the scale is refused with `reverses_order`. A scale reads back with all of its ties as they were sent. A core that isn't listed stays at its drilled depth, with `is_tied` false. A conversion takes the highest point in the core that's at least as deep as the depth given, and says whether each scale lists that core, in `is_tied_on_from` and `is_tied_on_to`.

**Splices.** Each piece is a range of depths on the splice's scale, and has to lie within its core. Each end is given either as a depth, `top_m` or `bottom_m`, or as a point, `top` or `bottom`, with `section` and `offset_cm`. `/splices/:name` shows both, and what was sent reads back as sent. It also shows each piece's `is_tied`, which is false if the splice's scale doesn't list its core, so that its depths are the drilled ones. A point's depth is its depth on the scale, and a depth's point is the one that `/conversions` gives. A piece whose top isn't shallower than its bottom gets 400 if both were sent as depths, and otherwise 422 `empty_piece`. Pieces may touch but not overlap, and where two touch, that depth is the lower one's. An `overlap` message names the cores of the shallowest overlap, and the depths that they share. Each space between two pieces is a gap, which doesn't include its own ends. `/splices/:name` and its measurements take `scale`, and refuse any but the splice's own with 400.

**Revisions.** A scale may be `based_on` another, even `drilled`, and a splice on another splice. It has all of its base's cores or pieces, and those that are sent are added, or replace what the base had for the same core. `without`, a list of `{hole, core}`, drops cores, each of which has to be in the base and not also sent. The result has to have 1 to 10,000 cores or pieces, but none need be sent. It reads back whole, with `based_on`, and its base doesn't change. If an inherited tie or piece is at fault by itself, a refusal's `field` is `based_on`, and its message names the core, as `B-1`.
- Every match of a revised scale is worked out afresh, so moving a core moves all that's matched to it. A `depth_m` tie stays. The cores read back in the base's order, with replaced ones in place, and then the new ones as sent.
- A revised splice still needs a `scale`, which may be any. Inherited pieces are *carried* to it: each end keeps its point, and its depth changes by exactly as much as that point's does. Nothing is trimmed or extended to fit, so a gap that opens is reported, and a piece that then overlaps another, is empty or leaves its core gets the splice refused.

## What's proved, and what's tested

The rules below are proved for every input, taking the store library's word for what it saves and what its indexes find. The proofs cover what may be saved, and the functions that work out depths, gaps and where to look for samples. They don't cover how a route calls those functions or what it replies, and a server that refused every write would keep the rules on saved data.

A *point* is a section and an offset. A core is *in use* once a sample, a scale or a splice refers to it.

**Saved data,** whichever route changes it. All but the last are also checked at run time, before each write is saved.
- A sample is never removed, and its section, offset and value never change. A new one is within a logged core.
- A type, a scale or a splice is never edited or removed.
- A correction keeps a core's drilled top and `logged`, and can only extend a core that's in use.
- No write to types, cores, samples, scales, splices or roles is saved without the role that it needs.
- A scale moves just the cores that it lists, each by just the ties that it shows. A matched point has the same depth as its match on that scale.
- Each piece of a splice lies within a logged core, both by its depths on the splice's scale and by any points that were given for its ends.
- A core that's in use is never removed, and each point in it keeps its depth on every scale. An unused core's depths can change, if it's corrected, or removed and logged again.

**Depths.**
- On no scale does a sample from further down a core get a shallower depth.
- Ties that are within their core, and whose depths have been found, are refused exactly when there are none, or two of them are out of order, give one point two depths, or give two points one depth. So repeating a tie never gets them refused.
- A tied point is at exactly its tie's depth. A core is stretched evenly between its ties, rounding down, and is only shifted outside them.
- A core's top and bottom on a scale are the depths of its first and last points.
- A sample's depth on a scale converts back to a point in its core with that same depth.

**Splices.**
- Pieces that are each valid are refused as a splice exactly when there are none, or two overlap.
- Each depth from a splice's top to its bottom belongs either to exactly one piece or to a reported gap, and never to both. Finding a piece's samples is only tested.
- The overlap that's found for a refusal is a real one, and no other begins above it.

**Corrections.**
- Valid lengths are never refused as `in_use` if every point of the core stays where it was. That an unused core takes any other lengths is only tested.
- An accepted correction saves just the lengths that were sent, and only sets `corrected` if they differ from the old ones.
- Once a core is extended, each depth that it had on a scale still converts to the same point.

**Revisions.** All of the above holds for them too, so none changes its base.
- A revised scale has just the cores and ties that were sent, and those of its base that weren't replaced or dropped.
- A carried piece keeps its core and shows the same points for its ends, and each end's depth changes by exactly as much as its point's. Its samples go by depth, so one that's at or right beside an end can still move into or out of it.
- Carrying an end by way of another scale is the same as carrying it directly, and carrying it back gives its first depth.

**Queries.** No route but `/healthz` succeeds, and no write to the data or to roles begins, until the check for stray parameters has passed. That the check is given the whole query, which parameters it refuses, and that it comes before any change to an account or a token are only tested.

These are only tested:
- Finding, ordering and paging the samples of holes and splices, and the depths and gaps in replies, including conversions between any two scales. src/histories.tests compares the real server with a plain model over random histories, with withdrawals, corrections, power failures and writes between pages.
- That every accepted sample is listed either as standing or as withdrawn, and never as both. The histories check that too, and test/before_withdrawn_lists has samples that an earlier build withdrew.
- That a list of samples takes its own cursors and no others. src/cursors.tests sends a drawn list's cursor to every list in a grid of queries.
- That a valid sample, scale or splice is accepted and saved as it was sent, and that an unused core can be removed or given any lengths. The same histories check those.
- That data from before there were corrections opens, and its cores can be corrected. test/before_corrections has the example above, as that build saved it.
- That a scale's cores may come in any order and only a circle gets `circular`, the order in which a revision reads back, which pieces a splice inherits and between which scales, the depth and point of an end that's sent, and what a refusal names. The histories check most of those, and src/revision.tests and src/pieces.tests have examples.
- That a chain of 10,000 cores is revised, and its pieces carried, within seconds.
- That samples at one spot come in the order recorded. That rests on the store's ids, and is tested across a restart and a clock that goes back.
- That each depth in a core is shown with the right `is_tied`.
- That a value fits its type.
- That a repeated write is done once for 365 days. src/repeats.tests tries every route that takes a key. That a member may hold a year's keys is only tried up to 100,001 of them.
- That no read or write ignores a parameter, and which refusal comes first. src/queries.tests tries every route that the server has.
- Looking up a member's roles, and that someone with none can't read, or tell from a refusal what has been saved.
- That a change of password shuts out the old one and every earlier token, including across a restart, under crashes, and when a thief logs in or changes it at the same moment.
- That accepted writes survive crashes and power failures, that refused ones change nothing, and that writes at the same moment don't mix.
