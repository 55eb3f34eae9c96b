# Drill Core Depth Scales

Sediment cores expand and leave gaps when they're drilled from the seabed, so scientists disagree about how deep each sample was. This HTTP service records each sample by its place in its core, which never changes, and serves it at its depth on whichever scale a reader asks for.

## Terms

- A ship drills a *hole*, and brings up its sediment as numbered *cores*. B-1 is the first core of hole B. A core's *drilled top* is the depth at which the driller says that it began.
- Each core is cut into *sections*, numbered from the top. A *point* in a core is a section and an *offset*, in centimeters from that section's top.
- A *sample* is a value that was measured at a point. Its *type* says what was measured.
- A *scale* gives every point a depth. It's made of *ties*, each of which pins a point to a depth, or to a matching point in another core. The scale called `drilled` is always there, and has no ties.
- A *splice* is one continuous record along a scale, made of *pieces* of cores from neighboring holes. Each space between two pieces is a *gap*.

Members work in *roles*. Lab leads define types, technicians log cores and record samples, and correlators define scales and splices. Anyone who has a role can read, and a reader does only that.

## Run it

    stet build
    ADMIN_NAME=chief ADMIN_PASSWORD='a long password' tmp/main

That creates the first admin, listens on 127.0.0.1:8080, and saves its data in the folder data. To change the address or the folder, set `HOST`, `PORT` or `DATA`.

## An example

Leave the new server running, and paste this into another terminal.

    # Log in, and give yourself the roles.
    U=127.0.0.1:8080
    TOKEN=$(curl -s $U/login --json '{"name":"chief","password":"a long password"}' | sed 's/.*"token":"\([^"]*\)".*/\1/')
    api() { curl -s -w '\n' -H "Authorization: Bearer $TOKEN" "$@"; }
    api $U/members/chief/roles -X PUT --json '{"roles":["lab_lead","technician","correlator"]}'

    # Define a type, log a core in each of two holes, and record two samples.
    api $U/types --json '{"name":"caco3","values":{"kind":"number","unit":"wt%","min":0,"max":100}}'
    api $U/cores --json '{"hole":"A","core":1,"top_m":0,"section_lengths_cm":[150,150]}'
    api $U/cores --json '{"hole":"B","core":1,"top_m":2,"section_lengths_cm":[150,150]}'
    api $U/samples --json '{"type":"caco3","hole":"B","core":1,"samples":[
      {"section":1,"offset_cm":20,"value":41.50},{"section":1,"offset_cm":100,"value":63.2}]}'

    # Define a scale. The top of B-1 matches a point 2.5 m down A-1, and its first 2 m stretch to 3 m.
    api $U/scales --json '{"name":"ccsf","cores":[{"hole":"B","core":1,"ties":[
      {"section":1,"offset_cm":0,"matches":{"hole":"A","core":1,"section":2,"offset_cm":100}},
      {"section":2,"offset_cm":50,"depth_m":5.5}]}]}'

    # The samples were drilled at 2.2 m and 3 m. On this scale they are at 2.8 m and 4 m.
    api "$U/measurements?type=caco3&scale=ccsf"

    # Converting 4 m back to the drilled scale gives 3 m.
    api "$U/conversions?hole=B&depth_m=4&from=ccsf&to=drilled"

    # This splice has only the second sample, and reports a gap from 3 m to 3.5 m.
    api $U/splices --json '{"name":"main","scale":"ccsf","pieces":[
      {"hole":"A","core":1,"top_m":0,"bottom_m":3},{"hole":"B","core":1,"top_m":3.5,"bottom_m":6.5}]}'
    api "$U/splices/main/measurements?type=caco3"

## Routes

| Route | Who may call it | What it does |
|-|-|-|
| `POST /join`, `/login` | anyone | Takes a `name` and a `password`, and returns a `token`. |
| `POST /logout` | any member | Ends the token that it's sent with. |
| `POST /password` | any member | Takes an `old_password` and a `new_password`, and returns a new `token`. |
| `GET /members` | admin | Lists the members. |
| `PUT /members/:name/roles` | admin | Sets a member's `roles` to any of `reader`, `lab_lead`, `technician` and `correlator`. |
| `POST /types` | lab lead | Defines a type. Its `values` have the `kind` `number` (with a `unit`, and maybe `min` and `max`), `choice` (with `choices`) or `text`. |
| `POST /cores` | technician | Logs a core, with its drilled top and its sections' lengths. |
| `PUT /cores/:hole/:core/sections` | technician | Corrects a core's `section_lengths_cm`. |
| `DELETE /cores/:hole/:core` | technician | Removes a core, unless a sample, a scale or a splice refers to it. |
| `POST /samples` | technician | Records a batch from one core, all or none, and returns their `ids`. |
| `POST /withdrawals` | technician | Takes the ids of mistaken `samples` and a `reason`. They then leave every list but the one of withdrawn samples. |
| `POST /scales`, `/splices` | correlator | Defines or revises a scale or a splice. |
| `GET /types`, `/scales`, `/splices` | any role | Lists them. Add `/:name` to see one in full. |
| `GET /cores`, `/cores/:hole/:core`, `/samples/:id` | any role | Shows them on `?scale=`. |
| `GET /measurements?type=` | any role | Lists samples by depth on `scale`, from each `hole` that's given or else from all, and from `from_m` through `to_m`. With `withdrawn=true` it lists only the withdrawn ones, each with its `withdrawal`. |
| `GET /splices/:name/measurements?type=` | any role | Lists samples along a splice, with all of its `gaps`. It takes `from_m` and `to_m`, but not `hole` or `withdrawn`. |
| `GET /conversions?hole=&depth_m=&from=&to=` | any role | Converts a depth in a hole from one scale to another. |
| `GET /healthz` | anyone | Says that the server is up. |

## Rules

These are the rules that most users meet. NOTES.md has the finer ones, such as which refusal comes first.

### Accounts
- A new member has no role. Nor has a new admin, who can't read the data until they give themselves one.
- `ADMIN_NAME` and `ADMIN_PASSWORD` never reset an admin's password. Starting with a new `ADMIN_NAME` adds a second admin.
- A token ends 30 days after it's given, even if it's used daily. A member's least recently used token ends once they have over 20.
- Once a member changes their password, the old one and all of their earlier tokens stop working.
- A wrong `old_password` gets 403. A `new_password` gets 400 if it's the old one, or if `/join` would refuse it.

### Correcting a core
A correction takes the whole list of lengths, as it should have been logged, and returns the core on `drilled`. The new lengths count at once, on every scale.

The core keeps its drilled top, and `logged`, which says who logged it and when. From then on it also shows `corrected`, with the `by` and `at` of its latest correction. Sending the lengths that it already has changes nothing.

A core is *in use* once a sample, a scale or a splice refers to it. Until then, it may be given any lengths. After that it can only be *extended*, by lengthening its last section or adding sections below. Any other change would move or cut off a point whose depth someone may have quoted, and gets 409 `in_use`.

So three mistakes can't be put right once a core is in use: a wrong drilled top, a wrong length in any section but the last, and a last section that's too long.

### Scales
The default scale is `drilled`. A point's depth on it is its core's drilled top, plus the length of core above the point. Any other scale lists cores, in any order, each with its ties. A tie has either a `depth_m`, or the point in another core that it `matches`.

- A core is stretched evenly between its ties, rounding down to 0.1 mm. Outside them it's only shifted, so a single tie shifts the whole core.
- Ties have to go strictly deeper as they go down the core, or the scale is refused with `reverses_order`.
- Ties that give the same point exactly the same depth count as one, as when one section's bottom and the next one's top are both tied. A scale still reads back with all of its ties as they were sent.
- Matches that go round in a circle are refused with `circular`, and so is a core that matches itself.
- A core that the scale doesn't list stays at its drilled depth. It shows `is_tied` as false, and so do its samples and any pieces of it.

### Conversions
A conversion returns a point for each of the hole's cores that has the depth, so there are two where cores overlap, and none between cores. Each is the highest point in its core that's at least as deep as the depth given. Its `is_tied_on_from` and `is_tied_on_to` say whether each scale lists that core.

### Splices
Each piece is a range of depths on the splice's scale, and has to lie within its core. Each end is sent either as a depth, in `top_m` or `bottom_m`, or as a point with a `section` and an `offset_cm`, in `top` or `bottom`.

- `/splices/:name` shows each end both ways, and what was sent reads back as sent. A point's depth is its depth on the scale, and a depth's point is the one that a conversion gives.
- A piece's top has to be shallower than its bottom. If it isn't, the splice gets 400 when both were sent as depths, and otherwise 422 `empty_piece`.
- Pieces may touch, and then the depth where they meet is the lower one's.
- Pieces may not overlap. The message of an `overlap` refusal names the cores of the shallowest overlap, and the depths that they share.
- A gap doesn't include its own ends.
- `/splices/:name` and its measurements take a `scale`, and refuse any but the splice's own with 400.

### Revisions
A type, a scale or a splice can never be changed, so that what someone has quoted stays true. A *revision* is a new scale or splice, under a new name, that's `based_on` another. A scale may even be based on `drilled`.

- A revision starts with all of its base's cores or pieces. Those that are sent are added, or replace all that the base had for the same core.
- `without` is a list of `{hole, core}` to drop. Each has to be in the base, and can't also be sent.
- No cores or pieces need be sent, but the result has to have 1 to 10,000.
- A revision reads back whole, with its `based_on`. A scale's cores come in the base's order, with replaced ones in place, and then the new ones as they were sent.
- If an inherited tie or piece is at fault by itself, the refusal's `field` is `based_on`, and its message names the core, as in `B-1`.

Every match of a revised scale is worked out afresh, so moving a core moves all that's matched to it. A tie to a `depth_m` stays where it is.

A revised splice still needs a `scale`, which may be any. Its inherited pieces are *carried* to that scale: each end keeps its point, and its depth changes by exactly as much as that point's does. Nothing is trimmed or extended to fit. So a gap that opens is reported, and the splice is refused if a piece then overlaps another, is empty or leaves its core.

### Lists
- A list has `items`, and a `next` to send as `cursor` for the following page. Its `limit` is 1,000 by default, and may be up to 10,000.
- A list of samples takes only its own cursors, and any other gets 400 `bad_cursor`. Two lists are the same if they have the same route, splice, type, scale, holes, `from_m`, `to_m` and `withdrawn`, however those are written.
- The `limit` may change between pages of samples, and their cursors outlast a restart and any withdrawal.

### Requests and refusals
- A type, a scale or a splice may have a `description`.
- A measured number is kept as it was written.
- A refusal has an `error` code and a `message`, and often the `field` that's at fault.
- Every route but `/healthz` refuses a query parameter that it doesn't take, with 400 and the first such name in `field`. Names are compared exactly, after percent-decoding. A write takes no parameters.

### Repeating a write
A write that's repeated with the same `idempotency-key` header is only done once, even after a restart or with a new token. A different request with that key gets 409 `key_reused`.

A key lasts for 365 days from its first use. After that it counts as new, and the write is done again. A member may use 100,000 keys a day.

`/join`, `/login`, `/logout` and `/password` ignore a key, so each repeat of those is a new request.

### Limits
- Lengths are exact to 0.1 mm, and a finer one is refused.
- A request may have 10,000 samples, cores or pieces, in 4 MB.
- A core may have 100 sections, of up to 10 m each.
- A core's drilled top, a tie and a piece's end may be up to 100 km deep. A core and its samples may reach below that.
- The data is held in memory as well as on disk. A million samples take about 500 MB, and 3 seconds to load.
- Idempotency keys are held in memory too, each with its reply. A million with short replies take about 300 MB, so a whole year at 100,000 a day needs 11 GB.
- Writes get 507 once three quarters of memory is full.

## What's proved

`stet prove` proves the rules below for every input, taking the store library's word for what it saves and what its indexes find. The proofs cover what may be saved, and the functions that work out depths, gaps and where to look for samples. They don't cover how a route calls those functions or what it replies, and a server that refused every write would keep the rules on saved data.

### Saved data
These hold whichever route makes the change. All but the last are also checked at run time, before each write is saved.
- A sample is never removed, and its section, offset and value never change. A new one is within a logged core.
- A type, a scale or a splice is never edited or removed.
- A correction keeps a core's drilled top and `logged`, and can only extend a core that's in use.
- No write to types, cores, samples, scales, splices or roles is saved without the role that it needs.
- A scale moves just the cores that it lists, each by just the ties that it shows. A matched point has the same depth as its match on that scale.
- Each piece of a splice lies within a logged core, both by its depths on the splice's scale and by any points that were given for its ends.
- A core that's in use is never removed, and each point in it keeps its depth on every scale. An unused core's depths can change, if it's corrected, or removed and logged again.

### Depths
- On no scale does a sample from further down a core get a shallower depth.
- Ties that are within their core, and whose depths have been found, are refused exactly when there are none, or two of them are out of order, give one point two depths, or give two points one depth. So repeating a tie never gets them refused.
- A tied point is at exactly its tie's depth. A core is stretched evenly between its ties, rounding down, and is only shifted outside them.
- A core's top and bottom on a scale are the depths of its first and last points.
- A sample's depth on a scale converts back to a point in its core with that same depth.

### Pieces and gaps
- Pieces that are each valid are refused as a splice exactly when there are none, or two overlap.
- Each depth from a splice's top to its bottom belongs either to exactly one piece or to a reported gap, and never to both. Finding a piece's samples is only tested.
- The overlap that's found for a refusal is a real one, and no other begins above it.

### Corrected cores
- Valid lengths are never refused as `in_use` if every point of the core stays where it was. That an unused core takes any other lengths is only tested.
- An accepted correction saves just the lengths that were sent, and only sets `corrected` if they differ from the old ones.
- Once a core is extended, each depth that it had on a scale still converts to the same point.

### Revised scales and splices
All of the above holds for revisions too, so none changes its base.
- A revised scale has just the cores and ties that were sent, and those of its base that weren't replaced or dropped.
- A carried piece keeps its core and shows the same points for its ends, and each end's depth changes by exactly as much as its point's. Its samples go by depth, so one that's at or right beside an end can still move into or out of it.
- Carrying an end by way of another scale is the same as carrying it directly, and carrying it back gives its first depth.

### Queries
No route but `/healthz` succeeds, and no write to the data or to roles begins, until the check for stray parameters has passed. That the check is given the whole query, which parameters it refuses, and that it comes before any change to an account or a token are only tested.

## What's only tested

`stet test --scripts` runs the tests. The broadest is src/histories.tests, which compares the real server with a plain model over random histories of writes, power failures and reads. These things are tested, and aren't proved:

- **Writes.** A valid sample, scale or splice is accepted, and is saved as it was sent. A sample's value fits its type. An unused core can be removed, or given any lengths.
- **Replies.** The depths, gaps and `is_tied` in a reply are right, including in a conversion between any two scales. A refusal names what's at fault, and the right one comes first.
- **Lists.** The samples of holes and splices are found, ordered and paged correctly, and those at one point come in the order that they were recorded. Each accepted sample is listed either as standing or as withdrawn, and never as both. A list of samples takes its own cursors, and no others.
- **Scales and splices.** A scale's cores may come in any order, and only a circle gets `circular`. An end that's sent gets the right depth and point. A revision reads back in the right order, and a revised splice inherits the right pieces and carries them between the right scales.
- **Access.** A member's roles are looked up correctly, and someone with none can't read, or tell from a refusal what has been saved. Tokens end when they should. A new password shuts out the old one and every earlier token, even if a thief acts at the same moment.
- **Failures and repeats.** An accepted write survives crashes and power failures, a refused one changes nothing, and writes at the same moment don't mix. A repeated write is done once for 365 days.
- **Older data.** Data that earlier builds saved still opens, and can be read and corrected.
- **Size.** The largest batches are accepted, and a chain of 10,000 matched cores is revised, and its pieces carried, within seconds. A member's keys are only tried up to 100,001, and not for a whole year.
