# Notes

## What must always hold
Comments in src/ cite these by number, so add a new one at the end.

1. My sample's recorded section and offset never change, and a sample that was accepted is never lost.
2. No scale reverses the order of samples within a core. One that would is refused, and ties that only repeat each other never get one refused.
3. A continuous record takes each depth from exactly one core.
4. A continuous record reports every gap that it leaves, and none that it doesn't.
5. I can have any sample on any scale, and reading page by page gives me each one once, in order of depth. If I change the list on the way, I'm refused.
6. Once a sample, a scale or a splice refers to a core, the core stays for good, and each point in it keeps its depth on every scale. So a depth that I quoted for a sample, for a tied or matched core, or from a splice is still the same tomorrow. A correction may add points below its bottom. A core that nothing refers to keeps its depths until it's corrected, or removed and logged again.
7. Only lab leads define measurement types, only technicians record values or correct a core, and only correlators define or revise scales and continuous records. Someone with no role sees nothing.
8. If a read or a write succeeds, no parameter of my query was ignored. The one exception is that a list of anything but samples starts again from its first page if it doesn't know my cursor.
9. Once I've changed my password, neither the old one nor any earlier token gets anyone in. Nobody else can change it for me.
10. A revised scale gives exactly the depths that it would if I'd sent all of its ties myself.
11. A carried piece begins and ends at the same sections and offsets as in its base, however often it's carried.
12. A revision changes nothing about its base, and obeys every rule for scales and splices.
13. A corrected core keeps its hole, its number, its drilled top and `logged`. A correction that's accepted survives a restart, and one that's refused changes nothing.
14. A write to the data or to roles that I repeat with its key within 365 days is done once.
15. Every accepted sample is listed either as standing or as withdrawn, and never as both.

## Other rules
These are the ones that neither SPEC.md nor README.md gives.

### Members
- Anyone who can reach the server may join, under any free name or email address, and nothing confirms it. A member's name ignores case, but can still look just like another's, so an admin has to find out whose account it is before giving it a role.
- Nobody owns any of the data. Everyone who has a role sees all of it, and any technician may withdraw any sample, correct any core, or remove any unused one.
- No account or admin is ever removed, so every row's author stays known. Taking away a member's roles ends their access, though an admin can give their own back.
- Whoever has a member's password can change it, and so shut that member out. Nobody can reset a lost one. A member may go back to an earlier password, but its tokens stay ended.
- After five wrong passwords, further tries at `/login` or `/password` wait or get 429.

### Cores
- Names are compared exactly, apart from members', so `U1313A` and `u1313a` are two holes. A hole exists while it has a core.
- Cores may overlap or leave gaps, and nothing compares one core's drilled depth with another's.
- A core catcher is logged as the core's last section. Voids inside a section aren't recorded.
- The bottom of one section and the top of the next are the same point. A conversion names it by the upper section.
- Reading a core doesn't put it in use, and replies don't say which cores are unused. So a conversion may lose a point when an unused core is removed or corrected, or give another section and offset for it. It may gain one when any core is logged or corrected.
- A core that's corrected back to its first lengths still shows `corrected`. Earlier lengths aren't kept.

### Withdrawals
- Withdrawing is final, so a mistaken sample has to be recorded again. Withdrawing a sample twice keeps the first reason, which may be empty.
- A withdrawn sample still keeps its core in use.
- A withdrawal is refused with 413 if its samples' values and a copy of the reason for each come to about 64 MB, and then has to be sent in parts.

### Scales and splices
- A scale isn't limited to one site, and its depths may be negative, as when the first core is shifted up.
- A circle of matches is one of cores, so two cores can't match each other, even at different points.
- What's above a splice's first piece or below its last is no gap. It's outside the splice, which reports its own top and bottom.
- A piece that ends at its core's bottom still ends there once the core is extended, and any gap below it is still reported.

### Revisions
- Only a revision shows `based_on`.
- A `without` may name a core twice. With no base, any core that it names gets 400.
- A core that's dropped from a scale goes back to its drilled depth, and whatever matches it follows.
- A carried end that was first given as a depth may not be at its point's own depth, or have the point that `/conversions` gives on the new scale. Samples, gaps and overlaps go by its depth.
- Only what's sent counts toward a request's 4 MB. A revision is saved whole, so one that has gathered about a million ties is refused with 413, as too large for one write.

### Lists
- Several samples of one type may share a point. Samples at the same depth are listed by hole, core, section and offset, and then in the order that they were recorded.
- A sample that joins a list while someone is paging, by being recorded or withdrawn, is on a later page only if it comes after their cursor.
- A page of samples ends early once it has 2 MB of text values and reasons for withdrawal, and a page of any other list may if its items are large. Only a null `next` means the end.
- Naming every hole gives another list than naming none, so neither takes the other's cursor.

### Queries and bodies
- A part of a query that's empty or only `?` is no parameter. Any other `?` after the first is part of a name or a value, so `??scale=ccsf` is refused for `?scale`. A parameter with no name is refused with no `field`.
- An empty `from_m`, `to_m` or `cursor` is the same as none.
- `withdrawn` ignores case, and also takes `1`, `yes` or `on` for `true`, and `0`, `no` or `off` for `false`. An empty one gets 400.
- An unknown field in a body is refused, except by `/join` and `/login`.

### Idempotency keys
- A key is its member's own. A refused write doesn't use it up, and a repeat doesn't make it last longer.
- Keys are limited by the year, and not by the day. A member who holds 36,600,000 gets 429 for a new one.
- A repeat gets 409 `already_done` in place of the first reply if the member has lost all their roles since, or if that reply was too large to keep: over 1 MB, or over 2,000 bytes once memory is half full.

### Which refusal comes first
- **Any request.** A 401, or a 403 for another site's request, comes ahead of all that follow.
- **A read** gets its 403 first. Next is a parameter that the route doesn't take, and only then one that's missing or has a bad value, such as another scale on a splice. An unknown splice, scale, hole or type gets 404 ahead of `bad_cursor`.
- **A write** is refused for a parameter ahead of anything in its path, its body or its key, even a body that's too large. That's also ahead of the 403 for a missing role, except on `DELETE /cores/:hole/:core` and `PUT /members/:name/roles`.
- **A correction** gets `in_use` only after the checks for 400, 403 and 404. With no query, a path that couldn't name any core, such as `/cores/A/0/sections`, gets 404 whatever the member's roles.
- **A revision** with a well-formed body is refused for the caller's role first, then for a name that's in use, an unknown scale or base, its `without`, its size, and only then its ties or pieces. `cores[i]` and `pieces[i]` count what was sent, and not the whole revision.
- **Among ties,** a circle is reported ahead of any other fault, at the first of its cores that was sent.
- **Among pieces,** one that's both empty and beyond its core's depths gets `empty_piece`. One that's neither, but has an end that works out to be beyond 100 km, gets 422 `too_deep`. If more than two share the top of the shallowest overlap, the message names the two that begin highest, and of those that begin together, the first that were sent.
