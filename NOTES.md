# Notes

## Open questions about the spec
- **Should `/join`, `/login`, `/logout` and `/password` remember an idempotency key?** The ticket on repeats says that every write's key is remembered, but these four have never looked at one, and still don't. Their first reply can't be given again, since tokens aren't saved and rule 9 ends them, and a skipped `/logout` would leave a token working. So a repeated `/join` gets 409 `taken`, `/login` gives another token, and `/logout` ends the token that it's sent with. A repeated `/password` gets 403, unless the member has gone back to the old password, and then it's changed again.

## What must always hold
1. My sample's recorded section and offset never change, and a sample that was accepted is never lost.
2. No scale reverses the order of samples within a core. One that would is refused, and ties that only repeat each other never get one refused.
3. A continuous record takes each depth from exactly one core.
4. A continuous record reports every gap that it leaves, and none that it doesn't.
5. I can have any sample on any scale, and reading page by page gives me each one once, in order of depth. If I change the list on the way, I'm refused.
6. Once a sample, a scale or a splice refers to a core, the core stays for good, and each point in it keeps its depth on every scale. So a depth that I quoted for a sample, for a tied or matched core, or from a splice is still the same tomorrow. A correction may add points below its bottom. A core that nothing refers to keeps its depths until it's corrected, or removed and logged again.
7. Only lab leads define measurement types, only technicians record values or correct a core, and only correlators define or revise scales and continuous records. Someone with no role sees nothing.
8. If a read or a write succeeds, no parameter of my query was ignored. The one exception is an unknown cursor, on a list of anything but samples.
9. Once I've changed my password, neither the old one nor any earlier token gets anyone in. Nobody else can change it for me.
10. A revised scale gives exactly the depths that it would if I'd sent all of its ties myself.
11. A carried piece begins and ends at the same sections and offsets as in its base, however often it's carried.
12. A revision changes nothing about its base, and obeys every rule for scales and splices.
13. A corrected core keeps its hole, its number, its drilled top and `logged`. A correction that's accepted survives a restart, and one that's refused changes nothing.
14. A write to the data or to roles that I repeat with its key within 365 days is done once.
15. Every accepted sample is listed either as standing or as withdrawn, and never as both.

## Other rules
- Reading needs a role, since shipboard data is usually held back from the public. Everyone who has a role sees everything.
- Anyone who can reach the server may join, under any free name or email address, and nothing confirms it. A name can look just like another's, so an admin has to find out whose account it is before giving it a role.
- No admin is removed, and one whose roles are taken away can give them back.
- A core that a scale doesn't list stays at its drilled depth, and each depth that's worked out in it is marked as not tied. A scale isn't limited to one site.
- Scales and splices never change, so that a depth that someone has quoted stays true.
- Only a revision shows `based_on`. A `without` may name a core twice. With no base, any core that it names gets 400.
- A revision with a well-formed body is refused for the caller's role first, then for a name that's in use, an unknown scale or base, its `without`, its size, and only then its ties or pieces.
- `cores[i]` and `pieces[i]` in a refusal count what was sent, and not the whole revision. A circle is reported ahead of any other fault in the ties, at the first of its cores that was sent.
- Only what's sent counts toward a request's 4 MB. A revision is saved whole, so one that has gathered about a million ties is refused with 413, as too large for one write.
- A circle is one of cores, so two cores can't match each other, even at different points.
- A core that's dropped from a scale goes back to its drilled depth, and whatever matches it follows.
- A carried end that was first given as a depth may not be at its point's own depth, or have the point that `/conversions` gives on the new scale. Samples, gaps and overlaps go by its depth.
- A piece that's both empty and beyond its core's depths gets `empty_piece`. One whose end works out to be beyond 100 km gets 422 `too_deep`.
- If more than two pieces share the top of the shallowest overlap, the message names the two that begin highest, and of those that begin together, the first that were sent.
- Reading an unused core doesn't keep it in place. Its depths from `/cores` or `/conversions` are provisional (rule 6), and replies don't say which cores those are.
- A core is in use even if all of its samples are withdrawn. A scale can move it and a correction can extend it, but its drilled top and its number stay.
- A correction gets `in_use` only after the checks for 400, 403 and 404. A path that couldn't name any core, such as `/cores/A/0/sections`, gets 404 whatever the member's roles, if it has no query.
- A correction doesn't extend a splice. A piece that ended at the core's old bottom still ends there, and any gap below it is still reported.
- A core that's corrected back to its first lengths still shows `corrected`. Earlier lengths aren't kept.
- A mistaken sample is withdrawn with a reason, and recorded again.
- Gaps lie only between a splice's pieces. What's above the first or below the last is outside the splice, which reports its own top and bottom. Voids inside a section aren't recorded.
- Names are compared exactly, so `U1313A` and `u1313a` are two holes, except that a member's name ignores case. A hole exists while it has a core.
- Cores may overlap or leave gaps, and nothing compares one core's drilled depth with another's.
- A core catcher is logged as the core's last section.
- The bottom of one section and the top of the next are the same point. A conversion names it by the upper section.
- A conversion may gain a point when a core is logged or corrected. It may lose one when an unused core is removed or corrected, and that correction may also change the point's section and offset.
- A depth on a scale may be negative, as when the first core is shifted up.
- Samples at the same depth are listed by hole, core, section and offset, and then in the order that they were recorded.
- Several samples of one type may share a section and offset.
- A sample that joins a list while someone is paging, by being recorded or withdrawn, is on a later page only if it comes after their cursor.
- A page of samples ends early once it has 2 MB of text values and reasons for withdrawal, and a page of any other list may if its items are large. Only a null `next` means the end.
- Naming every hole gives another list than naming none, so neither takes the other's cursor. An unknown splice, type, scale or hole gets 404 ahead of `bad_cursor`.
- A list of anything but samples starts again from its first page if it doesn't know the cursor.
- A read is refused with 401 or 403 first, then for a parameter that the route doesn't take, and only then for one that's missing or has a bad value, such as another scale on a splice.
- A write's parameter is refused ahead of anything in its path, its body or its key, even a body that's too large. It's also refused ahead of the 403 for a missing role, except on `DELETE /cores/:hole/:core` and `PUT /members/:name/roles`. A 401, or a 403 for another site's request, always comes first.
- A part of a query that's empty or only `?` is no parameter. Any other `?` after the first is part of a name or a value, so `??scale=ccsf` is refused for `?scale`. A parameter with no name is refused with no `field`.
- An empty `from_m`, `to_m` or `cursor` is the same as none, but an empty `withdrawn` gets 400.
- `withdrawn` ignores case, and also takes `1`, `yes` or `on` for `true`, and `0`, `no` or `off` for `false`.
- A key is its member's own, and a refused write doesn't use it up. A repeat doesn't make it last longer. One that was saved when keys lasted a day still lapses after a day.
- Keys are limited by the year, and not by the day. A member who holds 36,600,000 gets 429 for a new one.
- A repeat gets 409 `already_done` in place of the first reply if the member has lost all their roles since, or if that reply was too large to keep: over 1 MB, or over 2,000 bytes once memory is half full.
- An unknown field in a body is refused, except by `/join` and `/login`.
- Withdrawing is final. Withdrawing a sample again keeps the first reason, and a withdrawn sample still keeps its core from being removed.
- A withdrawal's reason may be empty. A withdrawal is refused with 413 if its samples' values and a copy of the reason for each come to about 64 MB, and then has to be sent in parts.
- Any technician may withdraw any sample, correct any core, or remove any unused one.
- Whoever has a member's password can change it, and so shut that member out. Nobody can reset a lost one. A member may later go back to an earlier password, but its tokens stay ended.
- After five wrong old passwords, further tries at changing one wait or get 429, as at `/login`.
- An admin has no other role, and so can't read, until they give themselves one.
- Accounts aren't deleted, so that every row's author stays known. Taking away a member's roles ends their access, unless they're an admin.
