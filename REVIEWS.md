# Reviews

## 2027-01-07, at 04a0bfe

**No bug found.** All of this was tried on the built server.

- 200 random histories of 150 steps, with 87 kills and restarts, against a separate model written from README.md. They had corrections, removals, withdrawals, revised scales, carried splices, conversions and small pages, and many cores only a few tenths of a millimeter long, so that depths often tie. Every answer agreed.
- Odd queries, numbers, text and members' names, repeated parameters and fields, and a cursor whose core was removed before a restart.
- Strangers, members with no role, and old tokens and repeated requests after a change of password.
- One batch sent eight times at once with one idempotency key, and again after a kill. It was saved once.
- 300 races between correcting, sampling, splicing and removing one core. None mixed.
- A million samples in 10,000 cores, paged with and without a splice (slowest page 0.07 s), 300 splices of 10,000 pieces, pages of 4 KB texts, and a revised scale of 975,000 ties, read back after a restart.
- Data files cut short, and a second server on the same data. It refuses to start on either. Data from before corrections opens, and can be corrected.

### For the owner to decide

README.md or NOTES.md names each of these gaps, and each behaves as it says. The likeliest to hurt comes first. The examples begin where README's example ends.

1. **150 typed as 15 can't be corrected in a core that's in use, unless it's the last section.** That slip is one of the two that the ticket on corrections gives as its reason. Log C-1 at 10 m with 15 and 150 cm, and record a sample at (1, 10). Correcting it to 150 and 150 gets 409 `in_use`, though no sample would move. So (1, 100) can never be recorded, and a later sample at (2, 10) is served at 10.25 m with no warning, where it's really at 11.6 m. Withdrawing every sample doesn't help. This is the open question in NOTES.md.
2. **A slip in a correction can't be taken back, and can hide a gap.** Correct B-1 to 150, 150 and 200 cm, meaning 20. Sending 150, 150 and 20 straight afterwards gets 409 `in_use`, though nothing uses the new section. B-1 then ends at 8.5 m on `ccsf` for good, and a splice may take it down to there, reporting no gap over 1.8 m that doesn't exist.
3. **A carried piece can show the same ends as its base, and serve other samples.** Log E-1 at 0 m with 150 cm, and samples at (1, 10) and (1, 100). On a scale that ties its ends to 0 and 4.5 m, a piece from 0.3001 to 3.0001 m shows (1, 10.01) to (1, 100.01), and serves only the second sample. Carried to `drilled`, it shows the same points, but is from 0.0999 to 0.9999 m. So it serves only the first sample, which is outside those points, and leaves out the second, which is between them. It takes an end that was given as a depth in a stretched core, and a sample right beside it (here 0.1 mm away).
4. **Whoever changes a leaked password first keeps the account.** Once `chief`'s was changed, a restart with the old `ADMIN_PASSWORD` didn't bring it back. A restart with a new `ADMIN_NAME` does add a second admin, which README.md doesn't mention, but no route removes the first.
5. **A stranger can join under a name that looks like a member's,** such as `chiеf` with a Cyrillic е, and wait to be given a role by mistake.
6. **A splice doesn't mark a piece whose core its scale never placed.** Log B-2 at 6 m, and splice 6 to 7 m of it on `ccsf`. `/splices/:name` shows those drilled depths as if they were `ccsf`'s. Only the core and its samples say `is_tied` false.
7. **A conversion in an unused core can change, and the reply doesn't say so.** In a core at 1 m with 15 and 150 cm, 2 m converts to (2, 85). Once it's corrected to 150 and 150, that's (1, 100).
8. **A list other than samples starts again on a cursor that it doesn't know.** `/cores?cursor=junk` gets 200 and the first page, so a script that mangles its cursor gets repeats, or never ends.

## 2027-01-07, a second review, at a619592

**One small bug found,** and none in depths, splices or access. This review looked where the one above didn't. Time passing was tried in a scene, which runs the real server on a simulated clock, and all the rest on the built server.

- Idempotency keys: reused for another body, path, member or token, after a refusal, after roles were taken away, and a day later.
- 24 kills and shutdowns under four writers, who then retried. Each of 891,000 samples was saved once.
- Data from the first release, opened, corrected, revised and carried. That release then refuses the newer data, and leaves it whole.
- Running out of file space or memory, a data folder reached through a link, and 100 flipped bits. No accepted write was lost, and it either served the same data or refused to start.
- Data moved, removed or replaced while in use. Writes get 503, except for one that was saved in the moved folder. Older files copied over the live ones in place go unnoticed, with writes still getting 201, until the next start refuses them as damaged.
- 300 revisions in a row of a scale of 10,000 cores, each core with 100 sections (1.5 GB, and 7 s to restart), 32 readers at once on the largest replies, and 10,000 samples of a type with 9,000 choices.
- The greatest stretches, squeezes and depths, stray fields in a type, values just outside a type's range, empty and `null` parameters, paging the members, and chunked, doubled or cut bodies.

### Bug

1. **A batch that's sent again a day later, with the same idempotency key, is recorded twice.**
   - Input: with a type `ms` and a core A-1, send `POST /samples` with `idempotency-key: run-1` and `{"type":"ms","hole":"A","core":1,"samples":[{"section":1,"offset_cm":10,"value":1}]}`. Send the same request 23 hours later, and again at 25 hours, as when yesterday's upload script is run again.
   - Right answer: one sample. README.md says that a write that's repeated with the same key "is only done once", and neither it nor NOTES.md gives a time limit.
   - What it did: at 23 hours it returned the first id. At 25 hours it returned 201 with a new id, and `/measurements?type=ms` listed two samples. Nothing tells the second from a real repeat measurement.

### For the owner to decide

These add to the eight gaps above. None breaks a rule in README.md or NOTES.md. The likeliest to hurt comes first, and each example begins where README's example ends.

1. **A wrong drilled top or hole can't be put right once the core has a sample.** Log A-2 at 30 m, meaning 3, and record a sample at (1, 10). It's served at 30.1 m. Even once it's withdrawn, removing the core gets 409, so A-2 is at 30 m on `drilled` for good. Likewise, a core logged as `b`-2 starts a new hole, and `hole=B` leaves out its samples.
2. **Revising one of a core's pieces drops its others, maybe with no gap to show it.** On `ccsf`, splice A-1 from 0 to 1 m and from 1.2 to 3 m, and B-1 from 3 to 6.5 m. A revision that sends A-1 from 1.3 to 3 m, to widen the gap, gets 201 with no gaps. It begins at 1.3 m, and the top meter's samples are no longer served.
3. **Any technician can withdraw anyone's samples for good, and no list shows it.** Another technician withdrew both of `chief`'s with an empty reason. `main` then served no samples, with the same gaps as before. Only someone who kept the ids can read the values, or see who withdrew them.
4. **A write ignores its query.** `POST /scales?based_on=ccsf`, with a tie that puts A-1's top at 1 m, gets 201 and makes a scale with no base. B-1's samples are at 2.2 and 3 m on it, with `is_tied` false, where the revision would have had 3.7 and 4.5 m. Its name can't be used again.
5. **A list of samples takes another list's cursor, and skips samples with no warning.** Define `ms`, and record one at A-1's (1, 10). With the `next` from `/measurements?type=caco3&scale=ccsf&limit=1` as its cursor, `/measurements?type=ms` gets 200, no items and a null `next`.
6. **Tokens end in two ways that README.md doesn't mention.** One gets 401 after 30 days, which can be in the middle of an expedition. So does a member's least recently used one when they have over 20, as when instruments share an account.
