# Reviews

## 2027-01-07, at 04a0bfe

**No bug found.** All of this was tried on the built server.

- 200 random histories of 150 steps, with 87 kills and restarts, against a separate model written from README.md. They had corrections, removals, withdrawals, revised scales, carried splices, conversions and small pages, and many cores only a few tenths of a millimeter long, so that depths often tie. Every answer agreed.
- Odd queries, numbers, text and members' names, repeated parameters and fields, and a cursor whose core was removed before a restart.
- Strangers, members with no role, and old tokens and repeated requests after a change of password.
- One batch sent eight times at once with one idempotency key, and again after a kill. It was saved once.
- 300 races between correcting, sampling, splicing and removing one core. None mixed.
- A million samples in 10,000 cores, paged with and without a splice (slowest page 0.07 s), 300 splices of 10,000 pieces, pages of 4 KB texts, and a revised scale of 975,000 ties, read back after a restart.
- Data files cut short, and a second server on the same data. It refuses to start on either. Data from before corrections opens, and can be corrected.

### For the owner to decide

README.md or NOTES.md names each of these gaps, and each behaves as it says. The likeliest to hurt comes first. The examples begin where README's example ends.

1. **150 typed as 15 can't be corrected in a core that's in use, unless it's the last section.** That slip is one of the two that the ticket on corrections gives as its reason. Log C-1 at 10 m with 15 and 150 cm, and record a sample at (1, 10). Correcting it to 150 and 150 gets 409 `in_use`, though no sample would move. So (1, 100) can never be recorded, and a later sample at (2, 10) is served at 10.25 m with no warning, where it's really at 11.6 m. Withdrawing every sample doesn't help. This is the open question in NOTES.md.
2. **A slip in a correction can't be taken back, and can hide a gap.** Correct B-1 to 150, 150 and 200 cm, meaning 20. Sending 150, 150 and 20 straight afterwards gets 409 `in_use`, though nothing uses the new section. B-1 then ends at 8.5 m on `ccsf` for good, and a splice may take it down to there, reporting no gap over 1.8 m that doesn't exist.
3. **A carried piece can show the same ends as its base, and serve other samples.** Log E-1 at 0 m with 150 cm, and samples at (1, 10) and (1, 100). On a scale that ties its ends to 0 and 4.5 m, a piece from 0.3001 to 3.0001 m shows (1, 10.01) to (1, 100.01), and serves only the second sample. Carried to `drilled`, it shows the same points, but is from 0.0999 to 0.9999 m. So it serves only the first sample, which is outside those points, and leaves out the second, which is between them. It takes an end that was given as a depth in a stretched core, and a sample right beside it (here 0.1 mm away).
4. **Whoever changes a leaked password first keeps the account.** Once `chief`'s was changed, a restart with the old `ADMIN_PASSWORD` didn't bring it back. A restart with a new `ADMIN_NAME` does add a second admin, which README.md doesn't mention, but no route removes the first.
5. **A stranger can join under a name that looks like a member's,** such as `chiеf` with a Cyrillic е, and wait to be given a role by mistake.
6. **A splice doesn't mark a piece whose core its scale never placed.** Log B-2 at 6 m, and splice 6 to 7 m of it on `ccsf`. `/splices/:name` shows those drilled depths as if they were `ccsf`'s. Only the core and its samples say `is_tied` false.
7. **A conversion in an unused core can change, and the reply doesn't say so.** In a core at 1 m with 15 and 150 cm, 2 m converts to (2, 85). Once it's corrected to 150 and 150, that's (1, 100).
8. **A list other than samples starts again on a cursor that it doesn't know.** `/cores?cursor=junk` gets 200 and the first page, so a script that mangles its cursor gets repeats, or never ends.
