# Reviews

## 2027-01-06, at f50b566
**No bug found.**

### What I tried
All of it was on the built program and a real Postgres.
- Strangers, wrong roles, another goldsmith's records, and a token that was revoked while its request
  was arriving. Each of a move's refusals, and their order. Direct writes against the database's rules.
- Numbers at and past each limit, odd dates and filters, and reasons with quotes, control characters
  and 2,000 emoji. Repeats with one `Idempotency-Key`: later, 16 at once, and with another body.
- About 20,000 random writes from 12 callers on two copies, with one copy killed every 8 s and its
  requests retried. No record was lost or doubled. Every difference, part by alloy and report line
  agreed with a separate calculation, and every chain of moves was unbroken.
- 64 moves of one issue at once, 5,000 weighings on one issue, and a dump and restore.
- 100,000 issues. Lists and writes took at most 0.05 s, and a report of a million lines took 17 s.

### For the owner to decide
The first matters most. The examples use a share of 0.75.
1. **A moved issue is judged by the wrong job's allowance,** which is the open question in NOTES.md.
   Bo signs for 20 g under a job that allows 10%. The storekeeper moves it to the right job, which
   allows 2%, and then confirms it. Bo returns 18 g. The issue is `matched` with 1.5 g fine missing,
   where the right job allows 0.3, and Bo gets more metal with no settlement. Had it been signed for
   under that job, it would be `outstanding`. The other way round, 19 g back out of 20 stays
   `outstanding` on the 10% job. The manager can settle that one, but once the first is confirmed,
   nobody can put its allowance right. Should a pending issue, or one that the manager moves, take
   the new job's allowance? Neither would let the storekeeper clear a shortfall that's on record.
2. **The storekeeper alone can end a shortfall by a correction.** Bo is issued 40 g and returns 30 g.
   The storekeeper corrects the 40 g to 30 g. Bo gets more metal, and the report has nothing lost.
   The correction is on record in `/weighings`, as the spec asks, but the report gives no sign of it.
3. **A misspelled filter is ignored.** The report with `job=2`, in place of `job_id=2`, answers 200
   with every job's losses. `/returns?goldsmith_id=2` gives the manager everyone's returns, though
   `/issues` has that filter. An unknown field in a body gets 400.
4. **Two sizes that the limits allow are too large to answer,** though no workshop is likely to reach
   either.
   - With 6,000 moves whose reasons are 2,000 emoji, showing the issue got 500, for its CPU time.
     With 10,000, so did a return, a settlement and the staff's list of issues, and its goldsmith's
     metal was still withheld. 4,000 worked. I wrote these moves by SQL, with the rules on.
   - The report of a million lines took 2.7 GB, and not README.md's 1 GB, once every name had 200
     letters. With job names of 200 Chinese characters it got 507. Asking for one alloy still worked.
