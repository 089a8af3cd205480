# Reviews

## 2027-01-06, at f50b566
**No bug found.**

### What I tried
All of it was on the built program and a real Postgres.
- Strangers, wrong roles, another goldsmith's records, and a token that was revoked while its request
  was arriving. Each of a move's refusals, and their order. Direct writes against the database's rules.
- Numbers at and past each limit, odd dates and filters, and reasons with quotes, control characters
  and 2,000 emoji. Repeats with one `Idempotency-Key`: later, 16 at once, and with another body.
- About 20,000 random writes from 12 callers on two copies, with one copy killed every 8 s and its
  requests retried. No record was lost or doubled. Every difference, part by alloy and report line
  agreed with a separate calculation, and every chain of moves was unbroken.
- 64 moves of one issue at once, 5,000 weighings on one issue, and a dump and restore.
- 100,000 issues. Lists and writes took at most 0.05 s, and a report of a million lines took 17 s.

### For the owner to decide
The first matters most. The examples use a share of 0.75.
1. **A moved issue is judged by the wrong job's allowance,** which is the open question in NOTES.md.
   Bo signs for 20 g under a job that allows 10%. The storekeeper moves it to the right job, which
   allows 2%, and then confirms it. Bo returns 18 g. The issue is `matched` with 1.5 g fine missing,
   where the right job allows 0.3, and Bo gets more metal with no settlement. Had it been signed for
   under that job, it would be `outstanding`. The other way round, 19 g back out of 20 stays
   `outstanding` on the 10% job. The manager can settle that one, but once the first is confirmed,
   nobody can put its allowance right. Should a pending issue, or one that the manager moves, take
   the new job's allowance? Neither would let the storekeeper clear a shortfall that's on record.
2. **The storekeeper alone can end a shortfall by a correction.** Bo is issued 40 g and returns 30 g.
   The storekeeper corrects the 40 g to 30 g. Bo gets more metal, and the report has nothing lost.
   The correction is on record in `/weighings`, as the spec asks, but the report gives no sign of it.
3. **A misspelled filter is ignored.** The report with `job=2`, in place of `job_id=2`, answers 200
   with every job's losses. `/returns?goldsmith_id=2` gives the manager everyone's returns, though
   `/issues` has that filter. An unknown field in a body gets 400.
4. **Two sizes that the limits allow are too large to answer,** though no workshop is likely to reach
   either.
   - With 6,000 moves whose reasons are 2,000 emoji, showing the issue got 500, for its CPU time.
     With 10,000, so did a return, a settlement and the staff's list of issues, and its goldsmith's
     metal was still withheld. 4,000 worked. I wrote these moves by SQL, with the rules on.
   - The report of a million lines took 2.7 GB, and not README.md's 1 GB, once every name had 200
     letters. With job names of 200 Chinese characters it got 507. Asking for one alloy still worked.

## 2027-01-07, at cd2a665
**No bug found.** This review looked where the one above didn't, whose four questions still stand.

### What I tried
All of it was on built programs and Postgres 15.
- Upgrades from four older builds, each after 900 random steps, directly and one after another. Then
  back to the build before moves, and forward again. No figure changed, each retried write got its
  first reply unless the build lacked its route, and the three builds before lots wouldn't start.
- An upgrade of 100,000 issues from the first build, which took 14 s. It left the report as it was,
  even when killed seven times on the way. Four copies starting at once on an empty database.
- A database that's down, silent, or drops connections, even at a commit. Calls got 503, and worked
  again once it was back. 900 returns, retried under their keys through 566 failures, were each saved
  once. No token was in the log, or stored as it was sent.
- 100 goldsmiths working at once, with no failure. A new share against the alloy's first weighing,
  and a move against a cancellation, 300 times each on two copies.
- The report on 100,000 issues with the database's statistics missing or stale, which took at most
  2.4 s. Twenty reports at once held up a write for 4 s. Paging through 800,000 records.
- Repeated JSON keys, exponents, NUL, broken Unicode and invisible names. One `Idempotency-Key` from
  several people, and across a new token. README.md's example.

### For the owner to decide
The first matters most. Each follows from a rule in NOTES.md. The jobs are meant to allow 2%.
1. **Asking for more metal than a job needs raises what may be kept,** since the allowance covers
   unused stock. Bo is issued 1,000 g at 0.75, and hands back 970 g unused and a 10 g ring. It's
   `matched`, though 20 g of the 30 g that he worked is gone. Three rounds lost 45 g fine, and nothing
   was withheld or settled. The report does show the loss. Should the allowance be on the metal used?
2. **An alloy with a wrong share can't be retired.** The manager enters 0.855 for 0.585, and some is
   weighed. Even after all its weighings are corrected to another alloy, its share gets 409
   `share_in_use`, and it can only be renamed. It's still accepted, too. Di is issued 40 g at 0.75 and
   returns 35 g, which the storekeeper confirms under that alloy. It's `matched`, with 0.075 lost.
3. **The order of two corrections decides whether a settlement survives.** Cy is issued 40 g of that
   alloy and returns 30 g, and the manager settles 8.55 as paid for. Both weighings are then corrected
   to the alloy of 0.585, which leaves 5.85 missing. If the return goes first, the issue is `settled`.
   If the issued weight does, it passes through a surplus and ends `outstanding`. Cy's metal is then
   withheld until the manager settles the same shortfall again, so two settlements name it. Should
   several corrections be able to go in together?
4. **The storekeeper alone can also end a shortfall by a return,** much as in question 2 above. Ed is
   issued 40 g. The storekeeper declares a return of 40 g for him, and confirms it. The issue is
   `matched`, and no second person took part. The return's `declared_by` shows that, but the report
   doesn't.
5. **A mistyped allowance can't be put right once an issue is confirmed,** even with no move. The
   manager enters 20% for 2%, and mends the job while Fi's 40 g at 0.75 is at the bench. She returns
   32 g, and it's `matched` with 6 g fine missing.
