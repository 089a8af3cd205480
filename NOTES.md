# Notes

## Open questions for the owner
None.

## Rules that must always hold
1. Nobody gets new metal until what they've handed back matches the fine weight issued, within the
   allowance, or the manager has settled the difference. That holds even if two requests arrive
   together.
2. Goldsmiths never confirm their own returns. Only a weight that the storekeeper has confirmed
   counts.
3. A confirmed weight stays on record. A correction is a separate entry, which says who made it and
   why.
4. Rounding never makes gold appear or vanish.
5. Only the manager sets shares and allowances, or settles a difference. A new share or allowance
   never changes what's already on record. An issue's percentage is on record once the issue is
   confirmed.
6. Every gram issued shows in the loss report, as returned, lost or still outstanding. Settling a
   shortfall doesn't hide it.
7. A goldsmith sees and changes only their own issues and returns.
8. A token that has been revoked or replaced lets nobody in, even for a request that was still
   arriving. A write that's already running may finish, and counts as having come first.
9. A settlement never again excuses gold that has been accounted for since it was made.
10. No request makes or revokes a token without leaving an entry, and no entry is ever changed or
    removed.
11. An issue's parts by alloy add up exactly to the issue, in its balance and in the report, and no
    alloy is charged with more than its shortage.
12. The lots of an issue or a return are confirmed all together or not at all, and none is ever
    added afterwards.
13. An issue counts under just one job, and a move never changes how much was issued or returned.
14. Every move stays on record, and each starts from the job where the one before it ended, even if
    two arrive together.
15. On a new issue, drawing extra metal and handing it back unused never raises how much may be
    missing.
16. No move, change to a job or upgrade alters a confirmed issue's allowance or standing.
17. The report and the lists never ignore a name in the query.

## Other rules that a user would notice
- A person has one role, for good. The program can't tell that two accounts are one human, so the
  manager mustn't give anyone an account at the bench and another at the safe.
- People and tokens outlast the manager who made them.
- Each token that's made leaves one entry, even if it replaces another. So does each revocation that
  succeeds, even if there was no token to revoke. A refused request leaves none, and nor does a
  retried revocation that's sent its first reply. An entry has nothing of the token itself.
- Tokens that were made or revoked before entries were kept have none, and nor does a change to the
  setting MANAGER_TOKEN.
- Ids count everyone's records, so the gaps in a goldsmith's own tell them roughly how many the
  others have, though nothing of what's in them.
- The allowance is set by job, as a percentage of the fine weight worked. It applies to each issue
  by itself, and doesn't carry over.
- Unused stock comes off the weight worked by its fine weight, even in an alloy that wasn't issued.
- A goldsmith picks their job, and so their allowance. Any job is open to anyone, for good, so the
  storekeeper has to move or cancel an issue under the wrong one before confirming it.
- An issue has one balance over all its lots. The allowance, the standing and settlements apply to
  that whole, so one alloy may be short by more than the allowance in a matched issue.
- There are no top-ups. More metal needs a new issue, which is withheld until the last is accounted
  for, even on the same job.
- A return's lots needn't match its issue's, in number or in alloy.
- A request with `lots` beside `alloy_id` or `grams` gets 400, even if one of them is null.
- The wrong number of readings gets `lots_differ` only while the issue or return is pending. That
  comes before `metal_withheld`, and before the 400 for an unknown alloy.
- A surplus over the allowance withholds metal as a shortfall does, since it means that a weight or
  an alloy is wrong.
- A goldsmith has at most one pending issue. Whether they're clear is checked when they sign, and
  again when the storekeeper confirms.
- A pending issue that's moved away and back takes the percentage that its job has by then. A move
  that an older build made changed no percentage, even if its issue is still pending.
- A move's refusals go in this order: 403 for a goldsmith, 400 for a body that doesn't fit, as with
  a blank reason, 404, `canceled`, 400 for an unknown job, `same_job`, and `too_many_moves`.
- A goldsmith sees the moves of their own issues, with the reasons.
- The storekeeper and the manager may declare a return for a goldsmith, as when clearing a bench.
- The storekeeper is trusted to correct a weight, and to declare a return and confirm it, so either
  can end a shortfall with nobody else taking part.
- A pending return neither releases nor withholds metal.
- Pending returns have no cap. Each has to be confirmed or canceled before its issue can be settled,
  so a goldsmith can put off a settlement until their token is revoked.
- An issue that's accounted for still takes returns and corrections. If one puts it out of balance,
  metal is withheld again, however old the issue is.
- The manager may correct a weight, but not confirm one. Only the latest weighing of some metal can
  be corrected, and a correction to 0 voids it. It's of one lot, and keeps that lot's number.
- An alloy's name is unique, by its exact spelling, so "18k" and "18K" are two alloys. Its share can
  be changed only until some of it has been weighed. After that, add a new alloy, and correct any
  weighing that should have named it.
- A settlement covers only the smallest difference that its issue has had since it was made, whether
  that's a shortfall or a surplus. Once the difference reaches zero or changes side, it covers
  nothing, for good. A larger difference is `settled` again if it comes back to what's still
  covered, and otherwise needs a new settlement. The settlement's own record never changes.
- In a database from a build whose settlements didn't shrink, each shrinks from the difference that
  its issue has at the upgrade, so no standing changes then.
- A loss belongs to the day on which the metal left the safe, in UTC. So a late return or a
  correction changes the report for that earlier period, and so does a move.
- With `rank=lost`, or no `rank`, the report goes by loss. Ties go to whoever has more outstanding,
  and then to whoever was added first. A goldsmith's lines go by loss and then by what's outstanding
  too, and then by which job and alloy were added first.
- With `rank=missing`, goldsmiths and their lines go by loss plus what's outstanding, and ties go as
  with `rank=lost`. No figure changes. Any other `rank` gets 400, even an empty one.
- An unknown name in a query is refused ahead of any other fault in that query. A value with no
  name, as in `?=2`, gets 400 with no `field`.
- In `by_alloy` and the report, a corrected lot counts under its corrected alloy, and a voided one
  still gives its alloy an entry and counts among that line's `issues`.
- A weight, and an issue's fine total on either side, is at most a tonne. The total is only checked
  as lots are weighed, so more than that can be signed for or declared, but not confirmed.
- In a database from a build without lots, each issue and return is one lot, and no figure changes.
- A write that's retried across an upgrade gets its first reply, without new fields such as `moves`.
