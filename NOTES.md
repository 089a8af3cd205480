# Notes

## Open questions for the owner
None.

## Rules that must always hold
1. Nobody gets new metal until what they've handed back matches the fine weight issued, within the
   allowance, or the manager has settled the difference. That holds even if two requests arrive
   together.
2. Goldsmiths never confirm their own returns. Only a weight that the storekeeper has confirmed
   counts, so a pending return neither releases nor withholds metal.
3. A confirmed weight stays on record. A correction is a separate entry, which says who made it and
   why.
4. Rounding never makes gold appear or vanish.
5. Only the manager sets shares and allowances, or settles a difference.
6. A new share or allowance never changes what's already on record. Once an issue is confirmed, no
   move, change to a job or upgrade alters its percentage, its allowance or its standing.
7. Every gram issued shows in the loss report, as returned, lost or still outstanding. Settling a
   shortfall doesn't hide it.
8. A goldsmith sees and changes only their own issues and returns.
9. A token that has been revoked or replaced lets nobody in, even for a request that was still
   arriving. A write that's already running may finish, and counts as having come first.
10. No request makes or revokes a token without leaving an entry, and no entry is ever changed or
    removed.
11. A settlement never again excuses gold that has been accounted for since it was made.
12. An issue's parts by alloy add up exactly to the issue, in its balance and in the report, and no
    alloy is charged with more than its shortage.
13. The lots of an issue or a return are confirmed all together or not at all, and none is ever
    added afterwards.
14. An issue counts under just one job, and a move never changes how much was issued or returned.
    Every move stays on record, and starts from the job where the one before it ended, even if two
    arrive together.
15. On a new issue, drawing extra metal and handing it back unused never raises how much may be
    missing.
16. The report and the lists never ignore a name in the query.

## Other rules that a user would notice

### People and tokens
- A person has one role, for good. People and tokens outlast the manager who made them.
- A new token leaves one entry, even if it replaces another. So does a revocation that succeeds,
  even if there was no token to revoke. A refused request leaves none, and nor does a change to the
  setting MANAGER_TOKEN, or a retried revocation that's sent its first reply.
- MANAGER_TOKEN can't be replaced or revoked by a request, which gets 409 `token_is_a_setting`.
- Ids count everyone's records, so the gaps in a goldsmith's own tell them roughly how many the
  others have, though nothing of what's in them.

### Alloys, jobs and lists
- A name has 1 to 200 characters and a reason 1 to 2,000, and neither may be blank.
- An alloy's name is unique, by its exact spelling, so "18k" and "18K" are two alloys.
- Any job is open to any goldsmith, for good.
- People and alloys are listed oldest first, and everything else newest first.

### Issues and returns
- A goldsmith has at most one pending issue. Whether they're clear is checked when they sign, and
  again when the storekeeper confirms.
- There are no top-ups. More metal needs a new issue, which is withheld until the last is accounted
  for, even on the same job.
- The allowance, the standing and settlements apply to one issue as a whole. So an allowance doesn't
  carry over, and one alloy may be short by more than the allowance in a matched issue.
- Unused stock comes off the weight worked by its fine weight, even in an alloy that wasn't issued.
- A return's lots needn't match its issue's, in number or in alloy.
- An issue that's accounted for still takes returns and corrections. If one puts it out of balance,
  metal is withheld again, however old the issue is.
- A weight, and an issue's fine total on either side, is at most a tonne. The total is only checked
  as lots are weighed, so more than that can be signed for or declared, but not confirmed.
- A pending issue that's moved away and back takes the percentage that its job has by then.

### Corrections and settlements
- A correction is of one lot, and only the latest weighing of that lot can be corrected.
- In `by_alloy` and the report, a corrected lot counts under its corrected alloy, and a voided one
  still gives its alloy an entry and counts among that line's `issues`.
- Pending returns have no cap, so a goldsmith can put off a settlement until their token is revoked.
- A settlement covers only the smallest difference that its issue has had since it was made, whether
  that's a shortfall or a surplus. Once the difference reaches zero or changes side, it covers
  nothing, for good. A larger difference is `settled` again if it comes back to what's still
  covered, and otherwise needs a new settlement. The settlement's own record never changes.

### Which refusal comes first
- A request with lots is refused first for their form, as when it has `lots` beside `alloy_id` or
  `grams`, even if one of them is null. An unknown alloy is refused much later:
  - Signing: an unknown job, an unknown alloy, `metal_withheld`, `issue_pending`.
  - Declaring a return: 404, `not_confirmed`, an unknown alloy.
  - Confirming: 404, `already_confirmed` or `canceled`, `lots_differ`, `metal_withheld` for an
    issue, an unknown alloy, `too_heavy`.
- A move's refusals go in this order: 403 for a goldsmith, 400 for a body that doesn't fit, as with
  a blank reason, 404, `canceled`, 400 for an unknown job, `same_job`, and `too_many_moves`.
- An unknown name in a query is refused ahead of any other fault in that query. A value with no
  name, as in `?=2`, gets 400 with no `field`.

### Older builds
- An upgrade adds no history. An issue or a return from before lots is one lot, an earlier change of
  token has no entry, and an earlier move gives no new percentage, even to a pending issue. A
  settlement from before they shrank starts from the difference that its issue has at the upgrade.
  A write that's retried across an upgrade gets its first reply, without new fields such as `moves`.
