# Notes

## Open questions for the owner
The spec is silent on these. Each line says what the program does today.

- **Is the allowance set by job?** The manager gives each job a percentage of the fine weight
  issued. It applies to each issue by itself, and what isn't used doesn't carry over.
- **Does too much gold back count as a match?** No. A surplus over the allowance withholds metal as
  a shortfall does, since it means that a weight or an alloy is wrong.
- **May a goldsmith hold two alloys at once, such as sheet and solder?** No. An issue is one alloy,
  and the next is withheld until it's accounted for, even on the same job.
- **Which period does a loss belong to?** The one in which the metal left the safe, by days in UTC.
  So a late return or a correction changes the report for that earlier period.
- **Does anyone work both at the bench and at the safe?** A person has one role, for good. The
  program can't tell that two accounts are one human, so the manager mustn't give anyone both.
- **Should the record say who handed out a token?** It doesn't. A manager can make a new token for
  the storekeeper, which ends the old one, and confirm weights in their name. The people and tokens
  that a manager made also outlast that manager. Or each token could record its maker, and each
  weighing its token.
- **Should a shortfall count in the ranking before it's settled?** It only breaks ties, since it
  can't be told from work in progress. So someone who's 500 g short and not yet settled ranks below
  someone who lost 0.1 g within the allowance. Or the ranking could add the two.
- **May a goldsmith have any number of pending returns?** Yes. Each has to be confirmed or canceled,
  one at a time, before the issue can be settled, so a goldsmith can put off a settlement until
  their token is revoked. Or there could be a cap, or settling could cancel them.
- **May a goldsmith choose their own job, and so their allowance?** Yes. Any job is open to anyone,
  for good, and the storekeeper's only check is to cancel the issue. The allowance also covers stock
  that comes back unused. Or the manager could assign and close jobs.
- **May a goldsmith know how busy the others are?** Ids count everyone's records, so the gaps in
  their own tell them roughly how many the others have, though nothing of what's in them.

## Rules that must always hold
1. Nobody gets new metal until what they've handed back matches the fine weight issued, within the
   allowance, or the manager has settled the difference. That holds even if two requests arrive
   together.
2. Goldsmiths never confirm their own returns. Only a weight that the storekeeper has confirmed
   counts.
3. A confirmed weight stays on record. A correction is a separate entry, which says who made it and
   why.
4. Rounding never makes gold appear or vanish.
5. Only the manager sets shares and allowances, or settles a difference. A new share or allowance
   never changes what's already on record.
6. Every gram issued shows in the loss report, as returned, lost or still outstanding. Settling a
   shortfall doesn't hide it.
7. A goldsmith sees and changes only their own issues and returns.
8. A token that has been revoked or replaced lets nobody in, even for a request that was still
   arriving. A write that's already running may finish, and counts as having come first.
9. A settlement never again excuses gold that has been accounted for since it was made.

## Other rules that a user would notice
- A goldsmith has at most one pending issue. Whether they're clear is checked when they sign, and
  again when the storekeeper confirms.
- An issue keeps the allowance that its job had when it was signed.
- The storekeeper and the manager may declare a return for a goldsmith, as when clearing a bench.
- A pending return neither releases nor withholds metal.
- An issue that's accounted for still takes returns and corrections. If one puts it out of balance,
  metal is withheld again, however old the issue is.
- The manager may correct a weight, but not confirm one. Only the latest weighing of some metal can
  be corrected, and a correction to 0 voids it.
- An alloy's name is unique, by its exact spelling, so "18k" and "18K" are two alloys. Its share can
  be changed only until some of it has been weighed. After that, add a new alloy, and correct any
  weighing that should have named it.
- A settlement covers only the smallest difference that its issue has had since it was made, whether
  that's a shortfall or a surplus. Once the difference reaches zero or changes side, it covers
  nothing, for good. A larger difference is `settled` again if it comes back to what's still covered,
  and otherwise needs a new settlement. The settlement's own record never changes.
- In a database from a build whose settlements didn't shrink, each shrinks from the difference that
  its issue has at the upgrade, so no standing changes then.
- In the report, ties go to whoever has more outstanding, and then to whoever was added first. A
  goldsmith's lines go by loss and then by what's outstanding too, and then by which job and alloy
  were added first. A corrected issue counts under its corrected alloy, and a voided one still
  counts among a line's `issues`.
- A weight, and an issue's fine total on either side, is at most a tonne.
