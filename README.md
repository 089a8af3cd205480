# Bench gold weight reconciler

This is an HTTP service for a jewelry workshop, which keeps its data in Postgres. It tracks the gold
that's issued to each goldsmith, and withholds more until their earlier metal is accounted for.

A goldsmith signs metal out of the safe for a job, and later declares what they bring back. The
storekeeper confirms each weight. The manager sets what may be lost, settles any shortfall beyond
that, and can ask who lost the most. Everything is compared by fine weight, which is the weight on
the scale times the alloy's share of pure gold.

## Running it
You need Stet, and Postgres 14 or later. This builds the program and starts it on a development
database of its own. The last line waits until it answers `ok`.

    stet build
    export MANAGER_TOKEN=$(openssl rand -hex 16)
    kit/bin/with-database tmp/main > server.log 2>&1 &
    curl -s --retry 30 --retry-delay 1 --retry-connrefused 127.0.0.1:8080/healthz

MANAGER_TOKEN is how the first manager signs in, and must have at least 16 bytes. For real use, set
DATABASE_URL to an empty database, such as `postgres://localhost/gold`, and run `tmp/main` by
itself. It makes its own tables, and listens on 127.0.0.1:8080 unless you set HOST and PORT. Several
copies can share the database. To upgrade, stop every copy of the older build first. It may not
start on that database again.

### An example
Run these in the same bash, on a new database. The manager first adds an alloy, a job that may lose
2%, a goldsmith and a storekeeper. Each reply is the new record, with its `id`.

    api() { curl -s -w '\n' -H "Authorization: Bearer $1" "127.0.0.1:8080$2" ${3:+--json "$3"}; }
    api $MANAGER_TOKEN /alloys '{"name": "18k yellow", "share": 0.75}'
    api $MANAGER_TOKEN /jobs '{"name": "Signet ring", "allowed_loss_percent": 2}'
    api $MANAGER_TOKEN /people '{"name": "Ann", "role": "goldsmith"}'
    api $MANAGER_TOKEN /people '{"name": "Sam", "role": "storekeeper"}'
    ANN=$(api $MANAGER_TOKEN /people/2/token '{}' | cut -d'"' -f4)
    SAM=$(api $MANAGER_TOKEN /people/3/token '{}' | cut -d'"' -f4)

Ann signs for 20 g and brings back a ring of 19 g, and Sam confirms both weights.

    api $ANN /issues '{"job_id": 1, "alloy_id": 1, "grams": 20}'
    api $SAM /issues/1/confirm '{"alloy_id": 1, "grams": 20}'
    api $ANN /issues/1/returns '{"kind": "finished", "alloy_id": 1, "grams": 19}'
    api $SAM /returns/1/confirm '{"alloy_id": 1, "grams": 19}'

The last reply has the issue's `balance`. It shows that 0.75 g of fine gold is missing, where 0.3 g
is allowed:

```json
{"issued_fine":15.0000000,"returned_fine":14.2500000,"missing_fine":0.7500000,
 "allowance_fine":0.3000000,"standing":"outstanding",
 "by_alloy":[{"alloy_id":1,"issued_fine":15.0000000,"missing_fine":0.7500000}]}
```

So Ann's next request is refused with 409, and the `code` `metal_withheld`.

    api $ANN /issues '{"job_id": 1, "alloy_id": 1, "grams": 5}'

The manager writes the shortfall off, which makes the issue `settled` and lets Ann have more. The
loss still shows in the report.

    api $MANAGER_TOKEN /issues/1/settlements '{"missing_fine": 0.75, "reason": "written off"}'
    api $MANAGER_TOKEN "/reports/losses?from=2000-01-01&to=2099-12-31"

The report lists Ann, with one line for the ring in 18k yellow, and with these `totals`:

```json
{"issues":1,"issued_fine":15.0000000,"returned_fine":14.2500000,"lost_fine":0.7500000,
 "outstanding_fine":0.0000000,"surplus_fine":0.0000000}
```

## How metal is accounted for
NOTES.md has the finer rules.

**Issues and returns.** Each has 1 to 10 lots, and a lot is a weight of one alloy. The storekeeper
gives a reading of each lot's weight and alloy, and only those readings count. So metal should leave
the safe only once its issue is confirmed. An issue is `matched` when the fine weight returned is
within its allowance of the fine weight issued. While it's `outstanding` or in `surplus`, that
goldsmith gets no more.

**The allowance** is the job's percentage of the fine weight worked. That's the fine weight issued
less that of the issue's confirmed `unused` returns, after corrections, over all alloys, and never
below 0. `allowance_fine` shows it, rounded down, and it holds for a surplus too. An issue that was
signed for under a build without this rule keeps, for good, an allowance on the whole weight issued.

**Ending a difference** takes another return, a correction or a settlement. To settle, the
storekeeper first confirms or cancels the issue's pending returns. The manager then names the exact
`missing_fine` and a reason, such as "written off" or "paid for". The issue becomes `settled`, and
the loss stays in the report. A settlement shrinks as returns and corrections narrow the difference,
and never grows again.

**Several alloys** still make one balance, whose `by_alloy` divides the difference between the
alloys that were issued. An alloy's shortage is its fine weight issued less its fine weight
returned, and never below 0. A shortfall is charged to the greatest shortage, up to that shortage,
and then to the next. A surplus goes whole to the alloy with the most fine weight issued. Ties go to
the alloy that was added first.

**Moves.** The storekeeper or the manager can move an issue that was signed under the wrong job, up
to 20 times, unless it's canceled. The list and the report then have it only under the new job. An
issue takes its job's percentage when it's signed for, and its new job's if it's moved while
pending. Nothing else changes that percentage, so a move never releases or withholds metal.

## The report
`GET /reports/losses` covers the issues whose metal left the safe from the day `from` to the day
`to`, in UTC, with both days included. So a late return, a correction or a move changes the report
for that earlier period.

Each goldsmith has their `totals`, and a line for each job and alloy. `lost_fine` is what's missing
from their matched and settled issues. Metal that's still at the bench, or short and not yet
settled, is `outstanding_fine`. A surplus is shown apart, and never offsets a loss. An issue counts
in one line for each entry of its `by_alloy`, and once in its goldsmith's total of `issues`.
`job_id` picks issues. `alloy_id` picks lines, and doesn't change their figures.

Goldsmiths and their lines are ranked by `lost_fine`, and then by `outstanding_fine`. A tie goes to
the goldsmith who was added first, or to the job and then the alloy. That's `rank=lost`, which is
the default. With `rank=missing`, the sum of the two figures comes ahead of all that, so a shortfall
counts before it's settled. So does work in progress, since the program can't tell the two apart.
Any other `rank` gets 400, even an empty one.

The report comes in one piece, and 100,000 lines take about 2 s. The most that 100,000 issues can
make is a million lines, which take about 20 s. With short names they need 1 GB of the server's
memory. With the longest they've been measured at 2.7 GB, and once got 507, though asking for one
alloy still worked. Such a report also needs temporary disk space in the database, or it gets 503.

## What's taken on trust, or can't be mended
- **The storekeeper must check a return's `kind`** before confirming it, since a scale can't tell
  unused stock from filings. To put a wrong one right, cancel the return, or if it's confirmed, void
  its weighings by correcting each to 0 g. Then declare it again.
- **The storekeeper must check how a piece divides between its alloys,** which is taken as entered.
  When metal comes back under another alloy's name, the charge in `by_alloy` is a guess.
- **The storekeeper can end a shortfall alone,** by correcting a weight, or by declaring a return
  for the goldsmith and confirming it. The record names who did, but the report gives no sign of it.
- **One human could have two accounts.** The program can't tell, so the manager mustn't give anyone
  an account at the bench and another at the safe.
- **An alloy that was weighed at a wrong share can only be renamed.** A new share gets 409
  `share_in_use`, even once all its weighings are corrected away, and the alloy is still accepted.
  Give it a name that warns people off, add a new alloy, and correct each weighing to that.
- **A confirmed issue's percentage is final,** even if the job's was mistyped or the job was wrong.
  A goldsmith may pick any job, so the storekeeper has to move or cancel an issue under the wrong
  one before confirming it.
- **The order of two corrections can end a settlement.** Say that 40 g at 0.75 is issued, 32 g comes
  back, and the manager settles 6. Both weighings are then corrected to an alloy of 0.585, which
  leaves 4.68 missing. If the return's goes first, the issue ends up `settled`. If the issued
  weight's goes first, it passes through a surplus, and is `outstanding` until it's settled again.

## Routes
| Route | Who | Body, or a list's filters |
|-|-|-|
| `POST /people` | manager | `name`, `role`: goldsmith, storekeeper or manager |
| `POST`, `DELETE /people/:id/token` | manager | Replaces or revokes the token, which is shown once |
| `GET /token-changes` | manager | `person_id` |
| `POST /alloys`, `PUT /alloys/:id` | manager | `name`, `share` |
| `POST /jobs`, `PUT /jobs/:id` | manager | `name`, `allowed_loss_percent` |
| `POST /issues` | goldsmith | `job_id`, `lots` |
| `POST /issues/:id/returns` | anyone | `kind`: finished, filings or unused, `lots` |
| `POST /issues/:id/confirm`, `/returns/:id/confirm` | storekeeper | `lots`: a reading for each lot, in order |
| `POST /issues/:id/cancel`, `/returns/:id/cancel` | anyone | Only while it's pending |
| `POST /issues/:id/move` | storekeeper, manager | `job_id`, `reason` |
| `POST /weighings/:id/corrections` | storekeeper, manager | `alloy_id`, `grams`, `reason` |
| `POST /issues/:id/settlements` | manager | `missing_fine`, which is negative for a surplus, `reason` |
| `GET /reports/losses` | manager | `from` and `to`, both included, and optionally `job_id`, `alloy_id`, `rank`: lost or missing |
| `GET /issues` | anyone | `goldsmith_id`, `job_id`, `standing`, `stage`: pending, confirmed or canceled |
| `GET /returns` | anyone | `issue_id`, `stage` |
| `GET /weighings`, `/settlements` | anyone | `issue_id` |
| `GET /issues/:id`, `/me`, `/people`, `/alloys`, `/jobs` | anyone | |

- "Anyone" has signed in, and a goldsmith reaches only their own records. `GET /healthz` is public,
  and says only that the server is up. While the database is down, the other routes answer 503.
- `lots` is a list such as `[{"alloy_id": 1, "grams": 12}, {"alloy_id": 2, "grams": 4}]`. For one
  lot, `alloy_id` and `grams` may stand in its place. Both forms at once, or neither, get 400, and
  the wrong number of readings gets 409 `lots_differ`.
- An issue shows its `signed_lots`, a return its `declared_lots`, and a confirmation or a correction
  its `weighings`, each with its `lot`, from 1. Only if there's just one do they also show
  `signed_alloy_id` and `signed_grams`, `declared_alloy_id` and `declared_grams`, or `weighing`.
- An issue shows its `moves`, oldest first, each with `from_job_id`, `to_job_id`, `reason`,
  `moved_by` and `moved_at`. A move to the job that it's on gets 409 `same_job`, and a 21st gets
  `too_many_moves`. An issue that has more from an older build keeps them. Its reply has to fit in a
  request's 1 GB. One with 10,000 of the longest reasons does, and takes 1 to 3 s.
- Grams have up to 3 decimal places, a share 4 and a percentage 2. A number that would have to be
  rounded is refused. Fine weights are grams with 7 places. Enter a piece's metal without its
  stones.
- A list has `items`, up to 100 or `limit`, and a `next` to pass as `after` if there are more.
- The report and the lists answer 400 to a name in the query that they don't take, even with an
  empty value, and give it in `field`. 401 and 403 come first. Other routes don't look at the query.
- A refusal has an `error`, and for the workshop's rules a 409 and a `code`. To retry a write
  safely, send it with an `Idempotency-Key` header, which is remembered for a day. A retried `POST
  /people/:id/token` makes another token, whatever its key.
- Each token that's made or revoked leaves an entry in `/token-changes`, newest first. It has `id`,
  `person_id`, `change`, which is `made` or `revoked`, `changed_by` and `changed_at`, and nothing of
  the token itself.

## Running the tests and the proofs
The tests start the installed Postgres themselves. The scripts in test/ also need Python 3, and some
are skipped without psql.

    stet test                         # the tests, in about two minutes
    stet prove --thorough             # the proofs
    stet test --thorough --scripts    # the tests in full, and the scripts

A change has to pass the last two, which .ci/run runs. It leaves out the report of a million lines,
which takes over a minute and needs an empty database. Run that by hand, with DATABASE_URL unset:

    stet build
    DATA=$(mktemp -d) PROGRAM=$PWD/tmp/main PORT=8200 kit/bin/with-database slow/largest_report.sh

## What's proved, checked and tested
**These are proved,** for every weight, share and allowance:
- A fine weight is exactly the weight times the share, so weighing metal in lots changes no total.
- An issue is `matched` exactly when the fine weights issued and returned differ by no more than its
  percentage of the fine weight worked, or for an older issue, of that issued. Otherwise it's
  `settled` exactly when its settlement covers the difference. Someone who hands back everything is
  matched, and someone who had some gold and hands back none isn't.
- On a new issue, drawing extra metal and handing it back unused changes neither the allowance, nor
  what's missing, nor whether it's `matched`.
- A weighing adds exactly its fine weight to the total issued or the total returned, and leaves the
  other alone. A correction also takes off the fine weight that it replaces. A new issue's total of
  unused stock moves in the same way with a weighing of that, and with no other.
- Only an issue that's `outstanding` or in `surplus` can be settled, and only for its exact
  difference. Settling changes neither total.
- A settlement never covers more than the issue's difference. After a weighing, it covers just what
  it covered before and is still unaccounted for. So one for a shortfall never covers a surplus, or
  the other way round.
- An issue's parts by alloy add up exactly to its difference. A shortfall goes to the greatest
  shortage first, and a surplus to the alloy with the most issued. No alloy is charged with more
  than its shortage, and none shows a loss while another shows a surplus. That ties go to the alloy
  which was added first is only tested.
- The report lists each goldsmith who has a line, once, and nobody else. Each has exactly their own
  lines, and weights that are the sums of those. So no loss that was found is dropped or counted
  twice.
- Goldsmiths are ranked by loss, then by what's outstanding, then by id. With `rank=missing`, loss
  plus what's outstanding comes before those three.
- In each goldsmith's totals, issued less returned is lost plus outstanding less surplus. That rests
  on the check of each line, below.

These proofs are about calculations on the figures that they're given. They don't cover reading a
request, finding the right figures in the database, or saving and sending the answer. So which
percentage an issue has, which weighings are of unused stock, each alloy's totals and the report's
lines aren't proved. Nor are withholding metal, who may confirm a weight, keeping records or moving
an issue. Those are checked or tested, as below. The report's proofs also assume that its sums don't
overflow, which would take 900,000 tonnes and fail the request.

**Checked on every report:** in each line, issued less returned is lost plus outstanding less
surplus, and none of those three is negative. Otherwise the report fails with a 500. This shows that
a line agrees with itself, and doesn't compare it with the weighings.

**Checked by the database on every commit,** whichever route or program writes (src/database.stet).
That doesn't bind someone who changes the schema or turns its triggers off.
- No issue is confirmed while another of that goldsmith's is outstanding or in surplus.
- A weight is confirmed only in a storekeeper's name, and never in that of the metal's goldsmith.
  A correction or a move names a storekeeper or a manager, and a settlement names a manager. Each
  has a reason, though only the server refuses a blank one.
- No token is made or revoked without an entry that says so, and names the person and a manager.
- No person, issue, return, lot, weighing, settlement, move or token's entry is renumbered or
  deleted, even by truncating its table. No lot, weighing, settlement, move or entry is updated. No
  share that has been used is changed, and nor is a person's role.
- An issue's percentage changes only when it's moved while pending, and then becomes its new job's.
  A new issue's allowance is on the weight worked, an older one's is on the weight issued, and
  neither becomes the other.
- An issue has one job, which changes only with a move that names the old job and the new. Each move
  starts where the one before it ended, and a canceled issue doesn't move. Nor does one that has
  20 moves.
- An issue or a return keeps the lots that it began with. Each has one first weighing if it's
  confirmed, and otherwise none has. A correction keeps its lot.
- An issue has a part for each alloy that its lots have after corrections, with the fine weight
  issued in it. The parts' charges add up to the issue's difference, and none is more than its
  alloy's shortage.
- An issue's totals, including a new one's unused stock, agree with its weighings, and its standing
  with those and with what's covered. That starts at a new settlement's amount, and each time the
  totals are saved it shrinks by just what they account for. Only another settlement raises it.

**These are only tested:**
- Sign-in, who may call each route, and that a record names its real caller (src/access.tests and
  src/main.tests). A goldsmith gets only their own records, on every page, and no reply to them
  depends on what another's hold. No route lets in a token that ended while its request was
  arriving.
- That each change of token leaves just one entry, in the order in which they took effect, and that
  a refused request leaves none.
- Which issues the report finds for a period and its filters, each line's figures, the order of the
  lines, and a goldsmith's count of issues. Also finding each alloy's totals for `by_alloy`, that an
  issue takes its job's percentage when it's signed for, and that a pending return holds up a
  settlement. Generated days in the workshop are compared with a plain model (src/model.tests), and
  a period's ends are tried at midnight itself, on databases in three time zones.
- That a move leaves a confirmed issue's balance, its records and its day as they were, and that a
  refused one leaves nothing (src/moves.tests).
- That a page of 100 issues with 20 of the longest moves each can be shown, and that an older issue
  with 10,000 can be shown, returned and settled (test/many_moves.py).
- That the report and every list refuse each name that they don't take (src/inputs.tests).
- That the report answers for 100,000 issues, of three alloys each (test/large_report.py) or ten
  (slow/largest_report.sh, which the gate doesn't run).
- That requests which arrive together end as if one came first (src/races.tests). A lock forces one
  to overtake the other, and a script races two copies of the built program on one database.
- That an older database opens with every standing and figure as it was (src/upgrade.tests).
- That the program doesn't start without a long enough MANAGER_TOKEN (test/manager_token.py).
- Retries and crashes, such as that a return's confirmation or a move counts once however often it's
  sent under one key (src/main.tests).
