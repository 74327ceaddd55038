# Variance Hearing Docket

An HTTP service that keeps a zoning board's docket. Applicants file cases, clerks schedule hearings and
log notices to neighbors, and board members vote or recuse themselves. The service works out each
decision from the votes, and keeps an approval's conditions with the land. Anyone can read the docket.
NOTES.md has the finer rules and the limits.

## Running it

Build it with `stet build`, and start it with the town's rules:

```sh
NOTICE_DAYS=0 QUORUM=1 VOTES_NEEDED=1 TIME_ZONE=UTC \
  ADMIN_NAME=mayor ADMIN_PASSWORD='a long password' tmp/main
```

The first four settings are required. These values let you try a whole case in one sitting, and a real
town's are more like `NOTICE_DAYS=10 QUORUM=3 VOTES_NEEDED=3 TIME_ZONE=America/New_York`. The last two
add the admin, who gives accounts their roles. It listens on `HOST` and `PORT` (127.0.0.1:8080) and
saves in `DATA` (data/).

**Set `VOTES_NEEDED` to more than half of the board.** The yes votes needed are the whole test, so if a
town asks for 3 and seats 7, a vote of 3 to 4 approves.

In another shell, take a case from filing to approval, and then sell the land:

```sh
api=127.0.0.1:8080 today=$(date -u +%F)
field() { sed "s/^{[^{]*\"$1\":\"\([^\"]*\)\".*/\1/"; }
enter() { curl -s $api/$1 --json '{"name":"'$2'","password":"a long password"}' | field token; }
send() { curl -s -X ${4:-POST} $api$2 -H "Authorization: Bearer $1" --json "$3"; echo; }

mayor=$(enter login mayor) ann=$(enter join ann) cleo=$(enter join cleo) bo=$(enter join bo)
send $mayor /accounts/cleo/role '{"role":"clerk"}' PUT
send $mayor /accounts/bo/role '{"role":"board_member"}' PUT

send $cleo /parcels '{"number":"12-40","address":"1 Elm St","owner":"Ann"}'
id=$(send $ann /cases '{"parcel":"12-40","request":"A taller fence"}' | field id)
send $cleo /cases/$id/hearing '{"date":"'$today'","venue":"Town Hall, 7 pm","neighbors":["12-41"]}'
send $cleo /cases/$id/notices '{"neighbors":["12-41"],"sent_on":"'$today'"}'
send $cleo /cases/$id/motion '{"present":["bo"],"conditions":["No higher than 6 feet"]}'
send $bo /cases/$id/votes '{"vote":"yes","conditions":["No higher than 6 feet"]}'
send $cleo /cases/$id/decision '{}'
send $cleo /parcels/12-40/sales '{"buyer":"Dee"}'
```

### Serving the public

To serve the public, put it behind a proxy that handles TLS, and start it with these settings too:

```sh
export HOSTS=docket.example.gov STET_BEHIND_PROXY=https
```

1. List the site's names in `HOSTS`.
2. Set `STET_BEHIND_PROXY` as above. Without it, every client has the proxy's address, so a stranger who keeps
   guessing a member's password keeps that member from signing in.
3. Have the proxy add each client's address to the end of `X-Forwarded-For`, as nginx does with
   `proxy_set_header X-Forwarded-For $proxy_add_x_forwarded_for`.
4. Run the proxy on this machine or at a private address, and let nothing else reach the port. If there are
   two proxies in a row, the setting is `https,2`.

A guesser still holds up a member who shares their address or network. Guessers at many addresses can use up a
name's 15,000 wrong tries a day, and its member then only gets in from an address that they've signed in from.
A session lasts 30 days, so members should sign in before a hearing.

### Replacing an admin

1. Restart with a new `ADMIN_NAME` and `ADMIN_PASSWORD`, and sign in with them. The name can't be in use, since
   the setting gives nothing to an existing account that isn't an admin, even one that used to be.
2. Give the old admin another role, with `PUT /accounts/:name/role`. It applies from their next request, and a
   restart doesn't undo it, even under their name. Until then they're still an admin.
3. Look through `GET /accounts` for roles that they shouldn't have given.

Only the admin whom `ADMIN_NAME` names at the current start, ignoring case, can change another admin's role.
Any other change to an admin's role, including their own, gets 403 `outranked`.

### Backups

**Stop the server before copying or restoring its data,** and copy or replace the whole `DATA` folder. If the
folder is swapped under a running server, a vote can get 200 and be saved only in the old one. A restore loses
all that came after its copy, so it also brings back old passwords and roles, including a removed admin's.

### Memory

The docket is kept in memory, up to `STET_MEMORY` (as in `STET_MEMORY=256M`), or else the container's or the
machine's. Give it 64 MB or more. Once 40% is in use, filings and applicants' withdrawals get 507 `memory`,
and the rest is the board's. So whatever applicants have filed or withdrawn, officials can sign in and take
at least ten ordinary cases from date to decision, with or without idempotency keys. An ordinary case has
up to 200 neighbors, and 20 conditions of 500 bytes. These limits remain:

- **Strangers can still stop all filing.** About 6,500 of the longest filings fill the share at 64 MB, and
  25,000 at 256 MB. The board's own records count toward it too. No case can be removed, so restart with
  more memory. Until then, a clerk can withdraw a case for its applicant.
- **The board's room runs out too,** so don't leave it there for long. Past half of memory, a repeated write
  is still done once, but may get 409 `already_done` in place of its first reply. With 64 MB, sign-ins get
  503 from about 65%. From 75%, only small steps on small cases go on, and a vote may get 507 or 503.
- **A server that's already been filled,** by an older build or before its memory was lowered, has no room
  kept. Restart it with twice the memory that it was filled with, or three times to open filing again too.
- **Larger cases aren't promised room.** The largest that the limits allow needs at least 512 MB.
- **Accounts and sessions aren't held to the share.** They're small, and an address gets 600 new accounts an
  hour, but enough of them would fill the server. Limit those, and floods of requests, at the proxy.
- **No disk is kept for the board.** Give `DATA` five times as much space as the server has memory.

## Routes

Bodies are JSON, and dates are written as 2027-03-01. A field with `?` may be left out.

| Who | Request | Body |
|-|-|-|
| Anyone | `POST /join`, `POST /login`, which answer with a bearer `token` | `name`, `password` |
| Signed in | `POST /logout` | |
| Signed in | `POST /password` | `old_password`, `new_password` |
| Admin | `GET /accounts` | |
| Admin | `PUT /accounts/:name/role` | `role`: `applicant`, `board_member` or `clerk` |
| Clerk | `POST /parcels` | `number`, `address`, `owner` |
| Clerk | `POST /parcels/:number/sales` | `buyer` |
| Clerk | `POST /parcels/:number/split` | `lots`, each with `number` and `address` |
| Applicant | `POST /cases` | `parcel`, `request` |
| Clerk | `POST /cases/:id/hearing` | `date`, `venue`, `neighbors` (parcel numbers), `dropped?` |
| Clerk | `POST /cases/:id/neighbors`, to add some | `neighbors` |
| Clerk | `POST /cases/:id/notices` | `neighbors`, `sent_on` |
| Clerk | `POST /cases/:id/notice-corrections` | `neighbor`, `reason`, `sent_on?` (none if never sent) |
| Board member | `POST /cases/:id/recusals` | `reason` |
| Clerk | `POST /cases/:id/motion`, which opens the vote | `present` (account names), `conditions` |
| Clerk | `POST /cases/:id/arrivals`, to add a member to the roll | `member` (an account name) |
| Board member | `POST /cases/:id/votes` | `vote`: `yes` or `no`, `conditions?` |
| Clerk | `POST /cases/:id/continuance` | `date`, `venue`, `reason`, `present` (account names) |
| Board member | `POST /cases/:id/record-reviews` | `date`, of the sitting that they missed |
| Clerk | `POST /cases/:id/decision` | |
| Clerk | `POST /cases/:id/postponement` | `reason` |
| Its applicant, or a clerk | `POST /cases/:id/withdrawal` | `reason` |
| Anyone | `GET /rules`, `/healthz` | |
| Anyone | `GET /hearings?from=DATE`, by date, from today by default | |
| Anyone | `GET /cases?status=…`, `/cases/:id`, `/cases/:id/history` | |
| Anyone | `GET /parcels`, `/parcels/:number`, `/parcels/:number/cases`, `/accounts/:name/cases` | |

A case is `unscheduled`, `scheduled`, `approved`, `denied` or `withdrawn`. Its hearing's `validity` is
`pending` while missing notices can still go out in time, and otherwise `valid` or `invalid`.

After a postponement, a new date is a new hearing. It starts with the neighbors that the case's last date
ended with, in their order, followed by any new ones in `neighbors`, which may be empty. Each needs a new
notice. To leave one off, give it in `dropped`, as in `[{"neighbor":"12-14","reason":"Mistyped"}]`.
Dropping a parcel that wasn't on the last list gets 409 `not_a_neighbor`. Dropping one twice, naming one
in both lists, or leaving the date with no neighbors gets 400. The history's `scheduled` entry has the
whole list as `neighbors`, and has `dropped`.

A continuance ends today's *sitting*, and carries the same hearing on to another night with no new notices.
- It needs the hearing's day, valid notice and no vote cast (409 `not_hearing_day`, `invalid_notice`,
  `vote_begun`). A motion without votes lapses.
- The date is 1 to 90 days away (`too_soon`, `too_far`), up to 20 times a hearing (`too_many_sittings`).
- `present` names who heard the case today, and is read as a motion's roll is. If it's empty, nothing was
  heard, and nobody missed anything. So it can't be empty while a motion stands (`case_was_heard`, after the
  refusals above). If recusals leave no quorum to list, the clerk can postpone.
- The hearing's `date` and `venue` become the new ones. Notice is still judged against the first date, which
  is its `noticed_date`. Its `sittings` list each night that ended, oldest first, as in
  `{"date":"2027-03-15","venue":"Town Hall","present":["bo"],"reviewed_by":[]}`.
- A member who missed a sitting certifies having reviewed its record, on any day while the case is scheduled
  (`no_such_sitting`, `already_heard`, `recused`). Until they do or recuse, a motion with them on its roll
  gets 409 `missed_sitting`. The votes needed don't drop if they're left off.
- The history gets a `continued` or a `record_reviewed` entry.

An arrival puts a member who came late, or was left off, at the end of the motion's roll. They're then like
anyone else on it, so if the rest have voted, voting opens again.
- It needs the hearing's day and a motion (409 `not_hearing_day`, `no_motion`), and works until the decision,
  even if notice has fallen out of order.
- The member has to be on the board, and can't be the applicant, recused or already on the roll
  (`not_on_board`, `own_case`, `recused`, `already_present`). A roll holds 100 (`roll_full`).
- A member who missed a sitting has to review its record first (`missed_sitting`).
- The history gets an entry with `{"type":"arrived","member":{"id":…,"name":"bo"}}`.

Once a vote is cast at a case's current hearing, only a clerk can withdraw it. Its applicant gets 409
`vote_begun`, whatever the notice, the quorum or the day, until the case is postponed.

A vote should give `conditions`, the list that the member read. Unless it has exactly the motion's texts in
the same order, the vote gets 409 `motion_changed`, nothing is recorded, and the member can vote again. A
vote without the field goes to whichever motion is before the board, even one that its member never saw.

A list is `{"items":[…],"next":…}`. Pass `next` as `?cursor=`, with a `limit` of up to 200, until it's
null, since a page of large items may be short. A refusal is `{"error":"no_quorum","message":"…"}`, and
src/refusals.stet lists the docket's own, which are all 409s.
A write that's repeated with the same `Idempotency-Key` header within a day is done once.

## What's proved, and what's only tested

The proofs take the server library's store and sign-in on trust, and say nothing of what an older build
saved. It's only tested that a route passes on just what was sent, such as a yes or a list of conditions,
and sends back the answer that it gets.

**Proved of every change that any route can make:**
- **Hearings.** A hearing gets the notice period, quorum and votes needed that the server is running
  with, and keeps them, along with its first date. No neighbor leaves its list. A new hearing starts with
  no notices or sittings, and no notice can be dated in the future or before the first date was set.
- **Continuances.** Only a continuance changes a hearing's date or venue. It happens on the hearing's day,
  with notice in order and no vote cast, sets a date 1 to 90 days on, and leaves no motion. If a motion
  was standing, its sitting lists someone as present. A hearing has at most 20. A sitting never changes,
  except that a board member may add their own review.
- **Hearing the evidence.** Whoever has voted, or is on a motion's roll and hasn't stepped aside, is recorded
  as attending or reviewing each earlier sitting of that hearing at which the clerk listed anyone as present.
- **Neighbors.** A postponed case keeps its neighbors, and each is either on the next date's list, or is
  dropped with a reason in that date's history entry.
- **Votes.** Motions, arrivals and votes happen only on the hearing's day, and a motion only while its notice
  is in order. The applicant is never on the roll. Board members vote and step aside only for themselves,
  and vote only if they're on the roll and haven't stepped aside. A recusal is never taken back.
- **Arrivals.** An arrival puts its member at the end of the roll. It takes nobody off, and changes no vote
  or condition.
- **Once a vote is cast,** it stays in that hearing's count, and the motion changes only by arrivals. Only
  a clerk can then end the hearing. They can postpone or withdraw the case only while its notice is out of
  order, or if voting has ended without a quorum. A clerk can put notice out of order until the decision,
  just by adding a neighbor, so even a finished vote isn't final before then.
- **Decisions.** In every decided case, each neighbor on the hearing's list has a notice logged as sent
  in time for its first date, a quorum voted, and the case is approved exactly if it has the yes votes
  needed. Recused members count toward neither. There's no decision on the hearing's day while a member on
  the roll, even one who was added, has neither voted nor stepped aside. A decided or withdrawn case never
  changes.
- **Conditions.** An approval's conditions are on its parcel, no change takes one off, and a split gives
  them all to each lot. A parcel gets a condition in no other way. A parcel with an open case isn't
  split, a split is final, and a sale keeps the former owners.
- **History.** Each change to a case adds one entry, with its time and the caller's role, and the case
  changes just as that entry says. History is never edited.
- **Roles.** Only a clerk changes parcels, hearing dates and notices, puts a motion, adds to its roll or
  records a decision. Only a clerk or its applicant withdraws a case. Applicants file in their own name.

Most of these are also checked as each change is saved. Three are only proved: a decision's notice, quorum
and count; that its voters heard the evidence; and that a case changes as its entry says, which covers a
sitting's lists and an arrival's place on the roll.

**Proved of the code that decides which steps a case accepts.** It's only tested that a request gets that
far, past sign-in and the check of its role, and is then saved. On a full server it may not be.
- A member who is on the roll, and has neither voted nor stepped aside, can vote on the hearing's day, even
  if notice is out of order. Any conditions that they name have to be the motion's.
- A member can step aside from an open case exactly if they haven't yet, and haven't voted at its current
  hearing.
- An arrival is accepted exactly if it's the hearing's day, there's a motion with room on its roll, and the
  member isn't the applicant, recused, on the roll already or yet to review a sitting that they missed.
- A continuance is accepted on the terms under Continuances, if a quorum of unrecused members was present, or
  nobody was and no motion stands. That's proved of the hearing's own check, and the case's use of that check
  is only tested.
- Once voting ends, a decision can be recorded whenever notice and quorum are in order. After the hearing's
  day, a case that can't be decided can be postponed.

**Proved of other functions that the routes call:**
- A member isn't taken off the board while any case awaits their vote.
- A vote that names conditions is only saved on a motion with just those texts, in that order.
- A recusal never turns the same votes from a denial into an approval. It can leave them without a quorum.
- The history gets the whole event, including the reason for a postponement, a withdrawal or a correction.
- A parcel's reply has all of its conditions. A case's reply has those too, with its outcome and recusals.
- A scheduled or decided case's reply has its hearing's date, first date, venue and sittings, each neighbor
  and the date of their notice, whether notice is valid, each member's vote and the totals. After a
  postponement or a withdrawal, that hearing's notices and votes are only in the history.

**Only tested:**
- Reading the settings, and working out the date in the town's time zone.
- That other valid requests are accepted, such as a motion or a review, and which refusal a bad one gets.
- That a motion's roll makes a quorum, that everyone on it or in a sitting's `present` is a board member,
  and that the applicant isn't in `present`.
- The order of a sitting's names and of a new date's neighbors, and that those it drops were on the last list.
- A reply's `notice_deadline` and `is_voting_open`, whether notice is `pending` or `invalid`, and which
  notices are late.
- Accounts, who may assign roles or remove an admin, and that the names on the record are those of the right
  accounts.
- That behind a proxy, set up as above, a guesser at one address doesn't hold up a member at another.
- Lists, the calendar and the JSON of replies.
- That officials can sign in and decide ordinary cases after applicants have filled their share of memory.
- Requests that race, crashes and power cuts.

One test takes cases through the server at random, in towns with different rules, and compares its answers
with a plain model.

Neither proofs nor tests can tell whether what a clerk enters is true, or whether two accounts are the same
person's. NOTES.md says what's left to the clerk, such as the roll and the list of neighbors.
