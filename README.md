# Variance Hearing Docket

A variance is permission to depart from a zoning rule on one parcel of land, which a town's board grants
after a public hearing. This HTTP service keeps the docket of those requests. Applicants file cases,
clerks set hearings and log the notices sent to neighbors, and board members vote. The service works out
each decision from the votes, and keeps an approval's conditions, such as a fence height, with the land.
Anyone can read the docket without signing in.

This page goes from an example to the rules, the routes, running the service, and what's proved. NOTES.md
has the rules that must always hold, and the finer points and sizes.

## The words used here

- A **case** is one request for a variance. Its **history** lists each step that was taken, and by whom.
- A **hearing** is where the board considers a case. Each neighbor has to be sent a **notice** of it.
- A **motion** is the proposal that the board votes on: to approve the variance, with a list of
  conditions.
- A motion's **roll** is the list of board members who are present for it. Only they can vote.
- A member with a conflict of interest **recuses** themselves, which means that they step aside from the
  case.
- The **quorum** is how many members have to vote for there to be a decision.
- A **sitting** is one night of a hearing. A **continuance** ends tonight's sitting, and carries the same
  hearing on to another night. A **postponement** ends the hearing, so the case needs a new one.

## Taking a case from filing to decision

Build the service with `stet build`, and start it with an empty data folder. These settings ask for no
notice period and just one vote, so that you can try a whole case at once. They also add an admin named
mayor.

```sh
NOTICE_DAYS=0 QUORUM=1 VOTES_NEEDED=1 TIME_ZONE=UTC DATA=$(mktemp -d) \
  ADMIN_NAME=mayor ADMIN_PASSWORD='a long password' tmp/main
```

Then run this in bash, in another terminal. Each reply is JSON, and `field` prints one value from it, or
else the code of a refusal.

```sh
api=127.0.0.1:8080 today=$(date -u +%F)
field() { grep -oE "\"($1|error)\":\"[^\"]*" | head -n 1 | cut -d '"' -f 4; }
enter() { curl -s $api/$1 --json '{"name":"'$2'","password":"a long password"}' | field token; }
send() { curl -s -X ${4:-POST} $api$2 -H "Authorization: Bearer $1" --json "$3"; }

# Ann, Cleo and Bo join. The admin makes Cleo the clerk, and puts Bo on the board.
mayor=$(enter login mayor) ann=$(enter join ann) cleo=$(enter join cleo) bo=$(enter join bo)
send $mayor /accounts/cleo/role '{"role":"clerk"}' PUT >/dev/null
send $mayor /accounts/bo/role '{"role":"board_member"}' PUT >/dev/null

# Cleo registers the parcel, and Ann files a case on it.
send $cleo /parcels '{"number":"12-40","address":"1 Elm St","owner":"Ann"}' >/dev/null
case=/cases/$(send $ann /cases '{"parcel":"12-40","request":"A taller fence"}' | field id)

# Cleo sets a hearing for today, and logs the notice to its one neighbor.
send $cleo $case/hearing '{"date":"'$today'","venue":"Town Hall","neighbors":["12-41"]}' | field validity
send $cleo $case/notices '{"neighbors":["12-41"],"sent_on":"'$today'"}' | field validity

# Cleo puts a motion with Bo on its roll, Bo votes, and Cleo records the decision.
send $cleo $case/motion '{"present":["bo"],"conditions":["No higher than 6 feet"]}' >/dev/null
send $bo $case/votes '{"vote":"yes","conditions":["No higher than 6 feet"]}' | field vote
send $cleo $case/decision '{}' | field status

# The land is sold to Dee.
send $cleo /parcels/12-40/sales '{"buyer":"Dee"}' | field text
```

It prints five lines:

```text
pending
valid
yes
approved
No higher than 6 feet
```

The hearing was `pending` until its notice was logged, and was then `valid`. Bo's `yes` was the one vote
needed, so the case was `approved`. The last line is the condition, which is still on the parcel now that
Dee owns it. To see the whole record, run `curl $api$case` and `curl $api$case/history`.

## The rules, in the order that a case meets them

A case is `unscheduled`, `scheduled`, `approved`, `denied` or `withdrawn`. A word in parentheses below is
the code of a refusal, whose status is 409.

### Filing

Anyone may join, and starts as an applicant. The admin gives an account the role of clerk or board member,
and an account has just one role. Once a clerk has registered a parcel, any applicant may file a case on
it, since a tenant or a buyer may apply. A parcel may have several open cases, so a stranger's can't block
the owner's.

### Setting a date and giving notice

A clerk sets the hearing's date and venue, and lists the neighbors by parcel number. The date has to leave
room for the town's notice period (`too_soon`). The hearing keeps the notice period, the quorum and the
votes needed that were in force when it was set. The clerk can add neighbors to it later, but can't take
any off.

The clerk then logs when each notice was sent. A notice is on time if it went out at least the notice
period before the hearing's first date, counting calendar days in the town's time zone. The hearing's
`validity` is `valid` when every notice was on time. Otherwise it's `pending` until the last day for
sending them has passed, and then `invalid`. A motion, a continuance and a decision all need valid notice
(`invalid_notice`).

### Recusing

A member may recuse at any time until the decision, unless they've voted at the case's current hearing
(`already_voted`). A recusal lasts for the whole case. That member no longer counts toward the quorum, and
the number of yes votes needed stays the same.

### Continuing a hearing to another night

On the hearing's day, a clerk can continue it with no new notices, as long as no vote has been cast
(`not_hearing_day`, `vote_begun`). Any motion then lapses. The new date has to be 1 to 90 days away
(`too_soon`, `too_far`), and a hearing can be continued 20 times (`too_many_sittings`).

The request's `present` names the members who heard the case today. They have to be board members other
than the applicant, and to make a quorum without any who have recused. An empty list means that nothing
was heard, so nobody missed anything. It can't be empty while a motion stands (`case_was_heard`, which
comes after the refusals above). If recusals leave no quorum to list, the clerk can postpone instead.

The hearing's `date` and `venue` become the new ones. Notice is still judged against the first date, which
is its `noticed_date`. Its `sittings` list each night that has ended, oldest first, as in
`{"date":"2027-03-15","venue":"Town Hall","present":["bo"],"reviewed_by":[]}`.

A member who missed a sitting has to certify that they've reviewed its record, which they can do on any
day while the case is scheduled (`no_such_sitting`, `already_heard`, `recused`). Until they do that or
recuse, they can't be put on a roll (`missed_sitting`). The votes needed don't drop if they're left off.
The history gets a `continued` entry for each continuance, and a `record_reviewed` entry for each review.

### Putting the motion

On the hearing's day, a clerk puts a motion, which gives the conditions and the roll. Everyone on the roll
has to be a board member, none can be the applicant, and those who haven't recused have to make a quorum
(`not_on_board`, `own_case`, `no_quorum`). The clerk can replace the motion until the first vote, and the
new one has only the roll that it names.

### Voting

Each member on the roll votes yes or no, once, before midnight on the hearing's day. Voting goes on even
if notice falls out of order, but the votes only decide the case if that's mended.

A vote should give `conditions`, the list that the member read. Unless it has exactly the motion's texts
in the same order, the vote is refused (`motion_changed`), nothing is recorded, and the member can vote
again. A vote without that field goes to whichever motion is before the board, even one that its member
never saw.

### Adding a member who arrives late

From the motion until the decision, on the hearing's day, a clerk can add a member who came late or was
left off (`no_motion`, `not_hearing_day`). This is called an arrival, and it works even if notice has
fallen out of order. The member goes at the end of the roll and is then like anyone else on it, so if the
rest have voted, voting opens again.

The member has to be on the board, and can't be the applicant, recused or already on the roll
(`not_on_board`, `own_case`, `recused`, `already_present`). A roll holds 100 members (`roll_full`). The
history gets an entry with `{"type":"arrived","member":{"id":…,"name":"bo"}}`.

### Deciding

Voting ends when everyone on the roll has voted or recused, or else at midnight. A clerk can then record
the decision, on that day or a later one (`voting_open`). If less than a quorum voted, there's no decision
and the case stays open (`no_quorum`). Otherwise the yes votes needed are the whole test. So a vote of 3
to 4 approves if 3 are needed, and 3 to 0 is a denial if 4 are. A decision is final.

### Postponing or withdrawing instead

A clerk can postpone a hearing, and a clerk or the applicant can withdraw a case. Once a vote is cast, a
clerk can only do either while notice is out of order, or if voting has ended without a quorum
(`vote_begun`). From that first vote, the applicant can't withdraw at all until the case is postponed,
whatever the notice, the quorum or the day (`vote_begun` again).

After a postponement, a new date is a new hearing. It needs its own notices and votes, and has no
sittings. It starts with the neighbors that the last hearing ended with, in their order, followed by any
new ones in `neighbors`, which may be empty. To leave one off, give it in `dropped`, as in
`[{"neighbor":"12-14","reason":"Mistyped"}]`. Only a parcel on the last list can be dropped
(`not_a_neighbor`). Dropping one twice, naming one in both lists, or leaving the date with no neighbors
gets 400. The history's `scheduled` entry has the whole list as `neighbors`, and has `dropped`.

### After an approval

The motion's conditions go on the parcel, stay there through every sale, and show on each of its cases. A
clerk can split a parcel into lots once it has no open case (`open_cases`), and each lot starts with the
parcel's owner and all of its conditions.

## Routes

Bodies are JSON, and dates are written as 2027-03-01. A field with `?` may be left out.

| Who | Request | Body |
|-|-|-|
| Anyone | `POST /join`, `POST /login`, which answer with a bearer `token` | `name`, `password` |
| Signed in | `POST /logout` | |
| Signed in | `POST /password` | `old_password`, `new_password` |
| Admin | `GET /accounts` | |
| Admin | `PUT /accounts/:name/role` | `role`: `applicant`, `board_member` or `clerk` |
| Clerk | `POST /parcels` | `number`, `address`, `owner` |
| Clerk | `POST /parcels/:number/sales` | `buyer` |
| Clerk | `POST /parcels/:number/split` | `lots`, each with `number` and `address` |
| Applicant | `POST /cases` | `parcel`, `request` |
| Clerk | `POST /cases/:id/hearing` | `date`, `venue`, `neighbors` (parcel numbers), `dropped?` |
| Clerk | `POST /cases/:id/neighbors`, to add some | `neighbors` |
| Clerk | `POST /cases/:id/notices` | `neighbors`, `sent_on` |
| Clerk | `POST /cases/:id/notice-corrections` | `neighbor`, `reason`, `sent_on?` (none if never sent) |
| Board member | `POST /cases/:id/recusals` | `reason` |
| Clerk | `POST /cases/:id/motion`, which opens the vote | `present` (account names), `conditions` |
| Clerk | `POST /cases/:id/arrivals`, to add a member to the roll | `member` (an account name) |
| Board member | `POST /cases/:id/votes` | `vote`: `yes` or `no`, `conditions?` |
| Clerk | `POST /cases/:id/continuance` | `date`, `venue`, `reason`, `present` (account names) |
| Board member | `POST /cases/:id/record-reviews` | `date`, of the sitting that they missed |
| Clerk | `POST /cases/:id/decision` | |
| Clerk | `POST /cases/:id/postponement` | `reason` |
| Its applicant, or a clerk | `POST /cases/:id/withdrawal` | `reason` |
| Anyone | `GET /rules`, `/healthz` | |
| Anyone | `GET /hearings?from=DATE`, by date, from today by default | |
| Anyone | `GET /cases?status=…`, `/cases/:id`, `/cases/:id/history` | |
| Anyone | `GET /parcels`, `/parcels/:number`, `/parcels/:number/cases`, `/accounts/:name/cases` | |

A list is sent as `{"items":[…],"next":…}`. Pass `next` as `?cursor=`, with a `limit` of 1 to 200, until
it's null, since a page of large items may be short. A refusal is sent as
`{"error":"no_quorum","message":"…"}`, and src/refusals.stet lists the docket's own, which are all 409s. A
write that's repeated with the same `Idempotency-Key` header within a day is done once.

## Running it for a town

### Settings

The service won't start without the town's rules and its time zone. A real town's might be
`NOTICE_DAYS=10 QUORUM=3 VOTES_NEEDED=3 TIME_ZONE=America/New_York`. **Set `VOTES_NEEDED` to more than
half of the board,** or a minority will be able to approve a variance.

`ADMIN_NAME` and `ADMIN_PASSWORD` add the admin. The service listens on `HOST` and `PORT`, which default
to 127.0.0.1 and 8080, and saves its data in the folder `DATA`, which defaults to data/.

### Serving the public

To serve the public, put it behind a proxy that handles TLS, and start it with these settings too:

```sh
export HOSTS=docket.example.gov STET_BEHIND_PROXY=https
```

1. List the site's names in `HOSTS`.
2. Set `STET_BEHIND_PROXY` as above. Without it, every client has the proxy's address, so a stranger who keeps
   guessing a member's password keeps that member from signing in.
3. Have the proxy add each client's address to the end of `X-Forwarded-For`, as nginx does with
   `proxy_set_header X-Forwarded-For $proxy_add_x_forwarded_for`.
4. Run the proxy on this machine or at a private address, and let nothing else reach the port. If there are
   two proxies in a row, the setting is `https,2`.

A guesser still holds up a member who shares their address or network. Guessers at many addresses can use up a
name's 15,000 wrong tries a day, and its member then only gets in from an address that they've signed in from.
A session lasts 30 days, so members should sign in before a hearing.

### Replacing an admin

1. Restart with a new `ADMIN_NAME` and `ADMIN_PASSWORD`, and sign in with them. The name can't be in use, since
   the setting gives nothing to an existing account that isn't an admin, even one that used to be.
2. Give the old admin another role, with `PUT /accounts/:name/role`. It applies from their next request, and a
   restart doesn't undo it, even under their name. Until then they're still an admin.
3. Look through `GET /accounts` for roles that they shouldn't have given.

Only the admin whom `ADMIN_NAME` names at the current start, ignoring case, can change another admin's role.
Any other change to an admin's role, including their own, gets 403 `outranked`.

### Backups

**Stop the server before copying or restoring its data,** and copy or replace the whole `DATA` folder. If the
folder is swapped under a running server, a vote can get 200 and be saved only in the old one. A restore loses
all that came after its copy, so it also brings back old passwords and roles, including a removed admin's.

### Memory

The docket is kept in memory, up to `STET_MEMORY` (as in `STET_MEMORY=256M`), or else the container's or the
machine's. Give it 64 MB or more. Once 40% is in use, filings and applicants' withdrawals get 507 `memory`,
and the rest is the board's. So whatever applicants have filed or withdrawn, officials can sign in and take
at least ten ordinary cases from date to decision, with or without idempotency keys. An ordinary case has
up to 200 neighbors, and 20 conditions of 500 bytes. These limits remain:

- **Strangers can still stop all filing.** About 6,500 of the longest filings fill the share at 64 MB, and
  25,000 at 256 MB. The board's own records count toward it too. No case can be removed, so restart with
  more memory. Until then, a clerk can withdraw a case for its applicant.
- **The board's room runs out too,** so don't leave it there for long. Past half of memory, a repeated write
  is still done once, but may get 409 `already_done` in place of its first reply. With 64 MB, sign-ins get
  503 from about 65%. From 75%, only small steps on small cases go on, and a vote may get 507 or 503.
- **A server that's already been filled,** by an older build or before its memory was lowered, has no room
  kept. Restart it with twice the memory that it was filled with, or three times to open filing again too.
- **Larger cases aren't promised room.** The largest that the limits allow needs at least 512 MB.
- **Accounts and sessions aren't held to the share.** They're small, and an address gets 600 new accounts an
  hour, but enough of them would fill the server. Limit those, and floods of requests, at the proxy.
- **No disk is kept for the board.** Give `DATA` five times as much space as the server has memory.

## What's proved, and what's only tested

The proofs take the server library's store and sign-in on trust, and say nothing of what an older build
saved. It's only tested that a route passes on just what was sent, such as a yes or a list of conditions,
and sends back the answer that it gets.

### Proved of every change that any route can make

- **Hearings.** A hearing gets the notice period, quorum and votes needed that the server is running
  with, and keeps them, along with its first date. No neighbor leaves its list. A new hearing starts with
  no notices or sittings, and no notice can be dated in the future or before the first date was set.
- **Continuances.** Only a continuance changes a hearing's date or venue. It happens on the hearing's day,
  with notice in order and no vote cast, sets a date 1 to 90 days on, and leaves no motion. If a motion
  was standing, its sitting lists someone as present. A hearing has at most 20. A sitting never changes,
  except that a board member may add their own review.
- **Hearing the evidence.** Whoever has voted, or is on a motion's roll and hasn't stepped aside, is recorded
  as attending or reviewing each earlier sitting of that hearing at which the clerk listed anyone as present.
- **Neighbors.** A postponed case keeps its neighbors, and each is either on the next date's list, or is
  dropped with a reason in that date's history entry.
- **Votes.** Motions, arrivals and votes happen only on the hearing's day, and a motion only while its notice
  is in order. The applicant is never on the roll. Board members vote and step aside only for themselves,
  and vote only if they're on the roll and haven't stepped aside. A recusal is never taken back.
- **Arrivals.** An arrival puts its member at the end of the roll. It takes nobody off, and changes no vote
  or condition.
- **Once a vote is cast,** it stays in that hearing's count, and the motion changes only by arrivals. Only
  a clerk can then end the hearing. They can postpone or withdraw the case only while its notice is out of
  order, or if voting has ended without a quorum. A clerk can put notice out of order until the decision,
  just by adding a neighbor, so even a finished vote isn't final before then.
- **Decisions.** In every decided case, each neighbor on the hearing's list has a notice logged as sent
  in time for its first date, a quorum voted, and the case is approved exactly if it has the yes votes
  needed. Recused members count toward neither. There's no decision on the hearing's day while a member on
  the roll, even one who was added, has neither voted nor stepped aside. A decided or withdrawn case never
  changes.
- **Conditions.** An approval's conditions are on its parcel, no change takes one off, and a split gives
  them all to each lot. A parcel gets a condition in no other way. A parcel with an open case isn't
  split, a split is final, and a sale keeps the former owners.
- **History.** Each change to a case adds one entry, with its time and the caller's role, and the case
  changes just as that entry says. History is never edited.
- **Roles.** Only a clerk changes parcels, hearing dates and notices, puts a motion, adds to its roll or
  records a decision. Only a clerk or its applicant withdraws a case. Applicants file in their own name.

Most of these are also checked as each change is saved. Three are only proved: a decision's notice, quorum
and count; that its voters heard the evidence; and that a case changes as its entry says, which covers a
sitting's lists and an arrival's place on the roll.

### Proved of the code that decides which steps a case accepts

It's only tested that a request gets that far, past sign-in and the check of its role, and is then saved. On a
full server it may not be.

- A member who is on the roll, and has neither voted nor stepped aside, can vote on the hearing's day, even
  if notice is out of order. Any conditions that they name have to be the motion's.
- A member can step aside from an open case exactly if they haven't yet, and haven't voted at its current
  hearing.
- An arrival is accepted exactly if it's the hearing's day, there's a motion with room on its roll, and the
  member isn't the applicant, recused, on the roll already or yet to review a sitting that they missed.
- A continuance is accepted on the terms under Continuances above, if a quorum of unrecused members was present, or
  nobody was and no motion stands. That's proved of the hearing's own check, and the case's use of that check
  is only tested.
- Once voting ends, a decision can be recorded whenever notice and quorum are in order. After the hearing's
  day, a case that can't be decided can be postponed.

### Proved of other functions that the routes call

- A member isn't taken off the board while any case awaits their vote.
- A vote that names conditions is only saved on a motion with just those texts, in that order.
- A recusal never turns the same votes from a denial into an approval. It can leave them without a quorum.
- The history gets the whole event, including the reason for a postponement, a withdrawal or a correction.
- A parcel's reply has all of its conditions. A case's reply has those too, with its outcome and recusals.
- A scheduled or decided case's reply has its hearing's date, first date, venue and sittings, each neighbor
  and the date of their notice, whether notice is valid, each member's vote and the totals. After a
  postponement or a withdrawal, that hearing's notices and votes are only in the history.

### Only tested

These are tested, and aren't proved:
- Reading the settings, and working out the date in the town's time zone.
- That other valid requests are accepted, such as a motion or a review, and which refusal a bad one gets.
- That a motion's roll makes a quorum, that everyone on it or in a sitting's `present` is a board member,
  and that the applicant isn't in `present`.
- The order of a sitting's names and of a new date's neighbors, and that those it drops were on the last list.
- A reply's `notice_deadline` and `is_voting_open`, whether notice is `pending` or `invalid`, and which
  notices are late.
- Accounts, who may assign roles or remove an admin, and that the names on the record are those of the right
  accounts.
- That behind a proxy, set up as above, a guesser at one address doesn't hold up a member at another.
- Lists, the calendar and the JSON of replies.
- That officials can sign in and decide ordinary cases after applicants have filled their share of memory.
- Requests that race, crashes and power cuts.

One test takes cases through the server at random, in towns with different rules, and compares its answers
with a plain model.

Neither proofs nor tests can tell whether what a clerk enters is true, or whether two accounts are the same
person's. NOTES.md says what's left to the clerk, such as the roll and the list of neighbors.
