# Variance Hearing Docket

An HTTP service that keeps a zoning board's docket. Applicants file cases, clerks schedule hearings and
log notices to neighbors, and board members vote or recuse themselves. The service works out each
decision from the votes, and keeps an approval's conditions with the land. Anyone can read the docket.
NOTES.md has the open questions and the finer rules.

## Running it

Build it with `stet build`, and start it with the town's rules:

```sh
NOTICE_DAYS=0 QUORUM=1 VOTES_NEEDED=1 TIME_ZONE=UTC \
  ADMIN_NAME=mayor ADMIN_PASSWORD='a long password' tmp/main
```

The first four settings are required. These values let you try a whole case in one sitting, and a real
town's are more like `NOTICE_DAYS=10 QUORUM=3 VOTES_NEEDED=3 TIME_ZONE=America/New_York`. The last two
add the admin, who gives accounts their roles. It listens on `HOST` and `PORT` (127.0.0.1:8080) and
saves in `DATA` (data/). To serve the public, put it behind TLS and list its names in `HOSTS`.

In another shell, take a case from filing to approval, and then sell the land:

```sh
api=127.0.0.1:8080 today=$(date -u +%F)
field() { sed "s/^{[^{]*\"$1\":\"\([^\"]*\)\".*/\1/"; }
enter() { curl -s $api/$1 --json '{"name":"'$2'","password":"a long password"}' | field token; }
send() { curl -s -X ${4:-POST} $api$2 -H "Authorization: Bearer $1" --json "$3"; echo; }

mayor=$(enter login mayor) ann=$(enter join ann) cleo=$(enter join cleo) bo=$(enter join bo)
send $mayor /accounts/cleo/role '{"role":"clerk"}' PUT
send $mayor /accounts/bo/role '{"role":"board_member"}' PUT

send $cleo /parcels '{"number":"12-40","address":"1 Elm St","owner":"Ann"}'
id=$(send $ann /cases '{"parcel":"12-40","request":"A taller fence"}' | field id)
send $cleo /cases/$id/hearing '{"date":"'$today'","venue":"Town Hall, 7 pm","neighbors":["12-41"]}'
send $cleo /cases/$id/notices '{"neighbors":["12-41"],"sent_on":"'$today'"}'
send $cleo /cases/$id/motion '{"present":["bo"],"conditions":["No higher than 6 feet"]}'
send $bo /cases/$id/votes '{"vote":"yes"}'
send $cleo /cases/$id/decision '{}'
send $cleo /parcels/12-40/sales '{"buyer":"Dee"}'
```

## Routes

Bodies are JSON, and dates are written as 2027-03-01. A field with `?` may be left out.

| Who | Request | Body |
|-|-|-|
| Anyone | `POST /join`, `POST /login`, which answer with a bearer `token` | `name`, `password` |
| Signed in | `POST /logout` | |
| Signed in | `POST /password` | `old_password`, `new_password` |
| Admin | `GET /accounts` | |
| Admin | `PUT /accounts/:name/role` | `role`: `applicant`, `board_member` or `clerk` |
| Clerk | `POST /parcels` | `number`, `address`, `owner` |
| Clerk | `POST /parcels/:number/sales` | `buyer` |
| Clerk | `POST /parcels/:number/split` | `lots`, each with `number` and `address` |
| Applicant | `POST /cases` | `parcel`, `request` |
| Clerk | `POST /cases/:id/hearing` | `date`, `venue`, `neighbors` (parcel numbers) |
| Clerk | `POST /cases/:id/neighbors`, to add some | `neighbors` |
| Clerk | `POST /cases/:id/notices` | `neighbors`, `sent_on` |
| Clerk | `POST /cases/:id/notice-corrections` | `neighbor`, `reason`, `sent_on?` (none if never sent) |
| Board member | `POST /cases/:id/recusals` | `reason` |
| Clerk | `POST /cases/:id/motion`, which opens the vote | `present` (account names), `conditions` |
| Board member | `POST /cases/:id/votes` | `vote`: `yes` or `no` |
| Clerk | `POST /cases/:id/decision` | |
| Clerk | `POST /cases/:id/postponement` | `reason` |
| Its applicant, or a clerk | `POST /cases/:id/withdrawal` | `reason` |
| Anyone | `GET /rules`, `/healthz` | |
| Anyone | `GET /hearings?from=DATE`, by date, from today by default | |
| Anyone | `GET /cases?status=…`, `/cases/:id`, `/cases/:id/history` | |
| Anyone | `GET /parcels`, `/parcels/:number`, `/parcels/:number/cases`, `/accounts/:name/cases` | |

A case is `unscheduled`, `scheduled`, `approved`, `denied` or `withdrawn`. Its hearing's `validity` is
`pending` while missing notices can still go out in time, and otherwise `valid` or `invalid`.

A list is `{"items":[…],"next":…}`. Pass `next` as `?cursor=`, with a `limit` of up to 200. A refusal is
`{"error":"no_quorum","message":"…"}`, and src/refusals.stet lists the docket's own, which are all 409s.
A write that's repeated with the same `Idempotency-Key` header is done once.

## What's proved, and what's only tested

Proved, taking the server library's store and sign-in on trust:
- In every decided case, each neighbor on the hearing's list has a notice logged as sent in time, a
  quorum voted, and the case is approved exactly if it has the yes votes needed. Recused members count
  toward neither. A recusal can never turn a denial into an approval.
- A hearing gives no outcome on its day while a member on the roll has neither voted nor stepped aside.
  Once voting ends, it gives one whenever its notice and quorum are in order.
- An approval's conditions are on its parcel, no change takes one off, a split gives them all to each
  lot, and a case's reply is built with all of its parcel's conditions.
- A decided or withdrawn case never changes, a recusal is never taken back, each change to a case adds to
  its history, and history is never edited.
- Only a clerk changes parcels, hearing dates and notices, or records a decision, apart from an applicant
  withdrawing their own case. Applicants file in their own name.
- A vote or a recusal comes only from that board member, and a vote can't be overwritten.

Only tested: that a hearing gets and keeps the town's settings and the clerk's list of neighbors; the
town's calendar; who may put a motion; when a postponement, a withdrawal or a split is refused; accounts, lists
and the JSON of replies; and requests that race, crashes and power cuts.

Neither can tell whether what a clerk enters is true.
