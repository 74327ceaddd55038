// The routes that change a case. Each puts one event on its record, and answers with the case.
import error
import json { Json }
import time { Date }
import server/http { Request, Response, SignedIn }
import server/saved_state { Tx }
import server/verbs { Verbs }
import ./access { Role }
import ./case_views
import ./cases { Case }
import ./events {
  Arrival, Ballot, Continuance, Correction, Drop, Event, Mailing, MoreNeighbors, Proposal, Reason,
  Review, Schedule,
}
import ./notice
import ./parcel { ParcelNumber }
import ./room
import ./state { State, database }
import ./town
import ./voting { Conditions, Vote }
import ./words { Line, Paragraph }

// The largest motion fits, even if its text is all escapes.
pub const usual_max_body = 1 << 20

pub fn add_routes(edit router: http.Router<Text>) {
  router.write("POST /cases", file)
  router.write("POST /cases/:id/neighbors", add_neighbors)
  router.write("POST /cases/:id/notices", log_notices)
  router.write("POST /cases/:id/notice-corrections", correct_notice)
  router.write("POST /cases/:id/recusals", recuse)
  router.write("POST /cases/:id/motion", put_motion)
  router.write("POST /cases/:id/arrivals", add_to_roll)
  router.write("POST /cases/:id/votes", vote)
  router.write("POST /cases/:id/continuance", continue_hearing)
  router.write("POST /cases/:id/record-reviews", certify_review)
  router.write("POST /cases/:id/decision", decide)
  router.write("POST /cases/:id/postponement", postpone)
  router.write("POST /cases/:id/withdrawal", withdraw)

  // A new date may drop every neighbor, each with the longest reason, even if that's all escapes.
  router.with(http.Options { max_body: 24 << 20, cpu: 2s }, group => {
    group.write("POST /cases/:id/hearing", schedule)
  })
}

data Filing is Json { parcel: ParcelNumber, request: Paragraph }

fn file(caller: SignedIn<Text>, request: Request, filing: Filing) -> Response {
  space = room.for_applicants()
  database.write(request, caller, (state, tx) => {
    today = town.date_at(tx.now)
    case = Case(filing.parcel, access.person_acting(tx), filing.request, today)
    id = state.file_case(edit tx, case)
    space.check(tx)
    http.json_of(201, case_views.view(state, id, case, today))
  })
}

type NewNeighbors = List<ParcelNumber>
  where it.size <= notice.max_neighbors, "can't list more than 2,000 parcels"

data NewHearing is Json {
  date: Date,
  venue: Line,
  neighbors: NewNeighbors,
  dropped: List<Drop> = [],
}

fn NewHearing.check_drops(self) {
  claim if succeeds {
    every number: Text {
      not (@neighbors.any(it => it == number) and @dropped.any(it => it.neighbor == number))
    }
  }

  numbers = events.numbers_in(@dropped)
  if numbers.size < @dropped.size { fail error.bad_request("a neighbor can't be dropped twice") }
  if @neighbors.any(number => numbers.has(number)) {
    fail error.bad_request("a neighbor can't be both listed and dropped")
  }
}

fn schedule(
  caller: SignedIn<Text>,
  request: Request,
  id: Str,
  body: http.Body,
  unread: http.Later<NewHearing>,
) -> Response {
  // Anyone may join, and parsing a body this large holds up other requests.
  if caller.role != Role.clerk.number and body.bytes.size > usual_max_body {
    fail error.new(413, "the request is too large", code: "too_large")
  }

  new = unread.read()
  database.write(request, caller, (state, tx) => {
    new.check_drops()
    case = error.found(state.cases.get(id))
    access.permit_role(tx, :clerk)  // before any refusal of the list
    neighbors = case.neighbors_for_new_date(new.dropped, new.neighbors)
    rules = town.rules_in_force()
    plan = Schedule { date: new.date, venue: new.venue, neighbors, dropped: new.dropped, rules }
    record_in(edit state, edit tx, id, :scheduled(plan))
  })
}

fn add_neighbors(
  caller: SignedIn<Text>,
  request: Request,
  id: Str,
  more: MoreNeighbors,
) -> Response {
  record(caller, request, id, :neighbors_added(more))
}

fn log_notices(caller: SignedIn<Text>, request: Request, id: Str, mailing: Mailing) -> Response {
  record(caller, request, id, :notices_logged(mailing))
}

fn correct_notice(
  caller: SignedIn<Text>,
  request: Request,
  id: Str,
  correction: Correction,
) -> Response {
  record(caller, request, id, :notice_corrected(correction))
}

fn recuse(caller: SignedIn<Text>, request: Request, id: Str, reason: Reason) -> Response {
  record(caller, request, id, :recused(reason))
}

type AccountNames = List<Line>
  where it.size <= voting.max_roll_size, "can't have more than 100 names"

// `conditions` has no default, so that leaving them out can't approve a variance with none.
data NewMotion is Json { present: AccountNames, conditions: Conditions }

fn put_motion(caller: SignedIn<Text>, request: Request, id: Str, new: NewMotion) -> Response {
  database.write(request, caller, (state, tx) => {
    access.permit_role(tx, :clerk)
    present = new.present.map(name => access.board_member_named(tx, name))
    record_in(edit state, edit tx, id, :moved(Proposal { present, conditions: new.conditions }))
  })
}

data NewArrival is Json { member: Line }

fn add_to_roll(caller: SignedIn<Text>, request: Request, id: Str, new: NewArrival) -> Response {
  database.write(request, caller, (state, tx) => {
    access.permit_role(tx, :clerk)
    member = access.board_member_named(tx, new.member)
    record_in(edit state, edit tx, id, :arrived(Arrival { member }))
  })
}

data NewVote { vote: Vote, conditions: List<Text>? }

// Some clients write an empty list as null, which mustn't pass for leaving the field out.
NewVote is Json { null_is_none = false }

fn vote(caller: SignedIn<Text>, request: Request, id: Str, new: NewVote) -> Response {
  database.write(request, caller, (state, tx) => {
    room.open_reserve_to_officials(edit tx)
    today = town.date_at(tx.now)
    case = state.record_vote(edit tx, id, Ballot { vote: new.vote }, new.conditions, today)
    http.json_of(200, case_views.view(state, id, case, today))
  })
}

// `present` has no default, so that leaving it out can't excuse the members who missed the night.
data NewContinuance is Json { date: Date, venue: Line, reason: Paragraph, present: AccountNames }

fn continue_hearing(
  caller: SignedIn<Text>,
  request: Request,
  id: Str,
  new: NewContinuance,
) -> Response {
  database.write(request, caller, (state, tx) => {
    access.permit_role(tx, :clerk)
    present = new.present.map(name => access.board_member_named(tx, name))
    continuance = Continuance { date: new.date, venue: new.venue, reason: new.reason, present }
    record_in(edit state, edit tx, id, :continued(continuance))
  })
}

fn certify_review(caller: SignedIn<Text>, request: Request, id: Str, review: Review) -> Response {
  record(caller, request, id, :record_reviewed(review))
}

fn decide(caller: SignedIn<Text>, request: Request, id: Str) -> Response {
  record(caller, request, id, :decided)
}

fn postpone(caller: SignedIn<Text>, request: Request, id: Str, reason: Reason) -> Response {
  record(caller, request, id, :postponed(reason))
}

fn withdraw(caller: SignedIn<Text>, request: Request, id: Str, reason: Reason) -> Response {
  space = room.for_applicants()
  database.write(request, caller, (state, tx) => {
    response = record_in(edit state, edit tx, id, :withdrawn(reason))
    space.check(tx)
    response
  })
}

// For an event that's just what the caller sent, on a case that's already filed.
fn record(caller: SignedIn<Text>, request: Request, id: Str, event: Event) -> Response {
  require event is not :filed | :scheduled(_) | :voted(_)

  database.write(request, caller, (state, tx) => record_in(edit state, edit tx, id, event))
}

fn record_in(edit state: State, edit tx: Tx, id: Str, event: Event) -> Response {
  room.open_reserve_to_officials(edit tx)
  today = town.date_at(tx.now)
  case = state.record(edit tx, id, event, today)
  http.json_of(200, case_views.view(state, id, case, today))
}
