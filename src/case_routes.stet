// The routes that change a case. Each puts one event on its record, and answers with the case.
import json { Json }
import settings
import time { Date }
import server/http { Request, Response, SignedIn }
import server/verbs { Verbs }
import ./access
import ./case_views
import ./cases { Case }
import ./events { Ballot, Correction, Event, Mailing, MoreNeighbors, Proposal, Reason, Schedule }
import ./notice { Neighbors }
import ./parcel { ParcelNumber }
import ./state { database }
import ./town { Town }
import ./voting { Conditions }
import ./words { Line, Paragraph }

pub fn add_routes(edit router: http.Router<Text>) {
  router.write("POST /cases", file)
  router.write("POST /cases/:id/hearing", schedule)
  router.write("POST /cases/:id/neighbors", add_neighbors)
  router.write("POST /cases/:id/notices", log_notices)
  router.write("POST /cases/:id/notice-corrections", correct_notice)
  router.write("POST /cases/:id/recusals", recuse)
  router.write("POST /cases/:id/motion", put_motion)
  router.write("POST /cases/:id/votes", vote)
  router.write("POST /cases/:id/decision", decide)
  router.write("POST /cases/:id/postponement", postpone)
  router.write("POST /cases/:id/withdrawal", withdraw)
}

data Filing is Json { parcel: ParcelNumber, request: Paragraph }

fn file(caller: SignedIn<Text>, request: Request, filing: Filing) -> Response {
  here = settings.Given<Town>.get()
  database.write(request, caller, (state, tx) => {
    today = here.date_at(tx.now)
    case = Case(filing.parcel, access.person_acting(tx), filing.request, today)
    id = state.file_case(edit tx, case)
    http.json_of(201, case_views.view(state, id, case, today))
  })
}

data NewHearing is Json { date: Date, venue: Line, neighbors: Neighbors }

fn schedule(caller: SignedIn<Text>, request: Request, id: Str, new: NewHearing) -> Response {
  rules = settings.Given<Town>.get().rules
  record(caller, request, id, :scheduled(Schedule {
    date: new.date,
    venue: new.venue,
    neighbors: new.neighbors,
    rules,
  }))
}

fn add_neighbors(
  caller: SignedIn<Text>,
  request: Request,
  id: Str,
  more: MoreNeighbors,
) -> Response {
  record(caller, request, id, :neighbors_added(more))
}

fn log_notices(caller: SignedIn<Text>, request: Request, id: Str, mailing: Mailing) -> Response {
  record(caller, request, id, :notices_logged(mailing))
}

fn correct_notice(
  caller: SignedIn<Text>,
  request: Request,
  id: Str,
  correction: Correction,
) -> Response {
  record(caller, request, id, :notice_corrected(correction))
}

fn recuse(caller: SignedIn<Text>, request: Request, id: Str, reason: Reason) -> Response {
  record(caller, request, id, :recused(reason))
}

type Roll = List<Line> where it.size <= 100, "can't have more than 100 names"

// `conditions` has no default, so that leaving them out can't approve a variance with none.
data NewMotion is Json { present: Roll, conditions: Conditions }

fn put_motion(caller: SignedIn<Text>, request: Request, id: Str, new: NewMotion) -> Response {
  here = settings.Given<Town>.get()
  database.write(request, caller, (state, tx) => {
    access.permit_role(tx, :clerk)  // First, so that nobody else can use this to look up roles.
    present = new.present.map(name => access.board_member_named(tx, name))
    today = here.date_at(tx.now)
    case =
      state.record(edit tx, id, :moved(Proposal { present, conditions: new.conditions }), today)
    http.json_of(200, case_views.view(state, id, case, today))
  })
}

fn vote(caller: SignedIn<Text>, request: Request, id: Str, ballot: Ballot) -> Response {
  record(caller, request, id, :voted(ballot))
}

fn decide(caller: SignedIn<Text>, request: Request, id: Str) -> Response {
  record(caller, request, id, :decided)
}

fn postpone(caller: SignedIn<Text>, request: Request, id: Str, reason: Reason) -> Response {
  record(caller, request, id, :postponed(reason))
}

fn withdraw(caller: SignedIn<Text>, request: Request, id: Str, reason: Reason) -> Response {
  record(caller, request, id, :withdrawn(reason))
}

fn record(caller: SignedIn<Text>, request: Request, id: Str, event: Event) -> Response {
  here = settings.Given<Town>.get()
  database.write(request, caller, (state, tx) => {
    today = here.date_at(tx.now)
    case = state.record(edit tx, id, event, today)
    http.json_of(200, case_views.view(state, id, case, today))
  })
}
