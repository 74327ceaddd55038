// The routes that read cases. They need no sign-in.
import error
import time { Date }
import server/http { Anyone, Request }
import server/store
import server/verbs { Verbs }
import ./access
import ./case_views { CaseSummary, CaseView }
import ./cases { Case, Status }
import ./events { Entry }
import ./paging { Listing, PageSize, Wanted }
import ./state { database }
import ./town { Rules }

pub fn add_routes(edit router: http.Router<Text>) {
  router.read("GET /cases", list)
  router.read("GET /cases/:id", show)
  router.read("GET /parcels/:number/cases", list_for_parcel)
  router.read("GET /accounts/:name/cases", list_for_applicant)
  router.read("GET /hearings", calendar)
  router.read("GET /rules", show_rules)

  // One entry can be as large as the request that set a new date.
  router.with(http.Options { cpu: 1s }, group => group.read("GET /cases/:id/history", history))
}

// One page of these cases.
fn summaries<O: store.Order<Text, Case, store.InMemory>>(
  take rows: store.Iter<Text, Case, store.InMemory, O>,
  cursor: Str,
  limit: PageSize,
) -> Listing<CaseSummary> {
  require not rows.has_started

  paging.listing(rows.page(cursor, limit, (id, case) => case_views.summary(id, case)))
}

data CasesWanted is http.Query { status: Status?, cursor: Text = "", limit: PageSize = 50 }

fn list(_: Anyone, request: Request, wanted: CasesWanted) -> Listing<CaseSummary> {
  database.read(request, state => {
    status = wanted.status else return summaries(state.cases.all(), wanted.cursor, wanted.limit)
    summaries(state.cases.all_with_key(it => it.status, status.name), wanted.cursor, wanted.limit)
  })
}

fn list_for_parcel(
  _: Anyone,
  request: Request,
  number: Str,
  wanted: Wanted,
) -> Listing<CaseSummary> {
  database.read(request, state => {
    if not state.parcels.has(number) { fail error.not_found() }
    summaries(state.cases.all_with_key(it => it.parcel, number), wanted.cursor, wanted.limit)
  })
}

fn list_for_applicant(
  _: Anyone,
  request: Request,
  name: Str,
  wanted: Wanted,
) -> Listing<CaseSummary> {
  // An unknown name has no cases, like an account that hasn't filed.
  applicant = access.account_named(database.members(), name)
    else return Listing { items: [], next: none }
  database.read(request, state => {
    rows = state.cases.all_with_key(it => it.applicant, applicant.id)
    summaries(rows, wanted.cursor, wanted.limit)
  })
}

fn show(_: Anyone, request: Request, id: Str) -> CaseView {
  date = today()
  database.read(
    request,
    state => case_views.view(state, id, error.found(state.cases.get(id)), date),
  )
}

fn history(_: Anyone, request: Request, id: Str, wanted: Wanted) -> Listing<Entry> {
  database.read(request, state => {
    if not state.cases.has(id) { fail error.not_found() }
    paging.listing(
      state.history.all().under(id).page(wanted.cursor, wanted.limit, (_, entry) => entry)
    )
  })
}

data HearingsWanted is http.Query { from: Date?, cursor: Text = "", limit: PageSize = 50 }

fn calendar(_: Anyone, request: Request, wanted: HearingsWanted) -> Listing<CaseSummary> {
  first = wanted.from else today()
  database.read(request, state => {
    summaries(state.cases.all_by(it => it.hearing_date).from(first), wanted.cursor, wanted.limit)
  })
}

fn show_rules(_: Anyone) -> Rules { town.rules_in_force() }

fn today() -> Date { town.date_at(Clock.now()) }
