// The routes that change a case. Each puts one event on its record, and answers with the case.
import json { Json }
import settings
import server/http { Request, Response, SignedIn }
import server/verbs { Verbs }
import ./access
import ./case_views
import ./cases { Case }
import ./events { Event, Reason }
import ./parcel { ParcelNumber }
import ./state { database }
import ./town { Town }
import ./words { Paragraph }

pub fn add_routes(edit router: http.Router<Text>) {
  router.write("POST /cases", file)
  router.write("POST /cases/:id/withdrawal", withdraw)
}

data Filing is Json { parcel: ParcelNumber, request: Paragraph }

fn file(caller: SignedIn<Text>, request: Request, filing: Filing) -> Response {
  here = settings.Given<Town>.get()
  database.write(request, caller, (state, tx) => {
    case = Case(filing.parcel, access.person_acting(tx), filing.request, here.date_at(tx.now))
    id = state.file_case(edit tx, case)
    http.json_of(201, case_views.view(id, case))
  })
}

fn withdraw(caller: SignedIn<Text>, request: Request, id: Str, reason: Reason) -> Response {
  record(caller, request, id, :withdrawn(reason))
}

fn record(caller: SignedIn<Text>, request: Request, id: Str, event: Event) -> Response {
  database.write(request, caller, (state, tx) => {
    case = state.record(edit tx, id, event)
    http.json_of(200, case_views.view(id, case))
  })
}
