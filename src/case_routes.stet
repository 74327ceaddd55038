// The routes for filing cases.
import json { Json }
import server/http { Created, Reply, Request, Response, SignedIn }
import server/verbs { Verbs }
import ./access
import ./cases { Case }
import ./parcel { ParcelNumber }
import ./state { database }
import ./words { Paragraph }

pub fn add_routes(edit router: http.Router<Text>) { router.write("POST /cases", file) }

data Filing is Json { parcel: ParcelNumber, request: Paragraph }
data CaseView is Json { id: Text, parcel: Text, applicant: Text, request: Text }

fn file(caller: SignedIn<Text>, request: Request, filing: Filing) -> Response {
  database.write(request, caller, (state, tx) => {
    applicant = access.acting_as(tx, :applicant)
    id = state.file_case(edit tx, Case {
      parcel: filing.parcel,
      applicant,
      request: filing.request,
    })

    Created(CaseView {
      id,
      parcel: filing.parcel,
      applicant: applicant.name,
      request: filing.request,
    }).respond()
  })
}
