// How a case is shown to the public.
import json { Json }
import time { Date }
import ./cases { Case, Status }

pub data CaseSummary is Json {
  id: Text,
  parcel: Text,
  applicant: Text,
  filed_on: Date,
  status: Status,
}

pub fn summary(id: Str, case: Case) -> CaseSummary {
  CaseSummary {
    id,
    parcel: case.parcel,
    applicant: case.applicant.name,
    filed_on: case.filed_on,
    status: case.status(),
  }
}

pub data CaseView {
  id: Text,
  parcel: Text,
  applicant: Text,
  request: Text,
  filed_on: Date,
  status: Status,
}

pub CaseView is Json { writes_null = true }

pub fn view(id: Str, case: Case) -> CaseView {
  CaseView {
    id,
    parcel: case.parcel,
    applicant: case.applicant.name,
    request: case.request,
    filed_on: case.filed_on,
    status: case.status(),
  }
}
