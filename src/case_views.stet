// How a case is shown to the public.
import json { Json }
import time { Date }
import ./cases { Case, Status }
import ./hearing { Hearing }
import ./notice { Timeliness, Validity }
import ./words { Line }

pub data CaseSummary {
  id: Text,
  parcel: Text,
  applicant: Text,
  filed_on: Date,
  status: Status,
  hearing_on: Date?,
  venue: Line?,
}

pub CaseSummary is Json { writes_null = true }

pub fn summary(id: Str, case: Case) -> CaseSummary {
  CaseSummary {
    id,
    parcel: case.parcel,
    applicant: case.applicant.name,
    filed_on: case.filed_on,
    status: case.status(),
    hearing_on: case.hearing()?.date(),
    venue: case.hearing()?.venue,
  }
}

pub data CaseView {
  id: Text,
  parcel: Text,
  applicant: Text,
  request: Text,
  filed_on: Date,
  status: Status,
  hearing: HearingView?,
}

pub CaseView is Json { writes_null = true }

pub fn view(id: Str, case: Case, today: Date) -> CaseView {
  CaseView {
    id,
    parcel: case.parcel,
    applicant: case.applicant.name,
    request: case.request,
    filed_on: case.filed_on,
    status: case.status(),
    hearing: case.hearing().map(hearing => hearing_view(hearing, today)),
  }
}

pub data HearingView {
  date: Date,
  venue: Text,
  notice_days: Int,
  notice_deadline: Date,
  validity: Validity,
  notices: List<NoticeView>,
}

pub HearingView is Json { writes_null = true }

pub data NoticeView { neighbor: Text, sent_on: Date?, status: Timeliness }
pub NoticeView is Json { writes_null = true }

fn hearing_view(hearing: Hearing, today: Date) -> HearingView {
  notices = hearing.notices
  HearingView {
    date: hearing.date(),
    venue: hearing.venue,
    notice_days: notices.days_ahead,
    notice_deadline: notices.deadline(),
    validity: notices.validity(today),
    notices: notices.required.keys().map(neighbor => NoticeView {
      neighbor,
      sent_on: notices.sent.get(neighbor),
      status: notices.timeliness(neighbor),
    }),
  }
}
