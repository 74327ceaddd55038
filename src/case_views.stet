// How a case is shown to the public.
import json { Json }
import time { Date }
import ./cases { Case, Status }
import ./hearing { Hearing, Sitting }
import ./notice { Timeliness, Validity }
import ./parcel { Condition }
import ./state { State }
import ./voting { Conditions, Motion, Recusal, Recusals, Vote }
import ./words { Line }

pub data CaseSummary {
  id: Text,
  parcel: Text,
  applicant: Text,
  filed_on: Date,
  status: Status,
  hearing_on: Date?,
  venue: Line?,
}

pub CaseSummary is Json { writes_null = true }

pub fn summary(id: Str, case: Case) -> CaseSummary {
  CaseSummary {
    id,
    parcel: case.parcel,
    applicant: case.applicant.name,
    filed_on: case.filed_on,
    status: case.status(),
    hearing_on: case.hearing()?.date(),
    venue: case.hearing()?.venue,
  }
}

pub data CaseView {
  id: Text,
  parcel: Text,
  applicant: Text,
  request: Text,
  filed_on: Date,
  status: Status,
  decided_on: Date?,
  parcel_conditions: List<Condition>,
  recusals: List<Recusal>,
  hearing: HearingView?,
}

pub CaseView is Json { writes_null = true }

pub fn view(state: State, id: Str, case: Case, today: Date) -> CaseView {
  claim state.parcels.row(case.parcel) is some(land) and result.parcel_conditions == land.conditions
  claim (result.status is :approved) == (case.stage is :decided(it) and it.outcome is :approved)
  claim (result.status is :denied) == (case.stage is :decided(it) and it.outcome is :denied)
  claim result.recusals == case.recusals.values()
  claim match case.stage {
    :scheduled(hearing) => result.hearing is some(shown) and shown.shows(hearing, case.recusals)
    :decided(decision) =>
      result.hearing is some(shown) and shown.shows(decision.hearing, case.recusals)
    :unscheduled | :withdrawn => result.hearing is none
  }

  CaseView {
    id,
    parcel: case.parcel,
    applicant: case.applicant.name,
    request: case.request,
    filed_on: case.filed_on,
    status: case.status(),
    decided_on: if case.stage is :decided(decision) { decision.decided_on } else { none },
    parcel_conditions: state.parcel_of(case).conditions,
    recusals: case.recusals.values(),
    hearing: case.hearing().map(hearing => hearing_view(hearing, case.recusals, today)),
  }
}

pub data HearingView {
  date: Date,
  venue: Text,
  noticed_date: Date,
  notice_days: Int,
  notice_deadline: Date,
  validity: Validity,
  notices: List<NoticeView>,
  quorum: Int,
  votes_needed: Int,
  is_voting_open: Bool,
  motion: MotionView?,
  sittings: List<SittingView>,
}

pub HearingView is Json { writes_null = true }

pub data NoticeView { neighbor: Text, sent_on: Date?, status: Timeliness }
pub NoticeView is Json { writes_null = true }

spec fn HearingView.shows(self, hearing: Hearing, recusals: Recusals) -> Bool {
  @date == hearing.date()
    and @venue == hearing.venue
    and @noticed_date == hearing.notices.hearing_on
    and @quorum == hearing.quorum
    and @votes_needed == hearing.votes_needed
    and (@validity is :valid) == not hearing.notices.is_any_late_or_missing()
    and @notices.map(notice => notice.neighbor) == hearing.notices.required.keys()
    and @notices.all(notice => notice.sent_on == hearing.notices.sent.get(notice.neighbor))
    and @sittings.size == hearing.sittings.size
    and (every at, sitting in hearing.sittings { @sittings[at].shows(sitting) })
    and match hearing.motion {
      some(motion) => @motion is some(shown) and shown.shows(motion, recusals)
      none => @motion is none
    }
}

fn hearing_view(hearing: Hearing, recusals: Recusals, today: Date) -> HearingView {
  claim result.shows(hearing, recusals)

  notices = hearing.notices
  HearingView {
    date: hearing.date(),
    venue: hearing.venue,
    noticed_date: notices.hearing_on,
    notice_days: notices.days_ahead,
    notice_deadline: notices.deadline(),
    validity: notices.validity(today),
    notices: notices.required.keys().map(neighbor => NoticeView {
      neighbor,
      sent_on: notices.sent.get(neighbor),
      status: notices.timeliness(neighbor),
    }),
    quorum: hearing.quorum,
    votes_needed: hearing.votes_needed,
    is_voting_open: hearing.is_voting_open(recusals, today),
    motion: hearing.motion.map(motion => motion_view(motion, recusals)),
    sittings: hearing.sittings.map(sitting => sitting_view(sitting)),
  }
}

pub data SittingView is Json {
  date: Date,
  venue: Text,
  present: List<Text>,
  reviewed_by: List<Text>,
}

spec fn SittingView.shows(self, sitting: Sitting) -> Bool {
  @date == sitting.date
    and @venue == sitting.venue
    and @present == sitting.present.values()
    and @reviewed_by == sitting.reviewed_by.values()
}

fn sitting_view(sitting: Sitting) -> SittingView {
  SittingView {
    date: sitting.date,
    venue: sitting.venue,
    present: sitting.present.values(),
    reviewed_by: sitting.reviewed_by.values(),
  }
}

pub data MotionView is Json { conditions: Conditions, roll: List<SeatView>, yes: Int, no: Int }

pub data SeatView { member: Text, vote: Vote?, is_recused: Bool }
pub SeatView is Json { writes_null = true }

// The roll is how the public learns who voted which way.
spec fn MotionView.shows(self, motion: Motion, recusals: Recusals) -> Bool {
  @conditions == motion.conditions
    and @yes == motion.yes_votes(recusals)
    and @no == motion.votes.count((id, vote) => vote is :no and not recusals.has(id))
    and @roll.size == motion.present.size
    and every at, member in motion.present.entry_list() {
      @roll[at].member == member.value
        and @roll[at].vote == motion.votes.get(member.key)
        and @roll[at].is_recused == recusals.has(member.key)
    }
}

fn motion_view(motion: Motion, recusals: Recusals) -> MotionView {
  claim result.shows(motion, recusals)

  tally = motion.tally(recusals)
  MotionView {
    conditions: motion.conditions,
    roll: motion.present.map((id, name) => SeatView {
      member: name,
      vote: motion.votes.get(id),
      is_recused: recusals.has(id),
    }),
    yes: tally.yes,
    no: tally.taking_part - tally.yes,
  }
}
