// The stored rules about cases and their hearings. procedure.stet has most of those on hearings.
part of invariants

pub fn keep_case_rules(before: State, after: State, edit tx: Tx) {
  kept_filing_stays = tx.keeps_rule("a case stays as it was filed", filing_stays(before, after))
  proved require kept_filing_stays

  kept_hearings_follow_town = tx.keeps_rule(
    "a hearing is set under the town's rules",
    hearings_follow_town(before, after, tx),
  )
  proved require kept_hearings_follow_town

  kept_new_dates_keep_neighbors = tx.keeps_rule(
    "a new date accounts for each of the last date's neighbors",
    new_dates_keep_neighbors(before, after),
  )
  proved require kept_new_dates_keep_neighbors

  kept_motions_have_notice = tx.keeps_rule(
    "a motion is only put while notice is in order",
    motions_have_notice(before, after),
  )
  proved require kept_motions_have_notice

  today = town.date_at(tx.now)
  tx.guard_rule(
    "a hearing follows the town's procedure",
    hearings_follow_procedure(before, after, today),
  )
  if not tx.skips_proof {
    proved require procedure_allows(before, after, today)
  }

  kept_recusals_stay = tx.keeps_rule("a recusal is for good", recusals_stay(before, after))
  proved require kept_recusals_stay

  kept_closed_is_final =
    tx.keeps_rule("a closed case never changes", closed_is_final(before, after))
  proved require kept_closed_is_final
}

fn filing_stays(before: State, after: State) -> Bool {
  after.cases.all_changes(before.cases, (_, was, now) => {
    earlier = was else return true
    now is some(later)
      and later.parcel == earlier.parcel
      and later.applicant == earlier.applicant
      and later.request == earlier.request
      and later.filed_on == earlier.filed_on
  })
}

// The history is true, so every new hearing has such an entry.
fn hearings_follow_town(before: State, after: State, tx: Tx) -> Bool {
  rules = town.rules_in_force()
  after.history.all_changes(before.history, ((id, _), _, now) => {
    if now?.event is not some(:scheduled(_)) { return true }
    case = after.cases.get(id) else return false
    case.stage is :scheduled(hearing)
      and hearing.quorum == rules.quorum
      and hearing.votes_needed == rules.votes_needed
      and hearing.notices.days_ahead == rules.notice_days
      and hearing.notices.scheduled_on == town.date_at(tx.now)
  })
}

// Each is either listed or dropped with a reason. The history is true, so the entry's list is the
// hearing's.
fn new_dates_keep_neighbors(before: State, after: State) -> Bool {
  after.history.all_changes(before.history, ((id, _), _, now) => {
    (some(:scheduled(plan)), some(case)) = (now?.event, before.cases.get(id)) else return true
    case.carried_neighbors.all(number => {
      plan.neighbors.any(it => it == number) != plan.dropped.any(it => it.neighbor == number)
    })
  })
}

// Only its entry tells a new motion with one more member from an arrival, which needs no notice.
fn motions_have_notice(before: State, after: State) -> Bool {
  after.history.all_changes(before.history, ((id, _), _, now) => {
    if now?.event is not some(:moved(_)) { return true }
    case = after.cases.get(id) else return false
    case.stage is :scheduled(hearing) and hearing.notices.are_in_order()
  })
}

// These share one pass, since each pass copies a case with all of its notices.
fn hearings_follow_procedure(before: State, after: State, today: Date) -> Bool {
  after.cases.all_changes(before.cases, (_, was, now) => procedure.is_followed(was, now, today))
}

// The same, in the form that's proved.
spec fn procedure_allows(before: State, after: State, today: Date) -> Bool {
  every id: Text {
    identical(before.cases.row(id), after.cases.row(id))
      or procedure.allows(before.cases.row(id), after.cases.row(id), today)
  }
}

fn recusals_stay(before: State, after: State) -> Bool {
  after.cases.all_changes(before.cases, (_, was, now) => {
    earlier = was else return true
    now is some(later) and earlier.recusals.all((id, _) => later.recusals.has(id))
  })
}

fn closed_is_final(before: State, after: State) -> Bool {
  after.cases.all_old_rows(before.cases, case => case.stage is :unscheduled | :scheduled(_))
}
