// The rules that every change to the stored data has to pass, which `State.rules` applies. The rule
// about decisions is a claim on Case.
import time { Date }
import server/saved_state { Tx }
import ./access { Role }
import ./cases { Case, Person }
import ./effects
import ./parcel { Condition }
import ./procedure
import ./state { State }
import ./town

// Conditions are only added at the end, so the earlier ones come first.
pub fn conditions_stay(before: State, after: State) -> Bool {
  after.parcels.all_changes(before.parcels, (_, was, now) => {
    earlier = was else return true
    now is some(later)
      and later.conditions.first_items(earlier.conditions.size) == earlier.conditions
  })
}

pub fn lots_inherit(before: State, after: State) -> Bool {
  after.parcels.all_changes(before.parcels, (_, _, now) => {
    whole = now else return true
    whole.split_into.all(
      number => after.parcels.get(number) is some(lot) and lot.conditions == whole.conditions
    )
  })
}

pub fn conditions_attach(before: State, after: State) -> Bool {
  after.cases.all_changes(before.cases, (id, _, now) => {
    case = now else return true
    :decided(decision) = case.stage else return true
    if decision.outcome is :denied { return true }
    motion = decision.hearing.motion else return false
    parcel = after.parcels.get(case.parcel) else return false
    motion.conditions.all(text => parcel.conditions.any(it => it.case == id and it.text == text))
  })
}

// A parcel gets a condition in the change that approves it, or else as a lot of one that has it.
pub fn conditions_have_source(before: State, after: State) -> Bool {
  after.parcels.all_changes(before.parcels, (number, was, now) => {
    later = now else return true
    if was is some(earlier) {
      return every at in earlier.conditions.size..later.conditions.size {
        is_imposed_now(later.conditions[at], number, before, after)
      }
    }

    origin = later.split_from else return later.conditions.is_empty()
    after.parcels.get(origin) is some(whole)
      and whole.split_into.any(lot => lot == number)
      and whole.conditions == later.conditions
  })
}

fn is_imposed_now(condition: Condition, number: Str, before: State, after: State) -> Bool {
  (some(earlier), some(case)) =
    (before.cases.get(condition.case), after.cases.get(condition.case)) else return false
  (:scheduled(_), :decided(decision)) = (earlier.stage, case.stage) else return false
  decision.outcome is :approved
    and case.parcel == number
    and decision.decided_on == condition.imposed_on
    and decision.hearing.motion is some(motion)
    and motion.conditions.has(condition.text)
}

pub fn parcels_keep_past(before: State, after: State) -> Bool {
  after.parcels.all_changes(before.parcels, (_, was, now) => {
    (some(earlier), some(later)) = (was, now) else return true
    is_unsold = later.owner == earlier.owner and later.former_owners == earlier.former_owners
    earlier.split_into.is_empty()
      and later.split_from == earlier.split_from
      and (is_unsold or later.former_owners == earlier.former_owners + [earlier.owner])
  })
}

// Otherwise the case's conditions would miss the lots. Either a filing or a split could break this.
pub fn open_cases_have_land(before: State, after: State) -> Bool {
  after.cases.all_changes(before.cases, (_, was, now) => {
    (none, some(case)) = (was, now) else return true
    after.parcels.get(case.parcel) is some(land) and land.split_into.is_empty()
  })
    and after.parcels.all_changes(before.parcels, (number, _, now) => {
      land = now else return true
      land.split_into.is_empty() or after.cases.count_by(it => it.open_on_parcel, number) == 0
    })
}

pub fn filing_stays(before: State, after: State) -> Bool {
  after.cases.all_changes(before.cases, (_, was, now) => {
    earlier = was else return true
    now is some(later)
      and later.parcel == earlier.parcel
      and later.applicant == earlier.applicant
      and later.request == earlier.request
      and later.filed_on == earlier.filed_on
  })
}

// The history is true, so every new hearing has such an entry.
pub fn hearings_follow_town(before: State, after: State, tx: Tx) -> Bool {
  rules = town.rules_in_force()
  after.history.all_changes(before.history, ((id, _), _, now) => {
    if now?.event is not some(:scheduled(_)) { return true }
    case = after.cases.get(id) else return false
    case.stage is :scheduled(hearing)
      and hearing.quorum == rules.quorum
      and hearing.votes_needed == rules.votes_needed
      and hearing.notices.days_ahead == rules.notice_days
      and hearing.notices.scheduled_on == town.date_at(tx.now)
  })
}

// Each is either listed or dropped with a reason. The history is true, so the entry's list is the
// hearing's.
pub fn new_dates_keep_neighbors(before: State, after: State) -> Bool {
  after.history.all_changes(before.history, ((id, _), _, now) => {
    (some(:scheduled(plan)), some(case)) = (now?.event, before.cases.get(id)) else return true
    case.carried_neighbors.all(number => {
      plan.neighbors.any(it => it == number) != plan.dropped.any(it => it.neighbor == number)
    })
  })
}

// Only its entry tells a new motion with one more member from an arrival, which needs no notice.
pub fn motions_have_notice(before: State, after: State) -> Bool {
  after.history.all_changes(before.history, ((id, _), _, now) => {
    if now?.event is not some(:moved(_)) { return true }
    case = after.cases.get(id) else return false
    case.stage is :scheduled(hearing) and hearing.notices.are_in_order()
  })
}

// These share one pass, since each pass copies a case with all of its notices.
pub fn hearings_follow_procedure(before: State, after: State, today: Date) -> Bool {
  after.cases.all_changes(before.cases, (_, was, now) => procedure.is_followed(was, now, today))
}

// The same, in the form that's proved.
pub spec fn procedure_allows(before: State, after: State, today: Date) -> Bool {
  every id: Text {
    identical(before.cases.row(id), after.cases.row(id))
      or procedure.allows(before.cases.row(id), after.cases.row(id), today)
  }
}

pub fn recusals_stay(before: State, after: State) -> Bool {
  after.cases.all_changes(before.cases, (_, was, now) => {
    earlier = was else return true
    now is some(later) and earlier.recusals.all((id, _) => later.recusals.has(id))
  })
}

pub fn closed_is_final(before: State, after: State) -> Bool {
  after.cases.all_old_rows(before.cases, case => case.stage is :unscheduled | :scheduled(_))
}

pub fn changes_are_logged(before: State, after: State) -> Bool {
  after.cases.all_changes(before.cases, (id, _, _) => {
    after.history.count_under(id) > before.history.count_under(id)
  })
}

pub fn history_is_fixed(before: State, after: State) -> Bool {
  after.history.all_old_rows(before.history, _ => false)
}

// With `changes_are_logged`, these three leave no change out of the history, and put none in that
// didn't happen.
pub fn entries_are_stamped(before: State, after: State, tx: Tx) -> Bool {
  after.history.all_changes(before.history, ((id, _), _, now) => {
    now is some(entry)
      and entry.at == tx.now
      and entry.role.number == tx.role
      and after.history.count_under(id) == before.history.count_under(id) + 1
  })
}

// With `events_fit_roles`, it also means that only applicants file, each in their own name.
pub fn history_starts_with_filing(before: State, after: State, tx: Tx) -> Bool {
  after.history.all_changes(before.history, ((id, _), _, now) => {
    if before.cases.has(id) { return true }
    (some(entry), some(case)) = (now, after.cases.get(id)) else return false
    entry.event is :filed
      and case.applicant == Person { id: tx.user_id, name: entry.by }
      and case.filed_on == town.date_at(tx.now)
      and case.stage is :unscheduled
      and case.recusals.is_empty()
  })
}

pub spec fn history_is_true(before: State, after: State, user_id: Str) -> Bool {
  every key: (Text, Text) {
    if before.history.row(key) is none
        and after.history.row(key) is some(entry)
        and before.cases.row(key.0) is some(earlier) {
      after.cases.row(key.0) is some(later)
        and effects.tells_of(entry.event, user_id, entry.by, earlier, later)
    }
  }
}

pub fn clerk_keeps_parcels(before: State, after: State, tx: Tx) -> Bool {
  after.parcels.all_changes(before.parcels, (_, _, _) => tx.role == Role.clerk.number)
}

// Anyone else can only vote, step aside, certify a review or withdraw.
pub fn clerk_runs_cases(before: State, after: State, tx: Tx) -> Bool {
  tx.role == Role.clerk.number or after.cases.all_changes(before.cases, (_, was, now) => {
    (some(earlier), some(later)) = (was, now) else return true
    if later.stage is :withdrawn { return true }
    later.status() == earlier.status() and later.hearing()?.notices == earlier.hearing()?.notices
  })
}

// With `clerk_runs_cases`, this means that only a clerk ends a hearing at which a vote was cast.
pub fn withdrawals_are_permitted(before: State, after: State, tx: Tx) -> Bool {
  tx.role == Role.clerk.number or after.cases.all_changes(before.cases, (_, was, now) => {
    (some(earlier), some(later)) = (was, now) else return true
    if later.stage is not :withdrawn { return true }
    if earlier.hearing()?.motion is some(motion) and motion.votes.size > 0 { return false }
    tx.user_id == earlier.applicant.id
  })
}

pub fn members_act_for_themselves(before: State, after: State, tx: Tx) -> Bool {
  after.cases.all_changes(before.cases, (_, was, now) => {
    procedure.acts_for_self(was, now, tx.user_id, tx.role == Role.board_member.number)
  })
}

// The same, in the form that's proved.
pub spec fn procedure_allows_caller(before: State, after: State, user_id: Str, role: Int) -> Bool {
  every id: Text {
    identical(before.cases.row(id), after.cases.row(id))
      or procedure.allows_caller(
        before.cases.row(id),
        after.cases.row(id),
        user_id,
        role == Role.board_member.number,
      )
  }
}

// The history is true, so this covers every change to a case. It repeats access.stet on purpose.
pub fn events_fit_roles(before: State, after: State, tx: Tx) -> Bool {
  after.history.all_changes(before.history, ((id, _), _, now) => {
    entry = now else return true
    match entry.event {
      :filed => tx.role == Role.applicant.number
      :voted(_) | :recused(_) | :record_reviewed(_) => tx.role == Role.board_member.number
      :withdrawn(_) =>
        tx.role == Role.clerk.number or before.cases.get(id)?.applicant.id == tx.user_id
      else => tx.role == Role.clerk.number
    }
  })
}
