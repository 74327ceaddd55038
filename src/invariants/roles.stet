// The stored rules about who may make each change.
part of invariants

pub fn keep_role_rules(before: State, after: State, edit tx: Tx) {
  kept_clerk_keeps_parcels =
    tx.keeps_rule("only a clerk changes a parcel", clerk_keeps_parcels(before, after, tx))
  proved require kept_clerk_keeps_parcels

  kept_clerk_runs_cases = tx.keeps_rule(
    "only a clerk schedules, logs notices, postpones or decides",
    clerk_runs_cases(before, after, tx),
  )
  proved require kept_clerk_runs_cases

  kept_withdrawals_are_permitted = tx.keeps_rule(
    "only a clerk withdraws a case that has votes, or is someone else's",
    withdrawals_are_permitted(before, after, tx),
  )
  proved require kept_withdrawals_are_permitted

  tx.guard_rule(
    "members vote once and step aside, each for themselves",
    members_act_for_themselves(before, after, tx),
  )
  if not tx.skips_proof {
    proved require procedure_allows_caller(before, after, tx.user_id, tx.role)
  }

  kept_events_fit_roles = tx.keeps_rule(
    "each event comes from the role whose job it is",
    events_fit_roles(before, after, tx),
  )
  proved require kept_events_fit_roles
}

fn clerk_keeps_parcels(before: State, after: State, tx: Tx) -> Bool {
  after.parcels.all_changes(before.parcels, (_, _, _) => tx.role == Role.clerk.number)
}

// Anyone else can only vote, step aside, certify a review or withdraw.
fn clerk_runs_cases(before: State, after: State, tx: Tx) -> Bool {
  tx.role == Role.clerk.number or after.cases.all_changes(before.cases, (_, was, now) => {
    (some(earlier), some(later)) = (was, now) else return true
    if later.stage is :withdrawn { return true }
    later.status() == earlier.status() and later.hearing()?.notices == earlier.hearing()?.notices
  })
}

// With `clerk_runs_cases`, this means that only a clerk ends a hearing at which a vote was cast.
fn withdrawals_are_permitted(before: State, after: State, tx: Tx) -> Bool {
  tx.role == Role.clerk.number or after.cases.all_changes(before.cases, (_, was, now) => {
    (some(earlier), some(later)) = (was, now) else return true
    if later.stage is not :withdrawn { return true }
    if earlier.hearing()?.motion is some(motion) and motion.votes.size > 0 { return false }
    tx.user_id == earlier.applicant.id
  })
}

fn members_act_for_themselves(before: State, after: State, tx: Tx) -> Bool {
  after.cases.all_changes(before.cases, (_, was, now) => {
    procedure.acts_for_self(was, now, tx.user_id, tx.role == Role.board_member.number)
  })
}

// The same, in the form that's proved.
spec fn procedure_allows_caller(before: State, after: State, user_id: Str, role: Int) -> Bool {
  every id: Text {
    identical(before.cases.row(id), after.cases.row(id))
      or procedure.allows_caller(
        before.cases.row(id),
        after.cases.row(id),
        user_id,
        role == Role.board_member.number,
      )
  }
}

// The history is true, so this covers every change to a case. It repeats access.stet on purpose.
fn events_fit_roles(before: State, after: State, tx: Tx) -> Bool {
  after.history.all_changes(before.history, ((id, _), _, now) => {
    entry = now else return true
    match entry.event {
      :filed => tx.role == Role.applicant.number
      :voted(_) | :recused(_) | :record_reviewed(_) => tx.role == Role.board_member.number
      :withdrawn(_) =>
        tx.role == Role.clerk.number or before.cases.get(id)?.applicant.id == tx.user_id
      else => tx.role == Role.clerk.number
    }
  })
}
