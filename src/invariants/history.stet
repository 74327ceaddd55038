// The stored rules about a case's history. Together they leave no change out of it, and put none in
// that didn't happen.
part of invariants

pub fn keep_history_rules(before: State, after: State, edit tx: Tx) {
  kept_changes_are_logged =
    tx.keeps_rule("each change to a case is in its history", changes_are_logged(before, after))
  proved require kept_changes_are_logged

  kept_history_is_fixed =
    tx.keeps_rule("history is never rewritten", history_is_fixed(before, after))
  proved require kept_history_is_fixed

  kept_entries_are_stamped = tx.keeps_rule(
    "a change adds one entry, with its time and its caller's role",
    entries_are_stamped(before, after, tx),
  )
  proved require kept_entries_are_stamped

  kept_history_starts_with_filing = tx.keeps_rule(
    "a case starts with nothing but its filing",
    history_starts_with_filing(before, after, tx),
  )
  proved require kept_history_starts_with_filing
}

fn changes_are_logged(before: State, after: State) -> Bool {
  after.cases.all_changes(before.cases, (id, _, _) => {
    after.history.count_under(id) > before.history.count_under(id)
  })
}

fn history_is_fixed(before: State, after: State) -> Bool {
  after.history.all_old_rows(before.history, _ => false)
}

fn entries_are_stamped(before: State, after: State, tx: Tx) -> Bool {
  after.history.all_changes(before.history, ((id, _), _, now) => {
    now is some(entry)
      and entry.at == tx.now
      and entry.role.number == tx.role
      and after.history.count_under(id) == before.history.count_under(id) + 1
  })
}

// With `events_fit_roles`, it also means that only applicants file, each in their own name.
fn history_starts_with_filing(before: State, after: State, tx: Tx) -> Bool {
  after.history.all_changes(before.history, ((id, _), _, now) => {
    if before.cases.has(id) { return true }
    (some(entry), some(case)) = (now, after.cases.get(id)) else return false
    entry.event is :filed
      and case.applicant == Person { id: tx.user_id, name: entry.by }
      and case.filed_on == town.date_at(tx.now)
      and case.stage is :unscheduled
      and case.recusals.is_empty()
  })
}

// `State.rules` has the line that requires this one.
pub spec fn history_is_true(before: State, after: State, user_id: Str) -> Bool {
  every key: (Text, Text) {
    if before.history.row(key) is none
        and after.history.row(key) is some(entry)
        and before.cases.row(key.0) is some(earlier) {
      after.cases.row(key.0) is some(later)
        and effects.tells_of(entry.event, user_id, entry.by, earlier, later)
    }
  }
}
