// The stored rules about parcels, and the conditions on them.
part of invariants

pub fn keep_parcel_rules(before: State, after: State, edit tx: Tx) {
  kept_conditions_stay =
    tx.keeps_rule("conditions never leave a parcel", conditions_stay(before, after))
  proved require kept_conditions_stay

  kept_lots_inherit =
    tx.keeps_rule("a parcel's lots have its conditions", lots_inherit(before, after))
  proved require kept_lots_inherit

  kept_conditions_attach =
    tx.keeps_rule("an approval's conditions are on its parcel", conditions_attach(before, after))
  proved require kept_conditions_attach

  kept_conditions_have_source = tx.keeps_rule(
    "a parcel only has conditions that an approval imposed",
    conditions_have_source(before, after),
  )
  proved require kept_conditions_have_source

  kept_parcels_keep_past = tx.keeps_rule(
    "a parcel keeps its former owners, and a split is final",
    parcels_keep_past(before, after),
  )
  proved require kept_parcels_keep_past

  kept_open_cases_have_land = tx.keeps_rule(
    "an open case is on a parcel that hasn't been split",
    open_cases_have_land(before, after),
  )
  proved require kept_open_cases_have_land
}

// Conditions are only added at the end, so the earlier ones come first.
fn conditions_stay(before: State, after: State) -> Bool {
  after.parcels.all_changes(before.parcels, (_, was, now) => {
    earlier = was else return true
    now is some(later)
      and later.conditions.first_items(earlier.conditions.size) == earlier.conditions
  })
}

fn lots_inherit(before: State, after: State) -> Bool {
  after.parcels.all_changes(before.parcels, (_, _, now) => {
    whole = now else return true
    whole.split_into.all(
      number => after.parcels.get(number) is some(lot) and lot.conditions == whole.conditions
    )
  })
}

fn conditions_attach(before: State, after: State) -> Bool {
  after.cases.all_changes(before.cases, (id, _, now) => {
    case = now else return true
    :decided(decision) = case.stage else return true
    if decision.outcome is :denied { return true }
    motion = decision.hearing.motion else return false
    parcel = after.parcels.get(case.parcel) else return false
    motion.conditions.all(text => parcel.conditions.any(it => it.case == id and it.text == text))
  })
}

// A parcel gets a condition in the change that approves it, or else as a lot of one that has it.
fn conditions_have_source(before: State, after: State) -> Bool {
  after.parcels.all_changes(before.parcels, (number, was, now) => {
    later = now else return true
    if was is some(earlier) {
      return every at in earlier.conditions.size..later.conditions.size {
        is_imposed_now(later.conditions[at], number, before, after)
      }
    }

    origin = later.split_from else return later.conditions.is_empty()
    after.parcels.get(origin) is some(whole)
      and whole.split_into.any(lot => lot == number)
      and whole.conditions == later.conditions
  })
}

fn is_imposed_now(condition: Condition, number: Str, before: State, after: State) -> Bool {
  (some(earlier), some(case)) =
    (before.cases.get(condition.case), after.cases.get(condition.case)) else return false
  (:scheduled(_), :decided(decision)) = (earlier.stage, case.stage) else return false
  decision.outcome is :approved
    and case.parcel == number
    and decision.decided_on == condition.imposed_on
    and decision.hearing.motion is some(motion)
    and motion.conditions.has(condition.text)
}

fn parcels_keep_past(before: State, after: State) -> Bool {
  after.parcels.all_changes(before.parcels, (_, was, now) => {
    (some(earlier), some(later)) = (was, now) else return true
    is_unsold = later.owner == earlier.owner and later.former_owners == earlier.former_owners
    earlier.split_into.is_empty()
      and later.split_from == earlier.split_from
      and (is_unsold or later.former_owners == earlier.former_owners + [earlier.owner])
  })
}

// Otherwise the case's conditions would miss the lots. Either a filing or a split could break this.
fn open_cases_have_land(before: State, after: State) -> Bool {
  after.cases.all_changes(before.cases, (_, was, now) => {
    (none, some(case)) = (was, now) else return true
    after.parcels.get(case.parcel) is some(land) and land.split_into.is_empty()
  })
    and after.parcels.all_changes(before.parcels, (number, _, now) => {
      land = now else return true
      land.split_into.is_empty() or after.cases.count_by(it => it.open_on_parcel, number) == 0
    })
}
