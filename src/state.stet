// The stored data, and the rules that every change to it has to pass.
import error
import time { Date }
import server/saved_state { Tx }
import server/store
import ./access { Role }
import ./cases { Case }
import ./events { Entry, Event }
import ./parcel { Lots, Parcel, ParcelNumber }
import ./refusals { refused }

// Anyone may sign up and file, so one account mustn't be able to fill the server.
const max_cases_per_applicant = 500

pub data CaseIndexes {
  applicant: store.Index<Text>,
  parcel: store.Index<Text>,
  open_on_parcel: store.Index<Text>,
  status: store.Index<Text>,
  hearing_date: store.Index<Date>,
}

pub CaseIndexes is store.Indexes<Text, Case> {
  fn add_keys(edit self, _id: Text, case: Case) {
    @applicant.add(case.applicant.id)
    @parcel.add(case.parcel)
    if case.is_open() { @open_on_parcel.add(case.parcel) }
    @status.add(case.status().name)
    if case.hearing() is some(hearing) { @hearing_date.add(hearing.date()) }
  }
}

pub type State {
  pub parcels: store.Table<Text, Parcel> = store.Table(),  // by number
  pub cases: store.Table<Text, Case, store.InMemory, CaseIndexes> = store.Table(),
  pub history: store.Table<(Text, Text), Entry> = store.Table(),  // by case, oldest first
}

pub State is store.Tables

pub const database = saved_state.Database<State>.new()

pub fn State.add_parcel(edit self, number: ParcelNumber, parcel: Parcel) {
  if @parcels.has(number) { fail refused(:parcel_exists) }
  @parcels.insert(number, parcel)
}

// An open case blocks a split, or its approval's conditions would miss the lots.
pub fn State.split_parcel(edit self, number: ParcelNumber, lots: Lots) -> Parcel {
  var parcel = error.found(@parcels.get(number))
  if @cases.count_by(it => it.open_on_parcel, number) > 0 { fail refused(:open_cases) }
  parcel.split(lots)
  @parcels.put(number, parcel)
  for done, lot in lots {
    invariant every i in 0..done {
      @parcels.row(lots[i].number) is some(added) and added.conditions == parcel.conditions
    }

    invariant @parcels.row(number) == some(parcel)
    invariant every other: Text {
      if other != number and @parcels.row(other) is some(found) and found.is_split() {
        (old @parcels).row(other) == some(found)
      }
    }

    @add_parcel(lot.number, parcel.new_lot(number, lot.address))
  }

  prove every i in 0..lots.size { parcel.split_into[i] == lots[i].number }
  prove every lot in parcel.split_into {
    @parcels.row(lot) is some(added) and added.conditions == parcel.conditions
  }

  parcel
}

pub fn State.parcel_of(self, case: Case) -> Parcel {
  @parcels.get(case.parcel) else panic("a case is filed on a parcel, and none is ever removed")
}

// Returns the new case's id.
pub fn State.file_case(edit self, edit tx: Tx, case: Case) -> Text {
  access.permit_event(tx, case, :filed)
  parcel = @parcels.get(case.parcel) else fail refused(:unknown_parcel)
  if parcel.is_split() { fail refused(:parcel_split) }
  if @cases.count_by(it => it.applicant, case.applicant.id) >= max_cases_per_applicant {
    fail refused(:too_many_cases)
  }

  id = tx.new_id()
  @cases.insert(id, case)
  @add_entry(edit tx, id, :filed)
  id
}

// Puts an event on a case's record, if its caller may, and returns the case as it now is.
pub fn State.record(edit self, edit tx: Tx, id: Str, event: Event, today: Date) -> Case {
  var case = error.found(@cases.get(id))
  access.permit_event(tx, case, event)
  case.apply(event, access.person_acting(tx), today)
  @cases.put(id, case)
  if case.stage is :decided(decision) and decision.outcome is :approved {
    motion = decision.hearing.motion else panic("a decision has a motion")
    var parcel = @parcel_of(case)
    parcel.impose(motion.conditions, id, today)
    @parcels.put(case.parcel, parcel)
  }

  @add_entry(edit tx, id, event)
  case
}

fn State.add_entry(edit self, edit tx: Tx, id: Str, event: Event) {
  entry = Entry {
    at: tx.now,
    by: access.person_acting(tx).name,
    role: access.role_of(tx.role),
    event,
  }

  @history.insert((id, tx.new_id()), entry)
}

pub State is saved_state.Stored {
  keeps_members = true

  fn rules(before: State, after: State, edit tx: Tx) {
    // A new table won't compile until it's listed here.
    State { parcels, cases, history } = after

    by_clerk = parcels.all_changes(before.parcels, (_, _, _) => tx.role == Role.clerk.number)
    kept_by_clerk = tx.keeps_rule("only a clerk changes a parcel", by_clerk)
    proved require kept_by_clerk

    conditions_stay = parcels.all_changes(before.parcels, (_, was, now) => {
      earlier = was else return true
      now is some(later) and has_conditions_of(later, earlier)
    })

    kept_conditions_stay = tx.keeps_rule("conditions never leave a parcel", conditions_stay)
    proved require kept_conditions_stay

    lots_inherit = parcels.all_changes(before.parcels, (_, _, now) => {
      whole = now else return true
      whole.split_into.all(
        number => parcels.get(number) is some(lot) and lot.conditions == whole.conditions
      )
    })

    kept_lots_inherit = tx.keeps_rule("a parcel's lots have its conditions", lots_inherit)
    proved require kept_lots_inherit

    conditions_attach = cases.all_changes(before.cases, (id, _, now) => {
      case = now else return true
      if case.status() is not :approved { return true }
      motion = case.hearing()?.motion else return false
      parcel = parcels.get(case.parcel) else return false
      motion.conditions.all(text => parcel.conditions.any(it => it.case == id and it.text == text))
    })

    kept_conditions_attach =
      tx.keeps_rule("an approval's conditions are on its parcel", conditions_attach)
    proved require kept_conditions_attach

    filed_by_applicant = cases.all_changes(before.cases, (_, was, now) => {
      was is not none or (tx.role == Role.applicant.number and now?.applicant.id == tx.user_id)
    })

    kept_filed_by_applicant = tx.keeps_rule("applicants file their own cases", filed_by_applicant)
    proved require kept_filed_by_applicant

    closed_is_final = cases.all_old_rows(before.cases, case => case.is_open())
    kept_closed_is_final = tx.keeps_rule("a closed case never changes", closed_is_final)
    proved require kept_closed_is_final

    in_history = cases.all_changes(before.cases, (id, _, _) => {
      history.count_under(id) > before.history.count_under(id)
    })

    kept_in_history = tx.keeps_rule("each change to a case is in its history", in_history)
    proved require kept_in_history

    history_is_fixed = history.all_old_rows(before.history, _ => false)
    kept_history_is_fixed = tx.keeps_rule("history is never rewritten", history_is_fixed)
    proved require kept_history_is_fixed
  }
}

// Conditions are only added at the end, so the earlier ones come first.
fn has_conditions_of(later: Parcel, earlier: Parcel) -> Bool {
  later.conditions.first_items(earlier.conditions.size) == earlier.conditions
}
