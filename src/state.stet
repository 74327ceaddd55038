// The stored data, and the rules that every change to it has to pass.
import server/saved_state { Tx }
import server/store
import ./access { Role }
import ./cases { Case }
import ./parcel { Parcel, ParcelNumber }
import ./refusals { refused }

// Anyone may sign up and file, so one account mustn't be able to fill the server.
const max_cases_per_applicant = 500

pub data CaseIndexes { applicant: store.Index<Text> }

pub CaseIndexes is store.Indexes<Text, Case> {
  fn add_keys(edit self, _id: Text, case: Case) { @applicant.add(case.applicant.id) }
}

pub type State {
  pub parcels: store.Table<Text, Parcel> = store.Table(),  // by number
  pub cases: store.Table<Text, Case, store.InMemory, CaseIndexes> = store.Table(),
}

pub State is store.Tables

pub const database = saved_state.Database<State>.new()

pub fn State.add_parcel(edit self, number: ParcelNumber, parcel: Parcel) {
  if @parcels.has(number) { fail refused(:parcel_exists) }
  @parcels.insert(number, parcel)
}

// Returns the new case's id.
pub fn State.file_case(edit self, edit tx: Tx, case: Case) -> Text {
  if not @parcels.has(case.parcel) { fail refused(:unknown_parcel) }
  if @cases.count_by(it => it.applicant, case.applicant.id) >= max_cases_per_applicant {
    fail refused(:too_many_cases)
  }

  id = tx.new_id()
  @cases.insert(id, case)
  id
}

pub State is saved_state.Stored {
  keeps_members = true

  fn rules(before: State, after: State, edit tx: Tx) {
    // A new table won't compile until it's listed here.
    State { parcels, cases } = after

    by_clerk = parcels.all_changes(before.parcels, (_, _, _) => tx.role == Role.clerk.number)
    kept_by_clerk = tx.keeps_rule("only a clerk changes a parcel", by_clerk)
    proved require kept_by_clerk

    filed_by_applicant = cases.all_changes(before.cases, (_, was, now) => {
      was is not none or (tx.role == Role.applicant.number and now?.applicant.id == tx.user_id)
    })

    kept_filed_by_applicant = tx.keeps_rule("applicants file their own cases", filed_by_applicant)
    proved require kept_filed_by_applicant
  }
}
