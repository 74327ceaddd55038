// The stored data, and the rules that every change to it has to pass.
import server/saved_state { Tx }
import server/store
import ./cases { Case }

pub type State { pub cases: store.Table<Text, Case> = store.Table() }
pub State is store.Tables

pub const database = saved_state.Database<State>.new()

pub State is saved_state.Stored {
  keeps_members = true

  fn rules(before: State, after: State, edit tx: Tx) {
    // A new table won't compile until it's listed here.
    State { cases } = after

    filed_by_applicant =
      cases.all_new_values(before.cases, case => case.applicant.id, id => id == tx.user_id)
    tx.guard_rule("a case belongs to whoever filed it", filed_by_applicant)
  }
}
