// The stored data, and the changes that routes make to it.
import error
import time { Date }
import server/saved_state { Tx }
import server/store
import ./access { Role }
import ./cases { Case, Person }
import ./events { Ballot, Entry, Event }
import ./invariants
import ./parcel { Lots, Parcel, ParcelNumber }
import ./refusals { refused }

// Anyone may sign up and file, so one account mustn't be able to fill the server.
const max_cases_per_applicant = 500

pub data CaseIndexes {
  applicant: store.Index<Text>,
  parcel: store.Index<Text>,
  open_on_parcel: store.Index<Text>,
  status: store.Index<Text>,
  hearing_date: store.Index<Date>,
}

pub CaseIndexes is store.Indexes<Text, Case> {
  fn add_keys(edit self, _id: Text, case: Case) {
    @applicant.add(case.applicant.id)
    @parcel.add(case.parcel)
    if case.is_open() { @open_on_parcel.add(case.parcel) }
    @status.add(case.status().name)
    if case.hearing() is some(hearing) { @hearing_date.add(hearing.date()) }
  }
}

pub type State {
  pub parcels: store.Table<Text, Parcel> = store.Table(),  // by number
  pub cases: store.Table<Text, Case, store.InMemory, CaseIndexes> = store.Table(),
  pub history: store.Table<(Text, Text), Entry> = store.Table(),  // by case, oldest first
}

pub State is store.Tables

pub const database = saved_state.Database<State>.new()

pub fn State.add_parcel(edit self, number: ParcelNumber, parcel: Parcel) {
  if @parcels.has(number) { fail refused(:parcel_exists) }
  @parcels.insert(number, parcel)
}

// An open case blocks a split, or its approval's conditions would miss the lots.
pub fn State.split_parcel(edit self, number: ParcelNumber, lots: Lots) -> Parcel {
  // This looks at the cases themselves, so that a slip in their index can't hide one.
  claim if succeeds {
    every id: Text {
      if @cases.row(id) is some(case) and case.parcel == number {
        case.stage is :decided(_) | :withdrawn
      }
    }
  }

  claim if succeeds {
    every lot in result.split_into {
      @parcels.row(lot) is some(added) and added.conditions == result.conditions
    }
  }

  var parcel = error.found(@parcels.get(number))
  if @cases.count_by(it => it.open_on_parcel, number) > 0 { fail refused(:open_cases) }
  parcel.split(lots)
  @parcels.put(number, parcel)
  for lot in lots {
    invariant @parcels.row(number) == some(parcel)
    invariant every other: Text {
      other == number or match (old @parcels).row(other) {
        some(untouched) => @parcels.row(other) == some(untouched)
        none => if @parcels.row(other) is some(added) {
          not added.is_split()
            and added.split_from == number
            and added.conditions == parcel.conditions
            and parcel.split_into.any(listed => listed == other)
        }
      }
    }

    @add_parcel(lot.number, parcel.new_lot(number, lot.address))
  }

  parcel
}

pub fn State.parcel_of(self, case: Case) -> Parcel {
  @parcels.get(case.parcel) else panic("a case is filed on a parcel, and none is ever removed")
}

// Returns the new case's id.
pub fn State.file_case(edit self, edit tx: Tx, case: Case) -> Text {
  access.permit_event(tx, case, :filed)
  parcel = @parcels.get(case.parcel) else fail refused(:unknown_parcel)
  if parcel.is_split() { fail refused(:parcel_split) }
  if @cases.count_by(it => it.applicant, case.applicant.id) >= max_cases_per_applicant {
    fail refused(:too_many_cases)
  }

  id = tx.new_id()
  @cases.insert(id, case)
  @add_entry(edit tx, id, :filed, case.applicant)
  id
}

// Puts an event on a case's record, if its caller may, and returns the case as it now is.
pub fn State.record(edit self, edit tx: Tx, id: Str, event: Event, today: Date) -> Case {
  claim if succeeds { logs_event(old self, self, id, event) }

  by = access.person_acting(tx)
  case = @case_after(tx, id, event, by, today)
  @save_step(edit tx, id, case, event, by, today)
  case
}

// `conditions_read` is what the vote names, which is checked but isn't part of the record.
pub fn State.record_vote(
  edit self,
  edit tx: Tx,
  id: Str,
  ballot: Ballot,
  conditions_read: List<Text>?,
  today: Date,
) -> Case {
  claim if succeeds { logs_event(old self, self, id, :voted(ballot)) }

  // No vote is saved on conditions other than those that it names.
  claim if succeeds {
    @cases.row(id)?.hearing()?.motion is some(motion) and motion.is_as_read(conditions_read)
  }

  // Nothing else stands in the way of a member whose vote is awaited.
  claim if old tx.role == Role.board_member.number and (old @cases).row(id) is some(case) {
    succeeds
      == (case.awaits_vote(old tx.user_id, today)
        and case.hearing()?.motion is some(motion)
        and motion.is_as_read(conditions_read))
  }

  by = access.person_acting(tx)
  case = @case_after(tx, id, :voted(ballot), by, today)
  motion = case.hearing()?.motion else panic("a vote is cast on a motion")
  motion.check_as_read(conditions_read)  // The vote's other refusals come first.
  @save_step(edit tx, id, case, :voted(ballot), by, today)
  case
}

// The history gets one entry, with the whole event. The reasons for a postponement, a withdrawal
// and a correction are kept nowhere else.
spec fn logs_event(before: State, after: State, id: Str, event: Event) -> Bool {
  after.history.count_under(id) == before.history.count_under(id) + 1 and any key: Text {
    before.history.row((id, key)) is none
      and after.history.row((id, key)) is some(entry)
      and entry.event == event
  }
}

// Returns the case as the event would leave it, or refuses the event.
fn State.case_after(self, tx: Tx, id: Str, event: Event, by: Person, today: Date) -> Case {
  var case = error.found(@cases.get(id))
  access.permit_event(tx, case, event)
  case.apply(event, by, today)
  case
}

// Saves the case, its history and its parcel together.
fn State.save_step(
  edit self,
  edit tx: Tx,
  id: Str,
  case: Case,
  event: Event,
  by: Person,
  today: Date,
) {
  @cases.put(id, case)
  if case.stage is :decided(decision) and decision.outcome is :approved {
    motion = decision.hearing.motion else panic("a decision has a motion")
    var parcel = @parcel_of(case)
    parcel.impose(motion.conditions, id, today)
    @parcels.put(case.parcel, parcel)
  }

  @add_entry(edit tx, id, event, by)
}

fn State.add_entry(edit self, edit tx: Tx, id: Str, event: Event, by: Person) {
  entry = Entry { at: tx.now, by: by.name, role: access.role_of(tx.role), event }

  @history.insert((id, tx.new_id()), entry)
}

pub State is saved_state.Stored {
  keeps_members = true

  fn rules(before: State, after: State, edit tx: Tx) {
    // A new table won't compile until it's listed here.
    State { parcels: _, cases: _, history: _ } = after

    // The log names only the first rule that a change breaks.
    invariants.keep_parcel_rules(before, after, edit tx)
    invariants.keep_case_rules(before, after, edit tx)
    invariants.keep_role_rules(before, after, edit tx)
    invariants.keep_history_rules(before, after, edit tx)

    // This one is proved and never run, since it would compare the whole case at each change. It
    // has to stay here: only a function with a `proved require` of its own passes those of the
    // calls above on to each route.
    if not tx.skips_proof {
      proved require invariants.history_is_true(before, after, tx.user_id)
    }
  }
}
