// A case is one request for a variance, from its filing to its end.
import json { Json }
import time { Date }
import server/store
import ./events { Event }
import ./parcel { ParcelNumber }
import ./refusals { refused }
import ./words { Paragraph }

// An account, with the name that the record shows for it.
pub data Person is Json { id: Text, name: Text }

pub type Stage = unscheduled | withdrawn

pub type Case {
  pub readonly parcel: ParcelNumber,
  pub readonly applicant: Person,
  pub readonly request: Paragraph,
  pub readonly filed_on: Date,
  pub readonly stage: Stage = :unscheduled,
}

pub Case is store.Row, Equal

pub fn Case.new(parcel: ParcelNumber, applicant: Person, request: Paragraph, today: Date) -> Case {
  Case { parcel, applicant, request, filed_on: today }
}

pub type Status = unscheduled | withdrawn
pub Status is Json

pub fn Case.status(self) -> Status {
  match @stage {
    :unscheduled => :unscheduled
    :withdrawn => :withdrawn
  }
}

pub fn Case.is_open(self) -> Bool { @stage is :unscheduled }

// This is the only way to change a case. access.stet says who may bring each event.
pub fn Case.apply(edit self, event: Event) {
  if not @is_open() { fail refused(:case_closed) }

  match event {
    :filed => {}
    :withdrawn(_) => @stage = :withdrawn
  }
}
