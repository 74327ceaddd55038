// What can happen to a case. The same value changes the case and goes into its public history.
import json { Json }
import ./access { Role }
import ./words { Paragraph }

pub type Event = filed | withdrawn(Reason)

pub Event is Json { tag = :member("type") }

pub data Reason is Json { reason: Paragraph }

// One line of a case's history. `by` is an account's name.
pub data Entry is Json { at: Moment, by: Text, role: Role, event: Event }
