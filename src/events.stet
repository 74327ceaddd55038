// What can happen to a case. The same value changes the case and goes into its public history.
import json { Json }
import time { Date }
import ./access { Role }
import ./cases { Person }
import ./notice { Neighbors }
import ./parcel { ParcelNumber }
import ./town { Rules }
import ./voting { Conditions, Vote }
import ./words { Line, Paragraph }

pub type Event =
  | filed
  | scheduled(Schedule)
  | neighbors_added(MoreNeighbors)
  | notices_logged(Mailing)
  | notice_corrected(Correction)
  | recused(Reason)
  | moved(Proposal)
  | arrived(Arrival)
  | voted(Ballot)
  | continued(Continuance)
  | record_reviewed(Review)
  | decided
  | postponed(Reason)
  | withdrawn(Reason)

pub Event is Json { tag = :member("type") }

pub data Reason is Json { reason: Paragraph }

// `neighbors` is the date's whole list, including those that it carries over.
pub data Schedule is Json {
  date: Date,
  venue: Line,
  neighbors: Neighbors,
  dropped: List<Drop> = [],
  rules: Rules,
}

// A neighbor of the last date who is left off the new one.
pub data Drop is Json { neighbor: ParcelNumber, reason: Paragraph }

pub fn numbers_in(drops: [Drop]) -> Set<Text> {
  claim every number: Text { result.has(number) == drops.any(it => it.neighbor == number) }

  var numbers = Set<Text>()
  for drop in drops { numbers.add(drop.neighbor) }
  numbers
}

pub data MoreNeighbors is Json { neighbors: Neighbors }
pub data Mailing is Json { neighbors: Neighbors, sent_on: Date }
pub data Correction is Json { neighbor: ParcelNumber, sent_on: Date?, reason: Paragraph }
pub data Proposal is Json { present: List<Person>, conditions: Conditions }
pub data Arrival is Json { member: Person }
pub data Ballot is Json { vote: Vote }

// `date` and `venue` are the next sitting's, and `present` is who heard the one that ends.
pub data Continuance is Json { date: Date, venue: Line, reason: Paragraph, present: List<Person> }

// `date` is that of the sitting whose record was reviewed.
pub data Review is Json { date: Date }

// One line of a case's history. `by` is an account's name.
pub data Entry is Json { at: Moment, by: Text, role: Role, event: Event }
