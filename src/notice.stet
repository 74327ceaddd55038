// The notices that a hearing date needs, and whether they went out in time.
import error
import json { Json }
import time { Date }
import server/store
import ./parcel { ParcelNumber }
import ./refusals { refused }

pub const max_neighbors = 2_000

pub type NoticeDays = Int where 0 <= it <= 365

pub type Neighbors = List<ParcelNumber>
  where 1 <= it.size <= max_neighbors, "must list 1 to 2,000 parcels"

// Returns the whole list for a new date.
pub fn next_list(carried: Set<Text>, dropped: Set<Text>, more: [ParcelNumber]) -> Neighbors {
  claim if succeeds {
    every number: Text {
      result.any(it => it == number)
        == ((carried.has(number) and not dropped.has(number)) or more.any(it => it == number))
    }
  }

  if not carried.has_all(dropped) { fail refused(:not_a_neighbor) }
  var listed = carried.filter(number => not dropped.has(number))
  for neighbor in more { listed.add(neighbor) }
  if listed.is_empty() {
    fail error.bad_request("a hearing needs at least one neighbor")
  }

  if listed.size > max_neighbors { fail refused(:too_many_neighbors) }

  var numbers = List<ParcelNumber>()
  for next in listed {
    invariant every number: Text {
      numbers.any(it => it == number) == (listed.has(number) and not _rest.has(number))
    }

    numbers.push(ParcelNumber(next))
  }

  numbers
}

// Each hearing has its own, since a notice of one says nothing of another.
pub type Notices {
  pub readonly hearing_on: Date,  // the first date, even once the hearing is continued
  pub readonly scheduled_on: Date,
  pub readonly days_ahead: NoticeDays,
  pub readonly required: Set<Text> = Set(),
  pub readonly sent: Map<Text, Date> = Map(),
}

pub Notices is store.Row, Equal

// The rule, in the spec's words: some required notice was late or missing.
pub spec fn Notices.is_any_late_or_missing(self) -> Bool {
  any neighbor in @required {
    match @sent.get(neighbor) {
      some(sent_on) => sent_on.day_number() + @days_ahead > @hearing_on.day_number()
      none => true
    }
  }
}

pub fn Notices.new(
  hearing_on: Date,
  days_ahead: NoticeDays,
  neighbors: Neighbors,
  today: Date,
) -> Notices {
  claim if succeeds {
    every neighbor in neighbors { result.required.has(neighbor) }
  }

  claim if succeeds {
    result.sent.is_empty() and result.hearing_on == hearing_on and result.days_ahead == days_ahead
  }

  if time.days_between(today, hearing_on) < days_ahead { fail refused(:too_soon) }
  var notices = Notices { hearing_on, scheduled_on: today, days_ahead }
  notices.add_neighbors(neighbors)
  notices
}

// Nobody is ever taken off the list, or a missed notice could be hidden.
pub fn Notices.add_neighbors(edit self, neighbors: Neighbors) {
  claim every number: Text {
    @required.has(number) == ((old @required).has(number) or neighbors.any(it => it == number))
  }

  for neighbor in neighbors { @required.add(neighbor) }
  if @required.size > max_neighbors { fail refused(:too_many_neighbors) }
}

// A late notice is logged like any other. A second one is refused, so that a reminder can't take
// the place of the first.
pub fn Notices.log(edit self, neighbors: Neighbors, sent_on: Date, today: Date) {
  claim if succeeds { @scheduled_on <= sent_on <= today }
  claim if succeeds {
    every number: Text {
      if neighbors.any(it => it == number) { not (old @sent).has(number) }
    }
  }

  claim if succeeds {
    every number: Text {
      @sent.get(number)
        == if neighbors.any(it => it == number) { some(sent_on) } else { (old @sent).get(number) }
    }
  }

  if neighbors.any(neighbor => @sent.has(neighbor)) { fail refused(:already_logged) }
  for done, neighbor in neighbors {
    invariant done == 0 or @scheduled_on <= sent_on <= today

    @set(neighbor, sent_on, today)
  }
}

// Mends a wrong entry. With no date, the notice is missing again.
pub fn Notices.correct(edit self, neighbor: Str, sent_on: Date?, today: Date) {
  if not @sent.has(neighbor) { fail refused(:not_logged) }
  match sent_on {
    some(date) => @set(neighbor, date, today)
    none => _ = @sent.swap_remove(neighbor)
  }
}

fn Notices.set(edit self, neighbor: Str, sent_on: Date, today: Date) {
  if not @required.has(neighbor) { fail refused(:not_a_neighbor) }
  if sent_on < @scheduled_on { fail refused(:sent_before_scheduling) }
  if sent_on > today { fail refused(:sent_in_future) }
  @sent[neighbor] = sent_on
}

pub type Timeliness = on_time | late | missing
pub Timeliness is Json

pub fn Notices.timeliness(self, neighbor: Str) -> Timeliness {
  sent_on = @sent.get(neighbor) else return :missing
  if time.days_between(sent_on, @hearing_on) >= @days_ahead { :on_time } else { :late }
}

pub fn Notices.are_in_order(self) -> Bool {
  claim result == not @is_any_late_or_missing()

  @required.all(neighbor => @timeliness(neighbor) is :on_time)
}

// The last day on which a notice is on time.
pub fn Notices.deadline(self) -> Date {
  @hearing_on.plus_days(-@days_ahead) else panic("it's no earlier than the day of scheduling")
}

pub type Validity = pending | valid | invalid
pub Validity is Json

// A date is pending while the notices that are missing can still be sent in time.
pub fn Notices.validity(self, today: Date) -> Validity {
  if @are_in_order() { :valid } else if today <= @deadline() { :pending } else { :invalid }
}
