// What each event says was done to a case, for the proof that the history is true. It calls none of
// the code that changes a case, so that one slip can't be in both.
import ./cases { Case, Person }
import ./events { Ballot, Continuance, Event, Review, Schedule }
import ./hearing { Hearing, Sitting }
import ./notice { Neighbors, Notices }
import ./voting { Roster }

// Whether the case changed as the event says, and in no other way. `id` and `name` are those of
// whoever brought it. What no event changes, such as a hearing's quorum, has its own stored rule.
pub spec fn tells_of(event: Event, id: Str, name: Str, earlier: Case, later: Case) -> Bool {
  // The proofs of the stored rules give up if they look inside, and `Case.apply` claims this.
  opaque
  if not tells_of_carried(event, earlier, later) { return false }
  if event is :recused(why) {
    return later.stage == earlier.stage
      and not earlier.recusals.has(id)
      and later.recusals.get(id) is some(recusal)
      and recusal.member == name
      and recusal.reason == why.reason
      and every other: Text {
        other == id or later.recusals.get(other) == earlier.recusals.get(other)
      }
  }

  later.recusals == earlier.recusals and match (event, earlier.stage, later.stage) {
    (:scheduled(plan), :unscheduled, :scheduled(hearing)) => is_as_planned(hearing, plan)
    (:postponed(_), :scheduled(_), :unscheduled) => true
    (:withdrawn(_), :unscheduled | :scheduled(_), :withdrawn) => true
    (:decided, :scheduled(hearing), :decided(decision)) => decision.hearing == hearing
    (:continued(continuance), :scheduled(was), :scheduled(now)) =>
      now.notices == was.notices and tells_of_continuance(continuance, was, now)
    (:record_reviewed(review), :scheduled(was), :scheduled(now)) => is_same_night(was, now)
      and now.notices == was.notices
      and now.motion == was.motion
      and tells_of_review(review, id, name, was.sittings, now.sittings)
    (:moved(_) | :arrived(_) | :voted(_), :scheduled(was), :scheduled(now)) => {
      is_same_night(was, now)
        and now.sittings == was.sittings
        and now.notices == was.notices
        and tells_of_motion(event, id, was, now)
    }
    (_, :scheduled(was), :scheduled(now)) => is_same_night(was, now)
      and now.sittings == was.sittings
      and now.motion == was.motion
      and tells_of_notices(event, was.notices, now.notices)
    else => false
  }
}

spec fn tells_of_carried(event: Event, earlier: Case, later: Case) -> Bool {
  match (event, earlier.stage) {
    (:postponed(_), :scheduled(hearing)) => later.carried_neighbors == hearing.notices.required
    (:scheduled(_), _) => later.carried_neighbors.is_empty()
    else => later.carried_neighbors == earlier.carried_neighbors
  }
}

spec fn is_as_planned(hearing: Hearing, plan: Schedule) -> Bool {
  hearing.venue == plan.venue
    and hearing.quorum == plan.rules.quorum
    and hearing.votes_needed == plan.rules.votes_needed
    and hearing.motion is none
    and hearing.sittings.is_empty()
    and hearing.date() == plan.date
    and hearing.notices.hearing_on == plan.date
    and hearing.notices.days_ahead == plan.rules.notice_days
    and hearing.notices.sent.is_empty()
    and every number: Text {
      hearing.notices.required.has(number) == lists(plan.neighbors, number)
    }
}

spec fn is_same_night(was: Hearing, now: Hearing) -> Bool {
  now.date() == was.date() and now.venue == was.venue
}

spec fn tells_of_continuance(continuance: Continuance, was: Hearing, now: Hearing) -> Bool {
  ended = now.sittings.last() else return false
  now.date() == continuance.date
    and now.venue == continuance.venue
    and now.motion is none
    and now.sittings == was.sittings + [ended]
    and ended.date == was.date()
    and ended.venue == was.venue
    and is_roll_of(continuance.present, ended.present)
    and ended.reviewed_by.is_empty()
}

spec fn tells_of_review(
  review: Review,
  id: Str,
  name: Str,
  was: [Sitting],
  now: [Sitting],
) -> Bool {
  now.size == was.size and any at in 0..was.size {
    was[at].date == review.date
      and gains_reviewer(id, name, was[at], now[at])
      and every other in 0..was.size { other == at or now[other] == was[other] }
  }
}

spec fn gains_reviewer(id: Str, name: Str, was: Sitting, now: Sitting) -> Bool {
  now.date == was.date
    and now.venue == was.venue
    and now.present == was.present
    and not was.reviewed_by.has(id)
    and now.reviewed_by.get(id) == name
    and every other: Text {
      other == id or now.reviewed_by.get(other) == was.reviewed_by.get(other)
    }
}

spec fn tells_of_notices(event: Event, was: Notices, now: Notices) -> Bool {
  match event {
    :neighbors_added(more) => now.sent == was.sent and every number: Text {
      now.required.has(number) == (was.required.has(number) or lists(more.neighbors, number))
    }
    :notices_logged(mailing) => now.required == was.required and every number: Text {
      if lists(mailing.neighbors, number) {
        not was.sent.has(number) and now.sent.get(number) == mailing.sent_on
      } else {
        now.sent.get(number) == was.sent.get(number)
      }
    }
    :notice_corrected(correction) => now.required == was.required
      and was.sent.has(correction.neighbor)
      and now.sent.get(correction.neighbor) == correction.sent_on
      and every number: Text {
        number == correction.neighbor or now.sent.get(number) == was.sent.get(number)
      }
    else => false
  }
}

spec fn tells_of_motion(event: Event, id: Str, was: Hearing, now: Hearing) -> Bool {
  motion = now.motion else return false
  match (event, was.motion) {
    (:moved(proposal), _) => motion.conditions == proposal.conditions
      and motion.votes.is_empty()
      and is_roll_of(proposal.present, motion.present)
    (:arrived(arrival), some(earlier)) => motion.conditions == earlier.conditions
      and motion.votes == earlier.votes
      and is_added_last(arrival.member, earlier.present, motion.present)
    (:voted(ballot), some(earlier)) => motion.conditions == earlier.conditions
      and motion.present == earlier.present
      and not earlier.votes.has(id)
      and motion.votes.get(id) == ballot.vote
      and every other: Text {
        other == id or motion.votes.get(other) == earlier.votes.get(other)
      }
    else => false
  }
}

spec fn is_roll_of(members: [Person], roll: Roster) -> Bool {
  members.all(member => roll.has(member.id)) and every seat, name in roll {
    members.any(member => member.id == seat and member.name == name)
  }
}

spec fn is_added_last(member: Person, was: Roster, now: Roster) -> Bool {
  now.keys() == was.keys() + [member.id] and now.values() == was.values() + [member.name]
}

spec fn lists(neighbors: Neighbors, number: Str) -> Bool { neighbors.any(it => it == number) }

// The history can't pass a vote off as anything else, even as the opposite vote or someone else's.
pub proof fn a_vote_has_one_telling(
  ballot: Ballot,
  voter: Str,
  told: Event,
  id: Str,
  name: Str,
  earlier: Case,
  later: Case,
) {
  require tells_of(:voted(ballot), voter, name, earlier, later)
  claim tells_of(told, id, name, earlier, later) == (told == :voted(ballot) and id == voter)
}
