// The stored rules about hearings. Each looks at one case, as it was before a change and as it is
// now, and either may be none.
import time { Date }
import ./cases { Case }
import ./hearing { Hearing }
import ./voting { Motion, Recusals, Tally }

// `Case.apply` claims this, and the store's proof takes its word. That proof comes and goes with
// unrelated edits if it can look inside.
pub spec fn allows(was: Case?, now: Case?, today: Date) -> Bool {
  opaque
  is_followed(was, now, today)
}

pub fn is_followed(was: Case?, now: Case?, today: Date) -> Bool {
  hearings_keep_terms(was, now)
    and only_continuances_move(was, now, today)
    and heard_nights_are_recorded(was, now)
    and neighbors_stay(was, now)
    and notices_are_possible(was, now, today)
    and motions_are_in_session(was, now, today)
    and votes_are_in_session(was, now, today)
    and votes_stay(was, now)
    and counts_never_fall(was, now)
    and votes_bind(was, now, today)
    and decisions_wait(now, today)
}

// New terms take a postponement, which is a change of its own.
pub fn hearings_keep_terms(was: Case?, now: Case?) -> Bool {
  (some(earlier), some(later)) = (was?.hearing(), now?.hearing()) else return true
  later.quorum == earlier.quorum
    and later.votes_needed == earlier.votes_needed
    and later.notices.hearing_on == earlier.notices.hearing_on
    and later.notices.scheduled_on == earlier.notices.scheduled_on
    and later.notices.days_ahead == earlier.notices.days_ahead
}

// Nobody is mailed again, so a neighbor who comes on each date has to be able to learn the next
// there.
pub fn only_continuances_move(was: Case?, now: Case?, today: Date) -> Bool {
  later = now?.hearing() else return true
  earlier = was?.hearing()
    else return later.date() == later.notices.hearing_on and later.sittings.is_empty()
  if later.sittings.size == earlier.sittings.size {
    return later.date() == earlier.date() and later.venue == earlier.venue
  }

  today == earlier.date()
    and earlier.notices.are_in_order()
    and 1 <= time.days_between(today, later.date()) <= 90
    and later.sittings.size == earlier.sittings.size + 1
    and later.sittings.size <= 20
    and later.motion is none
}

// A motion shows that the case was heard, and a sitting with nobody present needs no review.
pub fn heard_nights_are_recorded(was: Case?, now: Case?) -> Bool {
  (some(earlier), some(later)) = (was?.hearing(), now?.hearing()) else return true
  if earlier.motion is none or later.sittings.size == earlier.sittings.size { return true }
  later.sittings.last() is some(ended) and not ended.present.is_empty()
}

// `invariants.new_dates_keep_neighbors` covers the change that sets a date.
pub fn neighbors_stay(was: Case?, now: Case?) -> Bool {
  (some(earlier), some(later)) = (was, now) else return true
  match (earlier.hearing(), later.hearing()) {
    (some(first), some(second)) => second.notices.required.has_all(first.notices.required)
    (some(ended), none) =>
      later.stage is :withdrawn or later.carried_neighbors.has_all(ended.notices.required)
    (none, none) => later.carried_neighbors.has_all(earlier.carried_neighbors)
    (none, some(_)) => true
  }
}

// So a notice can't be carried over from a postponed date, or be backdated to before this one.
pub fn notices_are_possible(was: Case?, now: Case?, today: Date) -> Bool {
  notices = now?.hearing()?.notices else return true
  earlier = was?.hearing()?.notices else return notices.sent.is_empty()
  notices.sent.all((neighbor, sent_on) => {
    earlier.sent.get(neighbor) == sent_on or notices.scheduled_on <= sent_on <= today
  })
}

// An arrival needs no notice. `invariants.motions_have_notice` covers a new motion that looks like
// one.
pub fn motions_are_in_session(was: Case?, now: Case?, today: Date) -> Bool {
  (some(case), some(hearing)) = (now, now?.hearing()) else return true
  motion = hearing.motion else return true
  if was?.hearing()?.motion is some(earlier) {
    if is_same_motion(earlier, motion) { return true }
    if gains_one_member(earlier, motion) {
      return today == hearing.date()
        and motion.present.has(case.applicant.id) == earlier.present.has(case.applicant.id)
    }
  }

  today == hearing.date()
    and hearing.notices.are_in_order()
    and not motion.present.has(case.applicant.id)
}

pub fn votes_are_in_session(was: Case?, now: Case?, today: Date) -> Bool {
  (some(case), some(hearing)) = (now, now?.hearing()) else return true
  motion = hearing.motion else return true
  cast = was?.hearing()?.motion?.votes
  motion.votes.all((id, _) => {
    cast?.has(id) == true
      or (today == hearing.date() and motion.present.has(id) and not case.recusals.has(id))
  })
}

// This holds across a continuance too. `votes_bind` covers a change that ends the hearing.
pub fn votes_stay(was: Case?, now: Case?) -> Bool {
  (some(earlier), some(hearing)) = (was?.hearing()?.motion, now?.hearing()) else return true
  if earlier.votes.is_empty() { return true }
  hearing.motion is some(later)
    and (is_same_motion(earlier, later) or gains_one_member(earlier, later))
    and earlier.votes.all((id, vote) => later.votes.get(id) == vote)
}

// A vote that stayed on the record could still be left out of the result.
pub fn counts_never_fall(was: Case?, now: Case?) -> Bool {
  (some(earlier), some(later)) = (tally_of(was), tally_of(now)) else return true
  later.yes >= earlier.yes and later.taking_part - later.yes >= earlier.taking_part - earlier.yes
}

// Nobody escapes a vote by postponing or withdrawing the case.
pub fn votes_bind(was: Case?, now: Case?, today: Date) -> Bool {
  (some(case), some(hearing), none) = (was, was?.hearing(), now?.hearing()) else return true
  motion = hearing.motion else return true
  if motion.votes.is_empty() or not hearing.notices.are_in_order() { return true }
  has_voting_ended(hearing, case.recusals, today)
    and motion.tally(case.recusals).taking_part < hearing.quorum
}

pub fn decisions_wait(now: Case?, today: Date) -> Bool {
  case = now else return true
  :decided(decision) = case.stage else return true
  decision.decided_on == today and has_voting_ended(decision.hearing, case.recusals, today)
}

// This is opaque for the same reason as `allows`.
pub spec fn allows_caller(was: Case?, now: Case?, caller_id: Str, is_on_board: Bool) -> Bool {
  opaque
  acts_for_self(was, now, caller_id, is_on_board)
}

// A new vote or recusal is the caller's own, as a board member, and no vote changes.
pub fn acts_for_self(was: Case?, now: Case?, caller_id: Str, is_on_board: Bool) -> Bool {
  (some(earlier), some(later)) = (was, now) else return true
  if later.recusals.any(
    (id, _) => not earlier.recusals.has(id) and not (is_on_board and id == caller_id)
  ) {
    return false
  }

  motion = later.hearing()?.motion else return true
  motion.votes.all((id, vote) => match earlier.hearing()?.motion?.votes.get(id) {
    some(cast) => vote == cast
    none => is_on_board and id == caller_id
  })
}

fn tally_of(case: Case?) -> Tally? {
  (some(filed), some(motion)) = (case, case?.hearing()?.motion) else return none
  motion.tally(filed.recusals)
}

fn is_same_motion(one: Motion, other: Motion) -> Bool {
  one.present == other.present and one.conditions == other.conditions
}

fn gains_one_member(earlier: Motion, later: Motion) -> Bool {
  later.conditions == earlier.conditions
    and later.votes == earlier.votes
    and later.present.size == earlier.present.size + 1
    and earlier.present.all((id, name) => later.present.get(id) == name)
}

// This repeats hearing.stet's test on purpose, so that a slip there doesn't change a rule.
fn has_voting_ended(hearing: Hearing, recusals: Recusals, today: Date) -> Bool {
  motion = hearing.motion else return false
  today > hearing.date() or motion.present.all((id, _) => motion.votes.has(id) or recusals.has(id))
}
