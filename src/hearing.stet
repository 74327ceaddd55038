// A case's hearing, which may be continued over several nights, and what the board does there.
import time { Date }
import ./cases { Person }
import ./events { Continuance, Proposal, Schedule }
import ./notice { Notices }
import ./refusals { refused, refused_saying }
import ./voting { Headcount, Motion, Outcome, Recusals, Roster, Vote }
import ./words { Line }

const max_sittings = 20
const max_days_continued = 90

// A night that ended in a continuance. If nobody is `present`, nothing was heard.
pub data Sitting { date: Date, venue: Line, present: Roster, reviewed_by: Roster = Map() }

fn Sitting.needs_review_by(self, member_id: Str) -> Bool {
  not (@present.is_empty() or @present.has(member_id) or @reviewed_by.has(member_id))
}

// Whether a sitting that they missed keeps this member off the roll. One who has stepped aside
// won't vote, so they needn't review anything.
fn owes_review(member_id: Str, sittings: [Sitting], recusals: Recusals) -> Bool {
  not recusals.has(member_id) and sittings.any(it => it.needs_review_by(member_id))
}

pub data Hearing {
  venue: Line,
  quorum: Headcount,
  votes_needed: Headcount,
  notices: Notices,
  motion: Motion? = none,
  continued_to: Date? = none,
  sittings: List<Sitting> = [],  // oldest first
}

pub fn Hearing.new(schedule: Schedule, today: Date) -> Hearing {
  claim succeeds == (today.day_number() + schedule.rules.notice_days <= schedule.date.day_number())
  claim if succeeds {
    result.quorum == schedule.rules.quorum
      and result.votes_needed == schedule.rules.votes_needed
      and result.notices.days_ahead == schedule.rules.notice_days
  }

  Hearing {
    venue: schedule.venue,
    quorum: schedule.rules.quorum,
    votes_needed: schedule.rules.votes_needed,
    notices: Notices(schedule.date, schedule.rules.notice_days, schedule.neighbors, today),
  }
}

// The one day on which the board can act.
pub fn Hearing.date(self) -> Date { @continued_to else @notices.hearing_on }

fn Hearing.check_day(self, today: Date) {
  if today != @date() { fail refused(:not_hearing_day) }
}

fn Hearing.check_still_deliberating(self, today: Date) {
  @check_day(today)
  if not @notices.are_in_order() { fail refused(:invalid_notice) }
  if @has_vote_begun() { fail refused(:vote_begun) }
}

pub fn Hearing.has_vote_begun(self) -> Bool {
  @motion is some(motion) and not motion.votes.is_empty()
}

// Ends today's sitting. A motion without votes lapses.
pub fn Hearing.grant_continuance(
  edit self,
  continuance: Continuance,
  recusals: Recusals,
  today: Date,
) {
  spec roll = voting.roster_of(continuance.present)
  claim succeeds
    == (today == (old self).date()
      and not @notices.is_any_late_or_missing()
      and not (old @motion is some(motion) and motion.votes.size > 0)
      and 1 <= continuance.date.day_number() - today.day_number() <= 90
      and (old @sittings).size < 20
      and ((continuance.present.is_empty() and old @motion is none)
        or roll.count((id, _) => not recusals.has(id)) >= @quorum))

  @check_still_deliberating(today)
  days = time.days_between(today, continuance.date)
  if days < 1 {
    fail refused_saying(:too_soon, "a hearing can only be continued to a later day")
  }

  if days > max_days_continued { fail refused(:too_far) }
  if @sittings.size >= max_sittings { fail refused(:too_many_sittings) }
  present = voting.roster_of(continuance.present)
  if present.is_empty() and @motion is not none { fail refused(:case_was_heard) }
  if not present.is_empty() and present.count((id, _) => not recusals.has(id)) < @quorum {
    fail refused(:no_quorum)
  }

  @sittings.push(Sitting { date: today, venue: @venue, present })
  @continued_to = continuance.date
  @venue = continuance.venue
  @motion = none
}

pub fn Hearing.certify_review(edit self, member: Person, date: Date, recusals: Recusals) {
  if recusals.has(member.id) { fail refused(:recused) }
  edit sitting = @sittings.first_where(it => it.date == date and not it.present.is_empty())
    else fail refused(:no_such_sitting)
  if not sitting.needs_review_by(member.id) { fail refused(:already_heard) }
  sitting.reviewed_by[member.id] = member.name
}

// A motion can be replaced until the first vote, so that everyone votes on the same conditions.
pub fn Hearing.put_motion(edit self, proposal: Proposal, recusals: Recusals, today: Date) {
  @check_still_deliberating(today)
  motion = Motion(proposal.present, proposal.conditions)
  if motion.awaited_count(recusals) < @quorum { fail refused(:no_quorum) }
  if motion.present.any((id, _) => owes_review(id, @sittings, recusals)) {
    fail refused(:missed_sitting)
  }

  @motion = motion
}

// Like a vote, this goes on if notice has fallen out of order.
pub fn Hearing.add_to_roll(edit self, member: Person, recusals: Recusals, today: Date) {
  @check_day(today)
  edit motion = @motion else fail refused(:no_motion)
  if owes_review(member.id, @sittings, recusals) {
    fail refused_saying(
      :missed_sitting,
      "this member missed a sitting, and hasn't reviewed its record",
    )
  }

  motion.add_to_roll(member, recusals)
}

// Voting goes on if notice falls out of order, since that can be mended after the day has ended.
// It's the decision that waits for notice.
pub fn Hearing.cast(edit self, member_id: Str, vote: Vote, recusals: Recusals, today: Date) {
  @check_day(today)
  edit motion = @motion else fail refused(:no_motion)
  motion.cast(member_id, vote, recusals)
}

// The clerk doesn't choose when voting ends, since stopping early could turn an approval into a
// denial.
pub fn Hearing.is_voting_open(self, recusals: Recusals, today: Date) -> Bool {
  @motion is some(motion) and today <= @date() and motion.awaited_count(recusals) > 0
}

// Whether votes have been cast that decide the case, or still may. Nobody gets to escape those by
// postponing or withdrawing.
pub fn Hearing.has_binding_votes(self, recusals: Recusals, today: Date) -> Bool {
  motion = @motion else return false
  if motion.votes.is_empty() or not @notices.are_in_order() { return false }
  @is_voting_open(recusals, today) or motion.tally(recusals).taking_part >= @quorum
}

// Whether the spec allows this outcome. It's written from the spec's words, and calls none of the
// code that it judges.
pub spec fn Hearing.supports(self, outcome: Outcome, recusals: Recusals) -> Bool {
  not @notices.is_any_late_or_missing()
    and @motion is some(motion)
    and motion.taking_part(recusals) >= @quorum
    and (outcome is :approved) == (motion.yes_votes(recusals) >= @votes_needed)
}

// Whether the member attended, or certified reviewing, every sitting at which the case was heard.
pub spec fn Hearing.was_heard_by(self, member_id: Str) -> Bool {
  every sitting in @sittings {
    if sitting.present.size > 0 {
      sitting.present.has(member_id) or sitting.reviewed_by.has(member_id)
    }
  }
}

// This covers those who have voted, and those who still may.
pub spec fn Hearing.was_heard_by_voters(self, recusals: Recusals) -> Bool {
  motion = @motion else return true
  (every id, _ in motion.votes { @was_heard_by(id) })
    and every id, _ in motion.present { recusals.has(id) or @was_heard_by(id) }
}

spec fn Hearing.has_vote_ended(self, recusals: Recusals, today: Date) -> Bool {
  motion = @motion else return false
  today > @date() or every id, _ in motion.present { motion.votes.has(id) or recusals.has(id) }
}

pub spec fn Hearing.can_be_decided(self, recusals: Recusals, today: Date) -> Bool {
  @has_vote_ended(recusals, today)
    and (@supports(:approved, recusals) or @supports(:denied, recusals))
}

// The outcome comes from the votes, and never from the clerk.
pub fn Hearing.outcome(self, recusals: Recusals, today: Date) -> Outcome {
  claim if succeeds { @supports(result, recusals) }

  // Nobody's vote is cut off, and a sound vote that has ended is never refused its decision.
  claim succeeds == @can_be_decided(recusals, today)

  if not @notices.are_in_order() { fail refused(:invalid_notice) }
  motion = @motion else fail refused(:no_motion)
  if @is_voting_open(recusals, today) { fail refused(:voting_open) }
  motion.tally(recusals).outcome(@quorum, @votes_needed) else fail refused(:no_quorum)
}

// Once its day is over, a hearing either can be decided or can be postponed, and never both. So no
// case is stuck, and no result can be escaped.
pub proof fn ends_one_way(hearing: Hearing, recusals: Recusals, today: Date) {
  require today > hearing.date()
  claim hearing.has_binding_votes(recusals, today)
    == (hearing.supports(:approved, recusals) or hearing.supports(:denied, recusals))
}
