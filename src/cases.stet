// A case is one request for a variance, from its filing to its end.
import json { Json }
import time { Date }
import server/store
import ./effects
import ./events { Drop, Event, Schedule }
import ./hearing { Hearing }
import ./notice { Neighbors }
import ./parcel { ParcelNumber }
import ./procedure
import ./refusals { refused }
import ./voting { Outcome, Recusal, Recusals }
import ./words { Paragraph }

// An account, with the name that the record shows for it.
pub data Person is Json { id: Text, name: Text }

pub data Decision { hearing: Hearing, outcome: Outcome, decided_on: Date }

pub type Stage = unscheduled | scheduled(Hearing) | decided(Decision) | withdrawn

pub type Case {
  pub readonly parcel: ParcelNumber,
  pub readonly applicant: Person,
  pub readonly request: Paragraph,
  pub readonly filed_on: Date,
  pub readonly stage: Stage = :unscheduled,
  pub readonly recusals: Recusals = Map(),  // These outlast a postponement.
  // from a postponement until the next date is set
  pub readonly carried_neighbors: Set<Text> = Set(),
}
  // Every decision has timely notice and a quorum behind it, and is the one that the votes give.
  claim if @stage is :decided(decision) { decision.hearing.supports(decision.outcome, @recusals) }
  // Nobody votes on evidence that they didn't hear or review.
  claim match @stage {
    :scheduled(hearing) => hearing.was_heard_by_voters(@recusals)
    :decided(decision) => decision.hearing.was_heard_by_voters(@recusals)
    :unscheduled | :withdrawn => true
  }

pub Case is store.Row, Equal

pub fn Case.new(parcel: ParcelNumber, applicant: Person, request: Paragraph, today: Date) -> Case {
  Case { parcel, applicant, request, filed_on: today }
}

pub type Status = unscheduled | scheduled | approved | denied | withdrawn
pub Status is Json

pub fn Case.status(self) -> Status {
  match @stage {
    :unscheduled => :unscheduled
    :scheduled(_) => :scheduled
    :decided(decision) => if decision.outcome is :approved { :approved } else { :denied }
    :withdrawn => :withdrawn
  }
}

pub fn Case.is_open(self) -> Bool { @stage is :unscheduled | :scheduled(_) }

pub fn Case.hearing(self) -> read Hearing? {
  match @stage {
    :scheduled(hearing) => hearing
    :decided(decision) => decision.hearing
    :unscheduled | :withdrawn => none
  }
}

pub fn Case.neighbors_for_new_date(self, dropped: [Drop], more: [ParcelNumber]) -> Neighbors {
  claim if succeeds {
    every number in @carried_neighbors {
      result.any(it => it == number)
        == (more.any(it => it == number) or not dropped.any(it => it.neighbor == number))
    }
  }

  @check_unscheduled()
  notice.next_list(@carried_neighbors, events.numbers_in(dropped), more)
}

// This is the only way to change a case. access.stet says who may bring each event.
pub fn Case.apply(edit self, event: Event, by: Person, today: Date) {
  // The stored rules are proved from these. Their own proof comes and goes with unrelated edits if
  // it has to look inside this function.
  claim if succeeds { effects.tells_of(event, by.id, by.name, old self, self) }
  claim if succeeds { procedure.allows(old self, self, today) }
  claim if succeeds {
    procedure.allows_caller(old self, self, by.id, is_on_board: true)
  }

  claim if succeeds and event is not :voted(_) | :recused(_) {
    procedure.allows_caller(old self, self, by.id, is_on_board: false)
  }

  // A docket that refused everything would keep every stored rule, so this says what's accepted.
  claim if (old self).accepts(event, by.id, today) is some(answer) { succeeds == answer }
  claim if succeeds { waits_for_roll(event, today, old self, self) }

  // Nobody steps aside, votes or certifies a review for someone else.
  claim recuses_only_for(by.id, event, old self, self)
  claim votes_only_for(by.id, event, old self, self)
  claim reviews_only_for(by.id, event, old self, self)

  if not @is_open() { fail refused(:case_closed) }

  match event {
    :scheduled(schedule) => @schedule(schedule, today)
    :neighbors_added(more) =>
      @edit_hearing((hearing, _) => hearing.notices.add_neighbors(more.neighbors))
    :notices_logged(mailing) =>
      @edit_hearing((hearing, _) => hearing.notices.log(mailing.neighbors, mailing.sent_on, today))
    :notice_corrected(correction) => @edit_hearing(
      (hearing, _) => hearing.notices.correct(correction.neighbor, correction.sent_on, today)
    )
    :recused(why) => @recuse(by, why.reason)
    :moved(proposal) => {
      @check_applicant_absent(proposal.present)
      @edit_hearing((hearing, recusals) => hearing.put_motion(proposal, recusals, today))
    }
    :arrived(arrival) => {
      @check_applicant_absent([arrival.member])
      @edit_hearing((hearing, recusals) => hearing.add_to_roll(arrival.member, recusals, today))
    }
    :voted(ballot) =>
      @edit_hearing((hearing, recusals) => hearing.cast(by.id, ballot.vote, recusals, today))
    :continued(continuance) => {
      @check_applicant_absent(continuance.present)
      @edit_hearing((hearing, recusals) => hearing.grant_continuance(continuance, recusals, today))
    }
    :record_reviewed(review) =>
      @edit_hearing((hearing, recusals) => hearing.certify_review(by, review.date, recusals))
    :decided => @decide(today)
    :postponed(_) => @postpone(today)
    :withdrawn(_) => @withdraw(today)
    // This is only an Event because the history saves it as one.
    :filed => panic("a filing makes a new case, and is never applied to one")
  }
}

fn Case.schedule(edit self, schedule: Schedule, today: Date) {
  @check_unscheduled()
  @stage = :scheduled(Hearing(schedule, today))
  @carried_neighbors = Set()
}

fn Case.recuse(edit self, member: Person, reason: Paragraph) {
  if @recusals.has(member.id) { fail refused(:recused) }
  if @hearing()?.motion is some(motion) and motion.votes.has(member.id) {
    fail refused(:already_voted)
  }

  @recusals[member.id] = Recusal { member: member.name, reason }
}

fn Case.decide(edit self, today: Date) {
  // `Case.apply` claims this of every event, but its proof needs the longer search without this.
  claim if succeeds and (old self).is_open() { procedure.allows(old self, self, today) }

  hearing = @hearing() else fail refused(:not_scheduled)
  outcome = hearing.outcome(@recusals, today)
  @stage = :decided(Decision { hearing, outcome, decided_on: today })
}

fn Case.postpone(edit self, today: Date) {
  hearing = @hearing() else fail refused(:not_scheduled)
  @check_no_binding_votes(today)
  @carried_neighbors = hearing.notices.required
  @stage = :unscheduled
}

fn Case.withdraw(edit self, today: Date) {
  @check_no_binding_votes(today)
  @stage = :withdrawn
}

fn Case.check_unscheduled(self) {
  if not @is_open() { fail refused(:case_closed) }
  if @stage is :scheduled(_) { fail refused(:already_scheduled) }
}

fn Case.check_applicant_absent(self, present: [Person]) {
  if present.any(member => member.id == @applicant.id) { fail refused(:own_case) }
}

// Only votes that can decide the case stop a clerk from ending it. An applicant gets the same
// refusal sooner, from `access.permit_own_withdrawal`, as soon as there's any vote at all.
fn Case.check_no_binding_votes(self, today: Date) {
  if @hearing() is some(hearing) and hearing.has_binding_votes(@recusals, today) {
    fail refused(:vote_begun)
  }
}

// This edits a copy, so that a refusal partway through leaves the case as it was. It passes on the
// recusals because `change` can't read them from a case that's being edited.
fn Case.edit_hearing<E>(edit self, change: fn(edit Hearing, Recusals) fails E) {
  var hearing: Hearing = @hearing() else fail refused(:not_scheduled)
  change(edit hearing, @recusals)
  @stage = :scheduled(hearing)
}

// Returns none for a step whose acceptance `Case.apply` makes no claim about.
spec fn Case.accepts(self, event: Event, caller_id: Str, today: Date) -> Bool? {
  match event {
    :voted(_) => @awaits_vote(caller_id, today)
    :recused(_) => @stage is :unscheduled | :scheduled(_)
      and not @recusals.has(caller_id)
      and @hearing()?.motion?.votes.get(caller_id) is none
    :arrived(arrival) => @has_seat_for(arrival.member.id, today)
    :decided => @stage is :scheduled(hearing) and hearing.can_be_decided(@recusals, today)
    // Once a hearing's day is over, its case can be postponed exactly if it can't be decided.
    :postponed(_) if @stage is :scheduled(hearing) and today > hearing.date() =>
      not hearing.can_be_decided(@recusals, today)
    else => none
  }
}

// A member in this state is left out of the decision if they don't vote today. So nothing else may
// stand in their way, or whoever could set that up would choose whose votes count.
pub spec fn Case.awaits_vote(self, member_id: Str, today: Date) -> Bool {
  @stage is :scheduled(hearing)
    and today == hearing.date()
    and hearing.motion is some(motion)
    and motion.present.has(member_id)
    and not motion.votes.has(member_id)
    and not @recusals.has(member_id)
}

spec fn Case.has_seat_for(self, member_id: Str, today: Date) -> Bool {
  @stage is :scheduled(hearing)
    and today == hearing.date()
    and hearing.motion is some(motion)
    and motion.present.size < 100
    and not motion.present.has(member_id)
    and not @recusals.has(member_id)
    and member_id != @applicant.id
    and hearing.was_heard_by(member_id)
}

// An added member gets their vote, and no decision cuts off anyone's.
spec fn waits_for_roll(event: Event, today: Date, earlier: Case, later: Case) -> Bool {
  match event {
    // `procedure.votes_are_in_session` rules out their having voted from off the roll.
    :arrived(arrival) => later.awaits_vote(arrival.member.id, today)
      == (earlier.hearing()?.motion?.votes.get(arrival.member.id) is none)
    :decided => every id: Text { not earlier.awaits_vote(id, today) }
    else => true
  }
}

spec fn recuses_only_for(caller_id: Str, event: Event, earlier: Case, later: Case) -> Bool {
  every id: Text {
    if later.recusals.has(id) and not earlier.recusals.has(id) {
      event is :recused(_) and id == caller_id
    }
  }
}

// No vote changes, so nobody votes twice.
spec fn votes_only_for(caller_id: Str, event: Event, earlier: Case, later: Case) -> Bool {
  every id: Text {
    if later.hearing()?.motion is some(motion) and motion.votes.get(id) is some(vote) {
      match earlier.hearing()?.motion?.votes.get(id) {
        some(cast) => vote == cast
        none => event is :voted(_) and id == caller_id
      }
    }
  }
}

// Nothing but a member's own review makes up for a night that they missed.
spec fn reviews_only_for(caller_id: Str, event: Event, earlier: Case, later: Case) -> Bool {
  every id: Text {
    if earlier.hearing() is some(was)
        and later.hearing() is some(now)
        and now.was_heard_by(id)
        and not was.was_heard_by(id) {
      event is :record_reviewed(_) and id == caller_id
    }
  }
}
