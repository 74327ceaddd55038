// A case is one request for a variance, from its filing to its end.
import json { Json }
import time { Date }
import server/store
import ./effects
import ./events { Drop, Event }
import ./hearing { Hearing }
import ./notice { Neighbors }
import ./parcel { ParcelNumber }
import ./procedure
import ./refusals { refused }
import ./voting { Outcome, Recusal, Recusals }
import ./words { Paragraph }

// An account, with the name that the record shows for it.
pub data Person is Json { id: Text, name: Text }

pub data Decision { hearing: Hearing, outcome: Outcome, decided_on: Date }

pub type Stage = unscheduled | scheduled(Hearing) | decided(Decision) | withdrawn

pub type Case {
  pub readonly parcel: ParcelNumber,
  pub readonly applicant: Person,
  pub readonly request: Paragraph,
  pub readonly filed_on: Date,
  pub readonly stage: Stage = :unscheduled,
  pub readonly recusals: Recusals = Map(),  // These outlast a postponement.
  // from a postponement until the next date is set
  pub readonly carried_neighbors: Set<Text> = Set(),
}
  // Every decision has timely notice and a quorum behind it, and is the one that the votes give.
  claim if @stage is :decided(decision) { decision.hearing.supports(decision.outcome, @recusals) }
  // Nobody votes on evidence that they didn't hear or review.
  claim match @stage {
    :scheduled(hearing) => hearing.was_heard_by_voters(@recusals)
    :decided(decision) => decision.hearing.was_heard_by_voters(@recusals)
    :unscheduled | :withdrawn => true
  }

pub Case is store.Row, Equal

pub fn Case.new(parcel: ParcelNumber, applicant: Person, request: Paragraph, today: Date) -> Case {
  Case { parcel, applicant, request, filed_on: today }
}

pub type Status = unscheduled | scheduled | approved | denied | withdrawn
pub Status is Json

pub fn Case.status(self) -> Status {
  match @stage {
    :unscheduled => :unscheduled
    :scheduled(_) => :scheduled
    :decided(decision) => if decision.outcome is :approved { :approved } else { :denied }
    :withdrawn => :withdrawn
  }
}

pub fn Case.is_open(self) -> Bool { @stage is :unscheduled | :scheduled(_) }

pub fn Case.hearing(self) -> read Hearing? {
  match @stage {
    :scheduled(hearing) => hearing
    :decided(decision) => decision.hearing
    :unscheduled | :withdrawn => none
  }
}

pub fn Case.neighbors_for_new_date(self, dropped: [Drop], more: [ParcelNumber]) -> Neighbors {
  claim if succeeds {
    every number in @carried_neighbors {
      result.any(it => it == number)
        == (more.any(it => it == number) or not dropped.any(it => it.neighbor == number))
    }
  }

  @check_unscheduled()
  notice.next_list(@carried_neighbors, events.numbers_in(dropped), more)
}

// A member in this state is left out of the decision if they don't vote today. So nothing else may
// stand in their way, or whoever could set that up would choose whose votes count.
pub spec fn Case.awaits_vote(self, member_id: Str, today: Date) -> Bool {
  @stage is :scheduled(hearing)
    and today == hearing.date()
    and hearing.motion is some(motion)
    and motion.present.has(member_id)
    and not motion.votes.has(member_id)
    and not @recusals.has(member_id)
}

spec fn Case.has_seat_for(self, member_id: Str, today: Date) -> Bool {
  @stage is :scheduled(hearing)
    and today == hearing.date()
    and hearing.motion is some(motion)
    and motion.present.size < 100
    and not motion.present.has(member_id)
    and not @recusals.has(member_id)
    and member_id != @applicant.id
    and hearing.was_heard_by(member_id)
}

// This is the only way to change a case. access.stet says who may bring each event.
pub fn Case.apply(edit self, event: Event, by: Person, today: Date) {
  claim if succeeds and event is not :filed {
    effects.tells_of(event, by.id, by.name, old self, self)
  }

  claim if succeeds { procedure.allows(old self, self, today) }
  claim if succeeds {
    procedure.allows_caller(old self, self, by.id, is_on_board: true)
  }

  claim if succeeds and event is not :voted(_) | :recused(_) {
    procedure.allows_caller(old self, self, by.id, is_on_board: false)
  }

  // A docket that refused everything would keep every stored rule, so these say what's accepted.
  claim if event is :voted(_) { succeeds == (old self).awaits_vote(by.id, today) }
  claim if event is :recused(_) {
    succeeds
      == (old @stage is :unscheduled | :scheduled(_)
        and not (old @recusals).has(by.id)
        and (old self).hearing()?.motion?.votes.get(by.id) is none)
  }

  claim if event is :arrived(arrival) {
    succeeds == (old self).has_seat_for(arrival.member.id, today)
  }

  claim if event is :decided {
    succeeds == (old @stage is :scheduled(hearing) and hearing.can_be_decided(old @recusals, today))
  }

  // Once a hearing's day is over, its case can be postponed exactly if it can't be decided.
  claim if event is :postponed(_) and old @stage is :scheduled(hearing) and today > hearing.date() {
    succeeds == not hearing.can_be_decided(old @recusals, today)
  }

  // An added member gets their vote, and no decision cuts off anyone's.
  // `procedure.votes_are_in_session` rules out their having voted from off the roll.
  claim if succeeds and event is :arrived(arrival) {
    @awaits_vote(arrival.member.id, today)
      == ((old self).hearing()?.motion?.votes.get(arrival.member.id) is none)
  }

  claim if succeeds and event is :decided {
    every id: Text { not (old self).awaits_vote(id, today) }
  }

  // Nobody votes or steps aside for someone else, and nobody votes twice.
  claim every id: Text {
    if @recusals.has(id) and not (old @recusals).has(id) { event is :recused(_) and id == by.id }
  }

  claim every id: Text {
    if @hearing()?.motion is some(motion) and motion.votes.get(id) is some(vote) {
      match (old self).hearing()?.motion?.votes.get(id) {
        some(cast) => vote == cast
        none => event is :voted(_) and id == by.id
      }
    }
  }

  // Nothing but a member's own review makes up for a night that they missed.
  claim every id: Text {
    if (old self).hearing() is some(was)
        and @hearing() is some(now)
        and now.was_heard_by(id)
        and not was.was_heard_by(id) {
      event is :record_reviewed(_) and id == by.id
    }
  }

  if not @is_open() { fail refused(:case_closed) }

  match event {
    :filed => {}
    :scheduled(schedule) => {
      @check_unscheduled()
      @stage = :scheduled(Hearing(schedule, today))
      @carried_neighbors = Set()
    }
    :neighbors_added(more) =>
      @edit_hearing(hearing => hearing.notices.add_neighbors(more.neighbors))
    :notices_logged(mailing) =>
      @edit_hearing(hearing => hearing.notices.log(mailing.neighbors, mailing.sent_on, today))
    :notice_corrected(correction) => @edit_hearing(
      hearing => hearing.notices.correct(correction.neighbor, correction.sent_on, today)
    )
    :recused(why) => {
      if @recusals.has(by.id) { fail refused(:recused) }
      if @hearing()?.motion is some(motion) and motion.votes.has(by.id) {
        fail refused(:already_voted)
      }

      @recusals[by.id] = Recusal { member: by.name, reason: why.reason }
    }
    :moved(proposal) => {
      @check_applicant_absent(proposal.present)
      recusals = copy @recusals
      @edit_hearing(hearing => hearing.put_motion(proposal, recusals, today))
    }
    :arrived(arrival) => {
      @check_applicant_absent([arrival.member])
      recusals = copy @recusals
      @edit_hearing(hearing => hearing.add_to_roll(arrival.member, recusals, today))
    }
    :voted(ballot) => {
      recusals = copy @recusals
      @edit_hearing(hearing => hearing.cast(by.id, ballot.vote, recusals, today))
    }
    :continued(continuance) => {
      @check_applicant_absent(continuance.present)
      recusals = copy @recusals
      @edit_hearing(hearing => hearing.grant_continuance(continuance, recusals, today))
    }
    :record_reviewed(review) => {
      recusals = copy @recusals
      @edit_hearing(hearing => hearing.certify_review(by, review.date, recusals))
    }
    :decided => {
      hearing = @hearing() else fail refused(:not_scheduled)
      outcome = hearing.outcome(@recusals, today)
      @stage = :decided(Decision { hearing, outcome, decided_on: today })
    }
    :postponed(_) => {
      hearing = @hearing() else fail refused(:not_scheduled)
      @check_no_binding_votes(today)
      @carried_neighbors = hearing.notices.required
      @stage = :unscheduled
    }
    :withdrawn(_) => {
      @check_no_binding_votes(today)
      @stage = :withdrawn
    }
  }
}

fn Case.check_unscheduled(self) {
  if not @is_open() { fail refused(:case_closed) }
  if @stage is :scheduled(_) { fail refused(:already_scheduled) }
}

fn Case.check_applicant_absent(self, present: [Person]) {
  if present.any(member => member.id == @applicant.id) { fail refused(:own_case) }
}

// This is all that stops a clerk from postponing or withdrawing. An applicant gets the same refusal
// sooner, from `access.permit_own_withdrawal`, as soon as there's any vote at all.
fn Case.check_no_binding_votes(self, today: Date) {
  if @hearing() is some(hearing) and hearing.has_binding_votes(@recusals, today) {
    fail refused(:vote_begun)
  }
}

fn Case.edit_hearing<E>(edit self, change: fn(edit Hearing) fails E) {
  var hearing: Hearing = @hearing() else fail refused(:not_scheduled)
  change(edit hearing)
  @stage = :scheduled(hearing)
}
