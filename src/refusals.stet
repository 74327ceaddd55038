// Why the docket may refuse a request that's well formed. Each is a 409, whose code is the name
// here.
import error

pub table Refusal        | message: Literal {
  parcel_exists          | "a parcel already has that number"
  unknown_parcel         | "a clerk has to register that parcel first"
  parcel_split           | "this parcel has been split, so use one of its lots"
  open_cases             | "this parcel's open cases have to be decided or withdrawn first"
  case_closed            | "this case has been decided or withdrawn"
  already_scheduled      | "this case has a hearing date, which has to be postponed first"
  not_scheduled          | "this case has no hearing date"
  too_soon               | "that date doesn't leave time for the town's notice period"
  too_many_neighbors     | "a hearing can't have more than 2,000 neighbors"
  not_a_neighbor         | "a parcel isn't on this hearing's list of neighbors"
  already_logged         | "a notice to one of these neighbors is already logged"
  not_logged             | "no notice to that neighbor is logged"
  sent_before_scheduling | "a notice can't have been sent before its hearing date was set"
  sent_in_future         | "a notice can't be logged before it's sent"
  invalid_notice         | "a required notice was late or is missing, so this hearing date isn't valid"
  not_hearing_day        | "the board only acts on the day of the hearing"
  not_on_board           | "a name on the roll isn't a board member's"
  own_case               | "a case's applicant can't sit on it"
  no_quorum              | "too few members are taking part, leaving out those who stepped aside"
  no_motion              | "no motion has been put to the board"
  vote_begun             | "the board has begun to vote on this motion"
  voting_open            | "a member on the roll can still vote"
  not_present            | "only a member on the motion's roll can vote"
  already_present        | "this member is already on the motion's roll"
  roll_full              | "a motion's roll can't have more than 100 members"
  recused                | "this member has stepped aside from the case"
  already_voted          | "this member has already voted"
  motion_changed         | "the motion doesn't have just the conditions that this vote names"
  too_far                | "a hearing can't be continued by more than 90 days"
  too_many_sittings      | "a hearing can't be continued more than 20 times"
  case_was_heard         | "a motion stands, so the case was heard, and those present have to be listed"
  no_such_sitting        | "this hearing has no sitting on that date at which the case was heard"
  already_heard          | "this member attended that sitting, or has already reviewed its record"
  missed_sitting         | "a member on the roll missed a sitting, and hasn't reviewed its record"
  too_many_cases         | "this account has filed as many cases as one may"
}

pub fn refused(why: Refusal) -> error.Error { refused_saying(why, why.message) }

// For where the usual message would mislead.
pub fn refused_saying(why: Refusal, message: Literal) -> error.Error {
  error.conflict("{message}", code: "{why}")
}
