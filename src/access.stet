// Who may do what. The docket is a public record, so this is only about changes.
import error
import json { Json }
import server/members { Member, Members }
import server/saved_state { Tx }
import ./cases { Case, Person }
import ./events { Event }
import ./refusals { refused }

// An account has one role, and no role includes another: a clerk can't vote, and nor can an admin.
// `number` is what server/members stores.
pub table Role | number: Int {
  applicant    | 0
  board_member | 1
  clerk        | 2
  admin        | 3
}

pub Role is Json

pub fn role_of(number: Int) -> Role {
  match number {
    0 => :applicant
    1 => :board_member
    2 => :clerk
    3 => :admin
    else => panic("only these roles are given out")
  }
}

expect Role.all.all(role => role_of(role.number) == role)

// Returns who is making this change.
pub fn person_acting(tx: Tx) -> Person {
  member = tx.members.get(tx.user_id) else panic("a caller has an account")
  Person { id: tx.user_id, name: member.name }
}

// Refuses a change unless whoever is making it has this role.
pub fn permit_role(tx: Tx, role: Role) {
  if tx.role != role.number {
    fail error.forbidden("this needs the role {role}", code: "wrong_role")
  }
}

// Refuses a change unless whoever is making it may put this event on the case's record.
pub fn permit_event(tx: Tx, case: Case, event: Event) {
  match event {
    :filed => permit_role(tx, :applicant)
    :scheduled(_)
      | :neighbors_added(_)
      | :notices_logged(_)
      | :notice_corrected(_)
      | :moved(_)
      | :arrived(_)
      | :continued(_)
      | :decided
      | :postponed(_) => permit_role(tx, :clerk)
    :recused(_) | :voted(_) | :record_reviewed(_) => permit_role(tx, :board_member)
    :withdrawn(_) => if tx.role != Role.clerk.number { permit_own_withdrawal(tx, case) }
  }
}

fn permit_own_withdrawal(tx: Tx, case: Case) {
  if tx.user_id != case.applicant.id {
    fail error.forbidden("only its applicant or a clerk withdraws a case", code: "not_your_case")
  }

  // Any vote stops an applicant, since even those that can't decide the case now may once the clerk
  // mends notice or adds a member. `Case.check_no_binding_votes` gives a clerk the same refusal,
  // but only while the votes can decide it.
  if case.stage is :scheduled(hearing) and hearing.has_vote_begun() { fail refused(:vote_begun) }
}

// A name is only a label that its holder chose, even if it looks like an email address. Nothing is
// granted by a name until the admin gives its account a role.
pub fn account_named(accounts: Members, name: Str) -> Member? { accounts.any_by_name(name) }

// Finds someone for the roll of a motion or a sitting. Its refusal tells who is on the board, so a
// route has to refuse anyone but a clerk first, and can't leave that to `permit_event`.
pub fn board_member_named(tx: Tx, name: Str) -> Person {
  require tx.role == Role.clerk.number

  member = account_named(tx.members, name) else fail refused(:not_on_board)
  if member.role != Role.board_member.number { fail refused(:not_on_board) }
  Person { id: member.id, name: member.name }
}
