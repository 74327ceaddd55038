// Who may do what. The docket is a public record, so this is only about changes.
import error
import json { Json }
import server/saved_state { Tx }
import ./cases { Person }

// An account has one role, and no role includes another: a clerk can't vote, and nor can an admin.
// `number` is what server/members stores.
pub table Role | number: Int {
  applicant    | 0
  board_member | 1
  clerk        | 2
  admin        | 3
}

pub Role is Json

pub fn role_of(number: Int) -> Role {
  match number {
    0 => :applicant
    1 => :board_member
    2 => :clerk
    3 => :admin
    else => panic("only these roles are given out")
  }
}

expect Role.all.all(role => role_of(role.number) == role)

// Returns who is making this change, and refuses it unless they have this role.
pub fn acting_as(tx: Tx, role: Role) -> Person {
  claim if succeeds { tx.role == role.number and result.id == tx.user_id }

  if tx.role != role.number {
    fail error.forbidden("this needs the role {role}", code: "wrong_role")
  }

  member = tx.members.get(tx.user_id) else panic("a caller has an account")
  Person { id: tx.user_id, name: member.name }
}
