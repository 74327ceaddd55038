// The one place where an account's role changes, since that can take a member off the board.
import time { Date }
import server/members { Member, Permission }
import server/saved_state { Tx }
import ./access { Role }
import ./state { State, database }

pub fn give_role(
  state: State,
  edit tx: Tx,
  member: Member,
  role: Role,
  permission: Permission,
  today: Date,
) {
  // Only a board member can vote, so one whom any case is waiting for has to stay one.
  claim before members.set_role(_, id, given, _, _) {
    id == member.id
      and if member.role == Role.board_member.number and is_needed(state, id, today) {
        given == Role.board_member.number
      }
  }

  members.set_role(edit tx, member.id, role.number, permission, database)
}

// This looks at the cases themselves, so that a slip in their index can't hide one.
spec fn is_needed(state: State, member_id: Str, today: Date) -> Bool {
  any id: Text {
    state.cases.row(id) is some(case) and case.awaits_vote(member_id, today)
  }
}
