// The one place where an account's role changes, since that can take a member off the board.
import time { Date }
import server/http { Staff }
import server/members { Member, Permission }
import server/saved_state { Tx }
import ./access { Role }
import ./refusals { refused }
import ./state { State, database }
import ./town

// The library lets no admin change an admin's role. The one in the settings may change any but
// their own, so the town can replace an admin and is never left without one.
pub fn permission_over(tx: Tx, member: Member, admin: Staff<Text>) -> Permission {
  is_named =
    town.admin_name() is some(name) and access.account_named(tx.members, name)?.id == admin.id
  if is_named and member.id != admin.id {
    members.allowed_by_app()
  } else {
    members.as_staff(admin)
  }
}

pub fn give_role(
  state: State,
  edit tx: Tx,
  member: Member,
  role: Role,
  permission: Permission,
  today: Date,
) {
  // Only a board member can vote, so one whom any case is waiting for has to stay one.
  claim before members.set_role(_, id, given, _, _) {
    id == member.id
      and if member.role == Role.board_member.number and any_case_awaits(state, id, today) {
        given == Role.board_member.number
      }
  }

  leaves_board = member.role == Role.board_member.number and role is not :board_member
  if leaves_board and is_awaited(state, member.id, today) { fail refused(:voting_open) }
  members.set_role(edit tx, member.id, role.number, permission, database)
}

fn is_awaited(state: State, member_id: Str, today: Date) -> Bool {
  claim result == any_case_awaits(state, member_id, today)

  for row in state.cases.all_with_key(it => it.hearing_date, today) {
    case = row.value()
    :scheduled(hearing) = case.stage else continue
    if hearing.motion is some(motion) and motion.awaits(member_id, case.recusals) { return true }
  }

  false
}

// This looks at the cases themselves, so that a slip in their index can't hide one.
spec fn any_case_awaits(state: State, member_id: Str, today: Date) -> Bool {
  any id: Text {
    state.cases.row(id) is some(case) and case.awaits_vote(member_id, today)
  }
}
