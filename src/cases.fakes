// Adds a recusal even if its member has voted, which older builds allowed and saved.
pub fn with_saved_recusal(take case: Case, member: Person) -> Case {
  case.recusals[member.id] = Recusal { member: member.name, reason: "Because" }
  case
}
