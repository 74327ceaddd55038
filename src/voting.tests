import error

// Each letter is a member who is present. y and n vote, r steps aside, Y and N vote and then step
// aside, and a dash does nothing.
fn outcome_of(board: Str, quorum: Headcount, votes_needed: Headcount) -> Outcome? {
  present = List.filled_by(board.size, seat => Person { id: "{seat}", name: "member {seat}" })
  var motion = Motion(present, []), recusals = Map<Text, Recusal>()
  for seat, act in board.bytes {
    if act is 'y' | 'Y' { motion.cast("{seat}", :yes, recusals) }
    if act is 'n' | 'N' { motion.cast("{seat}", :no, recusals) }
    if act is 'r' | 'Y' | 'N' {
      recusals["{seat}"] = Recusal { member: "", reason: "A cousin" }
    }
  }

  motion.tally(recusals).outcome(quorum, votes_needed)
}

test "a majority of those who remain can fall short" {
  expect outcome_of("yyynn", 3, 3) == :approved
  expect outcome_of("yyyrr", 3, 3) == :approved
  expect outcome_of("yynrr", 3, 3) == :denied
  expect outcome_of("yyyrr", 3, 4) == :denied
  expect outcome_of("yynn", 3, 3) == :denied
}

test "only members who vote and haven't stepped aside make a quorum" {
  for board in ["", "yyrrr", "yy---", "yyYNN", "rrrrr"] { expect outcome_of(board, 3, 2) is none }
  expect outcome_of("yynrr", 3, 2) == :approved
}

test "a vote stops counting when its member steps aside" {
  expect outcome_of("yyYnn", 3, 3) == :denied
}

test "a roll is full at 100, counting those who have stepped aside" {
  members = List.filled_by(101, seat => Person { id: "{seat}", name: "member {seat}" })
  var motion = Motion(members[..99], []), recusals = Map<Text, Recusal>()
  recusals["0"] = Recusal { member: "member 0", reason: "A cousin" }
  motion.add_to_roll(members[99], recusals)
  expect motion.add_to_roll(members[100], recusals) fails error.Error { status: 409, .. }
  expect motion.present.size == 100
}
