// Who may withdraw a case once the board has begun to vote.
import server/scenarios { anonymous, day, wait }
import ./town_hall {
  cast_votes, open_office, recuses, refusal, standing, votes, with_same_day_hearings, withdraws,
}

const three: List<Text> = ["m1", "m2", "m3"]

test "an applicant can't escape a lost vote while a forgotten neighbor's notice is logged"
    with scenarios {
  with_same_day_hearings(() => {
    office = open_office()
    (board, case) = (office.seat_board(), office.open_vote(three))
    cast_votes(board, case, no: ["m1", "m2", "m3"])
    expect office.add_neighbor(case, "C").status() == 200

    history = anonymous().get("{case}/history").body
    expect refusal(withdraws(office.ann, case)) == "409 vote_begun"
    expect refusal(withdraws(board["m1"], case)) == "403 not_your_case"
    expect anonymous().get("{case}/history").body == history

    expect office.notify(case, ["C"], "2027-03-01").status() == 200
    expect standing(office.decide(case)) == "denied 0 to 3"
    expect refusal(withdraws(office.ann, case)) == "409 case_closed"
  })
}

test "an applicant can't leave before a late member restores the quorum" with scenarios {
  with_same_day_hearings(() => {
    office = open_office()
    (board, case) = (office.seat_board(), office.open_vote(three))
    cast_votes(board, case, no: ["m1", "m2"])
    expect recuses(board["m3"], case).status() == 200
    expect refusal(withdraws(office.ann, case)) == "409 vote_begun"

    expect office.add_to_roll(case, "m4").status() == 200
    expect votes(board["m4"], case, "yes").status() == 200
    expect standing(office.decide(case)) == "denied 1 to 2"
  })
}

test "one vote binds the applicant after the day too, until the clerk ends the hearing"
    with scenarios {
  with_same_day_hearings(() => {
    office = open_office()
    board = office.seat_board()
    (unvoted, second, third) =
      (office.open_vote(three), office.open_vote(three), office.open_vote(three))
    expect withdraws(office.ann, unvoted).status() == 200
    for case in [second, third] { expect votes(board["m1"], case, "no").status() == 200 }

    wait(day)
    for case in [second, third] {
      expect refusal(withdraws(office.ann, case)) == "409 vote_begun"
    }

    expect withdraws(office.clerk, second).status() == 200
    expect office.postpone(third).status() == 200
    expect withdraws(office.ann, third).status() == 200
  })
}

test "an applicant who has another role is still bound by a vote, unless they're a clerk"
    with scenarios {
  with_same_day_hearings(() => {
    office = open_office()
    (board, case) = (office.seat_board(), office.open_vote(three))
    expect votes(board["m1"], case, "no").status() == 200
    expect town_hall.set_role(office.admin, "ann", "clerk").status() == 200
    expect refusal(withdraws(office.ann, case)) == "409 vote_begun"

    wait(day)
    expect town_hall.set_role(office.admin, "ann", "board_member").status() == 200
    expect refusal(withdraws(office.ann, case)) == "409 vote_begun"
    expect town_hall.set_role(office.admin, "ann", "clerk").status() == 200
    expect withdraws(office.ann, case).status() == 200
  })
}
