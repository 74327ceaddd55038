import server/scenarios { anonymous, day, wait }
import ./town_hall {
  cast_votes, everyone, open_office, recuses, refusal, standing, votes, votes_on, with_rules,
  with_same_day_hearings, with_server, with_seven_members, withdraws,
}

test "a motion needs the hearing's day, valid notice and a quorum of the board" with scenarios {
  with_server(() => {
    office = open_office()
    (board, case) = (office.seat_board(), office.file("12-40"))
    expect office.schedule(case, "2027-03-11").status() == 200
    expect refusal(office.put_motion(case)) == "409 not_hearing_day"

    wait(day * 10)
    expect refusal(office.put_motion(case)) == "409 invalid_notice"
    expect office.notify(case, ["12-39", "12-41"], "2027-03-01").status() == 200
    expect refusal(votes(board["m1"], case, "yes")) == "409 no_motion"
    for stranger in ["cleo", "nobody"] {
      expect refusal(office.put_motion(case, ["m1", "m2", stranger])) == "409 not_on_board"
    }

    expect refusal(office.put_motion(case, ["m1", "m2", "M2"])) == "409 no_quorum"
    expect recuses(board["m3"], case).status() == 200
    expect refusal(office.put_motion(case, ["m1", "m2", "m3"])) == "409 no_quorum"

    expect town_hall.set_role(office.admin, "ann", "board_member").status() == 200
    expect refusal(office.put_motion(case, ["m1", "m2", "ann"])) == "409 own_case"
    expect office.put_motion(case).int_at("hearing.motion.roll.size") == 5
  })
}

test "a member on the roll votes once, on the day, unless they've stepped aside" with scenarios {
  with_server(() => {
    office = open_office()
    (board, case) = (office.seat_board(), office.reach_hearing())
    expect office.put_motion(case).status() == 200
    expect office.put_motion(case, ["m1", "m2", "m3", "m4"]).status() == 200
    expect refusal(votes(board["m5"], case, "yes")) == "409 not_present"
    expect recuses(board["m4"], case).text_at("recusals.0.member") == "m4"
    expect refusal(recuses(board["m4"], case)) == "409 recused"
    expect refusal(votes(board["m4"], case, "yes")) == "409 recused"

    expect votes(board["m1"], case, "no").int_at("hearing.motion.no") == 1
    expect refusal(votes(board["m1"], case, "yes")) == "409 already_voted"
    expect refusal(office.put_motion(case)) == "409 vote_begun"

    wait(day)
    expect town_hall.set_role(office.admin, "m2", "applicant").status() == 200
    expect refusal(votes(board["m2"], case, "yes")) == "403 wrong_role"
    expect refusal(votes(board["m3"], case, "yes")) == "409 not_hearing_day"
  })
}

test "a vote can't be dodged, but one without a quorum is postponed, keeping its recusals"
    with scenarios {
  with_server(() => {
    office = open_office()
    (board, case) = (office.seat_board(), office.reach_hearing())
    expect office.put_motion(case, ["m1", "m2", "m3"]).status() == 200
    voters = each(2, 3)
    for name in everyone[..voters] {
      expect votes(board[name], case, "no").status() == 200
      expect refusal(recuses(board[name], case)) == "409 already_voted"
      expect refusal(office.postpone(case)) == "409 vote_begun"
      expect refusal(withdraws(office.ann, case)) == "409 vote_begun"
    }

    if voters == 3 { return }
    expect recuses(board["m3"], case).int_at("hearing.motion.no") == 2
    expect office.postpone(case).status() == 200
    again = office.schedule(case, "2027-03-21")
    expect again.json_at("hearing.motion") == "null" and again.text_at("recusals.0.member") == "m3"
  })
}

test "two to one is a denial after two recusals, and a decision is final" with scenarios {
  with_server(() => {
    office = open_office()
    (board, case) = (office.seat_board(), office.reach_hearing())
    expect refusal(office.decide(case)) == "409 no_motion"
    expect office.put_motion(case).status() == 200
    for name in ["m4", "m5"] { expect recuses(board[name], case).status() == 200 }
    cast_votes(board, case, yes: ["m1", "m2"])
    expect refusal(office.decide(case)) == "409 voting_open"

    (last_vote, outcome) = each(("no", "denied"), ("yes", "approved"))
    expect votes(board["m3"], case, last_vote).status() == 200
    decided = office.decide(case)
    expect decided.text_at("status") == outcome and decided.text_at("decided_on") == "2027-03-11"
    for reply in [office.decide(case), office.postpone(case), recuses(board["m1"], case)] {
      expect refusal(reply) == "409 case_closed"
    }
  })
}

test "a member who never votes holds up the decision only until the day ends" with scenarios {
  with_server(() => {
    office = open_office()
    (board, case, voters) = (office.seat_board(), office.reach_hearing(), each(2, 3))
    expect office.put_motion(case).status() == 200
    cast_votes(board, case, yes: everyone[..voters])
    expect refusal(office.decide(case)) == "409 voting_open"

    wait(day)
    if voters == 3 {
      expect refusal(office.postpone(case)) == "409 vote_begun"
      expect office.decide(case).text_at("status") == "approved"
    } else {
      expect refusal(office.decide(case)) == "409 no_quorum"
      expect office.postpone(case).status() == 200
    }
  })
}

test "a neighbor who turns out to have been missed stops even a unanimous vote" with scenarios {
  with_server(() => {
    office = open_office()
    (board, case) = (office.seat_board(), office.reach_hearing())
    expect office.put_motion(case).status() == 200
    cast_votes(board, case, yes: everyone)
    expect office.add_neighbor(case, "7").status() == 200
    expect refusal(office.decide(case)) == "409 invalid_notice"
    expect office.notify(case, ["7"], "2027-03-02").status() == 200
    expect refusal(office.decide(case)) == "409 invalid_notice"
    expect office.postpone(case).status() == 200
  })
}

test "members finish their vote while the clerk looks for a notice" with scenarios {
  with_server(() => {
    office = open_office()
    (board, case) = (office.seat_board(), office.reach_hearing())
    expect office.put_motion(case).status() == 200
    cast_votes(board, case, yes: ["m1", "m2"], no: ["m3"])
    expect office.add_neighbor(case, "7").status() == 200
    last_votes = ["m4", "m5"].map(name => votes(board[name], case, "yes").status())

    wait(day)
    expect refusal(office.decide(case)) == "409 invalid_notice"
    expect office.notify(case, ["7"], "2027-03-01").status() == 200
    expect office.decide(case).text_at("status") == "approved"
    expect last_votes == [200, 200]
  })
}

test "however and whenever notice is put in doubt, once it's mended the whole board's vote decides"
    with scenarios {
  (votes_before, is_mended_next_day) = (each(0..5), each(false, true))
  (route, doubt, mend_route, mend) = each(
    ("neighbors", `{"neighbors":["7"]}`, "notices", `{"neighbors":["7"],"sent_on":"2027-03-01"}`),
    (
      "notice-corrections",
      `{"neighbor":"12-39","reason":"No receipt"}`,
      "notices",
      `{"neighbors":["12-39"],"sent_on":"2027-03-01"}`,
    ),
    (
      "notice-corrections",
      `{"neighbor":"12-39","sent_on":"2027-03-02","reason":"Postmark"}`,
      "notice-corrections",
      `{"neighbor":"12-39","sent_on":"2027-03-01","reason":"Misread"}`,
    ),
  )
  with_server(() => {
    office = open_office()
    (board, case) = (office.seat_board(), office.reach_hearing())
    expect office.put_motion(case).status() == 200
    for seat, vote in ["no", "yes", "no", "yes", "yes"] {
      if seat == votes_before {
        expect office.clerk.post("{case}/{route}", doubt).text_at("hearing.validity") == "invalid"
      }

      expect votes(board[everyone[seat]], case, vote).status() == 200
    }

    if is_mended_next_day { wait(day) }
    expect refusal(office.decide(case)) == "409 invalid_notice"
    expect office.clerk.post("{case}/{mend_route}", mend).status() == 200
    expect office.decide(case).text_at("status") == "approved"
  })
}

test "a decision goes by the town's own quorum and votes needed, whichever is larger"
    with scenarios {
  (quorum, votes_needed, ballots, answer) = each(
    (3, 4, "yyynn", "denied"),
    (3, 4, "yyy", "denied"),
    (3, 4, "yyyyn", "approved"),
    (4, 2, "yynn", "approved"),
    (4, 2, "ynnn", "denied"),
    (4, 2, "yyy", "no_quorum"),
  )
  with_rules(notice_days: 10, quorum, votes_needed, () => {
    office = open_office()
    (board, case) = (office.seat_board(), office.reach_hearing())
    opened = office.put_motion(case)
    expect opened.int_at("hearing.quorum") == quorum
    expect opened.int_at("hearing.votes_needed") == votes_needed
    for seat, ballot in ballots.bytes {
      expect votes(board[everyone[seat]], case, if ballot == 'y' { "yes" } else { "no" }).status()
        == 200
    }

    wait(day)
    decision = office.decide(case)
    expect decision.text_at(if decision.status() == 200 { "status" } else { "error" }) == answer
  })
}

test "three to four approves, if three votes are needed" with scenarios {
  with_seven_members((office, board) => {
    case = office.open_vote(board.keys())
    cast_votes(board, case, yes: ["m1", "m2", "m3"], no: ["m4", "m5", "m6", "m7"])
    expect standing(office.decide(case)) == "approved 3 to 4"
  })
}

test "a member can't undo an approval by stepping aside after their vote" with scenarios {
  with_same_day_hearings(() => {
    office = open_office()
    (board, case) = (office.seat_board(), office.open_vote())
    cast_votes(board, case, yes: ["m1", "m2", "m3"])
    expect refusal(recuses(board["m1"], case)) == "409 already_voted"
    cast_votes(board, case, no: ["m4", "m5"])

    wait(day * 2)
    expect refusal(recuses(board["m1"], case)) == "409 already_voted"
    decided = office.decide(case)
    expect standing(decided) == "approved 3 to 2" and decided.int_at("recusals.size") == 0
    expect not anonymous().get("{case}/history").contains("recused")
  })
}

test "a member who hasn't voted can break the quorum, and one who has waits for a postponement"
    with scenarios {
  with_same_day_hearings(() => {
    office = open_office()
    (board, case) = (office.seat_board(), office.open_vote(["m1", "m2", "m3"]))
    cast_votes(board, case, no: ["m1", "m2"])
    expect recuses(board["m3"], case).status() == 200
    expect refusal(office.decide(case)) == "409 no_quorum"
    expect refusal(recuses(board["m1"], case)) == "409 already_voted"

    expect office.postpone(case).status() == 200
    shown = recuses(board["m1"], case)
    expect shown.int_at("recusals.size") == 2
    expect shown.text_at("recusals.0.member") == "m3" and shown.text_at("recusals.1.member") == "m1"
  })
}

test "a vote on conditions that were replaced is refused, and the member can vote again"
    with scenarios {
  with_same_day_hearings(() => {
    office = open_office()
    (board, case) = (office.seat_board(), office.open_vote())
    expect office.put_motion(case, conditions: ["No higher than 8 feet"]).status() == 200
    history = anonymous().get("{case}/history")
    expect refusal(votes_on(board["m1"], case, "yes", ["No higher than 6 feet"]))
      == "409 motion_changed"
    expect refusal(votes_on(board["m1"], case, "yes", [])) == "409 motion_changed"
    expect anonymous().get("{case}/history").body == history.body

    expect votes_on(board["m1"], case, "yes", ["No higher than 8 feet"]).status() == 200
    expect anonymous().get("{case}/history").json_at("items.{history.int_at("items.size")}.event")
      == `{"type":"voted","vote":"yes"}`
    cast_votes(board, case, yes: ["m2", "m3"], no: ["m4", "m5"])
    expect standing(office.decide(case)) == "approved 3 to 2"
    parcel = anonymous().get("/parcels/12-40")
    expect parcel.int_at("conditions.size") == 1
    expect parcel.text_at("conditions.0.text") == "No higher than 8 feet"
  })
}

test "a vote's conditions have to match exactly, and any other refusal comes first" with scenarios {
  with_same_day_hearings(() => {
    office = open_office()
    (board, case) = (office.seat_board(), office.reach_hearing_today())
    expect refusal(votes_on(board["m1"], case, "no", [])) == "409 no_motion"
    expect office.put_motion(case, ["m1", "m2", "m3", "m4"], ["A", "B"]).status() == 200
    others: List<List<Text>> = [["B", "A"], ["A"], ["A", "B", "B"], ["a", "B"], ["A", "B "], [""]]
    for other in others {
      expect refusal(votes_on(board["m1"], case, "no", other)) == "409 motion_changed"
    }

    expect board["m1"].post("{case}/votes", `{"vote":"no","conditions":null}`).status() == 400
    expect votes_on(board["m1"], case, "no", ["A", "B"]).status() == 200
    expect recuses(board["m2"], case).status() == 200
    expect refusal(votes_on(board["m1"], case, "no", [])) == "409 already_voted"
    expect refusal(votes_on(board["m2"], case, "no", [])) == "409 recused"
    expect refusal(votes_on(board["m5"], case, "no", [])) == "409 not_present"
    expect refusal(votes_on(office.clerk, case, "no", [])) == "403 wrong_role"

    wait(day)
    expect refusal(votes_on(board["m3"], case, "no", [])) == "409 not_hearing_day"
  })
}
