// Members who come late, or were left off the roll.
import server/scenarios { anonymous, day, kill, start, wait }
import ./town_hall {
  cast_votes, everyone, on_first_night, recuses, refusal, reviews, roll_in, set_role, sign_up,
  standing, votes, with_seven_members,
}

test "a member who comes after the first vote is added, and their vote decides" with scenarios {
  on_first_night((office, board, case) => {
    expect office.put_motion(case, everyone[..4]).status() == 200
    expect votes(board["m1"], case, "yes").status() == 200
    expect refusal(votes(board["m5"], case, "yes")) == "409 not_present"

    shown = office.add_to_roll(case, "m5")
    expect shown.status() == 200 and roll_in(shown) == everyone
    expect standing(shown) == "scheduled 1 to 0"
    expect shown.text_at("hearing.motion.roll.0.vote") == "yes"
    expect shown.json_at("hearing.motion.conditions") == `["No higher than 6 feet"]`
    expect shown.int_at("hearing.quorum") == 3 and shown.int_at("hearing.votes_needed") == 3

    history = anonymous().get("{case}/history")
    expect history.int_at("items.size") == 6
    expect history.text_at("items.5.by") == "cleo" and history.text_at("items.5.role") == "clerk"
    entry = `{"type":"arrived","member":{"id":"ID","name":"m5"}}`
    expect history.json_at("items.5.event")
      == entry.replace("ID", history.text_at("items.5.event.member.id"))

    cast_votes(board, case, yes: ["m2", "m5"], no: ["m3", "m4"])
    expect standing(office.decide(case)) == "approved 3 to 2"
    expect anonymous().get("/parcels/12-40").text_at("conditions.0.text") == "No higher than 6 feet"
  })
}

test "an arrival opens the vote again, until the day ends" with scenarios {
  on_first_night((office, board, case) => {
    expect office.put_motion(case, ["m2", "m3", "m4"]).status() == 200
    cast_votes(board, case, yes: ["m2", "m3"])
    expect votes(board["m4"], case, "no").json_at("hearing.is_voting_open") == "false"

    shown = office.add_to_roll(case, "m1")
    expect roll_in(shown) == ["m2", "m3", "m4", "m1"]
    expect shown.json_at("hearing.is_voting_open") == "true"
    expect refusal(office.decide(case)) == "409 voting_open"
    expect refusal(set_role(office.admin, "m1", "applicant")) == "409 voting_open"

    kill()
    start([])
    expect anonymous().get(case).body == shown.body

    wait(day)
    expect refusal(office.add_to_roll(case, "m5")) == "409 not_hearing_day"
    expect standing(office.decide(case)) == "denied 2 to 1"
  })
}

test "only a member who could sit is added, and a refusal leaves no trace" with scenarios {
  on_first_night((office, board, case) => {
    expect refusal(office.add_to_roll(case, "m4")) == "409 no_motion"
    expect office.put_motion(case, everyone[..3]).status() == 200
    shown = recuses(board["m5"], case)
    expect refusal(board["m4"].post("{case}/arrivals", `{"member":"m4"}`)) == "403 wrong_role"

    expect set_role(office.admin, "ann", "board_member").status() == 200
    for (name, answer) in [
      ("M1", "409 already_present"),
      ("m5", "409 recused"),
      ("nobody", "409 not_on_board"),
      ("cleo", "409 not_on_board"),
      ("ann", "409 own_case"),
    ] {
      expect refusal(office.add_to_roll(case, name)) == answer
    }

    for bad in [`{}`, `{"member":null}`, `{"member":" "}`, `{"member":["m4"]}`] {
      expect office.clerk.post("{case}/arrivals", bad).status() == 400
    }

    expect anonymous().get(case).body == shown.body
    expect anonymous().get("{case}/history").int_at("items.size") == 5

    expect office.postpone(case).status() == 200
    expect refusal(office.add_to_roll(case, "m4")) == "409 not_scheduled"
  })
}

test "an arrival can mend a broken quorum, and then the votes bind" with scenarios {
  on_first_night((office, board, case) => {
    expect office.put_motion(case, everyone[..3]).status() == 200
    cast_votes(board, case, yes: ["m1", "m2"])
    expect recuses(board["m3"], case).status() == 200
    expect refusal(office.decide(case)) == "409 no_quorum"

    expect office.add_to_roll(case, "m4").status() == 200
    expect refusal(office.postpone(case)) == "409 vote_begun"
    expect votes(board["m4"], case, "yes").status() == 200
    expect standing(office.decide(case)) == "approved 3 to 0"
    expect refusal(office.add_to_roll(case, "m5")) == "409 case_closed"
  })
}

test "a new motion has only the roll that it names" with scenarios {
  on_first_night((office, board, case) => {
    expect office.put_motion(case, everyone[..3]).status() == 200
    expect office.add_to_roll(case, "m4").status() == 200
    expect office.put_motion(case, everyone[..3]).status() == 200
    expect refusal(votes(board["m4"], case, "yes")) == "409 not_present"
    expect office.add_to_roll(case, "m4").status() == 200
  })
}

test "the history shows an added member as it does one on a motion's roll" with scenarios {
  on_first_night((office, _, case) => {
    expect office.put_motion(case, everyone[..3]).status() == 200
    expect roll_in(office.add_to_roll(case, "M4")) == everyone[..4]
    expect office.put_motion(case, everyone).status() == 200
    history = anonymous().get("{case}/history")
    expect history.json_at("items.4.event.member") == history.json_at("items.5.event.present.3")
  })
}

test "a member is added while notice is out of order, and the decision waits" with scenarios {
  on_first_night((office, board, case) => {
    expect office.put_motion(case, everyone[..3]).status() == 200
    cast_votes(board, case, yes: ["m1", "m2", "m3"])
    expect office.correct_notice(case, "B", "2027-03-08").text_at("hearing.validity") == "invalid"

    expect office.add_to_roll(case, "m4").status() == 200
    expect votes(board["m4"], case, "no").status() == 200
    expect refusal(office.decide(case)) == "409 invalid_notice"
    expect office.correct_notice(case, "B", "2027-03-05").status() == 200
    expect standing(office.decide(case)) == "approved 3 to 1"
  })
}

test "a member who missed a night is only added once they've reviewed its record" with scenarios {
  on_first_night((office, board, case) => {
    expect office.continue_to(case, "2027-03-22", everyone[..3]).status() == 200
    wait(day * 7)
    expect office.put_motion(case, everyone[..3]).status() == 200
    cast_votes(board, case, yes: ["m1", "m2"], no: ["m3"])
    expect recuses(board["m5"], case).status() == 200
    expect refusal(office.add_to_roll(case, "m5")) == "409 recused"
    expect refusal(office.add_to_roll(case, "m4")) == "409 missed_sitting"
    expect refusal(votes(board["m4"], case, "yes")) == "409 not_present"

    expect reviews(board["m4"], case, "2027-03-15").status() == 200
    expect office.add_to_roll(case, "m4").status() == 200
    expect votes(board["m4"], case, "yes").status() == 200
    expect standing(office.decide(case)) == "approved 3 to 1"
  })
}

test "someone who is seated after the vote began can be added, and their vote decides"
    with scenarios {
  with_seven_members((office, board) => {
    (bo, case) = (sign_up("bo"), office.open_vote(["m1", "m2", "m3"]))
    cast_votes(board, case, yes: ["m1", "m2"], no: ["m3"])
    expect refusal(office.add_to_roll(case, "bo")) == "409 not_on_board"

    expect set_role(office.admin, "bo", "board_member").status() == 200
    expect office.add_to_roll(case, "bo").status() == 200
    expect votes(bo, case, "yes").status() == 200
    expect standing(office.decide(case)) == "approved 3 to 1"
  })
}
