// Hearings that take several nights.
import json
import time { Date }
import server/scenarios { anonymous, day, hour, kill, start, wait }
import ./town_hall {
  Office, cast_votes, everyone, on_first_night, open_office, recuses, refusal, reviews, standing,
  votes, with_server, with_seven_members, withdraws,
}

// A session lasts 30 days.
fn signed_in_again(office: Office) -> Office {
  Office { ..office, clerk: town_hall.logged_in("cleo") }
}

test "a continued hearing has a new date and venue, and keeps its notice and its rules"
    with scenarios {
  on_first_night((office, board, case) => {
    shown = office.continue_to(case, "2027-03-22", everyone)
    expect shown.status() == 200 and shown.text_at("status") == "scheduled"
    expect shown.text_at("hearing.date") == "2027-03-22"
    expect shown.text_at("hearing.venue") == "Library"
    expect shown.text_at("hearing.noticed_date") == "2027-03-15"
    expect shown.text_at("hearing.notice_deadline") == "2027-03-05"
    expect shown.text_at("hearing.validity") == "valid"
    sittings = `[{"date":"2027-03-15","venue":"Town Hall, 7 pm",`
      + `"present":["m1","m2","m3","m4","m5"],"reviewed_by":[]}]`
    expect shown.json_at("hearing.sittings") == sittings
    expect refusal(office.put_motion(case, everyone)) == "409 not_hearing_day"
    expect refusal(office.continue_to(case, "2027-03-29", everyone)) == "409 not_hearing_day"

    kill()
    start(["QUORUM=5", "VOTES_NEEDED=5"])
    wait(day * 7)
    expect office.put_motion(case, everyone[..3]).status() == 200
    cast_votes(board, case, yes: ["m1", "m2", "m3"])
    decided = office.decide(case)
    expect standing(decided) == "approved 3 to 0"
    expect decided.json_at("hearing.sittings") == sittings
  })
}

test "every list has a continued case once, at its new date and venue" with scenarios {
  with_server(() => {
    (office, guest) = (open_office(), anonymous())
    (case, other) = (office.file("12-40"), office.file("12-40"))
    expect office.schedule(case, "2027-03-15").json_at("hearing.sittings") == "[]"
    expect office.schedule(other, "2027-03-20").text_at("hearing.noticed_date") == "2027-03-20"
    expect office.notify(case, ["12-39", "12-41"], "2027-03-01").status() == 200
    wait(day * 14)
    expect office.continue_to(case, "2027-03-22", []).status() == 200

    for (path, at) in [
      ("/hearings", 1),
      ("/cases", 0),
      ("/cases?status=scheduled", 0),
      ("/parcels/12-40/cases", 0),
      ("/accounts/ann/cases", 0),
    ] {
      listed = guest.get(path)
      expect listed.int_at("items.size") == 2
      expect "/cases/{listed.text_at("items.{at}.id")}" == case
      expect listed.text_at("items.{at}.hearing_on") == "2027-03-22"
      expect listed.text_at("items.{at}.venue") == "Library"
    }
  })
}

test "a night without a quorum is continued with nobody present, by 1 to 90 days" with scenarios {
  on_first_night((office, board, case) => {
    expect refusal(office.continue_to(case, "2027-03-22", ["m1", "m2"])) == "409 no_quorum"
    for date in ["2027-03-15", "2027-03-14", "0001-01-01"] {
      expect refusal(office.continue_to(case, date, [])) == "409 too_soon"
    }

    for date in ["2027-06-14", "9999-12-31"] {
      expect refusal(office.continue_to(case, date, [])) == "409 too_far"
    }

    expect office.continue_to(case, "2027-06-13", []).json_at("hearing.sittings.0.present") == "[]"
    expect refusal(reviews(board["m1"], case, "2027-03-15")) == "409 no_such_sitting"

    wait(day * 90)
    in_june = signed_in_again(office)
    expect in_june.put_motion(case, everyone).status() == 200
  })
}

test "a sitting's roll is read as a motion's is, and goes in the history like one" with scenarios {
  on_first_night((office, board, case) => {
    expect recuses(board["m5"], case).status() == 200
    expect town_hall.set_role(office.admin, "ann", "board_member").status() == 200
    rolls: List<(List<Text>, Text)> = [
      (["m1", "m2", "cleo"], "409 not_on_board"),
      (["m1", "m2", "nobody"], "409 not_on_board"),
      (["m1", "m2", "ann"], "409 own_case"),
      (["m1", "m2", "M2"], "409 no_quorum"),
      (["m1", "m2", "m5"], "409 no_quorum"),
      (["m5"], "409 no_quorum"),
    ]
    for (present, answer) in rolls {
      expect refusal(office.continue_to(case, "2027-03-22", present)) == answer
    }

    roll: List<Text> = ["m5", "M3", "m1", "m3", "m2"]
    expect office.put_motion(case, roll).status() == 200
    expect office.continue_to(case, "2027-03-22", roll).json_at("hearing.sittings.0.present")
      == `["m5","m3","m1","m2"]`
    history = anonymous().get("{case}/history")
    entry = `{"type":"continued","date":"2027-03-22","venue":"Library","reason":"It's late","present":ROLL}`
    expect history.json_at("items.5.event")
      == entry.replace("ROLL", history.json_at("items.4.event.present"))
  })
}

test "a continuance needs all four fields within their limits, and a scheduled case"
    with scenarios {
  on_first_night((office, _, case) => {
    body = `{"date":"2027-03-22","venue":"Library","reason":"Late","present":[]}`
    for bad in [
      body.replace(`,"present":[]`, ""),
      body.replace("[]", "null"),
      body.replace("[]", json.encode(List.filled<Text>(101, "m1"))),
      body.replace("03-22", "02-30"),
      body.replace("Library", "v".repeat(201)),
      body.replace("Late", " "),
      body.replace("Late", "r".repeat(2_001)),
    ] {
      expect office.clerk.post("{case}/continuance", bad).status() == 400
    }

    expect office.postpone(case).status() == 200
    expect refusal(office.clerk.post("{case}/continuance", body)) == "409 not_scheduled"
    expect withdraws(office.ann, case).status() == 200
    expect refusal(office.clerk.post("{case}/continuance", body)) == "409 case_closed"
  })
}

test "a motion without votes lapses, and a vote stops a continuance" with scenarios {
  on_first_night((office, board, case) => {
    expect office.put_motion(case, everyone).status() == 200
    expect office.continue_to(case, "2027-03-22", everyone).json_at("hearing.motion") == "null"

    wait(day * 7)
    expect refusal(votes(board["m1"], case, "no")) == "409 no_motion"
    expect office.put_motion(case, everyone).status() == 200
    expect votes(board["m1"], case, "no").status() == 200
    expect refusal(office.continue_to(case, "2027-03-29", everyone)) == "409 vote_begun"
    expect refusal(town_hall.set_role(office.admin, "m5", "applicant")) == "409 voting_open"
  })
}

test "a night with a motion standing can't be continued with nobody present" with scenarios {
  on_first_night((office, _, case) => {
    _ = town_hall.appoint(office.admin, "m6", "board_member")
    shown = office.put_motion(case, everyone[..3]).body
    history = anonymous().get("{case}/history").body
    expect refusal(office.continue_to(case, "2027-03-15", [])) == "409 too_soon"
    expect refusal(office.continue_to(case, "2027-06-14", [])) == "409 too_far"
    expect refusal(office.continue_to(case, "2027-03-16", [])) == "409 case_was_heard"
    expect anonymous().get(case).body == shown
    expect anonymous().get("{case}/history").body == history
    expect office.continue_to(case, "2027-03-16", everyone[..3]).status() == 200

    wait(day)
    expect refusal(office.put_motion(case, ["m4", "m5", "m6"])) == "409 missed_sitting"
    expect office.continue_to(case, "2027-03-17", []).status() == 200
  })
}

test "if recusals leave a motion no quorum to list, the clerk can still postpone" with scenarios {
  on_first_night((office, board, case) => {
    expect office.put_motion(case, everyone[..3]).status() == 200
    for name in everyone[..each(1, 3)] { expect recuses(board[name], case).status() == 200 }
    expect refusal(office.continue_to(case, "2027-03-16", everyone[..3])) == "409 no_quorum"
    expect refusal(office.continue_to(case, "2027-03-16", [])) == "409 case_was_heard"
    expect office.postpone(case).status() == 200
  })
}

test "notice is judged against the first date, even if it's corrected or added later"
    with scenarios {
  on_first_night((office, _, case) => {
    expect office.continue_to(case, "2027-03-22", everyone).status() == 200
    wait(day)
    corrected = office.correct_notice(case, "B", "2027-03-08")
    expect corrected.text_at("hearing.notices.1.status") == "late"
    expect corrected.text_at("hearing.validity") == "invalid"

    wait(day * 6)
    expect refusal(office.put_motion(case, everyone)) == "409 invalid_notice"
    expect refusal(office.continue_to(case, "2027-03-29", everyone)) == "409 invalid_notice"
    expect office.correct_notice(case, "B", "2027-03-05").status() == 200
    expect office.put_motion(case, everyone).status() == 200

    expect office.add_neighbor(case, "C").status() == 200
    expect office.notify(case, ["C"], "2027-03-06").text_at("hearing.notices.2.status") == "late"
  })
}

test "a date that passes takes a postponement, and the next is a new hearing" with scenarios {
  on_first_night((office, _, case) => {
    expect office.continue_to(case, "2027-03-22", everyone[..3]).status() == 200
    wait(day * 8)
    expect refusal(office.continue_to(case, "2027-03-29", everyone)) == "409 not_hearing_day"
    expect office.postpone(case).status() == 200

    again = office.schedule(case, "2027-04-05", [])
    expect town_hall.neighbors_in(again) == ["A", "B"]
    for at in 0..2 {
      expect again.text_at("hearing.notices.{at}.status") == "missing"
    }

    expect again.text_at("hearing.noticed_date") == "2027-04-05"
    expect again.json_at("hearing.sittings") == "[]"
    expect office.notify(case, ["A", "B"], "2027-03-23").status() == 200

    wait(day * 13)
    in_april = signed_in_again(office)
    expect in_april.put_motion(case, everyone).status() == 200
    expect anonymous().get("{case}/history").text_at("items.3.event.type") == "continued"
  })
}

fn after_first_night(days: Int) -> Text {
  "{Date.of(2027, 3, 15)?.plus_days(days) else panic("that's a date")}"
}

test "a hearing is continued at most 20 times" with scenarios {
  on_first_night((office, _, case) => {
    late = signed_in_again(office)
    for night in 1..=20 {
      expect late.continue_to(case, after_first_night(night), []).int_at("hearing.sittings.size")
        == night
      wait(day)
    }

    expect refusal(late.continue_to(case, "2027-04-05", [])) == "409 too_many_sittings"
    expect late.put_motion(case, everyone).status() == 200
    expect refusal(late.continue_to(case, "2027-04-05", [])) == "409 too_many_sittings"
  })
}

test "a sitting can be continued until midnight in the town" with scenarios {
  on_first_night((office, _, case) => {
    is_past_midnight = each(false, true)
    wait(hour * if is_past_midnight { 19 } else { 18 })  // from just after 5, in summer time
    reply = office.continue_to(case, "2027-03-16", everyone)
    if is_past_midnight {
      expect refusal(reply) == "409 not_hearing_day"
    } else {
      expect reply.text_at("hearing.sittings.0.date") == "2027-03-15"
    }
  })
}

test "a member who missed a night votes once they've reviewed its record" with scenarios {
  on_first_night((office, board, case) => {
    expect office.continue_to(case, "2027-03-22", everyone[..4]).status() == 200
    wait(day * 7)
    expect refusal(office.put_motion(case, everyone)) == "409 missed_sitting"
    expect refusal(reviews(office.clerk, case, "2027-03-15")) == "403 wrong_role"
    expect refusal(reviews(board["m1"], case, "2027-03-15")) == "409 already_heard"
    expect refusal(reviews(board["m5"], case, "2027-03-22")) == "409 no_such_sitting"

    expect reviews(board["m5"], case, "2027-03-15").json_at("hearing.sittings.0.reviewed_by")
      == `["m5"]`
    history = anonymous().get("{case}/history")
    expect history.json_at("items.4.event") == `{"type":"record_reviewed","date":"2027-03-15"}`
    expect history.text_at("items.4.by") == "m5"
    expect refusal(reviews(board["m5"], case, "2027-03-15")) == "409 already_heard"

    expect office.put_motion(case, everyone).status() == 200
    cast_votes(board, case, yes: ["m1", "m2"], no: ["m3", "m4"])
    expect votes(board["m5"], case, "yes").status() == 200
    expect standing(office.decide(case)) == "approved 3 to 2"
  })
}

test "each missed night needs its own review, and the votes needed don't drop without one"
    with scenarios {
  on_first_night((office, board, case) => {
    expect office.continue_to(case, "2027-03-22", ["m1", "m2", "m3"]).status() == 200
    wait(day * 7)
    expect office.continue_to(case, "2027-03-29", ["m1", "m2", "m4"], venue: "School")
        .json_at("hearing.sittings.1")
      == `{"date":"2027-03-22","venue":"Library","present":["m1","m2","m4"],"reviewed_by":[]}`
    expect reviews(board["m5"], case, "2027-03-15").status() == 200
    expect reviews(board["m4"], case, "2027-03-15").json_at("hearing.sittings.0.reviewed_by")
      == `["m5","m4"]`
    expect recuses(board["m3"], case).status() == 200
    expect refusal(reviews(board["m3"], case, "2027-03-22")) == "409 recused"

    wait(day * 7)
    expect refusal(office.put_motion(case, everyone)) == "409 missed_sitting"
    expect office.put_motion(case, everyone[..4]).status() == 200
    cast_votes(board, case, yes: ["m1", "m2"], no: ["m4"])
    expect standing(office.decide(case)) == "denied 2 to 1"
  })
}

test "a member who is appointed later has to review too, and a motion's other refusals come first"
    with scenarios {
  on_first_night((office, board, case) => {
    expect office.continue_to(case, "2027-03-22", everyone).status() == 200
    newcomer = town_hall.appoint(office.admin, "m6", "board_member")
    roll: List<Text> = ["m1", "m2", "m6"]
    expect refusal(office.put_motion(case, roll)) == "409 not_hearing_day"

    wait(day * 7)
    expect refusal(office.put_motion(case, roll)) == "409 missed_sitting"
    expect refusal(office.put_motion(case, roll[1..])) == "409 no_quorum"
    expect office.put_motion(case, everyone).status() == 200
    expect votes(board["m1"], case, "yes").status() == 200
    expect refusal(office.put_motion(case, roll)) == "409 vote_begun"
    expect office.correct_notice(case, "B", "2027-03-08").status() == 200
    expect refusal(office.put_motion(case, roll)) == "409 invalid_notice"

    expect standing(reviews(newcomer, case, "2027-03-15")) == "scheduled 1 to 0"
    expect refusal(votes(newcomer, case, "yes")) == "409 not_present"
  })
}

test "a review is taken on any day, but only while the case is scheduled" with scenarios {
  on_first_night((office, board, case) => {
    expect office.continue_to(case, "2027-03-22", everyone[..3]).status() == 200
    wait(day * each(0, 3, 8))
    expect reviews(board["m4"], case, "2027-03-15").status() == 200
    expect office.postpone(case).status() == 200
    expect refusal(reviews(board["m5"], case, "2027-03-15")) == "409 not_scheduled"
    expect office.schedule(case, "2027-04-05").status() == 200
    expect refusal(reviews(board["m5"], case, "2027-03-15")) == "409 no_such_sitting"
    expect withdraws(office.ann, case).status() == 200
    expect refusal(reviews(board["m5"], case, "2027-03-15")) == "409 case_closed"
  })
}

test "an applicant who joins the board can review their own case, but can't sit on it"
    with scenarios {
  with_seven_members((office, _) => {
    case = office.reach_hearing_today()
    expect office.continue_to(case, "2027-03-02", ["m1", "m2", "m3"]).status() == 200

    wait(day)
    expect town_hall.set_role(office.admin, "ann", "board_member").status() == 200
    reviewed = reviews(office.ann, case, "2027-03-01")
    expect reviewed.status() == 200
    expect reviewed.json_at("hearing.sittings.0.reviewed_by") == `["ann"]`
    expect refusal(office.put_motion(case, ["m1", "m2", "ann"])) == "409 own_case"
  })
}

test "those present, and not a lapsed motion's roll, heard the case, and refusals say so"
    with scenarios {
  with_seven_members((office, _) => {
    case = office.open_vote(["m1", "m2", "m3"])
    present: List<Text> = ["m2", "m3", "m4"]
    same_day = office.continue_to(case, "2027-03-01", present)
    expect refusal(same_day) == "409 too_soon"
    expect same_day.text_at("message") == "a hearing can only be continued to a later day"
    expect office.continue_to(case, "2027-03-02", present).status() == 200

    wait(day)
    motion = office.put_motion(case, ["m1", "m2", "m3"])
    expect refusal(motion) == "409 missed_sitting"
    expect motion.text_at("message")
      == "a member on the roll missed a sitting, and hasn't reviewed its record"
    expect office.put_motion(case, present).status() == 200

    arrival = office.add_to_roll(case, "m1")
    expect refusal(arrival) == "409 missed_sitting"
    expect arrival.text_at("message")
      == "this member missed a sitting, and hasn't reviewed its record"
  })
}
