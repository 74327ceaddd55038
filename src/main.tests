// Tests of the whole server: races, failures, settings and generated requests.
import json
import tasks
import server/access_test { Customer }
import server/request_search
import server/scenarios { anonymous, checkpoint, kill, power_loss, start }
import ./town_hall {
  Office, appoint, cast_votes, everyone, logged_in, open_office, recuses, refusal, sign_up, votes,
  with_quorum_of_one, with_same_day_hearings, with_server, withdraws,
}

test "members who act at once are each counted once" with scenarios {
  set_time_limit(120s)
  with_same_day_hearings(() => {
    office = open_office()
    (board, case) = (office.seat_board(), office.reach_hearing_today())
    expect office.put_motion(case, ["m1", "m2", "m3"]).status() == 200
    statuses = simulate(
      only: [],
      () => tasks.map_index(6, i => votes(board[everyone[i / 2]], case, "yes").status()),
    )
    expect statuses.sorted() == [200, 200, 200, 409, 409, 409]
    expect office.decide(case).int_at("hearing.motion.yes") == 3
  })
}

test "a recusal that races the decision is either recorded or refused, and never changes it"
    with scenarios {
  set_time_limit(120s)
  with_same_day_hearings(() => {
    office = open_office()
    (board, case) = (office.seat_board(), office.reach_hearing_today())
    expect office.put_motion(case, ["m1", "m2", "m3"]).status() == 200
    cast_votes(board, case, yes: ["m1", "m2", "m3"])
    has_voted = each(true, false)
    replies = simulate(only: [], () => tasks.map_index(2, i => if i == 0 {
      office.decide(case)
    } else {
      recuses(board[if has_voted { "m1" } else { "m4" }], case)
    }))

    expect town_hall.standing(replies[0]) == "approved 3 to 0"
    recusals = anonymous().get(case).int_at("recusals.size")
    expect recusals == replies[0].int_at("recusals.size")
    if has_voted {
      expect recusals == 0 and refusal(replies[1]) is "409 already_voted" | "409 case_closed"
    } else if recusals == 0 {
      expect refusal(replies[1]) == "409 case_closed"
    } else {
      expect replies[1].status() == 200
    }
  })
}

test "a member whom the admin races to unseat is either kept off the roll or gets to vote"
    with scenarios {
  set_time_limit(120s)
  with_quorum_of_one(() => {
    office = open_office()
    (board, case) = (office.seat_board(["m1"]), office.reach_hearing_today())
    replies = simulate(only: [], () => tasks.map_index(2, i => if i == 0 {
      town_hall.set_role(office.admin, "m1", "applicant")
    } else {
      office.put_motion(case, ["m1"])
    }))

    if replies[0].status() == 200 {
      expect refusal(replies[1]) == "409 not_on_board"
    } else {
      expect refusal(replies[0]) == "409 voting_open"
        and votes(board["m1"], case, "yes").status() == 200
    }
  })
}

test "a vote that names conditions and a motion that replaces them never both succeed"
    with scenarios {
  set_time_limit(120s)
  with_quorum_of_one(() => {
    office = open_office()
    (board, case) = (office.seat_board(["m1"]), office.open_vote(["m1"]))
    replies = simulate(only: [], () => tasks.map_index(2, i => if i == 0 {
      town_hall.votes_on(board["m1"], case, "yes", ["No higher than 6 feet"])
    } else {
      office.put_motion(case, ["m1"], conditions: [])
    }))

    if replies[0].status() == 200 {
      expect refusal(replies[1]) == "409 vote_begun"
    } else {
      expect refusal(replies[0]) == "409 motion_changed" and replies[1].status() == 200
    }
  })
}

test "a filing and a split of the same parcel never both succeed" with scenarios {
  with_server(() => {
    office = open_office()
    replies = simulate(only: [], () => tasks.map_index(2, i => if i == 0 {
      office.split("12-40", ["A", "B"])
    } else {
      office.ann.post("/cases", `{"parcel":"12-40","request":"A shed"}`)
    }))

    expect replies.count(reply => reply.status() == 409) == 1
  })
}

test "whatever fails, an approval and its conditions are saved together, and once" with scenarios {
  set_time_limit(120s)
  with_server(() => {
    office = open_office()
    (board, case) = (office.seat_board(), office.reach_hearing())
    expect office.put_motion(case).status() == 200
    cast_votes(board, case, yes: everyone)
    clerk = office.clerk.with_header("idempotency-key", "decision")
    reply = simulate(() => clerk.post("{case}/decision", ""))

    shown = anonymous().get(case)
    is_approved = shown.text_at("status") == "approved"
    if reply.end is :status(200) { expect is_approved }
    expect shown.int_at("parcel_conditions.size") == if is_approved { 1 } else { 0 }

    expect clerk.post("{case}/decision", "").status() == 200
    power_loss()
    start([])
    expect anonymous().get("/parcels/12-40").int_at("conditions.size") == 1
  })
}

test "a hearing keeps the rules under which its date was set" with scenarios {
  with_server(() => {
    office = open_office()
    (board, case) = (office.seat_board(), office.reach_hearing())
    kill()
    start(["NOTICE_DAYS=30", "QUORUM=7", "VOTES_NEEDED=6"])
    expect anonymous().get("/rules").body == `{"notice_days":30,"quorum":7,"votes_needed":6}`
    expect office.hear(board, case, "yes").text_at("status") == "approved"
    expect refusal(office.schedule(office.file("12-40"), "2027-03-25")) == "409 too_soon"
  })
}

test "the server won't start without the town's rules" with scenarios {
  with_server(() => {
    kill()
    since = checkpoint()
    start([each("NOTICE_DAYS=", "QUORUM=0", "VOTES_NEEDED=", "TIME_ZONE=Mars/Olympus")])
    expect since.exit_codes() == [2]
  })
}

test "a first vote and a step that would undo it never both succeed" with scenarios {
  set_time_limit(120s)
  with_quorum_of_one(() => {
    office = open_office()
    (board, case) = (office.seat_board(["m1"]), office.reach_hearing_today())
    expect office.put_motion(case, ["m1"]).status() == 200
    replies = simulate(only: [], () => tasks.map_index(3, i => match i {
      0 => votes(board["m1"], case, "no")
      1 => office.postpone(case)
      else => withdraws(office.ann, case)
    }))

    if replies[0].status() == 200 {
      for reply in replies[1..] { expect refusal(reply) == "409 vote_begun" }
      expect office.decide(case).text_at("status") == "denied"
    } else {
      expect replies[0].status() == 409 and replies[2].status() == 200
      expect not anonymous().get("{case}/history").contains("voted")
    }
  })
}

test "of a first vote and two continuances that race, just one succeeds" with scenarios {
  set_time_limit(120s)
  with_quorum_of_one(() => {
    office = open_office()
    (board, case) = (office.seat_board(["m1"]), office.open_vote(["m1"]))
    replies = simulate(only: [], () => tasks.map_index(3, i => if i == 0 {
      votes(board["m1"], case, "no")
    } else {
      office.continue_to(case, "2027-03-0{i + 1}", ["m1"])
    }))

    refusals = replies.filter(reply => reply.status() != 200).map(reply => refusal(reply))
    if replies[0].status() == 200 {
      expect refusals == ["409 vote_begun", "409 vote_begun"]
      expect town_hall.standing(office.decide(case)) == "denied 0 to 1"
    } else {
      expect refusals == ["409 not_hearing_day", "409 not_hearing_day"]
      expect anonymous().get(case).int_at("hearing.sittings.size") == 1
    }
  })
}

test "of a decision and two arrivals of one member that race, just one succeeds" with scenarios {
  set_time_limit(120s)
  with_quorum_of_one(() => {
    office = open_office()
    board = office.seat_board(["m1", "m2"])
    case = office.open_vote(["m1"])
    expect votes(board["m1"], case, "no").status() == 200
    replies = simulate(only: [], () => tasks.map_index(3, i => if i == 0 {
      office.decide(case)
    } else {
      office.add_to_roll(case, "m2")
    }))

    refusals = replies.filter(reply => reply.status() != 200).map(reply => refusal(reply))
    if replies[0].status() == 200 {
      expect refusals == ["409 case_closed", "409 case_closed"]
      expect town_hall.roll_in(anonymous().get(case)) == ["m1"]
    } else {
      expect refusals == ["409 voting_open", "409 already_present"]
      expect votes(board["m2"], case, "yes").status() == 200
      expect town_hall.standing(office.decide(case)) == "approved 1 to 1"
    }
  })
}

test "a late member whom the admin races to unseat is either kept off the roll or gets to vote"
    with scenarios {
  set_time_limit(120s)
  with_quorum_of_one(() => {
    office = open_office()
    board = office.seat_board(["m1", "m2"])
    case = office.open_vote(["m1"])
    replies = simulate(only: [], () => tasks.map_index(2, i => if i == 0 {
      town_hall.set_role(office.admin, "m2", "applicant")
    } else {
      office.add_to_roll(case, "m2")
    }))

    if replies[0].status() == 200 {
      expect refusal(replies[1]) == "409 not_on_board"
    } else {
      expect refusal(replies[0]) == "409 voting_open"
      expect votes(board["m2"], case, "yes").status() == 200
    }
  })
}

// Sends each kind of write, and leaves one case in the middle of its vote.
fn set_up(name: Str) -> Customer {
  admin = logged_in("mayor")
  password = "{name} password"
  change = json.object().put("old_password", password).put("new_password", password).finish()
  ann = scenarios.as_user(name).with_login(sign_up(name).post("/password", change))
  office = Office { admin, clerk: appoint(admin, "{name}-clerk", "clerk"), ann }
  names: List<Text> = ["{name}-0", "{name}-1"]
  board = office.seat_board(names)
  number = name.upper_ascii()
  parcel = `{"number":"N","address":"1 Elm St","owner":"Ann"}`.replace("N", number)
  expect office.clerk.post("/parcels", parcel).status() == 201
  expect office.clerk.post("/parcels/{number}/sales", `{"buyer":"Bo"}`).status() == 200
  expect office.split(number, ["{number}-A", "{number}-B"]).status() == 200

  expect office.clerk.post("/parcels", parcel.replace(number, "{number}-SPARE")).status() == 201

  for ending in 0..3 {
    case = office.file("{number}-A")
    expect office.schedule(case, "2027-03-01").status() == 200
    expect office.add_neighbor(case, "7").status() == 200
    expect office.notify(case, ["12-39", "12-41", "7"], "2027-03-01").status() == 200
    expect office.correct_notice(case, "7", "2027-03-01").status() == 200
    expect office.put_motion(case, names[..1]).status() == 200
    expect office.add_to_roll(case, names[1]).status() == 200
    if ending == 0 {
      expect office.continue_to(case, "2027-03-02", names[..1]).status() == 200
      expect town_hall.reviews(board[names[1]], case, "2027-03-01").status() == 200
      expect office.postpone(case).status() == 200
      expect withdraws(office.ann, case).status() == 200
      continue
    }

    expect votes(board[names[0]], case, "yes").status() == 200
    if ending == 1 {
      expect recuses(board[names[1]], case).status() == 200
      expect office.decide(case).status() == 200
    }
  }

  Customer { people: [office.clerk, office.ann, board[names[0]], board[names[1]]], staff: [admin] }
}

// This sends generated requests, and fails if one breaks a rule, panics or gets a 500.
test "no sequence of requests breaks a rule" (seed: request_search.Seed) with scenarios {
  set_time_limit(120s)
  request_search.run(with_quorum_of_one, seed, set_up)
}

test "each write to the record refuses a guest and every other role" with scenarios {
  with_server(() => {
    office = open_office()
    (board, case, why) = (office.seat_board(), office.reach_hearing(), `{"reason":"Because"}`)
    writes = [
      ("cleo", "/parcels", `{"number":"1","address":"a","owner":"b"}`),
      ("cleo", "/parcels/12-40/sales", `{"buyer":"b"}`),
      (
        "cleo",
        "/parcels/12-40/split",
        `{"lots":[{"number":"1","address":"a"},{"number":"2","address":"a"}]}`,
      ),
      ("ann", "/cases", `{"parcel":"12-40","request":"A shed"}`),
    ]
    case_writes = [
      ("cleo", "hearing", `{"date":"2027-06-01","venue":"Hall","neighbors":["1"]}`),
      ("cleo", "neighbors", `{"neighbors":["1"]}`),
      ("cleo", "notices", `{"neighbors":["1"],"sent_on":"2027-03-01"}`),
      ("cleo", "notice-corrections", `{"neighbor":"12-39","reason":"Lost"}`),
      ("cleo", "motion", `{"present":["m1","m2","m3"],"conditions":[]}`),
      (
        "cleo",
        "continuance",
        `{"date":"2027-03-12","venue":"Hall","reason":"Late","present":["x"]}`,
      ),
      ("cleo", "arrivals", `{"member":"x"}`),
      ("cleo", "decision", ""),
      ("cleo", "postponement", why),
      ("m1", "recusals", why),
      ("m1", "record-reviews", `{"date":"2027-03-11"}`),
      ("m1", "votes", `{"vote":"yes"}`),
    ]
    people = [
      ("mayor", office.admin),
      ("cleo", office.clerk),
      ("ann", office.ann),
      ("m1", board["m1"]),
    ]
    for (name, client) in people {
      for (allowed, path, body) in writes {
        expect anonymous().post(path, body).status() == 401
        if name != allowed { expect refusal(client.post(path, body)) == "403 wrong_role" }
      }

      for (allowed, step, body) in case_writes {
        expect anonymous().post("{case}/{step}", body).status() == 401
        if name != allowed {
          expect refusal(client.post("{case}/{step}", body)) == "403 wrong_role"
        }
      }
    }
  })
}
