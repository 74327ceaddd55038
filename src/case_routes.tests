import runtime
import server/scenarios { anonymous, day, hour, kill, start, wait }
import ./parcel { ParcelNumber }
import ./town_hall {
  Office, neighbors_in, open_office, refusal, with_same_day_hearings, with_server,
  with_seven_members, withdraws,
}

const filing = `{"parcel":"12-40","request":"A taller fence"}`

test "only an applicant files a case, on a parcel that's registered" with scenarios {
  with_server(() => {
    office = open_office()
    expect anonymous().post("/cases", filing).status() == 401
    expect refusal(office.clerk.post("/cases", filing)) == "403 wrong_role"
    expect office.ann.post("/cases", filing).text_at("applicant") == "ann"
    expect office.ann.post("/cases", `{"parcel":"12-40","request":" "}`).status() == 400
    expect refusal(office.ann.post("/cases", filing.replace("12-40", "99"))) == "409 unknown_parcel"
  })
}

test "one account files at most 500 cases" with scenarios {
  with_server(() => {
    office = open_office()
    for _ in 0..500 { expect office.ann.post("/cases", filing).status() == 201 }
    expect refusal(office.ann.post("/cases", filing)) == "409 too_many_cases"
    expect town_hall.sign_up("bo").post("/cases", filing).status() == 201
  })
}

test "a case is withdrawn for good by its applicant or a clerk, and its history says who"
    with scenarios {
  with_server(() => {
    office = open_office()
    (case, by) = (office.file("12-40"), each("ann", "cleo"))
    for other in [town_hall.sign_up("bo"), office.admin] {
      expect refusal(withdraws(other, case)) == "403 not_your_case"
    }

    client = if by == "ann" { office.ann } else { office.clerk }
    expect withdraws(client, case).text_at("status") == "withdrawn"
    expect refusal(withdraws(client, case)) == "409 case_closed"

    history = anonymous().get("{case}/history")
    expect history.int_at("items.size") == 2 and history.text_at("items.1.by") == by
    expect history.json_at("items.1.event") == `{"type":"withdrawn","reason":"Moved away"}`
  })
}

test "when memory is short, other refusals and a repeat's first reply come before a 507"
    with scenarios {
  with_server(() => {
    office = open_office()
    (open, closed) = (office.file("12-40"), office.file("12-40"))
    expect withdraws(office.ann, closed).status() == 200
    keyed = office.ann.with_header("idempotency-key", "first")
    first = keyed.post("/cases", filing)

    runtime.simulate_memory_shortage(true)
    expect refusal(office.ann.post("/cases", filing)) == "507 memory"
    expect refusal(withdraws(office.ann, open)) == "507 memory"
    expect anonymous().get("/cases?status=unscheduled").int_at("items.size") == 2

    expect keyed.post("/cases", filing).body == first.body
    expect refusal(office.clerk.post("/cases", filing)) == "403 wrong_role"
    expect refusal(withdraws(office.ann, closed)) == "409 case_closed"
  })
}

test "the notice deadline ends at midnight in the town, and not in UTC" with scenarios {
  with_server(() => {
    office = open_office()
    case = office.file("12-40")
    expect refusal(office.schedule(case, "2027-03-10")) == "409 too_soon"
    expect office.schedule(case, "2027-03-11").text_at("hearing.notice_deadline") == "2027-03-01"
    expect office.notify(case, ["12-39"], "2027-03-01").status() == 200

    wait(hour * 19)
    expect anonymous().get(case).text_at("hearing.validity") == "pending"
    expect refusal(office.notify(case, ["12-41"], "2027-03-02")) == "409 sent_in_future"

    wait(hour * 2)
    expect anonymous().get(case).text_at("hearing.validity") == "invalid"
    expect office.notify(case, ["12-41"], "2027-03-02").text_at("hearing.notices.1.status")
      == "late"
  })
}

test "a mailing is logged whole or not at all, and can be corrected" with scenarios {
  with_server(() => {
    office = open_office()
    case = office.file("12-40")
    expect refusal(office.notify(case, ["12-39"], "2027-03-01")) == "409 not_scheduled"
    expect office.schedule(case, "2027-03-11").status() == 200
    expect refusal(office.notify(case, ["12-39", "99"], "2027-03-01")) == "409 not_a_neighbor"
    expect office.notify(case, ["12-39", "12-41"], "2027-03-01").text_at("hearing.validity")
      == "valid"

    struck = office.correct_notice(case, "12-41", none)
    expect struck.text_at("hearing.notices.1.status") == "missing"
    expect office.add_neighbor(case, "7").int_at("hearing.notices.size") == 3
  })
}

test "a postponed case leaves the calendar, and its new date needs new notices" with scenarios {
  with_server(() => {
    office = open_office()
    (case, other) = (office.file("12-40"), office.file("12-40"))
    expect refusal(office.postpone(case)) == "409 not_scheduled"
    expect office.schedule(other, "2027-03-20").status() == 200
    expect office.schedule(case, "2027-03-11").status() == 200
    expect office.notify(case, ["12-39", "12-41"], "2027-03-01").status() == 200
    expect refusal(office.schedule(case, "2027-03-25")) == "409 already_scheduled"
    expect anonymous().get("/hearings").text_at("items.0.hearing_on") == "2027-03-11"
    expect anonymous().get("/hearings?from=2027-03-12").int_at("items.size") == 1

    wait(day)
    expect office.postpone(case).text_at("status") == "unscheduled"
    expect anonymous().get("/hearings").int_at("items.size") == 1
    expect office.schedule(case, "2027-03-25").text_at("hearing.notices.0.status") == "missing"
    expect refusal(office.notify(case, ["12-39"], "2027-03-01")) == "409 sent_before_scheduling"
  })
}

const first_day = "2027-03-01"

fn last_entry_has(case: Str, fields: Str) -> Bool {
  history = anonymous().get("{case}/history")
  history.json_at("items.{history.int_at("items.size") - 1}.event").contains(fields)
}

test "a new date keeps the last one's neighbors, and each needs a new notice" with scenarios {
  with_same_day_hearings(() => {
    office = open_office()
    (_, case) = (office.seat_board(), office.file("12-40"))
    expect office.schedule(case, first_day, ["A"]).status() == 200
    expect office.add_neighbor(case, "B").status() == 200
    expect office.notify(case, ["A"], first_day).status() == 200
    expect office.postpone(case).status() == 200

    again = office.schedule(case, first_day, ["C", "A"])
    expect neighbors_in(again) == ["A", "B", "C"]
    for at in 0..3 {
      expect again.text_at("hearing.notices.{at}.status") == "missing"
    }

    expect last_entry_has(case, `"neighbors":["A","B","C"],"dropped":[]`)

    expect office.notify(case, ["A", "C"], first_day).status() == 200
    expect refusal(office.put_motion(case)) == "409 invalid_notice"
    expect office.notify(case, ["B"], first_day).status() == 200
    expect office.put_motion(case).status() == 200
  })
}

fn postponed_with_a_and_b(office: Office) -> Text {
  case = office.file("12-40")
  expect office.schedule(case, first_day, ["A", "B"]).status() == 200
  expect office.postpone(case).status() == 200
  case
}

test "a neighbor is dropped with a reason in the history, and stays off later dates"
    with scenarios {
  with_same_day_hearings(() => {
    office = open_office()
    case = postponed_with_a_and_b(office)
    kill()
    start([])
    expect neighbors_in(office.schedule(case, first_day, [], dropped: ["B"])) == ["A"]
    expect last_entry_has(
      case,
      `"neighbors":["A"],"dropped":[{"neighbor":"B","reason":"Mistyped"}]`,
    )

    expect office.postpone(case).status() == 200
    expect neighbors_in(office.schedule(case, first_day, [])) == ["A"]
  })
}

test "a new date drops only the last one's neighbors, once each, and ends up with 1 to 2,000"
    with scenarios {
  with_same_day_hearings(() => {
    office = open_office()
    case = postponed_with_a_and_b(office)
    expect refusal(office.schedule(case, first_day, [], dropped: ["Z"])) == "409 not_a_neighbor"
    for reply in [
      office.schedule(case, first_day, [], dropped: ["A", "B"]),
      office.schedule(case, first_day, [], dropped: ["B"], reason: " "),
      office.schedule(case, first_day, [], dropped: ["B"], reason: "r".repeat(2_001)),
      office.schedule(case, first_day, [], dropped: ["B", "B"]),
      office.schedule(case, first_day, ["B"], dropped: ["B"]),
    ] {
      expect reply.status() == 400
    }

    many = List.filled_by<Text>(1_999, i => "{i}")
    expect refusal(office.schedule(case, first_day, many)) == "409 too_many_neighbors"
    expect anonymous().get(case).text_at("status") == "unscheduled"
    expect office.schedule(case, first_day, many, dropped: ["B"]).int_at("hearing.notices.size")
      == 2_000
  })
}

test "a first date needs a neighbor, and has none to drop" with scenarios {
  with_same_day_hearings(() => {
    office = open_office()
    case = office.file("12-40")
    expect office.schedule(case, first_day, []).status() == 400
    expect refusal(office.schedule(case, first_day, ["A"], dropped: ["B"])) == "409 not_a_neighbor"
    expect office.schedule(case, first_day, ["A", "B"]).status() == 200
    expect refusal(office.schedule(case, first_day, [], dropped: ["B"])) == "409 already_scheduled"
  })
}

test "only a clerk may send a new date of over 1 MiB" with scenarios {
  with_same_day_hearings(() => {
    office = open_office()
    (case, many) = (office.file("12-40"), List.filled_by<Text>(600, i => "{i}"))
    expect office.schedule(case, first_day, many).status() == 200
    expect office.postpone(case).status() == 200
    (posing, reason) = (Office { ..office, clerk: office.ann }, "r".repeat(2_000))
    expect refusal(posing.schedule(case, first_day, ["A"], dropped: many, reason: reason))
      == "413 too_large"
    expect neighbors_in(office.schedule(case, first_day, ["A"], dropped: many, reason: reason))
      == ["A"]
  })
}

test "a request with too many neighbors, conditions or lots gets 400" with scenarios {
  with_seven_members((office, _) => {
    neighbors = List.filled_by<Text>(2_001, i => "{i}")
    expect office.schedule(office.file("12-40"), first_day, neighbors).status() == 400
    expect office.split("12-40", List.filled_by<ParcelNumber>(201, i => "{i}")).status() == 400

    (case, conditions) = (office.reach_hearing_today(), List.filled<Text>(51, "A hedge"))
    expect office.clerk.post("{case}/motion", `{"present":["m1","m2","m3"]}`).status() == 400
    expect office.put_motion(case, conditions: conditions).status() == 400
    expect office.put_motion(case, conditions: conditions[..50]).status() == 200
  })
}

test "a missing case gets 404 before the check of role, unless the request names members"
    with scenarios {
  with_seven_members((office, _) => {
    (case, posing) = ("/cases/missing", Office { ..office, clerk: office.ann })
    for (caller, answer) in [(posing, "403 wrong_role"), (copy office, "409 not_on_board")] {
      expect refusal(caller.schedule(case, first_day)) == "404 not_found"
      expect refusal(caller.decide(case)) == "404 not_found"
      expect refusal(withdraws(caller.clerk, case)) == "404 not_found"

      expect refusal(caller.put_motion(case, ["nobody"])) == answer
      expect refusal(caller.add_to_roll(case, "nobody")) == answer
      expect refusal(caller.continue_to(case, "2027-03-02", ["nobody"])) == answer
    }
  })
}
