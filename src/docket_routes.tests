import server/scenarios { anonymous }
import ./town_hall {
  open_office, recuses, sign_up, votes, with_server, with_seven_members, withdraws,
}

test "anyone lists cases by status, parcel or applicant, oldest first" with scenarios {
  with_server(() => {
    (office, guest) = (open_office(), anonymous())
    (first, second) = (office.file("12-40"), office.file("12-40"))
    expect office.clerk.post("/parcels", `{"number":"7","address":"7 Oak St","owner":"Bo"}`)
        .status()
      == 201
    expect sign_up("bo").post("/cases", `{"parcel":"7","request":"A shed"}`).status() == 201
    expect withdraws(office.ann, first).status() == 200

    page = guest.get("/cases?limit=1")
    expect "/cases/{page.text_at("items.0.id")}" == first
    rest = guest.get("/cases?cursor={page.text_at("next")}")
    expect "/cases/{rest.text_at("items.0.id")}" == second and rest.json_at("next") == "null"

    expect guest.get("/cases?status=withdrawn").int_at("items.size") == 1
    expect guest.get("/cases?status=unscheduled").int_at("items.size") == 2
    expect guest.get("/cases?status=lost").status() == 400
    expect guest.get("/parcels/12-40/cases").int_at("items.size") == 2
    expect guest.get("/accounts/bo/cases").text_at("items.0.parcel") == "7"
    expect guest.get("/accounts/nobody/cases").int_at("items.size") == 0
    for path in ["/cases/1", "/cases/1/history", "/parcels/1/cases"] {
      expect guest.get(path).status() == 404
    }
  })
}

test "a page of any list has a limit of 1 to 200" with scenarios {
  with_seven_members((office, _) => {
    history = "{office.reach_hearing_today()}/history"
    paths: List<Text> = [
      "/cases",
      "/hearings",
      "/parcels",
      "/parcels/12-40/cases",
      "/accounts/ann/cases",
      history,
    ]
    for path in paths {
      for (limit, status) in [(0, 400), (1, 200), (200, 200), (201, 400)] {
        expect anonymous().get("{path}?limit={limit}").status() == status
      }
    }
  })
}

test "the history keeps all that happened on a postponed date, in order, and who did it"
    with scenarios {
  with_server(() => {
    office = open_office()
    (board, case) = (office.seat_board(), office.reach_hearing())
    for reply in [
      office.put_motion(case, ["m1", "m2", "m3"]),
      votes(board["m1"], case, "yes"),
      votes(board["m2"], case, "no"),
      recuses(board["m3"], case),
      office.add_neighbor(case, "7"),
      office.correct_notice(case, "12-41", "2027-03-02"),
      office.postpone(case),
    ] {
      expect reply.status() == 200
    }

    history = anonymous().get("{case}/history")
    seats = List.filled_by<Text>(3, seat => {
      "\{\"id\":{history.json_at("items.3.event.present.{seat}.id")},\"name\":\"m{seat + 1}\"}"
    })

    expected: List<(Text, Text)> = [
      ("ann applicant 03-01", `{"type":"filed"}`),
      (
        "cleo clerk 03-01",
        `{"type":"scheduled","date":"2027-03-11","venue":"Town Hall, 7 pm",`
          + `"neighbors":["12-39","12-41"],"dropped":[],`
          + `"rules":{"notice_days":10,"quorum":3,"votes_needed":3}}`,
      ),
      (
        "cleo clerk 03-01",
        `{"type":"notices_logged","neighbors":["12-39","12-41"],"sent_on":"2027-03-01"}`,
      ),
      (
        "cleo clerk 03-11",
        `{"type":"moved","present":[SEATS],"conditions":["No higher than 6 feet"]}`.replace(
          "SEATS",
          seats.join(","),
        ),
      ),
      ("m1 board_member 03-11", `{"type":"voted","vote":"yes"}`),
      ("m2 board_member 03-11", `{"type":"voted","vote":"no"}`),
      ("m3 board_member 03-11", `{"type":"recused","reason":"The applicant is my cousin"}`),
      ("cleo clerk 03-11", `{"type":"neighbors_added","neighbors":["7"]}`),
      (
        "cleo clerk 03-11",
        `{"type":"notice_corrected","neighbor":"12-41","sent_on":"2027-03-02","reason":"Postmark"}`,
      ),
      ("cleo clerk 03-11", `{"type":"postponed","reason":"Snow"}`),
    ]
    expect history.int_at("items.size") == expected.size
    for at, (who_and_when, event) in expected {
      (by, role) = (history.text_at("items.{at}.by"), history.text_at("items.{at}.role"))
      expect "{by} {role} {history.text_at("items.{at}.at")[5..10]}" == who_and_when
      expect history.json_at("items.{at}.event") == event
    }
  })
}

test "the public sees who voted which way, and who stepped aside" with scenarios {
  with_server(() => {
    office = open_office()
    (board, case) = (office.seat_board(), office.reach_hearing())
    for reply in [
      office.put_motion(case, ["m5", "m4", "m3", "m2", "m1"]),
      votes(board["m1"], case, "yes"),
      votes(board["m2"], case, "no"),
      recuses(board["m3"], case),
      recuses(board["m4"], case),
    ] {
      expect reply.status() == 200
    }

    roll = [
      `{"member":"m5","vote":null,"is_recused":false}`,
      `{"member":"m4","vote":null,"is_recused":true}`,
      `{"member":"m3","vote":null,"is_recused":true}`,
      `{"member":"m2","vote":"no","is_recused":false}`,
      `{"member":"m1","vote":"yes","is_recused":false}`,
    ]
    shown = anonymous().get(case)
    expect shown.json_at("hearing.motion.roll") == "[{roll.join(",")}]"
    expect shown.int_at("hearing.motion.yes") == 1 and shown.int_at("hearing.motion.no") == 1
    expect shown.json_at("hearing.is_voting_open") == "true"
    expect shown.json_at("recusals.1") == `{"member":"m4","reason":"The applicant is my cousin"}`
  })
}
