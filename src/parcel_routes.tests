import server/scenarios { anonymous }
import ./town_hall {
  appoint, everyone, logged_in, open_office, refusal, sign_up, votes, with_server,
  with_seven_members, withdraws,
}

test "a clerk registers a parcel once and records its sales, which anyone can read" with scenarios {
  with_server(() => {
    (clerk, ann) = (appoint(logged_in("mayor"), "cleo", "clerk"), sign_up("ann"))
    parcel = `{"number":"12-40A","address":"1 Elm St","owner":"Ann"}`
    expect refusal(ann.post("/parcels", parcel)) == "403 wrong_role"
    expect clerk.post("/parcels", parcel).status() == 201
    expect refusal(clerk.post("/parcels", parcel)) == "409 parcel_exists"
    expect clerk.post("/parcels", parcel.replace("40A", "40a")).status() == 400

    expect refusal(ann.post("/parcels/12-40A/sales", `{"buyer":"Bo"}`)) == "403 wrong_role"
    expect clerk.post("/parcels/99/sales", `{"buyer":"Bo"}`).status() == 404
    expect clerk.post("/parcels/12-40A/sales", `{"buyer":"Bo"}`).status() == 200

    shown = anonymous().get("/parcels/12-40A")
    expect shown.text_at("owner") == "Bo" and shown.json_at("former_owners") == `["Ann"]`
    expect anonymous().get("/parcels").text_at("items.0.number") == "12-40A"
  })
}

test "an approval's conditions outlast each sale, and show on the next owner's case"
    with scenarios {
  with_server(() => {
    office = open_office()
    (board, case) = (office.seat_board(), office.reach_hearing())
    approval = office.hear(board, case, "yes").text_at("id")
    fence = `[{"text":"No higher than 6 feet","case":"ID","imposed_on":"2027-03-11"}]`.replace(
      "ID",
      approval,
    )
    for buyer in [`{"buyer":"Bo"}`, `{"buyer":"Cy"}`] {
      expect office.clerk.post("/parcels/12-40/sales", buyer).json_at("conditions") == fence
    }

    later = sign_up("cy").post("/cases", `{"parcel":"12-40","request":"A garage"}`)
    expect later.json_at("parcel_conditions") == fence
  })
}

test "a denied motion's conditions don't attach" with scenarios {
  with_server(() => {
    office = open_office()
    (board, case) = (office.seat_board(), office.reach_hearing())
    expect office.hear(board, case, "no").text_at("status") == "denied"
    expect anonymous().get("/parcels/12-40").int_at("conditions.size") == 0
  })
}

test "conditions pass down through two splits, and a lot's own don't reach its sibling"
    with scenarios {
  with_server(() => {
    office = open_office()
    (board, first) = (office.seat_board(), office.reach_hearing())
    expect refusal(office.split("12-40", ["A", "B"])) == "409 open_cases"
    expect office.hear(board, first, "yes").status() == 200
    expect office.split("12-40", ["A", "B"]).json_at("split_into") == `["A","B"]`

    second = office.file("A")
    expect office.schedule(second, "2027-03-21").int_at("parcel_conditions.size") == 1
    expect office.notify(second, ["12-39", "12-41"], "2027-03-11").status() == 200
    scenarios.wait(scenarios.day * 10)
    expect office.hear(board, second, "yes").status() == 200
    expect office.split("A", ["A1", "A2"]).status() == 200

    expect anonymous().get(office.file("A2")).int_at("parcel_conditions.size") == 2
    sibling = anonymous().get("/parcels/B")
    expect sibling.int_at("conditions.size") == 1 and sibling.text_at("split_from") == "12-40"
    expect sibling.text_at("owner") == "Ann" and sibling.text_at("address") == "Elm St"
  })
}

test "a split happens whole or not at all, and retires the parcel's number" with scenarios {
  with_server(() => {
    office = open_office()
    expect office.split("12-40", ["A"]).status() == 400
    expect office.split("99", ["A", "B"]).status() == 404
    expect refusal(office.split("12-40", ["A", "A"])) == "409 parcel_exists"
    expect refusal(office.split("12-40", ["A", "12-40"])) == "409 parcel_exists"
    expect anonymous().get("/parcels").int_at("items.size") == 1

    expect office.split("12-40", ["A", "B"]).status() == 200
    expect refusal(office.split("12-40", ["C", "D"])) == "409 parcel_split"
    expect refusal(office.clerk.post("/parcels/12-40/sales", `{"buyer":"Bo"}`))
      == "409 parcel_split"
    expect refusal(office.ann.post("/cases", `{"parcel":"12-40","request":"A shed"}`))
      == "409 parcel_split"
  })
}

test "a sale doesn't move an open case, and a split's lots go to the buyer" with scenarios {
  with_seven_members((office, _) => {
    (bo, anns) = (sign_up("bo"), office.file("12-40"))
    bos = "/cases/{bo.post("/cases", `{"parcel":"12-40","request":"A shed"}`).text_at("id")}"
    expect office.clerk.post("/parcels/12-40/sales", `{"buyer":"bo"}`).status() == 200
    expect refusal(withdraws(bo, anns)) == "403 not_your_case"
    expect withdraws(office.ann, anns).status() == 200

    expect refusal(office.split("12-40", ["A", "B"])) == "409 open_cases"
    expect withdraws(office.clerk, bos).status() == 200
    expect office.split("12-40", ["A", "B"]).status() == 200
    for lot in ["A", "B"] {
      expect anonymous().get("/parcels/{lot}").text_at("owner") == "bo"
    }
  })
}

test "a denied case shows the conditions of later approvals, in order" with scenarios {
  with_seven_members((office, board) => {
    motions: List<(Text, Text)> = [("A gate", "no"), ("6 feet", "yes"), ("8 feet", "yes")]
    cases = motions.map(((condition, vote)) => {
      case = office.reach_hearing_today()
      expect office.put_motion(case, conditions: [condition]).status() == 200
      for name in everyone { expect votes(board[name], case, vote).status() == 200 }
      expect office.decide(case).status() == 200
      case
    })

    denied = anonymous().get(cases[0])
    expect denied.text_at("status") == "denied" and denied.int_at("parcel_conditions.size") == 2
    for at, text in ["6 feet", "8 feet"] {
      expect denied.text_at("parcel_conditions.{at}.text") == text
      expect "/cases/{denied.text_at("parcel_conditions.{at}.case")}" == cases[at + 1]
    }
  })
}
