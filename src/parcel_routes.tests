import server/scenarios { anonymous }
import ./town_hall { appoint, logged_in, open_office, refusal, sign_up, with_server }

test "a clerk registers a parcel once and records its sales, which anyone can read" with scenarios {
  with_server(() => {
    (clerk, ann) = (appoint(logged_in("mayor"), "cleo", "clerk"), sign_up("ann"))
    parcel = `{"number":"12-40A","address":"1 Elm St","owner":"Ann"}`
    expect refusal(ann.post("/parcels", parcel)) == "403 wrong_role"
    expect clerk.post("/parcels", parcel).status() == 201
    expect refusal(clerk.post("/parcels", parcel)) == "409 parcel_exists"
    expect clerk.post("/parcels", parcel.replace("40A", "40a")).status() == 400

    expect refusal(ann.post("/parcels/12-40A/sales", `{"buyer":"Bo"}`)) == "403 wrong_role"
    expect clerk.post("/parcels/99/sales", `{"buyer":"Bo"}`).status() == 404
    expect clerk.post("/parcels/12-40A/sales", `{"buyer":"Bo"}`).status() == 200

    shown = anonymous().get("/parcels/12-40A")
    expect shown.text_at("owner") == "Bo" and shown.json_at("former_owners") == `["Ann"]`
    expect anonymous().get("/parcels").text_at("items.0.number") == "12-40A"
  })
}

test "an approval's conditions outlast each sale, and show on the next owner's case"
    with scenarios {
  with_server(() => {
    office = open_office()
    (board, case) = (office.seat_board(), office.reach_hearing())
    approval = office.hear(board, case, "yes").text_at("id")
    fence = `[{"text":"No higher than 6 feet","case":"ID","imposed_on":"2027-03-11"}]`.replace(
      "ID",
      approval,
    )
    for buyer in [`{"buyer":"Bo"}`, `{"buyer":"Cy"}`] {
      expect office.clerk.post("/parcels/12-40/sales", buyer).json_at("conditions") == fence
    }

    later = sign_up("cy").post("/cases", `{"parcel":"12-40","request":"A garage"}`)
    expect later.json_at("parcel_conditions") == fence
  })
}

test "a denied motion's conditions don't attach" with scenarios {
  with_server(() => {
    office = open_office()
    (board, case) = (office.seat_board(), office.reach_hearing())
    expect office.hear(board, case, "no").text_at("status") == "denied"
    expect anonymous().get("/parcels/12-40").int_at("conditions.size") == 0
  })
}
