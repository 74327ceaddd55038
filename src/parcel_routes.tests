import server/scenarios { anonymous }
import ./town_hall { appoint, logged_in, refusal, sign_up, with_server }

test "a clerk registers a parcel once and records its sales, which anyone can read" with scenarios {
  with_server(() => {
    (clerk, ann) = (appoint(logged_in("mayor"), "cleo", "clerk"), sign_up("ann"))
    parcel = `{"number":"12-40A","address":"1 Elm St","owner":"Ann"}`
    expect refusal(ann.post("/parcels", parcel)) == "403 wrong_role"
    expect clerk.post("/parcels", parcel).status() == 201
    expect refusal(clerk.post("/parcels", parcel)) == "409 parcel_exists"
    expect clerk.post("/parcels", parcel.replace("40A", "40a")).status() == 400

    expect refusal(ann.post("/parcels/12-40A/sales", `{"buyer":"Bo"}`)) == "403 wrong_role"
    expect clerk.post("/parcels/99/sales", `{"buyer":"Bo"}`).status() == 404
    expect clerk.post("/parcels/12-40A/sales", `{"buyer":"Bo"}`).status() == 200

    shown = anonymous().get("/parcels/12-40A")
    expect shown.text_at("owner") == "Bo" and shown.json_at("former_owners") == `["Ann"]`
    expect anonymous().get("/parcels").text_at("items.0.number") == "12-40A"
  })
}
