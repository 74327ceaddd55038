import server/scenarios { anonymous }
import ./town_hall { open_office, sign_up, with_server }

test "anyone lists cases by status, parcel or applicant, oldest first" with scenarios {
  with_server(() => {
    (office, guest) = (open_office(), anonymous())
    (first, second) = (office.file("12-40"), office.file("12-40"))
    expect office.clerk.post("/parcels", `{"number":"7","address":"7 Oak St","owner":"Bo"}`)
        .status()
      == 201
    expect sign_up("bo").post("/cases", `{"parcel":"7","request":"A shed"}`).status() == 201
    expect office.ann.post("{first}/withdrawal", `{"reason":"Filed twice"}`).status() == 200

    page = guest.get("/cases?limit=1")
    expect "/cases/{page.text_at("items.0.id")}" == first
    rest = guest.get("/cases?cursor={page.text_at("next")}")
    expect "/cases/{rest.text_at("items.0.id")}" == second and rest.json_at("next") == "null"

    expect guest.get("/cases?status=withdrawn").int_at("items.size") == 1
    expect guest.get("/cases?status=unscheduled").int_at("items.size") == 2
    expect guest.get("/cases?status=lost").status() == 400
    expect guest.get("/parcels/12-40/cases").int_at("items.size") == 2
    expect guest.get("/accounts/bo/cases").text_at("items.0.parcel") == "7"
    expect guest.get("/accounts/nobody/cases").int_at("items.size") == 0
    for path in ["/cases/1", "/cases/1/history", "/parcels/1/cases"] {
      expect guest.get(path).status() == 404
    }
  })
}
