import server/scenarios { anonymous }
import ./town_hall { open_office, refusal, with_server }

const filing = `{"parcel":"12-40","request":"A taller fence"}`

test "only an applicant files a case, on a parcel that's registered" with scenarios {
  with_server(() => {
    office = open_office()
    expect anonymous().post("/cases", filing).status() == 401
    expect refusal(office.clerk.post("/cases", filing)) == "403 wrong_role"
    expect office.ann.post("/cases", filing).text_at("applicant") == "ann"
    expect office.ann.post("/cases", `{"parcel":"12-40","request":" "}`).status() == 400
    expect refusal(office.ann.post("/cases", filing.replace("12-40", "99"))) == "409 unknown_parcel"
  })
}

test "one account files at most 500 cases" with scenarios {
  with_server(() => {
    office = open_office()
    for _ in 0..500 { expect office.ann.post("/cases", filing).status() == 201 }
    expect refusal(office.ann.post("/cases", filing)) == "409 too_many_cases"
    expect town_hall.sign_up("bo").post("/cases", filing).status() == 201
  })
}

test "a case is withdrawn for good by its applicant or a clerk, and its history says who"
    with scenarios {
  with_server(() => {
    (office, why) = (open_office(), `{"reason":"No longer needed"}`)
    (case, by) = (office.file("12-40"), each("ann", "cleo"))
    for other in [town_hall.sign_up("bo"), office.admin] {
      expect refusal(other.post("{case}/withdrawal", why)) == "403 not_your_case"
    }

    client = if by == "ann" { office.ann } else { office.clerk }
    expect client.post("{case}/withdrawal", why).text_at("status") == "withdrawn"
    expect refusal(client.post("{case}/withdrawal", why)) == "409 case_closed"

    history = anonymous().get("{case}/history")
    expect history.int_at("items.size") == 2 and history.text_at("items.1.by") == by
    expect history.json_at("items.1.event") == `{"type":"withdrawn","reason":"No longer needed"}`
  })
}
