import server/scenarios { anonymous }
import ./town_hall { appoint, logged_in, refusal, sign_up, with_server }

test "only an applicant files a case" with scenarios {
  with_server(() => {
    (ann, filing) = (sign_up("ann"), `{"parcel":"12-40","request":"A taller fence"}`)
    expect anonymous().post("/cases", filing).status() == 401
    expect refusal(appoint(logged_in("mayor"), "cleo", "clerk").post("/cases", filing))
      == "403 wrong_role"
    expect ann.post("/cases", filing).text_at("applicant") == "ann"
    expect ann.post("/cases", `{"parcel":"12-40","request":" "}`).status() == 400
  })
}
