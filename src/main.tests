// These tests run the real server on a simulated network, disk and clock.
import server/scenarios { TestClient, anonymous, as_user }

fn with_server(scenario: fn()) { scenarios.run(main, scenario) }

fn sign_up(name: Str) -> TestClient {
  as_user(name).with_login(anonymous().post("/join", "name={name}&password={name}+password", :form))
}

test "someone who has signed in files a case" with scenarios {
  with_server(() => {
    (ann, filing) = (sign_up("ann"), `{"parcel":"12-40","request":"A taller fence"}`)
    expect anonymous().post("/cases", filing).status() == 401
    expect ann.post("/cases", filing).text_at("applicant") == "ann"
    expect ann.post("/cases", `{"parcel":"12-40","request":" "}`).status() == 400
  })
}
