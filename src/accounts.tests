import server/scenarios { anonymous }
import ./town_hall { appoint, logged_in, refusal, sign_up, with_server }

test "everyone joins as an applicant, and only the admin changes that" with scenarios {
  with_server(() => {
    joined = anonymous().post("/join", `{"name":"ann","password":"ann password"}`)
    expect joined.status() == 201 and joined.text_at("role") == "applicant"

    (admin, ann) = (logged_in("mayor"), logged_in("ann"))
    clerk = appoint(admin, "cleo", "clerk")
    for other in [ann, clerk] {
      expect town_hall.set_role(other, "ann", "board_member").status() == 403
      expect other.get("/accounts").status() == 403
    }

    expect town_hall.set_role(admin, "ann", "admin").status() == 400
    expect town_hall.set_role(admin, "nobody", "clerk").status() == 404
    expect refusal(town_hall.set_role(admin, "mayor", "clerk")) == "403 outranked"

    first = admin.get("/accounts?limit=2")
    rest = admin.get("/accounts?cursor={first.text_at("next")}")
    expect first.int_at("items.size") == 2 and rest.int_at("items.size") == 1
  })
}

test "a token stops working after a logout or a new password" with scenarios {
  with_server(() => {
    (first, second, third) = (sign_up("ann"), logged_in("ann"), logged_in("ann"))
    expect first.post("/logout", "").status() == 204
    expect first.post("/logout", "").status() == 401

    change = `{"old_password":"ann password","new_password":"a better password"}`
    expect second.post("/password", change).status() == 200
    expect third.post("/logout", "").status() == 401
    expect anonymous().post("/login", `{"name":"ann","password":"ann password"}`).status() == 401
  })
}
