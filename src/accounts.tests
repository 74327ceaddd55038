import json
import random
import server/scenarios { TestClient, anonymous, hour, start, wait }
import ./town_hall {
  appoint, cast_votes, logged_in, open_office, refusal, sign_up, standing, votes,
  with_quorum_of_one, with_same_day_hearings, with_server,
}

test "everyone joins as an applicant, and only the admin changes that" with scenarios {
  with_server(() => {
    joined = anonymous().post("/join", `{"name":"ann","password":"ann password"}`)
    expect joined.status() == 201 and joined.text_at("role") == "applicant"

    (admin, ann) = (logged_in("mayor"), logged_in("ann"))
    clerk = appoint(admin, "cleo", "clerk")
    for other in [ann, clerk] {
      expect town_hall.set_role(other, "ann", "board_member").status() == 403
      expect other.get("/accounts").status() == 403
    }

    expect town_hall.set_role(admin, "ann", "admin").status() == 400
    expect town_hall.set_role(admin, "nobody", "clerk").status() == 404
    expect refusal(town_hall.set_role(admin, "mayor", "clerk")) == "403 outranked"

    first = admin.get("/accounts?limit=2")
    rest = admin.get("/accounts?cursor={first.text_at("next")}")
    expect first.int_at("items.size") == 2 and rest.int_at("items.size") == 1
  })
}

test "a token stops working after a logout or a new password" with scenarios {
  with_server(() => {
    (first, second, third) = (sign_up("ann"), logged_in("ann"), logged_in("ann"))
    expect first.post("/logout", "").status() == 204
    expect first.post("/logout", "").status() == 401

    change = `{"old_password":"ann password","new_password":"a better password"}`
    expect second.post("/password", change).status() == 200
    expect third.post("/logout", "").status() == 401
    expect anonymous().post("/login", `{"name":"ann","password":"ann password"}`).status() == 401
  })
}

test "someone who joins under an email address has their cases listed, and can sit on the board"
    with scenarios {
  with_server(() => {
    (office, name) = (open_office(), "bo@example.org")
    bo = sign_up(name)
    expect bo.post("/cases", `{"parcel":"12-40","request":"A shed"}`).status() == 201
    expect anonymous().get("/accounts/{name}/cases").int_at("items.size") == 1

    expect town_hall.set_role(office.admin, name, "board_member").status() == 200
    _ = office.seat_board()
    case = office.reach_hearing()
    expect office.put_motion(case, ["m1", "m2", name]).status() == 200
    expect votes(bo, case, "yes").int_at("hearing.motion.yes") == 1
  })
}

// Pieces that mean something to a path, a form, an address or a change of case.
const name_pieces: List<Text> = [
  "bo", "Lee", "@", ".", "org", " ", "+", "%2F", "/", "?", "#", "'", "é", "İ", "ß", "李",
]

test "any name that can join is found by every route that takes a name" (seed: u32) with scenarios {
  var rng = random.new(seed)
  with_quorum_of_one(() => {
    office = open_office()
    case = office.reach_hearing_today()
    for _ in 0..20 {
      name =
        List.filled_by(1 + rng.below(4), _ => name_pieces[rng.below(name_pieces.size)]).join("")
      login = json.object().put("name", name).put("password", "a long password").finish()
      joined = anonymous().post("/join", login)
      if joined.status() != 201 {
        expect refusal(joined) is "400 bad_name" | "409 taken"
        continue
      }

      (client, in_path) = (scenarios.as_user("newcomer").with_login(joined), name.percent_encode())
      expect client.post("/cases", `{"parcel":"12-40","request":"A shed"}`).status() == 201
      expect anonymous().get("/accounts/{in_path}/cases").text_at("items.0.applicant") == name
      expect town_hall.set_role(office.admin, in_path, "board_member").text_at("name") == name
      expect office.put_motion(case, [name]).text_at("hearing.motion.roll.0.member") == name
    }
  })
}

test "the admin can't take the deciding member off the board until they've voted" with scenarios {
  with_same_day_hearings(() => {
    office = open_office()
    (board, case) = (office.seat_board(), office.open_vote())
    cast_votes(board, case, yes: ["m1", "m2"], no: ["m3", "m4"])
    for role in ["applicant", "clerk"] {
      expect refusal(town_hall.set_role(office.admin, "m5", role)) == "409 voting_open"
    }

    expect town_hall.set_role(office.admin, "m5", "board_member").status() == 200
    expect town_hall.set_role(office.admin, "m1", "applicant").status() == 200
    expect votes(board["m5"], case, "yes").status() == 200
    expect standing(office.decide(case)) == "approved 3 to 2"
    expect town_hall.set_role(office.admin, "m5", "applicant").status() == 200
  })
}

test "any case that awaits a member keeps them on the board, until midnight in the town"
    with scenarios {
  with_same_day_hearings(() => {
    office = open_office()
    (board, cases) = (office.seat_board(), [office.open_vote(), office.open_vote()])
    expect votes(board["m5"], cases[each(0, 1)], "yes").status() == 200
    wait(hour * 19)
    expect refusal(town_hall.set_role(office.admin, "m5", "applicant")) == "409 voting_open"

    wait(hour * 2)
    expect town_hall.set_role(office.admin, "m5", "applicant").status() == 200
  })
}

test "a member who has stepped aside, or isn't on the roll, can leave the board during a vote"
    with scenarios {
  with_same_day_hearings(() => {
    office = open_office()
    (board, case) = (office.seat_board(), office.open_vote(["m1", "m2", "m3", "m4"]))
    expect office.postpone(office.open_vote()).status() == 200
    expect town_hall.recuses(board["m4"], case).status() == 200
    for name in ["m4", "m5"] {
      expect town_hall.set_role(office.admin, name, "clerk").status() == 200
    }
  })
}

fn restart_with_admin(name: Str) {
  start(["ADMIN_NAME={name}", "ADMIN_PASSWORD={name.lower_ascii()} password"])
}

test "a new admin removes the old one for good" with scenarios {
  with_server(() => {
    mayor = logged_in("mayor")
    _ = sign_up("cleo")
    restart_with_admin("deputy")
    deputy = logged_in("deputy")
    for admin in [mayor, deputy] {
      expect refusal(town_hall.set_role(admin, "deputy", "applicant")) == "403 outranked"
    }

    expect town_hall.set_role(deputy, "mayor", "applicant").text_at("role") == "applicant"
    expect mayor.get("/accounts").status() == 403
    expect town_hall.set_role(mayor, "cleo", "clerk").status() == 403

    restart_with_admin("mayor")
    login = `{"name":"mayor","password":"mayor password"}`
    expect anonymous().post("/login", login).text_at("role") == "applicant"
    expect town_hall.set_role(logged_in("mayor"), "deputy", "applicant").status() == 403
    expect town_hall.set_role(deputy, "cleo", "clerk").status() == 200
  })
}

// Ann joins for herself, and each of the others is added by the first start that names them.
const account_names: List<Text> = ["mayor", "ann", "deputy", "émile", "third@example.org"]
const lesser_roles: List<Text> = ["applicant", "board_member", "clerk"]

data Account { name: Text, role: Text, client: TestClient }

test "through any restarts, only the admin in the settings changes another admin's role" (seed: u32)
    with scenarios {
  set_time_limit(120s)
  var rng = random.new(seed)
  with_server(() => {
    var named = "mayor"
    var accounts: List<Account> = [
      Account { name: "mayor", role: "admin", client: logged_in("mayor") },
      Account { name: "ann", role: "applicant", client: sign_up("ann") },
    ]
    for _ in 0..8 {
      if rng.below(6) == 0 {
        named = ""
        start(["ADMIN_NAME="])
      } else {
        named = copy account_names[rng.below(account_names.size)]
        restart_with_admin(if rng.below(2) == 0 { named.upper_ascii() } else { copy named })
        if not accounts.any(it => it.name == named) {
          accounts.push(Account { name: named, role: "admin", client: logged_in(named) })
        }
      }

      for _ in 0..6 {
        (caller, at) = (copy accounts[rng.below(accounts.size)], rng.below(accounts.size))
        (name, role) = (copy accounts[at].name, lesser_roles[rng.below(3)])
        reply = town_hall.set_role(caller.client, name.percent_encode(), role)
        if caller.role != "admin" {
          expect reply.status() == 403
        } else if accounts[at].role == "admin" and (caller.name != named or name == named) {
          expect refusal(reply) == "403 outranked"
        } else {
          expect reply.text_at("role") == role
          accounts[at].role = role
        }
      }

      // The town is never left without an admin, and nobody else has an admin's rights.
      expect accounts.any(it => it.role == "admin")
      for account in accounts {
        expect account.client.get("/accounts").status()
          == if account.role == "admin" { 200 } else { 403 }
      }
    }
  })
}
