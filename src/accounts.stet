// Accounts and their roles. An account can't be renamed or deleted, since the record refers to it.
import error
import json { Json }
import server/account
import server/http { Anyone, NoLimit, Request, Response, SignedIn, Staff }
import server/members
import server/verbs { Verbs }
import ./access { Role }
import ./paging { Listing, Wanted }
import ./seats
import ./state { database }
import ./town

pub fn add_routes(edit router: http.Router<Text>) {
  router.write("POST /logout", log_out)
  router.read("GET /accounts", list)
  router.write("PUT /accounts/:name/role", set_role)

  // These hash a password, so they get a longer time limit.
  router.with(members.slow, group => {
    group.write("POST /join", join)
    group.write("POST /login", log_in)
    group.write("POST /password", change_password)
  })
}

data AccountView is Json { name: Text, role: Role }

fn view(member: members.Member) -> AccountView {
  AccountView { name: member.name, role: access.role_of(member.role) }
}

// server/members limits the rate of these two itself.
fn join(_: Anyone<NoLimit>, request: Request) -> Response {
  members.sign_up_and_log_in(request, members.login_in(request, "name"), database, (_, member) => {
    http.json_of(201, view(member.to_member()))
  })
}

fn log_in(_: Anyone<NoLimit>, request: Request) -> Response {
  members.log_in(
    request,
    members.login_in(request, "name"),
    database,
    (_, member) => http.json_of(200, view(member)),
  )
}

fn log_out(caller: SignedIn<Text>, request: Request) -> Response {
  members.log_out(request, caller, database)
}

data NewPassword is Json { old_password: account.Password, new_password: account.Password }

fn change_password(caller: SignedIn<Text>, request: Request, new: NewPassword) -> Response {
  members.new_password(
    request,
    caller,
    new.old_password,
    new.new_password,
    database,
    (_, member) => { http.json_of(200, view(member)) },
  )
}

fn list(_: Staff<Text>, wanted: Wanted) -> Listing<AccountView> {
  page = database.members().list(wanted.cursor, wanted.limit)
  Listing { items: page.items.map(member => view(member)), next: page.next }
}

data NewRole is Json { role: Role }

fn set_role(admin: Staff<Text>, request: Request, name: Str, new: NewRole) -> Response {
  if new.role is :admin {
    fail error.bad_request("an admin is only added by the server's settings")
  }

  database.write(request, admin, (state, tx) => {
    member = error.found(access.account_named(tx.members, name))
    permission = seats.permission_over(tx, member, admin)
    seats.give_role(state, edit tx, member, new.role, permission, town.date_at(tx.now))
    http.json_of(200, AccountView { name: member.name, role: new.role })
  })
}
