// The town that every script starts from: a running server, its people and parcel 1.
import exec
import json
import web
import ./bodies
import ./built { Setup, enter, post }

// Ann is an applicant, and the board is by name.
pub data Office {
  server: exec.Child,
  admin: web.Client,
  clerk: web.Client,
  ann: web.Client,
  board: Map<Text, web.Client>,
}

// Returns m1, m2 and so on.
pub fn member_names(count: Int) -> List<Text> { List.filled_by<Text>(count, i => "m{i + 1}") }

pub fn open(setup: Setup, members: [Text]) -> Office {
  server = built.start(setup)
  (admin, ann) = (enter("/login", "mayor"), enter("/join", "ann"))
  clerk = built.appoint(admin, "cleo", "clerk")
  board = Map.of(members, name => (name, built.appoint(admin, name, "board_member")))
  _ = post(clerk, "/parcels", bodies.parcel("1", "1 Elm St", "Ann"))
  Office { server, admin, clerk, ann, board }
}

// Files the longest request for Ann, and returns the case's id.
pub fn Office.file(self) -> Text {
  post(@ann, "/cases", bodies.filing("r".repeat(2_000))).at("id").text()
}

pub fn Office.sign_officials_in_again(edit self) {
  (@admin, @clerk) = (enter("/login", "mayor"), enter("/login", "cleo"))
  @board = Map.of(@board.keys(), name => (name, enter("/login", name)))
}

pub fn Office.kill_and_restart(edit self, setup: Setup) {
  _ = exec.stop(@server, :kill, 0s)
  @server = built.start(setup)
}

pub fn Office.close(take self) {
  if exec.stop(@server, :term, 10s) is not :exited(0) { panic("the server didn't stop cleanly") }
}

pub fn check_approved(case: json.Doc) {
  if case.at("status").text() != "approved" { panic("it wasn't approved") }
}
