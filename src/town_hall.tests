// The people and the steps that the scenes share.
import json
import server/scenarios { Reply, TestClient, anonymous, as_user, day, wait }
import ./main
import ./parcel { Lot, ParcelNumber }

// A scene starts on 2027-03-01, at 4 in the morning in the town.
pub fn with_server(scenario: fn()) {
  with_rules(notice_days: 10, quorum: 3, votes_needed: 3, scenario)
}

// With no notice period, a case can be heard on the scene's first day.
pub fn with_same_day_hearings(scenario: fn()) {
  with_rules(notice_days: 0, quorum: 3, votes_needed: 3, scenario)
}

// The same with a quorum of one, so that a single member can decide it.
pub fn with_quorum_of_one(scenario: fn()) {
  with_rules(notice_days: 0, quorum: 1, votes_needed: 1, scenario)
}

pub fn with_rules(notice_days: Int, quorum: Int, votes_needed: Int, scenario: fn()) {
  scenarios.run(
    main.main,
    settings: [
      "ADMIN_NAME=mayor",
      "ADMIN_PASSWORD=mayor password",
      "TIME_ZONE=America/New_York",
      "NOTICE_DAYS={notice_days}",
      "QUORUM={quorum}",
      "VOTES_NEEDED={votes_needed}",
    ],
    scenario,
  )
}

pub fn sign_up(name: Str) -> TestClient {
  as_user(name).with_login(anonymous().post("/join", "name={name}&password={name}+password", :form))
}

pub fn logged_in(name: Str) -> TestClient {
  as_user(name)
    .with_login(anonymous().post("/login", "name={name}&password={name}+password", :form))
}

pub fn set_role(admin: TestClient, name: Str, role: Str) -> Reply {
  admin.put("/accounts/{name}/role", "\{\"role\":\"{role}\"}")
}

pub fn appoint(admin: TestClient, name: Str, role: Str) -> TestClient {
  client = sign_up(name)
  expect set_role(admin, name, role).status() == 200
  client
}

// Returns a refusal's status and code, as in "409 no_quorum".
pub fn refusal(reply: Reply) -> Text { "{reply.status()} {reply.text_at("error")}" }

// Ann is an applicant, who owns parcel 12-40.
pub data Office { admin: TestClient, clerk: TestClient, ann: TestClient }

pub fn open_office() -> Office {
  admin = logged_in("mayor")
  clerk = appoint(admin, "cleo", "clerk")
  expect clerk.post("/parcels", `{"number":"12-40","address":"1 Elm St","owner":"Ann"}`).status()
    == 201
  Office { admin, clerk, ann: sign_up("ann") }
}

// Files a case for Ann, and returns its path.
pub fn Office.file(self, parcel: Str) -> Text {
  filing = json.object().put("parcel", parcel).put("request", "A taller fence").finish()
  "/cases/{@ann.post("/cases", filing).text_at("id")}"
}

const usual_neighbors: List<Text> = ["12-39", "12-41"]

data Drop is json.Json { neighbor: Text, reason: Text }

// Without `dropped`, the request leaves that field out. Each one that's dropped gets `reason`.
pub fn Office.schedule(
  self,
  case: Str,
  date: Str,
  neighbors: [Text] = usual_neighbors,
  dropped: List<Text>? = none,
  reason: Str = "Mistyped",
) -> Reply {
  var body =
    json.object().put("date", date).put("venue", "Town Hall, 7 pm").put("neighbors", neighbors)
  if dropped is some(numbers) {
    body = body.put("dropped", numbers.map(neighbor => Drop { neighbor, reason }))
  }

  @clerk.post("{case}/hearing", body.finish())
}

pub fn Office.add_neighbor(self, case: Str, neighbor: Text) -> Reply {
  neighbors: List<Text> = [neighbor]
  @clerk.post("{case}/neighbors", json.object().put("neighbors", neighbors).finish())
}

pub fn neighbors_in(case: Reply) -> List<Text> {
  List.filled_by(
    case.int_at("hearing.notices.size"),
    at => case.text_at("hearing.notices.{at}.neighbor"),
  )
}

pub fn Office.notify(self, case: Str, neighbors: [Text], sent_on: Str) -> Reply {
  @clerk.post(
    "{case}/notices",
    json.object().put("neighbors", neighbors).put("sent_on", sent_on).finish(),
  )
}

// With no date, the notice was never sent.
pub fn Office.correct_notice(self, case: Str, neighbor: Str, sent_on: Text?) -> Reply {
  var body = json.object().put("neighbor", neighbor).put("reason", "Postmark")
  if sent_on is some(date) { body = body.put("sent_on", date) }
  @clerk.post("{case}/notice-corrections", body.finish())
}

pub fn Office.postpone(self, case: Str) -> Reply {
  @clerk.post("{case}/postponement", `{"reason":"Snow"}`)
}

pub fn withdraws(client: TestClient, case: Str) -> Reply {
  client.post("{case}/withdrawal", `{"reason":"Moved away"}`)
}

pub const everyone: List<Text> = ["m1", "m2", "m3", "m4", "m5"]

// By name, so `board["m3"]` is the member whom a roll calls m3.
pub type Board = Map<Text, TestClient>

pub fn Office.seat_board(self, names: [Text] = everyone) -> Board {
  Map.of(names, name => (name, appoint(@admin, name, "board_member")))
}

// Files a case on 12-40, gives notice, and waits for its hearing on 2027-03-11.
pub fn Office.reach_hearing(self) -> Text {
  case = @file("12-40")
  expect @schedule(case, "2027-03-11").status() == 200
  expect @notify(case, ["12-39", "12-41"], "2027-03-01").status() == 200
  wait(day * 10)
  case
}

// The same on the first day, in a town with no notice period. A simulation that doesn't have to
// wait has time for more orders.
pub fn Office.reach_hearing_today(self) -> Text {
  case = @file("12-40")
  expect @schedule(case, "2027-03-01").status() == 200
  expect @notify(case, ["12-39", "12-41"], "2027-03-01").status() == 200
  case
}

const usual_conditions: List<Text> = ["No higher than 6 feet"]

pub fn Office.put_motion(
  self,
  case: Str,
  present: [Text] = everyone,
  conditions: [Text] = usual_conditions,
) -> Reply {
  @clerk.post(
    "{case}/motion",
    json.object().put("present", present).put("conditions", conditions).finish(),
  )
}

// Files a case, and takes it as far as a motion on the first day.
pub fn Office.open_vote(self, present: [Text] = everyone) -> Text {
  case = @reach_hearing_today()
  expect @put_motion(case, present).status() == 200
  case
}

pub fn Office.add_to_roll(self, case: Str, member: Str) -> Reply {
  @clerk.post("{case}/arrivals", json.object().put("member", member).finish())
}

pub fn roll_in(case: Reply) -> List<Text> {
  List.filled_by(
    case.int_at("hearing.motion.roll.size"),
    at => case.text_at("hearing.motion.roll.{at}.member"),
  )
}

// Returns a case's status and count, as in "approved 3 to 2".
pub fn standing(case: Reply) -> Text {
  (yes, no) = (case.int_at("hearing.motion.yes"), case.int_at("hearing.motion.no"))
  "{case.text_at("status")} {yes} to {no}"
}

pub fn votes(member: TestClient, case: Str, vote: Str) -> Reply {
  member.post("{case}/votes", json.object().put("vote", vote).finish())
}

pub fn votes_on(member: TestClient, case: Str, vote: Str, conditions: [Text]) -> Reply {
  member.post(
    "{case}/votes",
    json.object().put("vote", vote).put("conditions", conditions).finish(),
  )
}

// Has these members vote, those in favor first, and expects each vote to be taken.
pub fn cast_votes(board: Board, case: Str, yes: [Text] = [], no: [Text] = []) {
  for name in yes { expect votes(board[name], case, "yes").status() == 200 }
  for name in no { expect votes(board[name], case, "no").status() == 200 }
}

pub fn recuses(member: TestClient, case: Str) -> Reply {
  member.post("{case}/recusals", `{"reason":"The applicant is my cousin"}`)
}

pub fn Office.continue_to(
  self,
  case: Str,
  date: Str,
  present: [Text],
  venue: Str = "Library",
) -> Reply {
  body = json.object().put("date", date).put("venue", venue).put("reason", "It's late")
  @clerk.post("{case}/continuance", body.put("present", present).finish())
}

pub fn reviews(member: TestClient, case: Str, date: Str) -> Reply {
  member.post("{case}/record-reviews", json.object().put("date", date).finish())
}

pub fn Office.decide(self, case: Str) -> Reply { @clerk.post("{case}/decision", "") }

// Has the whole board vote the same way on the day of a hearing, and records the decision.
pub fn Office.hear(self, board: Board, case: Str, vote: Str) -> Reply {
  expect @put_motion(case).status() == 200
  for _, member in board { expect votes(member, case, vote).status() == 200 }
  @decide(case)
}

pub fn Office.split(self, parcel: Str, numbers: [ParcelNumber]) -> Reply {
  lots = numbers.map(number => Lot { number, address: "Elm St" })
  @clerk.post("/parcels/{parcel}/split", json.object().put("lots", lots).finish())
}

// Runs a scene on 2027-03-15, the first date of a hearing whose notices to A and B were on time.
// It's given the office, the board and the case.
pub fn on_first_night(scene: fn(Office, Board, Str)) {
  with_server(() => {
    office = open_office()
    (board, case) = (office.seat_board(), office.file("12-40"))
    expect office.schedule(case, "2027-03-15", ["A", "B"]).status() == 200
    expect office.notify(case, ["A", "B"], "2027-03-01").status() == 200
    wait(day * 14)
    scene(office, board, case)
  })
}

// Runs a scene on the first day, with no notice period, and with m6 and m7 on the board too.
pub fn with_seven_members(scene: fn(Office, Board)) {
  with_same_day_hearings(() => {
    office = open_office()
    scene(office, office.seat_board(everyone + ["m6", "m7"]))
  })
}
