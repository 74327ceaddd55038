// Strangers fill their share of memory, and the clerk's parcels fill the rest, in the middle of a
// vote. The clerk and the board then take every step that a case has, from the store's reserve.
import codec
import exec
import json
import settings
import tasks
import web
import ./helpers/built { appoint, enter, file, post }
import ./helpers/strangers

fn register_until_full(clerk: web.Client) {
  line = "a".repeat(200)
  tasks.each_index(strangers.max_at_once, _ => {
    loop {
      number = codec.hex(Random.bytes(20)).upper_ascii()
      parcel = json.object().put("number", number).put("address", line).put("owner", line)
      if strangers.try_post(clerk, "/parcels", parcel.finish()) is none { return }
    }
  })
}

fn main() {
  url = settings.url("URL") else panic("URL isn't set")
  server = built.start(quorum: 2, memory: "64M")
  (admin, ann) = (enter(url, "/login", "mayor"), enter(url, "/join", "ann"))
  clerk = appoint(url, admin, "cleo", "clerk")
  names: List<Text> = ["m0", "m1", "m2", "m3"]
  board = names.map(name => appoint(url, admin, name, "board_member"))
  crowd = strangers.join(url, 40)

  _ = post(clerk, "/parcels", `{"number":"1","address":"1 Elm St","owner":"Ann"}`)
  (heard, other, today) = (file(ann), file(ann), built.hearing_day())
  hearing = `{"date":"DAY","venue":"Hall","neighbors":["2"]}`.replace("DAY", "{today}")
  mailing = `{"neighbors":["2"],"sent_on":"DAY"}`.replace("DAY", "{today}")
  motion = `{"present":["m0","m1","m2"],"conditions":["A hedge"]}`
  tomorrow = today.plus_days(1) else panic("that's a date")
  continuance = `{"date":"DAY","venue":"Hall","reason":"Late","present":["m0","m1"]}`.replace(
    "DAY",
    "{tomorrow}",
  )
  why = `{"reason":"Because"}`
  _ = post(clerk, "/cases/{heard}/hearing", hearing)
  _ = post(clerk, "/cases/{heard}/notices", mailing)
  _ = post(clerk, "/cases/{heard}/motion", motion)
  _ = post(board[0], "/cases/{heard}/votes", `{"vote":"yes"}`)

  // A seat on the board doesn't give an applicant the board's room.
  built.set_role(admin, "ann", "board_member")
  strangers.longest_filings.send(crowd)
  register_until_full(clerk)
  if strangers.try_post(ann, "/cases/{other}/withdrawal", why) is not none {
    panic("an applicant's withdrawal didn't get 507")
  }

  steps: List<(read web.Client, Text, Text, Text)> = [
    (board[1], heard, "votes", `{"vote":"yes"}`),
    (board[2], heard, "recusals", why),
    (clerk, heard, "arrivals", `{"member":"m3"}`),
    (board[3], heard, "votes", `{"vote":"no"}`),
    (clerk, heard, "decision", `{}`),
    (clerk, other, "hearing", hearing),
    (clerk, other, "notices", mailing),
    (clerk, other, "motion", motion),
    (clerk, other, "continuance", continuance),
    (board[2], other, "record-reviews", json.object().put("date", today).finish()),
    (clerk, other, "neighbors", `{"neighbors":["3"]}`),
    (clerk, other, "notice-corrections", `{"neighbor":"2","reason":"Lost"}`),
    (clerk, other, "postponement", why),
    (clerk, other, "withdrawal", why),
  ]
  for (official, case, step, body) in steps {
    strangers.longest_filings.send(crowd)
    register_until_full(clerk)
    _ = post(official, "/cases/{case}/{step}", body)
  }

  if json.parse(ann.get("/cases/{heard}").body).at("status").text() != "approved" {
    panic("it wasn't approved")
  }

  if exec.stop(server, :term, 10s) is not :exited(0) { panic("the server didn't stop cleanly") }
}
