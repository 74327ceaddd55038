// Strangers file and withdraw all that they can on the smallest server. Officials then sign in, and
// take ten cases from date to decision.
import exec
import json
import time { Date }
import web
import ./built { appoint, enter, post, with_key }
import ./strangers { Flood }

const names: List<Text> = ["m1", "m2", "m3", "m4", "m5"]

// This is the largest case that README.md calls ordinary.
fn decide(clerk: web.Client, board: [web.Client], id: Str, today: Date) {
  neighbors = List.filled_by<Text>(200, i => i.zero_pad(40))
  conditions = List.filled_by<Text>(20, i => i.zero_pad(500))
  hearing = json.object().put("date", today).put("venue", "Hall").put("neighbors", neighbors)
  mailing = json.object().put("neighbors", neighbors).put("sent_on", today)
  motion = json.object().put("present", names[..3]).put("conditions", conditions)
  recusal = json.object().put("reason", "r".repeat(2_000))
  ballot = json.object().put("vote", "yes").put("conditions", conditions).finish()

  _ = post(with_key(clerk), "/cases/{id}/hearing", hearing.finish())
  _ = post(with_key(clerk), "/cases/{id}/notices", mailing.finish())
  _ = post(with_key(board[4]), "/cases/{id}/recusals", recusal.finish())
  _ = post(with_key(clerk), "/cases/{id}/motion", motion.finish())
  _ = post(with_key(clerk), "/cases/{id}/arrivals", `{"member":"m4"}`)
  for member in board[..4] { _ = post(with_key(member), "/cases/{id}/votes", ballot) }
  if post(with_key(clerk), "/cases/{id}/decision", `{}`).at("status").text() != "approved" {
    panic("it wasn't approved")
  }
}

pub fn try_flood(url: Url, flood: Flood, data: Str) {
  var server = built.start(quorum: 3, memory: "64M", data: data)
  (admin, ann) = (enter(url, "/login", "mayor"), enter(url, "/join", "ann"))
  registrar = appoint(url, admin, "cleo", "clerk")
  for name in names { _ = appoint(url, admin, name, "board_member") }
  _ = post(registrar, "/parcels", `{"number":"1","address":"1 Elm St","owner":"Ann"}`)
  ids = List.filled_by(10, _ => built.file(ann))

  flood.send(strangers.join(url, 50))

  _ = enter(url, "/login", "mayor")
  (clerk, board) = (enter(url, "/login", "cleo"), names.map(name => enter(url, "/login", name)))
  for id in ids { decide(clerk, board, id, built.hearing_day()) }

  _ = exec.stop(server, :kill, 0s)
  server = built.start(quorum: 3, memory: "64M", data: data)
  _ = enter(url, "/login", "m1")
  if exec.stop(server, :term, 10s) is not :exited(0) { panic("the server didn't stop cleanly") }
}
