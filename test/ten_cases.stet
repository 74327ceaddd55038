// Strangers file and withdraw all that they can on the smallest server. Officials then sign in, and
// take ten cases from date to decision.
import exec
import json
import settings
import tasks
import time { Date }
import web
import ./built { appoint, enter, post, with_key }
import ./strangers { max_at_once, try_post }

const names: List<Text> = ["m1", "m2", "m3", "m4", "m5"]

// This is the largest case that README.md calls ordinary.
fn decide(clerk: web.Client, board: [web.Client], id: Str, today: Date) {
  neighbors = List.filled_by<Text>(200, i => i.zero_pad(40))
  conditions = List.filled_by<Text>(20, i => i.zero_pad(500))
  hearing = json.object().put("date", today).put("venue", "Hall").put("neighbors", neighbors)
  mailing = json.object().put("neighbors", neighbors).put("sent_on", today)
  motion = json.object().put("present", names[..3]).put("conditions", conditions)
  recusal = json.object().put("reason", "r".repeat(2_000))
  ballot = json.object().put("vote", "yes").put("conditions", conditions).finish()

  _ = post(with_key(clerk), "/cases/{id}/hearing", hearing.finish())
  _ = post(with_key(clerk), "/cases/{id}/notices", mailing.finish())
  _ = post(with_key(board[4]), "/cases/{id}/recusals", recusal.finish())
  _ = post(with_key(clerk), "/cases/{id}/motion", motion.finish())
  _ = post(with_key(clerk), "/cases/{id}/arrivals", `{"member":"m4"}`)
  for member in board[..4] { _ = post(with_key(member), "/cases/{id}/votes", ballot) }
  if post(with_key(clerk), "/cases/{id}/decision", `{}`).at("status").text() != "approved" {
    panic("it wasn't approved")
  }
}

// What each stranger sends. `text` is both their request and their reason for withdrawing.
pub data Flood { text: Text, has_keys: Bool, withdraws: Withdraws }

pub type Withdraws = nothing | at_once | when_full

fn Flood.post(self, stranger: web.Client, path: Url, body: Str) -> json.Doc? {
  if @has_keys { try_post(with_key(stranger), path, body) } else { try_post(stranger, path, body) }
}

fn Flood.withdraw(self, stranger: web.Client, id: Str) {
  _ = @post(stranger, "/cases/{id}/withdrawal", json.object().put("reason", @text).finish())
}

fn Flood.file(self, stranger: web.Client) -> Text? {
  id = (try @post(stranger, "/cases", built.filing(@text))).at("id").text()
  if @withdraws is :at_once { @withdraw(stranger, id) }
  id
}

fn Flood.send(self, crowd: [web.Client]) {
  var rounds = List<List<Text?>>()
  loop {
    ids = tasks.map(crowd, max_at_once, stranger => @file(stranger))
    if ids.all(id => id is none) { break }
    rounds.push(ids)
  }

  if @withdraws is not :when_full { return }
  for ids in rounds {
    tasks.each_index(crowd.size, max_at_once, i => {
      if ids[i] is some(id) { @withdraw(crowd[i], id) }
    })
  }
}

pub fn try_flood(url: Url, flood: Flood, data: Str) {
  var server = built.start(quorum: 3, memory: "64M", data: data)
  (admin, ann) = (enter(url, "/login", "mayor"), enter(url, "/join", "ann"))
  registrar = appoint(url, admin, "cleo", "clerk")
  for name in names { _ = appoint(url, admin, name, "board_member") }
  _ = post(registrar, "/parcels", `{"number":"1","address":"1 Elm St","owner":"Ann"}`)
  ids = List.filled_by(10, _ => built.file(ann))

  flood.send(strangers.join(url, 50))

  _ = enter(url, "/login", "mayor")
  (clerk, board) = (enter(url, "/login", "cleo"), names.map(name => enter(url, "/login", name)))
  for id in ids { decide(clerk, board, id, built.hearing_day()) }

  _ = exec.stop(server, :kill, 0s)
  server = built.start(quorum: 3, memory: "64M", data: data)
  _ = enter(url, "/login", "m1")
  if exec.stop(server, :term, 10s) is not :exited(0) { panic("the server didn't stop cleanly") }
}

fn main() {
  url = settings.url("URL") else panic("URL isn't set")
  longest = Flood { text: "r".repeat(2_000), has_keys: true, withdraws: :when_full }
  try_flood(url, longest, data: "longest")
}
