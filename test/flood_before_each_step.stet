// On a small server and a larger one, strangers file until they get 507 before each of the board's
// steps. None of these steps is small enough for the store's own reserve.
import exec
import json
import settings
import time { Date }
import web
import ./helpers/built { appoint, enter, post, with_key }
import ./helpers/strangers

const names: List<Text> = ["m1", "m2", "m3", "m4", "m5"]

fn hearing(today: Date, neighbor_count: Int) -> Text {
  json.object()
    .put("date", today)
    .put("venue", "Hall")
    .put("neighbors", neighbors(neighbor_count))
    .finish()
}

fn neighbors(count: Int) -> List<Text> { List.filled_by<Text>(count, i => "12-{i}") }

fn motion(present: [Text], condition_count: Int) -> Text {
  conditions = List.filled<Text>(condition_count, "c".repeat(200))
  json.object().put("present", present).put("conditions", conditions).finish()
}

fn try_server(url: Url, memory: Str, stranger_count: Int) {
  server = built.start(quorum: 3, memory: memory, data: memory)
  (admin, ann) = (enter(url, "/login", "mayor"), enter(url, "/join", "ann"))
  clerk = appoint(url, admin, "cleo", "clerk")
  board = names.map(name => appoint(url, admin, name, "board_member"))
  crowd = strangers.join(url, stranger_count)

  _ = post(clerk, "/parcels", `{"number":"1","address":"1 Elm St","owner":"Ann"}`)
  ids = List.filled_by(6, _ => built.file(ann))
  [tied, short, unmoved, passed, conflicted, unscheduled] = ids else panic("there are six")
  today = built.hearing_day()
  for at, count in [20, 20, 2, 2, 2] {
    _ = post(clerk, "/cases/{ids[at]}/hearing", hearing(today, count))
    mailing = json.object().put("neighbors", neighbors(count)).put("sent_on", today)
    _ = post(clerk, "/cases/{ids[at]}/notices", mailing.finish())
  }

  (yes, no) = (`{"vote":"yes"}`, `{"vote":"no"}`)
  _ = post(clerk, "/cases/{tied}/motion", motion(names, 1))
  for at, vote in [yes, yes, no, no] { _ = post(board[at], "/cases/{tied}/votes", vote) }
  _ = post(clerk, "/cases/{short}/motion", motion(names[..4], 1))
  _ = post(clerk, "/cases/{passed}/motion", motion(names[..3], 10))
  for member in board[..3] { _ = post(member, "/cases/{passed}/votes", yes) }

  (keyed_m5, keyed_clerk) = (with_key(board[4]), with_key(clerk))
  steps: List<(read web.Client, Text, Text, Text)> = [
    (keyed_m5, tied, "votes", yes),
    (clerk, tied, "decision", `{}`),
    (keyed_clerk, short, "arrivals", `{"member":"m5"}`),
    (clerk, unmoved, "motion", motion(names, 5)),
    (clerk, passed, "decision", `{}`),
    (board[0], conflicted, "recusals", json.object().put("reason", "r".repeat(1_000)).finish()),
    (clerk, unscheduled, "hearing", hearing(today, 30)),
  ]
  for (official, case, step, body) in steps {
    strangers.longest_filings.send(crowd)
    reply = post(official, "/cases/{case}/{step}", body)
    if step == "decision" and reply.at("status").text() != "approved" {
      panic("it wasn't approved")
    }
  }

  if exec.stop(server, :term, 10s) is not :exited(0) { panic("the server didn't stop cleanly") }
}

fn main() {
  url = settings.url("URL") else panic("URL isn't set")
  try_server(url, "64M", stranger_count: 40)
  try_server(url, "256M", stranger_count: 150)
}
