// Takes the largest case that the limits allow through the built server, from filing to a split,
// and checks that it's all still there after a kill.
import exec
import json
import settings
import tasks
import time
import web

const board_size = 100
const neighbor_count = 2_000
const condition_count = 50
const lot_count = 200

// With no notice period, a case can be heard on the day that it's filed.
fn start() -> exec.Child {
  program = settings.program("PROGRAM") else panic("PROGRAM isn't set")
  options = exec.Start {
    output: :pipe,
    error: :inherit,
    overrides: exec.any_environment(),
    env: [
      exec.Variable { name: "ADMIN_NAME", value: "mayor" },
      exec.Variable { name: "ADMIN_PASSWORD", value: "a long password" },
      exec.Variable { name: "TIME_ZONE", value: "UTC" },
      exec.Variable { name: "NOTICE_DAYS", value: "0" },
      exec.Variable { name: "QUORUM", value: "100" },
      exec.Variable { name: "VOTES_NEEDED", value: "100" },
    ],
  }

  :started(server) = exec.start(program, options) else panic("the server didn't start")
  if Exec.stream(server, :output)?.next() is none { panic("the server didn't start") }
  server
}

fn post(client: web.Client, path: Url, body: Str) -> json.Doc {
  json.parse(client.post(path, :json(body)).body)
}

fn enter(url: Url, path: Url, name: Str) -> web.Client {
  guest = web.Client { site: web.site(url) }
  login = json.object().put("name", name).put("password", "a long password").finish()
  web.Client {
    ..guest,
    auth: web.bearer_from_secret(post(guest, path, login).at("token").text(), url),
  }
}

fn appoint(url: Url, admin: web.Client, name: Str, role: Str) -> web.Client {
  client = enter(url, "/join", name)
  body = json.object().put("role", role).finish()
  _ = admin.request("/accounts/{name}/role", web.Request { method: "PUT", body: :json(body) })
  client
}

fn long_number(n: Int) -> Text { n.zero_pad(40) }

data Lot is json.Json { number: Text, address: Text }

fn main() {
  url = settings.url("URL") else panic("URL isn't set")
  var server = start()
  (admin, ann) = (enter(url, "/login", "mayor"), enter(url, "/join", "ann"))
  clerk = appoint(url, admin, "cleo", "clerk")
  names = List.filled_by<Text>(board_size, i => "member{i}")
  board = names.map(name => appoint(url, admin, name, "board_member"))

  _ = post(clerk, "/parcels", `{"number":"1","address":"1 Elm St","owner":"Ann"}`)
  filing = json.object().put("parcel", "1").put("request", "r".repeat(2_000)).finish()
  id = post(ann, "/cases", filing).at("id").text()

  // The hearing has to fit in one day of the real clock.
  while time.date(Clock.now() + 30s) != time.date(Clock.now()) {
    if tasks.sleep(1s) is not :woke { panic("the script was stopped") }
  }

  today = time.date(Clock.now())
  neighbors = List.filled_by<Text>(neighbor_count, i => long_number(i))
  conditions = List.filled<Text>(condition_count, "c".repeat(2_000))
  _ = post(
    clerk,
    "/cases/{id}/hearing",
    json.object().put("date", today).put("venue", "Hall").put("neighbors", neighbors).finish(),
  )
  _ = post(
    clerk,
    "/cases/{id}/notices",
    json.object().put("neighbors", neighbors).put("sent_on", today).finish(),
  )
  _ = post(
    clerk,
    "/cases/{id}/motion",
    json.object().put("present", names).put("conditions", conditions).finish(),
  )
  for member in board { _ = post(member, "/cases/{id}/votes", `{"vote":"yes"}`) }
  if post(clerk, "/cases/{id}/decision", `{}`).at("status").text() != "approved" {
    panic("it wasn't approved")
  }

  lots = List.filled_by(lot_count, i => Lot { number: long_number(i), address: "a".repeat(200) })
  _ = post(clerk, "/parcels/1/split", json.object().put("lots", lots).finish())

  _ = exec.stop(server, :kill, 0s)
  server = start()
  lot = json.parse(ann.get("/parcels/{long_number(lot_count - 1)}").body)
  if lot.at("conditions").items().count() != condition_count { panic("a lot lost its conditions") }
  history = json.parse(ann.get("/cases/{id}/history?limit=200").body)
  if history.at("items").items().count() != board_size + 5 { panic("the history is incomplete") }
  if exec.stop(server, :term, 10s) is not :exited(0) { panic("the server didn't stop cleanly") }
}
