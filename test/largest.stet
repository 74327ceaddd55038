// Takes the largest case that the limits allow through the built server, from filing through a
// continuance and an arrival to a split, and checks that it's all still there after a kill.
import exec
import json
import settings
import web
import ./helpers/built { appoint, enter, post }

const board_size = 100
const neighbor_count = 2_000
const condition_count = 50
const lot_count = 200

fn long_number(n: Int) -> Text { n.zero_pad(40) }

data Lot is json.Json { number: Text, address: Text }
data Drop is json.Json { neighbor: Text, reason: Text }

fn history_size(client: web.Client, id: Str) -> Int {
  var size = 0, cursor = ""
  loop {
    reply = client.request("/cases/{id}/history?limit=200&cursor={cursor}", web.Request {
      max_body: 32 << 20,
    })

    page = json.parse(reply.body)
    size += page.at("items").items().count()
    cursor = page.at("next").opt_text() else return size
  }
}

fn main() {
  url = settings.url("URL") else panic("URL isn't set")
  var server = built.start(quorum: board_size - 1)  // so that one member can come late
  (admin, ann) = (enter(url, "/login", "mayor"), enter(url, "/join", "ann"))
  clerk = appoint(url, admin, "cleo", "clerk")
  names = List.filled_by<Text>(board_size, i => "member{i}")
  board = names.map(name => appoint(url, admin, name, "board_member"))

  _ = post(clerk, "/parcels", `{"number":"1","address":"1 Elm St","owner":"Ann"}`)
  filing = json.object().put("parcel", "1").put("request", "r".repeat(2_000)).finish()
  id = post(ann, "/cases", filing).at("id").text()

  today = built.hearing_day()
  neighbors = List.filled_by<Text>(neighbor_count, i => long_number(i))
  conditions = List.filled<Text>(condition_count, "c".repeat(2_000))

  // The second date replaces every neighbor, and the third carries them all over.
  former = List.filled_by<Text>(neighbor_count, i => long_number(neighbor_count + i))
  drops = former.map(neighbor => Drop { neighbor, reason: "\u{1}".repeat(2_000) })
  dates: List<(List<Text>, List<Drop>)> = [(former, []), (neighbors, drops), ([], [])]
  for at, (added, dropped) in dates {
    if at > 0 {
      _ = post(clerk, "/cases/{id}/postponement", `{"reason":"Snow"}`)
    }

    hearing = json.object().put("date", today).put("venue", "Hall").put("neighbors", added)
    _ = post(clerk, "/cases/{id}/hearing", hearing.put("dropped", dropped).finish())
  }

  _ = post(
    clerk,
    "/cases/{id}/notices",
    json.object().put("neighbors", neighbors).put("sent_on", today).finish(),
  )
  motion = json.object().put("present", names).put("conditions", conditions).finish()
  _ = post(clerk, "/cases/{id}/motion", motion)

  // An alternate sat for the first member, who has to review the record.
  _ = appoint(url, admin, "alternate", "board_member")
  var present = copy names
  present[0] = "alternate"
  tomorrow = today.plus_days(1) else panic("that's a date")
  continuance = json.object()
    .put("date", tomorrow)
    .put("venue", "v".repeat(200))
    .put("reason", "r".repeat(2_000))
  _ = post(clerk, "/cases/{id}/continuance", continuance.put("present", present).finish())
  _ = post(board[0], "/cases/{id}/record-reviews", json.object().put("date", today).finish())

  _ = exec.stop(server, :kill, 0s)
  server = built.start(quorum: board_size, zone: built.next_day_zone)

  // The last member comes once the rest have voted, and fills the roll.
  late = board_size - 1
  without_last = json.object().put("present", names[..late]).put("conditions", conditions).finish()
  _ = post(clerk, "/cases/{id}/motion", without_last)
  ballot = json.object().put("vote", "yes").put("conditions", conditions).finish()
  for member in board[..late] { _ = post(member, "/cases/{id}/votes", ballot) }
  _ = post(clerk, "/cases/{id}/arrivals", json.object().put("member", names[late]).finish())
  one_more = web.Request { method: "POST", body: :json(`{"member":"alternate"}`) }
  :response(refused) = clerk.send("/cases/{id}/arrivals", one_more) else panic("it didn't answer")
  if refused.status != 409 or json.parse(refused.body).at("error").text() != "roll_full" {
    panic("a full roll didn't get roll_full")
  }

  _ = post(board[late], "/cases/{id}/votes", ballot)
  if post(clerk, "/cases/{id}/decision", `{}`).at("status").text() != "approved" {
    panic("it wasn't approved")
  }

  lots = List.filled_by(lot_count, i => Lot { number: long_number(i), address: "a".repeat(200) })
  _ = post(clerk, "/parcels/1/split", json.object().put("lots", lots).finish())

  _ = exec.stop(server, :kill, 0s)
  server = built.start(quorum: board_size, zone: built.next_day_zone)
  lot = json.parse(ann.get("/parcels/{long_number(lot_count - 1)}").body)
  if lot.at("conditions").items().count() != condition_count { panic("a lot lost its conditions") }
  if history_size(ann, id) != board_size + 13 { panic("the history is incomplete") }
  if exec.stop(server, :term, 10s) is not :exited(0) { panic("the server didn't stop cleanly") }
}
