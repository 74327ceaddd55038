// Takes the largest case that the limits allow through the built server, from filing through a
// continuance and an arrival to a split, and checks that it's all still there after a kill.
import json
import web
import ./helpers/bodies { Drop }
import ./helpers/built { Setup, post }
import ./helpers/office

const board_size = 100
const neighbor_count = 2_000
const condition_count = 50
const lot_count = 200

fn long_number(n: Int) -> Text { n.zero_pad(40) }

data Lot is json.Json { number: Text, address: Text }

fn history_size(client: web.Client, id: Str) -> Int {
  var size = 0, cursor = ""
  loop {
    reply = client.request("/cases/{id}/history?limit=200&cursor={cursor}", web.Request {
      max_body: 32 << 20,
    })

    page = json.parse(reply.body)
    size += page.at("items").items().count()
    cursor = page.at("next").opt_text() else return size
  }
}

fn main() {
  names = office.member_names(board_size)
  var town = office.open(Setup { quorum: board_size - 1 }, names)  // so that one can come late
  (id, today) = (town.file(), built.hearing_day())
  neighbors = List.filled_by<Text>(neighbor_count, i => long_number(i))
  conditions = List.filled<Text>(condition_count, "c".repeat(2_000))

  // The second date replaces every neighbor, and the third carries them all over.
  former = List.filled_by<Text>(neighbor_count, i => long_number(neighbor_count + i))
  drops = former.map(neighbor => Drop { neighbor, reason: "\u{1}".repeat(2_000) })
  dates: List<(List<Text>, List<Drop>)> = [(former, []), (neighbors, drops), ([], [])]
  for at, (added, dropped) in dates {
    if at > 0 {
      _ = post(town.clerk, "/cases/{id}/postponement", bodies.reason("Snow"))
    }

    _ = post(town.clerk, "/cases/{id}/hearing", bodies.hearing(today, added, dropped))
  }

  _ = post(town.clerk, "/cases/{id}/notices", bodies.mailing(today, neighbors))
  _ = post(town.clerk, "/cases/{id}/motion", bodies.motion(names, conditions))

  // An alternate sat for m1, who has to review the record.
  _ = built.appoint(town.admin, "alternate", "board_member")
  var present = copy names
  present[0] = "alternate"
  continuance = bodies.continuance(today, present, venue: "v".repeat(200), why: "r".repeat(2_000))
  _ = post(town.clerk, "/cases/{id}/continuance", continuance)
  _ = post(town.board["m1"], "/cases/{id}/record-reviews", bodies.review(today))

  next_day = Setup { quorum: board_size, zone: built.next_day_zone }
  town.kill_and_restart(next_day)

  // The last member comes once the rest have voted, and fills the roll.
  (on_time, late) = (names[..board_size - 1], names[board_size - 1])
  _ = post(town.clerk, "/cases/{id}/motion", bodies.motion(on_time, conditions))
  ballot = bodies.yes_on(conditions)
  for name in on_time { _ = post(town.board[name], "/cases/{id}/votes", ballot) }
  _ = post(town.clerk, "/cases/{id}/arrivals", bodies.arrival(late))
  one_more = web.Request { method: "POST", body: :json(bodies.arrival("alternate")) }
  :response(refused) =
    town.clerk.send("/cases/{id}/arrivals", one_more) else panic("it didn't answer")
  if refused.status != 409 or json.parse(refused.body).at("error").text() != "roll_full" {
    panic("a full roll didn't get roll_full")
  }

  _ = post(town.board[late], "/cases/{id}/votes", ballot)
  office.check_approved(post(town.clerk, "/cases/{id}/decision", `{}`))

  lots = List.filled_by(lot_count, i => Lot { number: long_number(i), address: "a".repeat(200) })
  _ = post(town.clerk, "/parcels/1/split", json.object().put("lots", lots).finish())

  town.kill_and_restart(next_day)
  lot = json.parse(town.ann.get("/parcels/{long_number(lot_count - 1)}").body)
  if lot.at("conditions").items().count() != condition_count { panic("a lot lost its conditions") }
  if history_size(town.ann, id) != board_size + 13 { panic("the history is incomplete") }
  town.close()
}
