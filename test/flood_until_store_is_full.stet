// Strangers fill their share of memory, and the clerk's parcels fill the rest, in the middle of a
// vote. The clerk and the board then take every step that a case has, from the store's reserve.
import codec
import json
import tasks
import web
import ./helpers/bodies { no, yes }
import ./helpers/built { Setup, post }
import ./helpers/office
import ./helpers/strangers

fn fill_server(crowd: [web.Client], clerk: web.Client) {
  strangers.longest_filings.send(crowd)
  line = "a".repeat(200)
  tasks.each_index(strangers.max_at_once, _ => {
    loop {
      number = codec.hex(Random.bytes(20)).upper_ascii()
      if strangers.try_post(clerk, "/parcels", bodies.parcel(number, line, line)) is none { return }
    }
  })
}

fn main() {
  town = office.open(Setup { quorum: 2, memory: "64M" }, office.member_names(4))
  (clerk, board, crowd) = (town.clerk, town.board, strangers.join(40))

  (heard, other, today) = (town.file(), town.file(), built.hearing_day())
  (hearing, mailing) = (bodies.hearing(today, ["2"]), bodies.mailing(today, ["2"]))
  (motion, why) = (bodies.motion(["m1", "m2", "m3"], ["A hedge"]), bodies.reason("Because"))
  _ = post(clerk, "/cases/{heard}/hearing", hearing)
  _ = post(clerk, "/cases/{heard}/notices", mailing)
  _ = post(clerk, "/cases/{heard}/motion", motion)
  _ = post(board["m1"], "/cases/{heard}/votes", yes)

  // A seat on the board doesn't give an applicant the board's room.
  built.set_role(town.admin, "ann", "board_member")
  fill_server(crowd, clerk)
  if strangers.try_post(town.ann, "/cases/{other}/withdrawal", why) is not none {
    panic("an applicant's withdrawal didn't get 507")
  }

  steps: List<(read web.Client, Text, Text, Text)> = [
    (board["m2"], heard, "votes", yes),
    (board["m3"], heard, "recusals", why),
    (clerk, heard, "arrivals", bodies.arrival("m4")),
    (board["m4"], heard, "votes", no),
    (clerk, heard, "decision", `{}`),
    (clerk, other, "hearing", hearing),
    (clerk, other, "notices", mailing),
    (clerk, other, "motion", motion),
    (clerk, other, "continuance", bodies.continuance(today, ["m1", "m2"])),
    (board["m3"], other, "record-reviews", bodies.review(today)),
    (clerk, other, "neighbors", `{"neighbors":["3"]}`),
    (clerk, other, "notice-corrections", `{"neighbor":"2","reason":"Lost"}`),
    (clerk, other, "postponement", why),
    (clerk, other, "withdrawal", why),
  ]
  for (official, case, step, body) in steps {
    fill_server(crowd, clerk)
    _ = post(official, "/cases/{case}/{step}", body)
  }

  office.check_approved(json.parse(town.ann.get("/cases/{heard}").body))
  town.close()
}
