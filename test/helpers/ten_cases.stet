// Strangers file and withdraw all that they can on the smallest server. Officials then sign in, and
// take ten cases from date to decision.
import time { Date }
import ./bodies
import ./built { Setup, post, with_key }
import ./office { Office }
import ./strangers { Flood }

// This is the largest case that README.md calls ordinary.
fn decide(town: Office, id: Str, today: Date) {
  neighbors = List.filled_by<Text>(200, i => i.zero_pad(40))
  conditions = List.filled_by<Text>(20, i => i.zero_pad(500))
  (clerk, motion) = (town.clerk, bodies.motion(["m1", "m2", "m3"], conditions))

  _ = post(with_key(clerk), "/cases/{id}/hearing", bodies.hearing(today, neighbors))
  _ = post(with_key(clerk), "/cases/{id}/notices", bodies.mailing(today, neighbors))
  _ = post(with_key(town.board["m5"]), "/cases/{id}/recusals", bodies.reason("r".repeat(2_000)))
  _ = post(with_key(clerk), "/cases/{id}/motion", motion)
  _ = post(with_key(clerk), "/cases/{id}/arrivals", bodies.arrival("m4"))
  for name in ["m1", "m2", "m3", "m4"] {
    _ = post(with_key(town.board[name]), "/cases/{id}/votes", bodies.yes_on(conditions))
  }

  office.check_approved(post(with_key(clerk), "/cases/{id}/decision", `{}`))
}

pub fn try_flood(flood: Flood, data: Str) {
  setup = Setup { quorum: 3, memory: "64M", data }
  var town = office.open(setup, office.member_names(5))
  ids = List.filled_by(10, _ => town.file())

  flood.send(strangers.join(50))

  town.sign_officials_in_again()
  for id in ids { decide(town, id, built.hearing_day()) }

  town.kill_and_restart(setup)
  _ = built.enter("/login", "m1")
  town.close()
}
