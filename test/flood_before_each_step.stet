// On a small server and a larger one, strangers file until they get 507 before each of the board's
// steps. None of these steps is small enough for the store's own reserve.
import web
import ./helpers/bodies { no, yes }
import ./helpers/built { Setup, post, with_key }
import ./helpers/office
import ./helpers/strangers

fn neighbors(count: Int) -> List<Text> { List.filled_by<Text>(count, i => "12-{i}") }

fn conditions(count: Int) -> List<Text> { List.filled<Text>(count, "c".repeat(200)) }

fn try_server(memory: Str, stranger_count: Int) {
  names = office.member_names(5)
  town = office.open(Setup { quorum: 3, memory, data: memory }, names)
  (clerk, board, crowd) = (town.clerk, town.board, strangers.join(stranger_count))

  ids = List.filled_by(6, _ => town.file())
  [tied, short, unmoved, passed, conflicted, unscheduled] = ids else panic("there are six")
  today = built.hearing_day()
  for at, count in [20, 20, 2, 2, 2] {
    _ = post(clerk, "/cases/{ids[at]}/hearing", bodies.hearing(today, neighbors(count)))
    _ = post(clerk, "/cases/{ids[at]}/notices", bodies.mailing(today, neighbors(count)))
  }

  _ = post(clerk, "/cases/{tied}/motion", bodies.motion(names, conditions(1)))
  for name in ["m1", "m2"] { _ = post(board[name], "/cases/{tied}/votes", yes) }
  for name in ["m3", "m4"] { _ = post(board[name], "/cases/{tied}/votes", no) }
  _ = post(clerk, "/cases/{short}/motion", bodies.motion(names[..4], conditions(1)))
  _ = post(clerk, "/cases/{passed}/motion", bodies.motion(names[..3], conditions(10)))
  for name in names[..3] { _ = post(board[name], "/cases/{passed}/votes", yes) }

  (keyed_m5, keyed_clerk) = (with_key(board["m5"]), with_key(clerk))
  steps: List<(read web.Client, Text, Text, Text)> = [
    (keyed_m5, tied, "votes", yes),
    (clerk, tied, "decision", `{}`),
    (keyed_clerk, short, "arrivals", bodies.arrival("m5")),
    (clerk, unmoved, "motion", bodies.motion(names, conditions(5))),
    (clerk, passed, "decision", `{}`),
    (board["m1"], conflicted, "recusals", bodies.reason("r".repeat(1_000))),
    (clerk, unscheduled, "hearing", bodies.hearing(today, neighbors(30))),
  ]
  for (official, case, step, body) in steps {
    strangers.longest_filings.send(crowd)
    reply = post(official, "/cases/{case}/{step}", body)
    if step == "decision" { office.check_approved(reply) }
  }

  town.close()
}

fn main() {
  try_server("64M", stranger_count: 40)
  try_server("256M", stranger_count: 150)
}
