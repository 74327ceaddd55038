import error

fn march(day: Int) -> Date { Date.of(2028, 3, day) else panic("that's a date") }

fn for_march_20() -> Notices { Notices(march(20), 10, ["A", "B"], today: march(1)) }

fn code_of(step: fn() fails error.Error) -> Text {
  step() catch e { return copy e.client_code() }
  "ok"
}

test "a notice is on time up to the deadline, and one late notice spoils the date" {
  var notices = for_march_20()
  day = each(1..=21)
  notices.log(["A"], march(1), today: march(1))
  expect notices.validity(march(day)) == if day <= 10 { :pending } else { :invalid }

  notices.log(["B"], march(day), today: march(21))
  expect notices.timeliness("B") == if day <= 10 { :on_time } else { :late }
  expect notices.validity(march(21)) == if day <= 10 { :valid } else { :invalid }
}

test "a date has to leave room for notice, counting a leap day" {
  today = Date.of(2028, 2, 25) else panic("that's a date")
  expect Notices(march(6), 10, ["A"], today).deadline() == today
  expect code_of(() => _ = Notices(march(5), 10, ["A"], today)) == "too_soon"
  expect code_of(() => _ = Notices(today, 0, ["A"], march(1))) == "too_soon"
}

test "a notice has to be to a listed neighbor, on a day when it could have been sent" {
  var notices = Notices(march(20), 10, ["A", "A", "B"], today: march(2))
  expect notices.required.size == 2
  expect code_of(() => notices.log(["C"], march(2), march(3))) == "not_a_neighbor"
  expect code_of(() => notices.log(["A"], march(1), march(3))) == "sent_before_scheduling"
  expect code_of(() => notices.log(["A"], march(4), march(3))) == "sent_in_future"
  expect code_of(() => notices.correct("A", march(2), march(3))) == "not_logged"
  notices.log(["A", "A"], march(2), march(3))
  expect code_of(() => notices.log(["B", "A"], march(3), march(3))) == "already_logged"
}

test "a correction or a forgotten neighbor spoils a date that was valid" {
  var notices = for_march_20()
  notices.log(["A", "B"], march(5), march(15))
  expect notices.are_in_order()
  match each(0..3) {
    0 => notices.correct("B", march(11), march(15))
    1 => notices.correct("B", none, march(15))
    else => notices.add_neighbors(["C"])
  }

  expect notices.validity(march(15)) == :invalid
}

test "a hearing has at most 2,000 neighbors" {
  var notices = for_march_20()
  notices.add_neighbors(List.filled_by<ParcelNumber>(1_998, i => "{i}"))
  expect code_of(() => notices.add_neighbors(["C"])) == "too_many_neighbors"
}
