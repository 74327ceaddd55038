// Walks cases through the server at random, and compares each answer with a plain model of
// NOTES.md. The model calls none of the server's code.
import json
import random
import time
import server/scenarios { Reply, anonymous, day, kill, start, wait }
import ./town_hall { Board, Office, everyone, logged_in, open_office, recuses, votes, with_rules }

const neighbor_numbers: List<Text> = ["12-39", "12-41", "7"]
const board_size = 5

// Days count from the start of the scene, and neighbors and members are positions in their lists.
type Step =
  | schedule(date: Int, neighbors: List<Int>, dropped: List<Int>)
  | add_neighbor(neighbor: Int)
  | mail(neighbor: Int, sent_on: Int)
  | correct(neighbor: Int, sent_on: Int?)
  | move(present: List<Int>, conditions: List<Text>)
  | arrive(member: Int)
  | vote(member: Int, is_yes: Bool, conditions: List<Text>?)
  | recuse(member: Int)
  | continue_to(date: Int, present: List<Int>)
  | review(member: Int, date: Int)
  | decide
  | postpone
  | withdraw(is_by_clerk: Bool)

data Law { notice_days: Int, quorum: Int, votes_needed: Int }

data Sitting { date: Int, present: List<Int>, reviewed_by: List<Int> = [] }

data Hearing {
  law: Law,
  set_on: Int,
  first_date: Int,
  date: Int,
  neighbors: List<Int>,
  sent: List<Int?> = [none, none, none],
  roll: List<Int> = [],  // empty until there's a motion
  ballots: Map<Int, Bool> = Map(),
  conditions: List<Text> = [],
  sittings: List<Sitting> = [],
}

data Model {
  law: Law,
  today: Int = 0,
  status: Text = "unscheduled",
  hearing: Hearing? = none,
  last_neighbors: List<Int> = [],
  recused: Set<Int> = Set(),
  entries: Int = 1,
  conditions: Int = 0,
}

fn Hearing.is_valid(self) -> Bool {
  @neighbors.all(neighbor => @sent[neighbor] is some(on) and @first_date - on >= @law.notice_days)
}

// Returns the date of the first sitting that the member has yet to review.
fn Hearing.missed_by(self, member: Int) -> Int? {
  for sitting in @sittings {
    heard_by = sitting.present + sitting.reviewed_by
    if not heard_by.is_empty() and not heard_by.has(member) { return sitting.date }
  }

  none
}

fn Model.count(self, ballot: Bool?) -> Int {
  hearing = @hearing else return 0
  hearing.roll.count(member => hearing.ballots.get(member) == ballot and not @recused.has(member))
}

fn Model.is_voting_open(self) -> Bool {
  @hearing is some(hearing) and @today <= hearing.date and @count(none) > 0
}

fn Model.has_quorum(self) -> Bool {
  @hearing is some(hearing) and @count(true) + @count(false) >= hearing.law.quorum
}

fn Model.is_bound(self) -> Bool {
  @hearing is some(hearing)
    and not hearing.ballots.is_empty()
    and hearing.is_valid()
    and (@is_voting_open() or @has_quorum())
}

fn Model.new_list(self, more: [Int], dropped: [Int]) -> List<Int> {
  var neighbors = @last_neighbors.filter(it => not dropped.has(it))
  for neighbor in more { neighbors.push_unique(neighbor) }
  neighbors
}

// Takes the step, and returns the status that it should get.
fn Model.answer(edit self, step: Step) -> Int {
  if step is :schedule(_, more, dropped) {
    if dropped.any(it => more.has(it) or dropped.count(other => other == it) > 1) { return 400 }
    if dropped.any(it => not @last_neighbors.has(it)) { return 409 }
    if @status == "unscheduled" and @new_list(more, dropped).is_empty() { return 400 }
  }

  if @accepts(step) { 200 } else { 409 }
}

// Returns false, and changes nothing, if the step should be refused.
fn Model.accepts(edit self, step: Step) -> Bool {
  if @status != "unscheduled" and @status != "scheduled" { return false }
  match step {
    :schedule(date, more, dropped) => {
      if @hearing is not none or date - @today < @law.notice_days { return false }
      @hearing = Hearing {
        law: @law,
        set_on: @today,
        first_date: date,
        date,
        neighbors: @new_list(more, dropped),
      }

      @status = "scheduled"
    }
    :recuse(member) => {
      has_voted = @hearing is some(hearing) and hearing.ballots.has(member)
      if has_voted or not @recused.add(member) { return false }
    }
    :postpone | :withdraw(_) => {
      if step is :withdraw(false) and @hearing is some(it) and it.ballots.size > 0 { return false }
      if @is_bound() or (step is :postpone and @hearing is none) { return false }
      if @hearing is some(hearing) { @last_neighbors = hearing.neighbors }
      @hearing = none
      @status = if step is :postpone { "unscheduled" } else { "withdrawn" }
    }
    :decide => {
      hearing = @hearing else return false
      if not hearing.is_valid() or @is_voting_open() or not @has_quorum() { return false }
      @status = if @count(true) >= hearing.law.votes_needed { "approved" } else { "denied" }
      if @status == "approved" { @conditions += hearing.conditions.size }
    }
    else => {
      edit hearing = @hearing else return false
      if not hearing.accepts(step, @recused, @today) { return false }
    }
  }

  @entries += 1
  true
}

fn Hearing.accepts(edit self, step: Step, recused: Set<Int>, today: Int) -> Bool {
  match step {
    :add_neighbor(neighbor) => _ = @neighbors.push_unique(neighbor)
    :mail(neighbor, on) => {
      if not @neighbors.has(neighbor) or @sent[neighbor] is not none { return false }
      if not (@set_on <= on <= today) { return false }
      @sent[neighbor] = on
    }
    :correct(neighbor, sent_on) => {
      if @sent[neighbor] is none { return false }
      if sent_on is some(on) and not (@set_on <= on <= today) { return false }
      @sent[neighbor] = sent_on
    }
    :move(present, conditions) => {
      if today != @date or not @is_valid() { return false }
      if not @ballots.is_empty() { return false }
      if present.count(it => not recused.has(it)) < @law.quorum { return false }
      if present.any(it => not recused.has(it) and @missed_by(it) is not none) { return false }

      @roll = present
      @conditions = conditions
    }
    :arrive(member) => {
      if today != @date or @roll.is_empty() { return false }
      if recused.has(member) or @roll.has(member) { return false }
      if @missed_by(member) is not none { return false }
      @roll.push(member)
    }
    :vote(member, is_yes, conditions) => {
      if today != @date or recused.has(member) { return false }
      if not @roll.has(member) or @ballots.has(member) { return false }
      if conditions is some(named) and named != @conditions { return false }
      @ballots[member] = is_yes
    }
    :continue_to(date, present) => {
      if today != @date or not @is_valid() { return false }
      if not @ballots.is_empty() { return false }
      if date - today is not 1..=90 or @sittings.size == 20 { return false }
      if present.size > 0 and present.count(it => not recused.has(it)) < @law.quorum {
        return false
      }

      if present.is_empty() and not @roll.is_empty() { return false }
      @sittings.push(Sitting { date: today, present })
      @date = date
      @roll = []
    }
    :review(member, date) => {
      edit sitting = @sittings.first_where(it => it.date == date) else return false
      if sitting.present.is_empty() or sitting.present.has(member) { return false }
      if recused.has(member) or sitting.reviewed_by.has(member) { return false }
      sitting.reviewed_by.push(member)
    }
    else => panic("Model.accepts takes the other steps")
  }

  true
}

fn date_of(days: Int) -> Text {
  "{time.Date.of(2027, 3, 1)?.plus_days(days) else panic("that's a date")}"
}

fn numbers_of(neighbors: [Int]) -> List<Text> { neighbors.map(it => neighbor_numbers[it]) }

fn names_of(members: [Int]) -> List<Text> { members.map(it => everyone[it]) }

fn send(office: Office, board: Board, case: Str, step: Step) -> Reply {
  match step {
    :schedule(date, more, dropped) =>
      office.schedule(case, date_of(date), numbers_of(more), numbers_of(dropped))
    :add_neighbor(neighbor) => office.add_neighbor(case, neighbor_numbers[neighbor])
    :mail(neighbor, on) => office.notify(case, [neighbor_numbers[neighbor]], date_of(on))
    :correct(neighbor, sent_on) =>
      office.correct_notice(case, neighbor_numbers[neighbor], sent_on.map(on => date_of(on)))
    :move(present, conditions) => office.put_motion(case, names_of(present), conditions)
    :arrive(member) => office.add_to_roll(case, everyone[member])
    :vote(member, is_yes, conditions) => {
      vote = if is_yes { "yes" } else { "no" }
      match conditions {
        some(named) => town_hall.votes_on(board[everyone[member]], case, vote, named)
        none => votes(board[everyone[member]], case, vote)
      }
    }
    :recuse(member) => recuses(board[everyone[member]], case)
    :continue_to(date, present) => office.continue_to(case, date_of(date), names_of(present))
    :review(member, date) => town_hall.reviews(board[everyone[member]], case, date_of(date))
    :decide => office.decide(case)
    :postpone => office.postpone(case)
    :withdraw(true) => town_hall.withdraws(office.clerk, case)
    :withdraw(false) => town_hall.withdraws(office.ann, case)
  }
}

fn expect_shown(model: Model, case: Str) {
  (guest, shown) = (anonymous(), anonymous().get(case))
  expect shown.text_at("status") == model.status
  expect shown.int_at("recusals.size") == model.recused.size
  expect shown.int_at("parcel_conditions.size") == model.conditions
  expect guest.get("{case}/history?limit=200").int_at("items.size") == model.entries

  id = shown.text_at("id")
  expect guest.get("/cases?status={model.status}&limit=200").contains(id)
  expect guest.get("/hearings?limit=200").contains(id)
    == (model.hearing is some(it) and it.date >= model.today)

  hearing = model.hearing else {
    expect shown.json_at("hearing") == "null"
    return
  }

  expect shown.text_at("hearing.date") == date_of(hearing.date)
  expect shown.text_at("hearing.noticed_date") == date_of(hearing.first_date)
  expect shown.int_at("hearing.sittings.size") == hearing.sittings.size
  for at, sitting in hearing.sittings {
    item = "hearing.sittings.{at}"
    expect shown.text_at("{item}.date") == date_of(sitting.date)
    expect shown.json_at("{item}.present") == json.encode(names_of(sitting.present))
    expect shown.json_at("{item}.reviewed_by") == json.encode(names_of(sitting.reviewed_by))
  }

  deadline = hearing.first_date - hearing.law.notice_days
  unsent = if model.today <= deadline { "pending" } else { "invalid" }
  expect shown.text_at("hearing.validity") == if hearing.is_valid() { "valid" } else { unsent }
  expect shown.text_at("hearing.notice_deadline") == date_of(deadline)
  expect shown.json_at("hearing.is_voting_open") == "{model.is_voting_open()}"
  expect town_hall.neighbors_in(shown) == numbers_of(hearing.neighbors)
  for at, neighbor in hearing.neighbors {
    expect shown.text_at("hearing.notices.{at}.status") == match hearing.sent[neighbor] {
      some(on) => if on <= deadline { "on_time" } else { "late" }
      none => "missing"
    }
  }

  if hearing.roll.is_empty() { return }
  expect town_hall.roll_in(shown) == names_of(hearing.roll)
  expect shown.int_at("hearing.motion.yes") == model.count(true)
  expect shown.int_at("hearing.motion.no") == model.count(false)
}

fn any_law(edit rng: random.Rng) -> Law {
  Law { notice_days: rng.below(3), quorum: 1 + rng.below(4), votes_needed: 1 + rng.below(4) }
}

fn any_date(edit rng: random.Rng, date: Int) -> Step {
  more = List.filled_by(rng.below(4), _ => rng.below(3))
  drops = if rng.below(3) == 0 { 1 + rng.below(2) } else { 0 }
  :schedule(date, more, List.filled_by(drops, _ => rng.below(3)))
}

fn any_conditions(edit rng: random.Rng) -> List<Text> {
  List.filled_by<Text>(rng.below(3), _ => if rng.below(2) == 0 { "A hedge" } else { "A gate" })
}

fn any_reading(edit rng: random.Rng, current: [Text]) -> List<Text>? {
  match rng.below(3) {
    0 => none
    1 => copy current
    else => any_conditions(edit rng)
  }
}

fn any_attendance(edit rng: random.Rng, most_absent: Int = board_size) -> List<Int> {
  var members = List.filled_by(board_size, member => member)
  rng.shuffle(edit members)
  members.truncate(board_size - rng.below(most_absent + 1))
  members
}

fn any_step(edit rng: random.Rng, today: Int) -> Step {
  match rng.below(19) {
    0 => any_date(edit rng, today - 1 + rng.below(5))
    1 => :add_neighbor(rng.below(3))
    2 => :mail(rng.below(3), today + 1 - rng.below(4))
    3 => :correct(rng.below(3), if rng.below(3) == 0 { none } else { today + 1 - rng.below(4) })
    4 => :move(any_attendance(edit rng), any_conditions(edit rng))
    5 | 6 => :vote(rng.below(board_size), rng.below(2) == 0, any_reading(edit rng, []))
    7 | 8 => :recuse(rng.below(board_size))
    9 | 10 => :decide
    11 | 12 => :postpone
    13 => :continue_to(today + rng.below(3), any_attendance(edit rng))
    14 | 15 => :review(rng.below(board_size), today - rng.below(3))
    16 | 17 => :arrive(rng.below(board_size))
    else => :withdraw(rng.below(2) == 0)
  }
}

// Steps that are all random would seldom reach a decision. Returns none to let a day pass.
fn next_step(model: Model, edit rng: random.Rng) -> Step? {
  hearing =
    model.hearing else return any_date(edit rng, model.today + model.law.notice_days + rng.below(2))
  if hearing.neighbors.first_where(it => hearing.sent[it] is none) is some(neighbor) {
    return :mail(neighbor, model.today)
  }

  if not hearing.ballots.is_empty() and rng.below(8) == 0 { return :withdraw(false) }
  if not hearing.is_valid() { return :postpone }
  if model.today < hearing.date { return none }
  if hearing.roll.is_empty() and model.today == hearing.date {
    if board_size - model.recused.size < hearing.law.quorum { return :withdraw(false) }
    if rng.below(3) == 0 {
      return :continue_to(model.today + 1 + rng.below(2), any_attendance(edit rng))
    }

    member = rng.below(board_size)
    if hearing.missed_by(member) is some(date) { return :review(member, date) }
    return :move(any_attendance(edit rng, most_absent: 2), any_conditions(edit rng))
  }

  if hearing.ballots.is_empty() and rng.below(6) == 0 {
    present: List<Int> = if rng.below(2) == 0 { [] } else { copy hearing.roll }
    return :continue_to(model.today + 1, present)
  }

  if rng.below(4) == 0 {
    member = rng.below(board_size)
    if hearing.missed_by(member) is some(date) and rng.below(2) == 0 {
      return :review(member, date)
    }

    return :arrive(member)
  }

  if model.is_voting_open() {
    return :vote(
      hearing.roll[rng.below(hearing.roll.size)],
      rng.below(4) > 0,
      any_reading(edit rng, hearing.conditions),
    )
  }

  if model.has_quorum() { :decide } else { :postpone }
}

test "the server agrees with a plain model of the docket" (seed: u32) with scenarios {
  set_time_limit(120s)
  var rng = random.new(seed)
  var model = Model { law: any_law(edit rng) }
  with_rules(model.law.notice_days, model.law.quorum, model.law.votes_needed, () => {
    var office = open_office()
    var board = office.seat_board()
    var case = office.file("12-40")
    for _ in 0..100 {
      was_closed = model.status != "unscheduled" and model.status != "scheduled"
      chosen: Step? = match rng.below(20) {
        0 => none
        1..=6 => any_step(edit rng, model.today)
        else => next_step(model, edit rng)
      }

      if chosen is some(step) {
        expect send(office, board, case, step).status() == model.answer(step)
      } else {
        wait(day)
        model.today += 1

        // A session lasts 30 days.
        if model.today % 25 == 0 {
          (office.clerk, office.ann) = (logged_in("cleo"), logged_in("ann"))
          board = Map.of(everyone, name => (name, logged_in(name)))
        }
      }

      if rng.below(40) == 0 {
        law = any_law(edit rng)
        kill()
        start([
          "NOTICE_DAYS={law.notice_days}",
          "QUORUM={law.quorum}",
          "VOTES_NEEDED={law.votes_needed}",
        ])
        model.law = law
      }

      expect_shown(model, case)
      if was_closed {
        expect office.clerk.post("/parcels/12-40/sales", `{"buyer":"Bo"}`).status() == 200
        case = office.file("12-40")
        model = Model { law: model.law, today: model.today, conditions: model.conditions }
      }
    }
  })
}
