// These break each rule on purpose. The routes never do, so nothing else would notice if one were
// weakened.
import settings
import time { Date }
import zone { Zone }
import server/saved_state
import ./cases { Person }
import ./events {
  Arrival, Ballot, Continuance, Drop, Entry, Event, Mailing, MoreNeighbors, Proposal, Reason,
  Schedule,
}
import ./parcel { Lot, Lots, Parcel }
import ./town { Rules, Town }
import ./words { Paragraph }

const town_rules = Rules { notice_days: 0, quorum: 1, votes_needed: 1 }

with settings.Given = settings.give(Town(town_rules, Zone.new_utc()))

fn today() -> Date { time.date(Moment.epoch()) }

fn tomorrow() -> Date { time.date(Moment.epoch() + 24h) }

fn person(id: Str) -> Person { Person { id, name: id } }

fn log(edit state: State, event: Event = :filed, by: Str = "cleo") {
  role: Role = match by {
    "ann" => :applicant
    "cleo" => :clerk
    "mayor" => :admin
    else => :board_member
  }

  add_entry(edit state, Entry { at: Moment.epoch(), by, role, event })
}

fn add_entry(edit state: State, entry: Entry) {
  state.history.insert(("case", "{state.history.size()}"), entry)
}

fn case_in(state: State) -> Case { state.cases.get("case") else panic("it's filed") }

// Changes the case with no check of who is asking, and leaves the parcel alone.
fn apply(edit state: State, event: Event, by: Str, on: Date = today()) {
  var case = case_in(state)
  case.apply(event, person(by), on)
  state.cases.put("case", case)
  log(edit state, event, by)
}

const yes = Event.voted(Ballot { vote: :yes })
const no = Event.voted(Ballot { vote: :no })

fn vote(edit state: State, by: Str) { apply(edit state, yes, by) }

fn mailed(sent_on: Date) -> Event { :notices_logged(Mailing { neighbors: ["2"], sent_on }) }

fn why() -> Reason { Reason { reason: "Because" } }

const plan = Schedule { date: today(), venue: "Hall", neighbors: ["2"], rules: town_rules }

// Parcel 1 has an older condition.
fn registered() -> State {
  var state = State {}, land = Parcel("1 Elm St", "Ann")
  land.impose(["A hedge"], "older", today())
  state.parcels.put("1", land)
  state
}

fn filed() -> State {
  var state = registered()
  state.cases.put("case", Case("1", person("ann"), "A shed", today()))
  state
}

fn scheduled(schedule: Schedule = plan) -> State {
  var state = filed()
  apply(edit state, :scheduled(schedule), "cleo")
  state
}

fn noticed() -> State {
  var state = scheduled()
  apply(edit state, mailed(today()), "cleo")
  state
}

fn moved(present: [Text] = ["bo"], condition: Paragraph = "A fence") -> Event {
  :moved(Proposal { present: present.map(id => person(id)), conditions: [condition] })
}

// By default, Bo is the only member who is to vote.
fn at_hearing(motion: Event = moved()) -> State {
  var state = noticed()
  apply(edit state, motion, "cleo")
  state
}

fn State.then(self, event: Event, by: Str) -> State {
  var state = copy self
  apply(edit state, event, by)
  state
}

fn State.with_saved_recusal(self, by: Str) -> State {
  var state = copy self
  state.cases.put("case", cases.with_saved_recusal(case_in(state), person(by)))
  state
}

// Makes a change that no event could, by swapping in the case that another State has.
fn swap_case(edit state: State, other: State) {
  state.cases.put("case", case_in(other))
  log(edit state)
}

// Returns the name of the rule that the change breaks, or "none".
fn broken(before: State, user_id: Str, role: Role, change: fn(edit State)) -> Text {
  broken_at(Moment.epoch(), before, user_id, role, change)
}

fn broken_at(now: Moment, before: State, user_id: Str, role: Role, change: fn(edit State)) -> Text {
  var after = copy before, tx = saved_state.fake_tx(user_id, now, role.number)
  change(edit after)
  saved_state.run_rules(before, after, edit tx)
  name = tx.broken_rule.map(rule => "{rule.text()}") else "none"
  if name != "a hearing follows the town's procedure" { return name }
  broken_procedure(before.cases.get("case"), after.cases.get("case"), time.date(now))
}

// The rules about hearings share one name in the store, so this says which of them it was.
fn broken_procedure(was: Case?, now: Case?, on: Date) -> Text {
  rules: List<(Bool, Text)> = [
    (procedure.hearings_keep_terms(was, now), "a hearing keeps its first date and its rules"),
    (procedure.only_continuances_move(was, now, on), "a hearing only moves by a continuance"),
    (
      procedure.heard_nights_are_recorded(was, now),
      "a night with a motion standing is recorded as heard",
    ),
    (procedure.neighbors_stay(was, now), "a neighbor is never taken off a hearing's list"),
    (
      procedure.notices_are_possible(was, now, on),
      "a notice is dated between its hearing's scheduling and today",
    ),
    (
      procedure.motions_are_in_session(was, now, on),
      "a motion is put at a valid hearing, without the applicant",
    ),
    (
      procedure.votes_are_in_session(was, now, on),
      "a vote is cast on its hearing's day, by a member who is sitting",
    ),
    (procedure.votes_stay(was, now), "a vote stays, and so does the motion that it was cast on"),
    (procedure.counts_never_fall(was, now), "a vote is never taken out of the count"),
    (procedure.votes_bind(was, now, on), "votes are only set aside if notice or quorum fails"),
    (procedure.decisions_wait(now, on), "a decision is dated today, after voting has ended"),
  ]
  (_, name) = rules.first_where(((holds, _)) => not holds) else panic("it broke one")
  name
}

fn broken_by_clerk(before: State, change: fn(edit State)) -> Text {
  broken(before, "cleo", :clerk, change)
}

test "conditions can't be dropped, left unattached or kept from a lot" {
  var start = at_hearing()
  vote(edit start, "bo")
  bare = Parcel("1 Elm St", "Ann")
  expect broken_by_clerk(start, state => state.parcels.put("1", bare))
    == "conditions never leave a parcel"
  expect broken_by_clerk(start, state => state.parcels.remove("1"))
    == "conditions never leave a parcel"
  expect broken_by_clerk(start, state => apply(edit state, :decided, "cleo"))
    == "an approval's conditions are on its parcel"
  expect broken_by_clerk(start, state => {
    _ = state.parcels.update("1", land => land.split([
      Lot { number: "A", address: "a" },
      Lot { number: "B", address: "b" },
    ]))
    for number in ["A", "B"] { state.parcels.put(number, bare) }
  }) == "a parcel's lots have its conditions"
}

test "the record can't be rewritten" {
  start = at_hearing()
  postponed = case_in(start.then(:postponed(why()), "cleo"))
  expect broken_by_clerk(start, state => state.cases.remove("case"))
    == "a case stays as it was filed"
  for refiled in [
    Case("1", person("cy"), "A shed", today()),
    Case("1", person("ann"), "A tower", today()),
    Case("1", person("ann"), "A shed", tomorrow()),
    Case("2", person("ann"), "A shed", today()),
  ] {
    expect broken_by_clerk(start, state => state.cases.put("case", refiled))
      == "a case stays as it was filed"
  }

  expect broken_by_clerk(start, state => state.cases.put("case", postponed))
    == "each change to a case is in its history"
  expect broken_by_clerk(start, state => state.history.remove(("case", "0")))
    == "history is never rewritten"

  (event, rule) = each(
    (Event.withdrawn(why()), "a closed case never changes"),
    (Event.recused(why()), "a recusal is for good"),
  )
  var later = copy start
  apply(edit later, event, "bo")
  expect broken_by_clerk(later, state => {
    state.cases.put("case", postponed)
    log(edit state)
  }) == rule
}

// Each way to end a hearing without a decision, and the rule that keeps it to a clerk.
fn each_ending() -> (Event, Text) {
  each<(Event, Text)>(
    (:postponed(why()), "only a clerk schedules, logs notices, postpones or decides"),
    (:withdrawn(why()), "only a clerk withdraws a case that has votes, or is someone else's"),
  )
}

test "nobody does another's job" {
  start = at_hearing()
  own = "members vote once and step aside, each for themselves"
  expect broken(start, "bo", :board_member, state => vote(edit state, "bo")) == "none"
  expect broken(start, "cy", :board_member, state => vote(edit state, "bo")) == own
  expect broken(start, "bo", :clerk, state => vote(edit state, "bo")) == own
  expect broken_by_clerk(start, state => apply(edit state, :recused(why()), "bo")) == own

  (event, rule) = each_ending()
  expect broken_by_clerk(start, state => apply(edit state, event, "cleo")) == "none"
  expect broken(start, "cy", :applicant, state => apply(edit state, event, "cy")) == rule
  expect broken(start, "ann", :applicant, state => state.parcels.put("2", Parcel("a", "b")))
    == "only a clerk changes a parcel"
  expect broken(
    start.then(no, "bo"),
    "bo",
    :board_member,
    state => apply(edit state, :decided, "bo"),
  ) == "only a clerk schedules, logs notices, postpones or decides"
}

test "a case is only filed by an applicant, in their own name and on the record" {
  (user_id, role, is_logged, rule) = each<(Text, Role, Bool, Text)>(
    ("ann", :applicant, true, "none"),
    ("cy", :applicant, true, "a case starts with nothing but its filing"),
    ("ann", :clerk, true, "each event comes from the role whose job it is"),
    ("ann", :board_member, true, "each event comes from the role whose job it is"),
    ("cy", :applicant, false, "each change to a case is in its history"),
  )
  expect broken(registered(), user_id, role, state => {
    state.cases.put("case", Case("1", person("ann"), "A shed", today()))
    if is_logged {
      add_entry(edit state, Entry { at: Moment.epoch(), by: "ann", role, event: :filed })
    }
  }) == rule
}

test "a hearing can't be set under other rules than the town's, or be given others later" {
  fair = Schedule { ..plan, date: tomorrow() }
  rules = each(
    Rules { ..town_rules, notice_days: 1 },
    Rules { ..town_rules, quorum: 2 },
    Rules { ..town_rules, votes_needed: 2 },
  )
  bent = Schedule { ..fair, rules }
  expect broken_by_clerk(filed(), state => apply(edit state, :scheduled(fair), "cleo")) == "none"
  expect broken_by_clerk(filed(), state => apply(edit state, :scheduled(bent), "cleo"))
    == "a hearing is set under the town's rules"
  for other in [bent, plan] {
    expect broken_by_clerk(scheduled(fair), state => swap_case(edit state, scheduled(other)))
      == "a hearing keeps its first date and its rules"
  }

  elsewhere = scheduled(Schedule { ..fair, venue: "A back room" })
  expect broken_by_clerk(scheduled(fair), state => swap_case(edit state, elsewhere))
    == "a hearing only moves by a continuance"
}

fn continued(present: [Text] = ["bo"]) -> Event {
  roll = present.map(id => person(id))
  :continued(Continuance { date: tomorrow(), venue: "Library", reason: "Late", present: roll })
}

test "a hearing can't be continued on another day, without notice or over a vote, or be moved back" {
  rule = "a hearing only moves by a continuance"
  later = noticed().then(continued(), "cleo")
  expect broken_by_clerk(at_hearing(), state => apply(edit state, continued(), "cleo")) == "none"
  expect broken_at(
    Moment.epoch() + 24h,
    noticed(),
    "cleo",
    :clerk,
    state => swap_case(edit state, later),
  ) == rule
  expect broken_by_clerk(each(filed(), scheduled()), state => swap_case(edit state, later)) == rule
  expect broken_by_clerk(later, state => swap_case(edit state, noticed())) == rule
  expect broken_by_clerk(at_hearing().then(no, "bo"), state => swap_case(edit state, later))
    == "a vote stays, and so does the motion that it was cast on"
  expect broken(noticed(), "bo", :board_member, state => apply(edit state, continued(), "bo"))
    == "each event comes from the role whose job it is"
}

test "only a night with no motion standing can be recorded with nobody present" {
  expect broken_by_clerk(noticed(), state => apply(edit state, continued([]), "cleo")) == "none"
  unheard = noticed().then(continued([]), "cleo")
  expect broken_by_clerk(at_hearing(), state => swap_case(edit state, unheard))
    == "a night with a motion standing is recorded as heard"
}

test "a neighbor can be added, but can't be dropped or swapped for another" {
  more = Event.neighbors_added(MoreNeighbors { neighbors: ["3"] })
  expect broken_by_clerk(scheduled(), state => apply(edit state, more, "cleo")) == "none"

  start = scheduled(Schedule { ..plan, neighbors: ["2", "3"] })
  other = each(plan, Schedule { ..plan, neighbors: ["2", "4"] })
  expect broken_by_clerk(start, state => swap_case(edit state, scheduled(other)))
    == "a neighbor is never taken off a hearing's list"
}

test "a neighbor can't be lost at a postponement, or before or at the next date" {
  rule = "a neighbor is never taken off a hearing's list"
  start = scheduled(Schedule { ..plan, neighbors: ["2", "3"] })
  postponed = start.then(:postponed(why()), "cleo")
  shorter = scheduled().then(:postponed(why()), "cleo")
  expect broken_by_clerk(start, state => swap_case(edit state, shorter)) == rule
  expect broken_by_clerk(postponed, state => swap_case(edit state, shorter)) == rule

  unaccounted = "a new date accounts for each of the last date's neighbors"
  (next, expected) = each<(Schedule, Text)>(
    (Schedule { ..plan, neighbors: ["2", "3"] }, "none"),
    (Schedule { ..plan, dropped: [Drop { neighbor: "3", reason: "Mistyped" }] }, "none"),
    (Schedule { ..plan, dropped: [Drop { neighbor: "2", reason: "Mistyped" }] }, unaccounted),
    (plan, unaccounted),
  )
  expect broken_by_clerk(postponed, state => apply(edit state, :scheduled(next), "cleo"))
    == expected
}

test "a notice can't be dated in the future, or come with a new hearing date" {
  rule = "a notice is dated between its hearing's scheduling and today"
  expect broken_by_clerk(scheduled(), state => apply(edit state, mailed(today()), "cleo")) == "none"
  expect broken_by_clerk(scheduled(), state => {
    apply(edit state, mailed(tomorrow()), "cleo", on: tomorrow())
  }) == rule

  expect broken_by_clerk(filed(), state => swap_case(edit state, at_hearing())) == rule
}

test "the board can't act on another day, begin without notice, or seat someone who can't sit" {
  motions = "a motion is put at a valid hearing, without the applicant"
  votes = "a vote is cast on its hearing's day, by a member who is sitting"
  late = Moment.epoch() + 24h
  expect broken_by_clerk(noticed(), state => apply(edit state, moved(), "cleo")) == "none"
  expect broken_at(late, noticed(), "cleo", :clerk, state => apply(edit state, moved(), "cleo"))
    == motions
  expect broken_at(late, at_hearing(), "bo", :board_member, state => vote(edit state, "bo"))
    == votes

  more = Event.neighbors_added(MoreNeighbors { neighbors: ["3"] })
  unnoticed = at_hearing().then(more, "cleo")
  expect broken_by_clerk(noticed(), state => swap_case(edit state, unnoticed)) == motions
  expect broken(unnoticed, "bo", :board_member, state => vote(edit state, "bo")) == "none"

  recused = at_hearing().then(yes, "bo").with_saved_recusal("bo")
  expect broken(at_hearing(), "bo", :board_member, state => swap_case(edit state, recused)) == votes
}

test "a vote can't be dropped or changed, or be moved to another motion" {
  start = at_hearing().then(yes, "bo")
  other = each(
    noticed(),
    at_hearing(),
    at_hearing().then(no, "bo"),
    at_hearing(moved(["bo", "cy", "di"])).then(yes, "bo"),
    at_hearing(moved(condition: "No fence")).then(yes, "bo"),
  )
  expect broken_by_clerk(start, state => swap_case(edit state, other))
    == "a vote stays, and so does the motion that it was cast on"
}

fn arrived(id: Str) -> Event { :arrived(Arrival { member: person(id) }) }

test "an arrival can't change a vote or a condition, or take anyone off the roll" {
  start = at_hearing(moved(["bo", "cy"])).then(yes, "bo")
  expect broken_by_clerk(start, state => apply(edit state, arrived("di"), "cleo")) == "none"
  other = each(
    at_hearing(moved(["bo", "cy", "di"])),
    at_hearing(moved(["bo", "cy", "di"])).then(no, "bo"),
    at_hearing(moved(["bo", "cy", "di"], "No fence")).then(yes, "bo"),
    at_hearing(moved(["bo", "di", "ed"])).then(yes, "bo"),
    at_hearing(moved(["bo", "di"])).then(yes, "bo"),
    at_hearing(moved(["bo"])).then(yes, "bo"),
  )
  expect broken_by_clerk(start, state => swap_case(edit state, other))
    == "a vote stays, and so does the motion that it was cast on"
}

test "an arrival needs a clerk and the hearing's day, and a motion like it needs notice too" {
  start = at_hearing().then(:neighbors_added(MoreNeighbors { neighbors: ["3"] }), "cleo")
  joined = start.then(arrived("cy"), "cleo")
  expect broken_by_clerk(start, state => state = copy joined) == "none"
  expect broken(start, "cy", :board_member, state => apply(edit state, arrived("cy"), "cy"))
    == "each event comes from the role whose job it is"
  expect broken_at(Moment.epoch() + 24h, start, "cleo", :clerk, state => state = copy joined)
    == "a motion is put at a valid hearing, without the applicant"
  expect broken_by_clerk(start, state => {
    state.cases.put("case", case_in(joined))
    log(edit state, moved(["bo", "cy"]))
  }) == "a motion is only put while notice is in order"
}

test "a vote can't be taken out of the count" {
  start = at_hearing().then(each(yes, no), "bo")
  later = start.with_saved_recusal("bo")
  expect broken(start, "bo", :board_member, state => swap_case(edit state, later))
    == "a vote is never taken out of the count"
}

test "a saved recusal that came after its member's vote still keeps that vote out" {
  start = at_hearing(moved(["bo", "cy"])).then(yes, "bo").with_saved_recusal("bo")
  expect broken(start, "cy", :board_member, state => apply(edit state, no, "cy")) == "none"
  voted = start.then(no, "cy")
  expect broken_by_clerk(voted, state => apply(edit state, :decided, "cleo")) == "none"
  expect case_in(voted.then(:decided, "cleo")).status() == :denied
}

test "a vote can't be escaped or cut short" {
  rule = "votes are only set aside if notice or quorum fails"
  ended = each(scheduled().then(:postponed(why()), "cleo"), filed().then(:withdrawn(why()), "ann"))
  begun = at_hearing(moved(["bo", "cy"])).then(no, "bo")
  without_bo = begun.with_saved_recusal("bo")
  for start in [copy begun, begun.then(no, "cy"), copy without_bo] {
    expect broken_by_clerk(start, state => swap_case(edit state, ended)) == rule
  }

  expect broken_by_clerk(without_bo.then(:recused(why()), "cy"), state => {
    apply(edit state, :postponed(why()), "cleo")
  }) == "none"

  expect broken_by_clerk(begun, state => apply(edit state, :decided, "cleo", on: tomorrow()))
    == "a decision is dated today, after voting has ended"
}

test "only a clerk ends a hearing at which a vote was cast, even one that can't be decided" {
  withdrawn = Event.withdrawn(why())
  more = Event.neighbors_added(MoreNeighbors { neighbors: ["3"] })
  expect broken(at_hearing(), "ann", :applicant, state => apply(edit state, withdrawn, "ann"))
    == "none"

  voted = at_hearing().then(no, "bo")
  start = each(voted.then(more, "cleo"), voted.with_saved_recusal("bo"))
  (ending, rule) = each_ending()
  expect broken_by_clerk(start, state => apply(edit state, ending, "cleo")) == "none"
  expect broken(start, "ann", :applicant, state => apply(edit state, ending, "ann")) == rule
}

fn impose(edit state: State, number: Str, text: Paragraph, on: Date = today()) {
  expect state.parcels.update(number, land => land.impose([text], "case", on))
}

fn split(edit state: State) {
  lots: Lots = [Lot { number: "A", address: "a" }, Lot { number: "B", address: "b" }]
  var land = state.parcels.get("1") else panic("it's registered")
  land.split(lots)
  for lot in lots {
    state.parcels.put(lot.number, land.new_lot("1", lot.address))
  }

  state.parcels.put("1", land)
}

test "a condition can't come from nowhere, from a denial, or from another parcel's case" {
  rule = "a parcel only has conditions that an approval imposed"
  var voted = at_hearing().then(yes, "bo")
  voted.parcels.put("9", Parcel("9 Elm St", "Cy"))
  var approved = voted.then(:decided, "cleo")
  impose(edit approved, "1", "A fence")
  expect broken_by_clerk(voted, state => state = copy approved) == "none"

  for (number, text, on) in [
    ("1", "A moat", today()),
    ("9", "A fence", today()),
    ("1", "A fence", tomorrow()),
  ] {
    expect broken_by_clerk(voted, state => {
      state = copy approved
      impose(edit state, number, text, on)
    }) == rule
  }

  for start in [copy voted, copy approved] {
    expect broken_by_clerk(start, state => impose(edit state, "1", "A fence")) == rule
  }

  expect broken_by_clerk(at_hearing().then(no, "bo"), state => {
    apply(edit state, :decided, "cleo")
    impose(edit state, "1", "A fence")
  }) == rule

  land = approved.parcels.get("1") else panic("it's registered")
  for stray in [copy land, land.new_lot("1", "7 Elm St")] {
    expect broken_by_clerk(approved, state => state.parcels.put("7", stray)) == rule
  }
}

test "a sale or a split can't be undone, and a split can't strand an open case" {
  past = "a parcel keeps its former owners, and a split is final"
  stranded = "an open case is on a parcel that hasn't been split"
  closed = filed().then(:withdrawn(why()), "ann")
  land = closed.parcels.get("1") else panic("it's registered")
  var sold = copy closed, divided = copy closed
  expect sold.parcels.update("1", it => it.sell("Bo"))
  split(edit divided)
  for later in [copy sold, copy divided] {
    expect broken_by_clerk(closed, state => state = copy later) == "none"
    expect broken_by_clerk(later, state => state.parcels.put("1", land)) == past
  }

  expect broken_by_clerk(filed(), state => split(edit state)) == stranded
  expect broken(divided, "ann", :applicant, state => {
    state.cases.put("another", Case(each("1", "99"), person("ann"), "A shed", today()))
  }) == stranded
}

test "a change can't be logged twice, or with another time or role" {
  rule = "a change adds one entry, with its time and its caller's role"
  cast = case_in(at_hearing().then(yes, "bo"))
  honest = Entry { at: Moment.epoch(), by: "bo", role: :board_member, event: yes }
  (entries, expected) = each<(List<Entry>, Text)>(
    ([honest], "none"),
    ([Entry { ..honest, role: :clerk }], rule),
    ([Entry { ..honest, at: Moment.epoch() + 1s }], rule),
    ([honest, honest], rule),
  )
  expect broken(at_hearing(), "bo", :board_member, state => {
    state.cases.put("case", cast)
    for entry in entries { add_entry(edit state, entry) }
  }) == expected
}

test "a case starts with nothing but its filing" {
  rule = "a case starts with nothing but its filing"
  for (start, role, event, expected) in [
    (filed(), Role.applicant, Event.filed, "none"),
    (filed(), Role.clerk, Event.decided, rule),
    (scheduled(), Role.applicant, Event.filed, rule),
    (filed().then(:recused(why()), "bo"), Role.applicant, Event.filed, rule),
  ] {
    expect broken(registered(), "ann", role, state => {
      state.cases.put("case", case_in(start))
      add_entry(edit state, Entry { at: Moment.epoch(), by: "ann", role, event })
    }) == expected
  }
}

test "only a clerk puts a motion, or replaces one" {
  (by, role) = each(("ann", Role.applicant), ("bo", Role.board_member), ("mayor", Role.admin))
  for start in [noticed(), at_hearing()] {
    expect broken(start, by, role, state => apply(edit state, moved(condition: "No fence"), by))
      == "each event comes from the role whose job it is"
  }
}
