// Applicants who try to fill the server.
import json
import tasks
import web
import ./bodies
import ./built { with_key }

// A small server answers 503 to some of a hundred requests at once, once it's half full.
pub const max_at_once = 16

// Each may file 500 cases, so there have to be enough of them to fill it.
pub fn join(count: Int) -> List<web.Client> {
  List.filled_by(count, i => built.enter("/join", "stranger{i}"))
}

// Returns none if the server has no room for it.
pub fn try_post(client: web.Client, path: Url, body: Str) -> json.Doc? {
  :response(reply) = client.send(path, web.Request { method: "POST", body: :json(body) })
    else panic("a write got no answer")
  match reply.status {
    200 | 201 => json.parse(reply.body)
    507 => none
    else => panic("a write got {reply.status}")
  }
}

// What each stranger sends. `text` is both their request and their reason for withdrawing.
pub data Flood { text: Text, has_keys: Bool = false, withdraws: Withdraws = :nothing }

pub type Withdraws = nothing | at_once | when_full

pub const longest_filings = Flood { text: "r".repeat(2_000) }

fn Flood.post(self, stranger: web.Client, path: Url, body: Str) -> json.Doc? {
  if @has_keys { try_post(with_key(stranger), path, body) } else { try_post(stranger, path, body) }
}

fn Flood.withdraw(self, stranger: web.Client, id: Str) {
  _ = @post(stranger, "/cases/{id}/withdrawal", bodies.reason(@text))
}

fn Flood.file(self, stranger: web.Client) -> Text? {
  id = (try @post(stranger, "/cases", bodies.filing(@text))).at("id").text()
  if @withdraws is :at_once { @withdraw(stranger, id) }
  id
}

// Files until every stranger is refused for lack of room.
pub fn Flood.send(self, crowd: [web.Client]) {
  var rounds = List<List<Text?>>()
  loop {
    ids = tasks.map(crowd, max_at_once, stranger => @file(stranger))
    if ids.all(id => id is none) { break }
    rounds.push(ids)
  }

  if @withdraws is not :when_full { return }
  for ids in rounds {
    tasks.each_index(crowd.size, max_at_once, i => {
      if ids[i] is some(id) { @withdraw(crowd[i], id) }
    })
  }
}
