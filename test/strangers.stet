// Applicants who try to fill the server.
import json
import tasks
import web
import ./built

// A small server answers 503 to some of a hundred requests at once, once it's half full.
pub const max_at_once = 16

// Each may file 500 cases, so there have to be enough of them to fill it.
pub fn join(url: Url, count: Int) -> List<web.Client> {
  List.filled_by(count, i => built.enter(url, "/join", "stranger{i}"))
}

// Returns none if the server has no room for it.
pub fn try_post(client: web.Client, path: Url, body: Str) -> json.Doc? {
  :response(reply) = client.send(path, web.Request { method: "POST", body: :json(body) })
    else panic("a write got no answer")
  match reply.status {
    200 | 201 => json.parse(reply.body)
    507 => none
    else => panic("a write got {reply.status}")
  }
}

pub fn file_until_full(strangers: [web.Client]) {
  body = built.filing("r".repeat(2_000))
  loop {
    filed = tasks.map(strangers, max_at_once, stranger => try_post(stranger, "/cases", body))
    if filed.all(case => case is none) { return }
  }
}
