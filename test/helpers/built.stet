// How the scripts start the built server, and talk to it.
import codec
import exec
import json
import settings
import tasks
import time { Date }
import web

// These are 24 hours apart, so restarting in the second lets a day pass.
const first_day_zone = "Etc/GMT+12"
pub const next_day_zone = "Etc/GMT-12"

// The quorum is also the number of votes needed.
pub data Setup {
  quorum: Int,
  memory: Text = "2G",
  zone: Text = first_day_zone,
  data: Text = "data",
}

// With no notice period, a case can be heard on the day that it's filed.
pub fn start(setup: Setup) -> exec.Child {
  program = settings.program("PROGRAM") else panic("PROGRAM isn't set")
  options = exec.Start {
    output: :pipe,
    error: :inherit,
    overrides: exec.any_environment(),
    env: [
      exec.Variable { name: "ADMIN_NAME", value: "mayor" },
      exec.Variable { name: "ADMIN_PASSWORD", value: "a long password" },
      exec.Variable { name: "TIME_ZONE", value: setup.zone },
      exec.Variable { name: "NOTICE_DAYS", value: "0" },
      exec.Variable { name: "QUORUM", value: "{setup.quorum}" },
      exec.Variable { name: "VOTES_NEEDED", value: "{setup.quorum}" },
      exec.Variable { name: "STET_MEMORY", value: setup.memory },
      exec.Variable { name: "DATA", value: setup.data },
    ],
  }

  :started(server) = exec.start(program, options) else panic("the server didn't start")
  if Exec.stream(server, :output)?.next() is none { panic("the server didn't start") }
  server
}

pub fn post(client: web.Client, path: Url, body: Str) -> json.Doc {
  json.parse(client.post(path, :json(body)).body)
}

// The same client, for one write with a new idempotency key.
pub fn with_key(client: web.Client) -> web.Client {
  web.Client { ..client, headers: [("idempotency-key", codec.hex(Random.bytes(16)))] }
}

// `path` is /join or /login.
pub fn enter(path: Url, name: Str) -> web.Client {
  url = settings.url("URL") else panic("URL isn't set")
  guest = web.Client { site: web.site(url) }
  login = json.object().put("name", name).put("password", "a long password").finish()
  web.Client {
    ..guest,
    auth: web.bearer_from_secret(post(guest, path, login).at("token").text(), url),
  }
}

pub fn appoint(admin: web.Client, name: Str, role: Str) -> web.Client {
  client = enter("/join", name)
  set_role(admin, name, role)
  client
}

pub fn set_role(admin: web.Client, name: Str, role: Str) {
  body = json.object().put("role", role).finish()
  _ = admin.request("/accounts/{name}/role", web.Request { method: "PUT", body: :json(body) })
}

// Returns today, once there's time left in it for a hearing on the real clock.
pub fn hearing_day() -> Date {
  while first_day_at(Clock.now() + 60s) != first_day_at(Clock.now()) {
    if tasks.sleep(1s) is not :woke { panic("the script was stopped") }
  }

  first_day_at(Clock.now())
}

fn first_day_at(now: Moment) -> Date { time.date(now - 12h) }
