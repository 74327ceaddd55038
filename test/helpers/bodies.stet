// The JSON that the scripts send.
import json { Json }
import time { Date }

pub fn parcel(number: Str, address: Str, owner: Str) -> Text {
  json.object().put("number", number).put("address", address).put("owner", owner).finish()
}

// It's on parcel 1, which `office.open` registers.
pub fn filing(request: Str) -> Text {
  json.object().put("parcel", "1").put("request", request).finish()
}

pub data Drop is Json { neighbor: Text, reason: Text }

pub fn hearing(date: Date, neighbors: [Text], dropped: [Drop] = []) -> Text {
  body = json.object().put("date", date).put("venue", "Hall").put("neighbors", neighbors)
  body.put("dropped", dropped).finish()
}

pub fn mailing(sent_on: Date, neighbors: [Text]) -> Text {
  json.object().put("neighbors", neighbors).put("sent_on", sent_on).finish()
}

pub fn motion(present: [Text], conditions: [Text]) -> Text {
  json.object().put("present", present).put("conditions", conditions).finish()
}

pub fn arrival(member: Str) -> Text { json.object().put("member", member).finish() }

pub const yes = `{"vote":"yes"}`
pub const no = `{"vote":"no"}`

pub fn yes_on(conditions: [Text]) -> Text {
  json.object().put("vote", "yes").put("conditions", conditions).finish()
}

// Continues the hearing to the day after `today`.
pub fn continuance(today: Date, present: [Text], venue: Str = "Hall", why: Str = "Late") -> Text {
  tomorrow = today.plus_days(1) else panic("that's a date")
  body = json.object().put("date", tomorrow).put("venue", venue).put("reason", why)
  body.put("present", present).finish()
}

pub fn review(date: Date) -> Text { json.object().put("date", date).finish() }

// For a recusal, a postponement or a withdrawal.
pub fn reason(text: Str) -> Text { json.object().put("reason", text).finish() }
