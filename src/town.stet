// What the town supplies, in the server's settings.
import json { Json }
import settings
import time { Date }
import tzdata
import zone { Zone }
import ./notice { NoticeDays }
import ./voting { Headcount }

// A hearing keeps the rules that were in force when its date was set.
pub data Rules is Json { notice_days: NoticeDays, quorum: Headcount, votes_needed: Headcount }

pub type Town { rules: Rules, zone: Zone, admin_name: Text? }

pub fn Town.new(rules: Rules, take zone: Zone, take admin_name: Text? = none) -> Town {
  Town { rules, zone, admin_name }
}

// There are no defaults, since a guess at the law would pass unnoticed.
pub fn from_settings() -> Town {
  rules = Rules {
    notice_days: required("NOTICE_DAYS", settings.int("NOTICE_DAYS", 0, 365)),
    quorum: required("QUORUM", settings.int("QUORUM", 1, 100)),
    votes_needed: required("VOTES_NEEDED", settings.int("VOTES_NEEDED", 1, 100)),
  }

  local = settings.parsed("TIME_ZONE", name => tzdata.load(name), "a zone such as America/New_York")
  Town(rules, required("TIME_ZONE", local), settings.text("ADMIN_NAME").map(name => "{name}"))
}

fn required<T: Owned>(name: Literal, take value: T?) -> T {
  value else fail settings.invalid(name, "is required")
}

// In a change, call this and `date_at` inside `database.write`. A proof only knows that they agree
// with what the stored rules read if they're called there.
pub fn rules_in_force() -> Rules { settings.Given<Town>.get().rules }

// This may name an account that isn't an admin, or none at all.
pub fn admin_name() -> Text? { settings.Given<Town>.get().admin_name }

// Deadlines and hearing dates go by the town's calendar, since an evening meeting may fall on the
// next day in UTC.
pub fn date_at(now: Moment) -> Date { settings.Given<Town>.get().zone.to_local(now).date }
