// What the town supplies, in the server's settings.
import settings
import time { Date }
import tzdata
import zone { Zone }

pub type Town { zone: Zone }

pub fn from_settings() -> Town {
  zone_read =
    settings.parsed("TIME_ZONE", name => tzdata.load(name), "a zone such as America/New_York")
  Town { zone: zone_read else fail settings.invalid("TIME_ZONE", "is required") }
}

// Deadlines and hearing dates go by the town's calendar, since an evening meeting may fall on the
// next day in UTC.
pub fn Town.date_at(self, now: Moment) -> Date { @zone.to_local(now).date }
