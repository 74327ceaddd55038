// One date on which a case is to be heard.
import time { Date }
import ./events { Schedule }
import ./notice { Notices }
import ./words { Line }

pub data Hearing { venue: Line, notices: Notices }

pub fn Hearing.new(schedule: Schedule, today: Date) -> Hearing {
  Hearing {
    venue: schedule.venue,
    notices: Notices(schedule.date, schedule.rules.notice_days, schedule.neighbors, today),
  }
}

pub fn Hearing.date(self) -> Date { @notices.hearing_on }
