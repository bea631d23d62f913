// Dates, as requests and the database give them. The rules count in day numbers instead.
import time { Date }
import ./career { Period }

// Postgres has no year 0.
pub type CalendarDay = Date where it.year >= 1, "must be in the year 1 or later"

pub fn today() -> Date { time.date(Clock.now()) }

pub fn period(first_day: Date, last_day: Date?) -> Period {
  Period { first: first_day.day_number(), last: last_day.map(day => day.day_number()) }
}

pub fn in_order(first_day: Date, last_day: Date?) -> Bool {
  last_day is not some(last) or first_day <= last
}
