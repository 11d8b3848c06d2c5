// Days as they're counted in Rwanda, which is two hours ahead of UTC all year.
import sql
import time { Date }

// Subtracting this from a date in SQL gives its Date.day_number.
pub const epoch: Sql = "date '1970-01-01'"

pub fn today() -> Date { day_of(Clock.now()) }

fn day_of(moment: Moment) -> Date { time.date(moment + 2h) }

// Negative for a day that's past.
pub fn days_until(day: Date) -> Int { time.days_between(today(), day) }

expect time.parse("2027-03-01T21:59:59Z").map(day_of) == Date.of(2027, 3, 1)
expect time.parse("2027-03-01T22:00:00Z").map(day_of) == Date.of(2027, 3, 2)
