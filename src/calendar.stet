// What the server takes the date to be.
import time

pub const week = 24h * 7

// A new year or month counts as soon as it has begun anywhere, so that nobody is told that today is
// in the future.
pub fn today(now: Moment) -> time.Date { time.date(now + 14h) }

pub fn this_year(now: Moment) -> Int { today(now).year }

expect this_year(time.parse("2027-12-31T09:59:00Z") else panic("that's a time")) == 2027
expect this_year(time.parse("2027-12-31T10:00:00Z") else panic("that's a time")) == 2028
