// Weeks run from Monday to Sunday. They're numbered straight through from 1970, so an age is a
// subtraction, even across a year that has 53 of them.
import time { Date }

// The range is that of the dates that can be written.
pub type Week = Int where -102_790 <= it <= 418_985

// Day 0 was a Thursday, three days into week 0.
const days_before_epoch = 3

pub fn week_of(day: Date) -> Week { (day.day_number() + days_before_epoch).floor_div(7) }

pub fn monday_of(week: Week) -> Date {
  // The very first week began before the first date did.
  Date.from_day_number(max(week * 7 - days_before_epoch, -719_528))
}

// The number that a wall calendar gives the week, from 1 to 53.
pub fn number_of(week: Week) -> Int { monday_of(week).iso_week().1 }
