// Values that the tests of several modules share.
import time { Date }
import ./calendar { Hour, HourOfDay }

// A date in January 2027, whose 11th is a Monday.
pub fn january(day: Int) -> Date { Date.of(2027, 1, day) else panic("January has no such day") }

pub fn january_at(day: Int, hour_of_day: HourOfDay) -> Hour {
  calendar.hour_on(january(day).day_number(), hour_of_day)
}
