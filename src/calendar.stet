// Days and hours on the site's clock, and when the crew works. Every day has 24 hours.
import json { Json }
import time { Date }

// Both count from the start of 1970, and cover the dates that can be written.
pub type Day = time.DayNumber
pub type Hour = Int where -719_528 * 24 <= it < 2_932_897 * 24

pub type HourOfDay = Int where 0 <= it <= 23
pub type Minute = Int where 0 <= it <= 59

pub fn hour_on(day: Day, hour_of_day: HourOfDay) -> Hour { day * 24 + hour_of_day }

pub fn day_of(hour: Hour) -> Day {
  claim result * 24 <= hour < (result + 1) * 24

  hour.floor_div(24)
}

pub fn date_of(hour: Hour) -> Date { Date.from_day_number(day_of(hour)) }

// As in "2027-01-11 08:00".
pub fn timestamp(hour: Hour, minute: Minute = 0) -> Text {
  "{date_of(hour)} {hour.floor_mod(24).zero_pad(2)}:{minute.zero_pad(2)}"
}

// As in "Mon 2027-01-11 08:00".
pub fn describe(hour: Hour, minute: Minute = 0) -> Text {
  "{weekday_of(date_of(hour)).title} {timestamp(hour, minute)}"
}

pub table Weekday | title: Str {
  mon             | "Mon"
  tue             | "Tue"
  wed             | "Wed"
  thu             | "Thu"
  fri             | "Fri"
  sat             | "Sat"
  sun             | "Sun"
}

fn weekday_of(date: Date) -> Weekday { Weekday.all[date.weekday() - 1] }

pub type Workweek = List<Weekday> where it.size > 0, "must list at least one day"

// Concrete is placed and forms are stripped only on working days.
pub data Crew {
  days: Workweek = [:mon, :tue, :wed, :thu, :fri, :sat, :sun],
  holidays: List<Date> = [],
  strips_from: HourOfDay = 0,
  strips_until: HourOfDay = 23,
} where strips_from <= strips_until, "strips_from can't be after strips_until"

pub Crew is Json

pub fn Crew.works_on(self, day: Day) -> Bool {
  date = Date.from_day_number(day)
  @days.has(weekday_of(date)) and not @holidays.has(date)
}

pub fn Crew.can_strip_at(self, hour: Hour) -> Bool {
  @strips_from <= hour.floor_mod(24) <= @strips_until and @works_on(day_of(hour))
}
