// Turns a forecast of daily lows and highs into the air at each hour.
import csv
import math { pi }
import time { Date }
import ./calendar { Day, Hour, HourOfDay }

pub type Fahrenheit = F64 where -130.0 <= it <= 212.0, "must be from -130 to 212 F"
pub type Mph = F64 where 0.0 <= it <= 250.0, "must be from 0 to 250 mph"

pub data DailyWeather { date: Date, low_f: Fahrenheit, high_f: Fahrenheit, wind_mph: Mph }
  where low_f <= high_f, "low_f can't be above high_f"

DailyWeather is csv.Csv

pub data Air { temperature_f: F64, wind_mph: F64 }

const coldest_hour = 5
const warmest_hour = 15
const warming_hours = warmest_hour - coldest_hour
const cooling_hours = 24 - warming_hours

// `hours` runs from the first day's low through the last day's high. The air before and after that
// depends on days that weren't forecast.
pub type Forecast { pub readonly first_day: Day, pub readonly last_day: Day, hours: List<Air> }
  claim @hours.size == @last_hour() - @first_hour() + 1

pub type ForecastError = empty | out_of_sequence(previous: Date, found: Date)

pub ForecastError is Shown {
  fn text(self) -> Text {
    match self {
      :empty => "the forecast has no days"
      :out_of_sequence(previous, found) =>
        "{found} follows {previous}, but each day must be listed once, in order"
    }
  }
}

pub fn parse(text: Str) -> Forecast {
  Forecast.new(csv.decode<DailyWeather>(text, ',', csv.RecordOptions { trim_cells: true }))
}

pub fn Forecast.new(days: [DailyWeather]) -> Forecast {
  first = days.first() else fail ForecastError.empty
  first_day = first.date.day_number()
  var last_day = first_day
  for index in 1..days.size {
    day = days[index].date.day_number()
    if day != last_day + 1 {
      fail ForecastError.out_of_sequence(days[index - 1].date, days[index].date)
    }

    last_day = day
  }

  hours = List.filled_by((days.size - 1) * 24 + warming_hours + 1, elapsed => {
    hour = coldest_hour + elapsed
    Air {
      temperature_f: temperature(days, hour / 24, hour % 24),
      wind_mph: days[hour / 24].wind_mph,
    }
  })

  Forecast { first_day, last_day, hours }
}

pub fn Forecast.first_hour(self) -> Hour { calendar.hour_on(@first_day, coldest_hour) }
pub fn Forecast.last_hour(self) -> Hour { calendar.hour_on(@last_day, warmest_hour) }

pub fn Forecast.air_at(self, hour: Hour) -> Air {
  // Nothing relies on weather that wasn't forecast.
  proved require @first_hour() <= hour <= @last_hour()

  @hours[hour - @first_hour()]
}

fn temperature(days: [DailyWeather], index: Int, hour: HourOfDay) -> F64 {
  today = days[index]
  if hour < coldest_hour {
    yesterday = days[index - 1]
    ease(yesterday.high_f, today.low_f, hour + 24 - warmest_hour, cooling_hours)
  } else if hour <= warmest_hour {
    ease(today.low_f, today.high_f, hour - coldest_hour, warming_hours)
  } else {
    tomorrow = days[index + 1]
    ease(today.high_f, tomorrow.low_f, hour - warmest_hour, cooling_hours)
  }
}

// Follows half a cosine wave from one value to the other.
fn ease(from: F64, to: F64, elapsed: Int, duration: Int) -> F64 {
  from + (to - from) * (1.0 - (pi * F64(elapsed) / F64(duration)).cos()) / 2.0
}
