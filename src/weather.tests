import ./samples { january, january_at }

const header = "date,low_f,high_f,wind_mph\n"

test "the air moves from each low at 05:00 to the high at 15:00, and on to the next low" {
  forecast = parse("{header}2027-01-11,20,40,5\n2027-01-12, 30, 60, 12\n")
  (day, hour, expected) = each(
    (11, 5, 20.0),
    (11, 10, 30.0),
    (11, 15, 40.0),
    (11, 22, 35.0),
    (12, 0, 32.83),
    (12, 5, 30.0),
    (12, 15, 60.0),
  )

  air = forecast.air_at(january_at(day, hour))
  expect (air.temperature_f - expected).abs() < 0.01
  expect air.wind_mph == if day == 11 { 5.0 } else { 12.0 }
  expect (forecast.first_hour(), forecast.last_hour()) == (january_at(11, 5), january_at(12, 15))
}

test "a day that's missing, repeated or out of order is refused" {
  second = january(each(10, 11, 13))
  expect parse(
    "{header}2027-01-11,20,40,5\n{second},20,40,5\n"
  ) fails ForecastError.out_of_sequence(_, _)
}

test "impossible weather is refused" {
  cells = each("41,40,5", "20,400,5", "20,40,-1", "NaN,40,5", "20,,5")
  expect parse("{header}2027-01-11,{cells}\n") fails csv.RecordError { line: 2, .. }
}

expect parse(header) fails ForecastError.empty

type Reading = Int where 0 <= it <= 100
type Place = Int where 0 <= it <= 4

// The proofs keep a plan within a forecast's hours. This is why those hours can be relied on.
test "the air at each hour of a forecast is the same whatever days come before and after it" (
  readings: [(Reading, Reading, Reading); 5],
  one_end: Place,
  other_end: Place,
) {
  days = List.filled_by(5, index => {
    (low, swing, wind) = readings[index]
    DailyWeather {
      date: january(11 + index),
      low_f: F64(low),
      high_f: F64(low + swing),
      wind_mph: F64(wind),
    }
  })

  (first, last) = (min(one_end, other_end), max(one_end, other_end))
  (whole, excerpt) = (Forecast(days), Forecast(days[first..last + 1]))
  for hour in excerpt.first_hour()..=excerpt.last_hour() {
    expect excerpt.air_at(hour) == whole.air_at(hour)
  }

  // No hour between the first low and the last high is held back.
  expect excerpt.first_hour() <= january_at(11 + first, 5)
  expect excerpt.last_hour() >= january_at(11 + last, 15)
}
