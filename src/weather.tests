import ./samples { january, january_at }

const header = "date,low_f,high_f,wind_mph\n"

test "the air moves from each low at 05:00 to the high at 15:00, and on to the next low" {
  forecast = parse("{header}2027-01-11,20,40,5\n2027-01-12, 30, 60, 12\n")
  (day, hour, expected) = each(
    (11, 5, 20.0),
    (11, 10, 30.0),
    (11, 15, 40.0),
    (11, 22, 35.0),
    (12, 0, 32.83),
    (12, 5, 30.0),
    (12, 22, 45.0),
  )

  air = forecast.air_at(january_at(day, hour))
  expect (air.temperature_f - expected).abs() < 0.01
  expect air.wind_mph == if day == 11 { 5.0 } else { 12.0 }
  expect (forecast.first_hour(), forecast.last_hour()) == (january_at(11, 0), january_at(12, 23))
}

test "a day that's missing, repeated or out of order is refused" {
  second = january(each(10, 11, 13))
  expect parse(
    "{header}2027-01-11,20,40,5\n{second},20,40,5\n"
  ) fails ForecastError.out_of_sequence(_, _)
}

test "impossible weather is refused" {
  cells = each("41,40,5", "20,400,5", "20,40,-1", "NaN,40,5", "20,,5")
  expect parse("{header}2027-01-11,{cells}\n") fails csv.RecordError { line: 2, .. }
}

expect parse(header) fails ForecastError.empty

test "the first and last days stand in for their missing neighbors" {
  forecast = parse("{header}2027-01-11,20,40,5\n2027-01-12,30,60,5\n")
  expect samples.is_near(forecast.air_at(january_at(11, 0)).temperature_f, 25.66, 0.01)
  expect samples.is_near(forecast.air_at(january_at(12, 23)).temperature_f, 41.66, 0.01)
}
