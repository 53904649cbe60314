import ./calendar { Crew }
import ./cure { Refusal }
import ./job { Treatment }
import ./mix { LabResult }
import ./rotation { Rotation }
import ./samples { burner, january, january_at, panels, quilt, steady, untreated, wall }
import ./section { Exposure }
import ./weather { DailyWeather }

// A pour that's booked alone on its forms.
data LonePour { forecast: Forecast, forms: FormSet, booking: Booking }

fn LonePour.new(
  forecast: Forecast,
  pour: Pour,
  treatment: Treatment = untreated(),
  crew: Crew = Crew {},
  forms: FormSet = panels(),
) -> LonePour {
  site = cure.Site { forecast, crew }
  var rotation = Rotation(site, forms)
  rotation.book(site, pour, treatment)
  LonePour { forecast, forms, booking: rotation.bookings[0] }
}

fn LonePour.warnings(self) -> List<Warning> { for_booking(@forecast, @forms, @booking) }

fn warnings_at(air_f: F64, pour: Pour, treatment: Treatment = untreated()) -> List<Warning> {
  LonePour(steady(air_f), pour, treatment).warnings()
}

test "an ordinary wall in mild weather has no warnings" { expect warnings_at(60.0, wall()) == [] }

test "a thick, warm pour runs too hot and too uneven before it's released" {
  warnings = warnings_at(70.0, Pour { ..wall(), thickness_in: 72, placed_f: 90.0 })
  expect warnings is [:overheats(peak), :gap_in_forms(gap), :gap_when_bare(_)]
    and peak.degrees > 160.0
    and gap.degrees > 35.0
}

test "blankets can hide a gap that opens once they're off" {
  blanketed = Treatment { ..untreated(), blanket: quilt() }
  expect warnings_at(20.0, wall(), blanketed) is [:gap_when_bare(gap)] and gap.degrees > 35.0
}

test "a protected pour isn't warned of the gap that it waited out" {
  treatment = Treatment { ..untreated(), blanket: quilt(), wrap: each(none, some(quilt())) }
  expect warnings_at(20.0, Pour { ..wall(), protect: true }, treatment) == []
}

test "a pour that only passes 160 F in its wrap is warned of that" {
  pour = Pour { ..wall(), thickness_in: 24, placed_f: 90.0, required_psi: 100.0, protect: true }
  lone = LonePour(steady(90.0), pour, Treatment { ..untreated(), wrap: quilt() })
  expect lone.booking.release.section.warmest_f() < 160.0
  expect lone.warnings() is [:overheats(peak)]
    and lone.booking.release.hour < peak.hour < lone.booking.bare.hour
}

test "a pour that's released with under 500 psi may still freeze" {
  thin = Pour { ..wall(), thickness_in: 4, required_psi: 100.0 }
  expect warnings_at(10.0, thin, Treatment { ..untreated(), heater: burner() })
    is [:frost_when_bare(_)]
}

test "a release on the forecast's last day can't be followed up" {
  expect warnings_at(60.0, Pour { ..wall(), earliest: january(29), hour: 12 }) == [:forecast_ends]
}

test "the heat is judged at the warmest layer's peak, against 160 F" {
  pour = Pour { ..wall(), thickness_in: 72, placed_f: each(72.0, 73.0) }
  lone = LonePour(steady(70.0), pour)
  formed = history.in_forms(lone.forecast, lone.forms, lone.booking)
  var peak_f = 0.0, peak_hour = lone.booking.placed
  for snapshot in formed + history.left_bare(lone.forecast, lone.booking, 168) {
    for temperature in snapshot.section.temperatures {
      if temperature > peak_f {
        peak_f = temperature
        peak_hour = snapshot.hour
      }
    }
  }

  expect 159.0 < peak_f < 161.0
  peak = Reading { degrees: peak_f, hour: peak_hour }
  expect lone.warnings().has(:overheats(peak)) == (peak_f > 160.0)
}

// The forecast's last hour is 15:00 on the 31st.
test "the 168 hours after release are watched, and no more" {
  (strips_from, expected) = each((15, List<Warning>()), (16, [:forecast_ends]))
  crew = Crew { strips_from, strips_until: strips_from }
  pour = Pour { ..wall(), earliest: january(24), hour: 0, required_psi: 100.0 }
  lone = LonePour(steady(60.0), pour, crew: crew)
  expect lone.booking.release.hour == january_at(24, strips_from)
  expect lone.warnings() == expected
}

// Steps a pour from placing until seven days after its bare hour, and says what it should be warned
// of.
fn warnings_by_watching(forecast: Forecast, forms: FormSet, booking: Booking) -> List<Text> {
  (setup, mix) = (booking.setup(forms), booking.treatment.properties())
  var concrete = setup.fresh_section(), hottest_f = 160.0, widest_f: F64 = booking.pour.max_gap_f
  var heat = List<Text>(), covered_gap = List<Text>(), bare_gap = List<Text>(), frost = List<Text>()
  for hour in booking.placed + 1..=min(booking.bare.hour + 7 * 24, forecast.last_hour()) {
    is_bare = hour > booking.bare.hour
    if hour <= booking.release.hour {
      _ = setup.advance(edit concrete, forecast, hour - 1)
    } else {
      air = forecast.air_at(hour - 1)
      r_value: F64 = if not is_bare and booking.treatment.wrap is some(wrap) {
        wrap.r_value
      } else {
        0.0
      }

      face = Exposure(air.temperature_f, air.wind_mph, r_value)
      concrete.advance_hour(mix, face, face)
    }

    now = calendar.describe(hour)
    times =
      [":15", ":30", ":45"].map(past => calendar.describe(hour - 1).replace(":00", past)) + [now]
    if hour == booking.bare.hour + 1 { widest_f = booking.pour.max_gap_f }
    for index, temperatures in concrete.between_hours[..] + [concrete.temperatures] {
      ordered = temperatures.sorted()
      if ordered[12] - ordered[0] <= widest_f { continue }
      widest_f = ordered[12] - ordered[0]
      words = "the gap reaches {widest_f.to_fixed(1)} F on {times[index]}"
      if is_bare {
        bare_gap = ["if left bare, {words}"]
      } else {
        covered_gap = ["before release, {words}"]
      }
    }

    for layer, temperature in concrete.temperatures {
      if temperature > hottest_f {
        hottest_f = temperature
        heat = ["the concrete passes 160 F, reaching {hottest_f.to_fixed(1)} F on {now}"]
      }

      if frost.is_empty() and temperature < 32.0 and mix.psi_at(concrete.lab_hours[layer]) < 500.0 {
        frost = ["if left bare, it freezes with under 500 psi on {now}"]
      }
    }
  }

  harms = heat + covered_gap + bare_gap + frost
  if booking.bare.hour + 7 * 24 <= forecast.last_hour() { return harms }
  harms + ["the forecast ends too soon to check the week after release"]
}

fn expect_warnings_as_by_watching(lone: LonePour) {
  expect lone.warnings().map(warning => "{warning}")
    == warnings_by_watching(lone.forecast, lone.forms, lone.booking)
}

type Days = Int where 2 <= it <= 12
type Cold = Int where 0 <= it <= 40
type WholeInches = Int where 4 <= it <= 48

test "whenever a cold front comes, the warnings tell of the whole week after release" (
  front_f: Cold,
  days_before_front: Days,
  days_forecast: Days,
  inches: WholeInches,
  is_slow: Bool,
) {
  forecast = Forecast(List.filled_by(days_forecast, day => {
    low_f = if day < days_before_front { 55.0 } else { F64(front_f) }
    DailyWeather { date: january(4 + day), low_f, high_f: low_f + 12.0, wind_mph: 15.0 }
  }))

  // The slow mix is still under 500 psi when the week ends.
  var treatment = untreated()
  if is_slow {
    treatment.mix.properties.value.strength = [LabResult { days: 1.0, psi: 400.0 }]
  }

  pour = Pour { ..wall(), thickness_in: job.Inches(inches), required_psi: 100.0 }
  expect_warnings_as_by_watching(LonePour(forecast, pour, treatment))
}

type Low = Int where 0 <= it <= 90
type Wind = Int where 0 <= it <= 30
type Fresh = Int where 50 <= it <= 95
type Gap = Int where 5 <= it <= 50

test "any pour is warned of the worst that it meets, from placing until a week after it's bared" (
  low: Low,
  wind: Wind,
  days: Days?,
  shape: job.Shape,
  inches: WholeInches,
  placed: Fresh,
  tens_of_psi: u8,
  gap: Gap,
  is_steel: Bool,
  has_blanket: Bool,
) {
  set_time_limit(120s)
  forecast = Forecast(List.filled_by(days else 28, day => {
    low_f = F64(low)
    DailyWeather { date: january(4 + day), low_f, high_f: low_f + 12.0, wind_mph: F64(wind) }
  }))

  crew = Crew { strips_from: 7, strips_until: 15 }
  forms = FormSet { ..panels(), r_value: if is_steel { 0.0 } else { 1.0 } }
  pour = Pour {
    ..wall(),
    shape,
    thickness_in: job.Inches(inches),
    placed_f: F64(placed),
    required_psi: 1.0 + F64(tens_of_psi) * 10.0,
    max_gap_f: F64(gap),
  }

  treatment = Treatment { ..untreated(), blanket: if has_blanket { quilt() } else { none } }
  protections: [(Bool, job.Blanket?)] = [(true, quilt()), (true, none), (false, none)]
  for (protect, wrap) in protections {
    wrapped = Treatment { ..treatment, wrap }
    lone = LonePour(forecast, Pour { ..pour, protect }, wrapped, crew, forms) catch Refusal(_) {
      continue
    }

    expect_warnings_as_by_watching(lone)
  }
}

// So thin a pour has its widest gap in the first quarter hour.
test "of two equal gaps, the earlier is given" {
  var concrete = Section(1.0, 100.0)
  face = Exposure(0.0, 25.0, 0.0)
  concrete.advance_hour(samples.standard_mix(), face, face)
  outside = weather.Air { temperature_f: 0.0, wind_mph: 25.0 }
  twice =
    [january_at(5, 0), january_at(5, 1)].map(hour => Snapshot { hour, outside, section: concrete })
  expect worst_gap(twice, Pour { ..wall(), max_gap_f: 1.0 }) is some(widest)
    and (widest.hour, widest.minute) == (january_at(4, 23), 15)
}

test "exactly 160 F brings no warning, and of two equal peaks over it, the earlier is given" {
  (degrees, first) = (each(160.0, 160.01), january_at(5, 0))
  outside = weather.Air { temperature_f: 85.0, wind_mph: 2.0 }
  twice =
    [first, first + 1].map(hour => Snapshot { hour, outside, section: Section(12.0, degrees) })
  expect worst_heat(twice)
    == if degrees > 160.0 { some(Reading { degrees, hour: first }) } else { none }
}

test "each warning says what happened, and when" {
  hour = january_at(11, 8)
  (warning, text) = each(
    (
      Warning.overheats(Reading { degrees: 161.26, hour }),
      "the concrete passes 160 F, reaching 161.3 F on Mon 2027-01-11 08:00",
    ),
    (
      Warning.gap_in_forms(Reading { degrees: 36.0, hour }),
      "before release, the gap reaches 36.0 F on Mon 2027-01-11 08:00",
    ),
    (
      Warning.frost_when_bare(hour),
      "if left bare, it freezes with under 500 psi on Mon 2027-01-11 08:00",
    ),
    (Warning.forecast_ends, "the forecast ends too soon to check the week after release"),
  )

  expect "{warning}" == text
}
