import ./calendar { Crew, Hour, HourOfDay }
import ./job { Blanket, Pour, Treatment }
import ./samples {
  burner, january, january_at, panels, quilt, standard_mix, steady, untreated, wall,
}
import ./section { Exposure }
import ./weather { DailyWeather }

// Cures the pour under a blanket and a heater from Monday the 4th at 08:00, and then wraps it.
fn wrapped(air_f: F64, plain: Pour, r_value: F64, crew: Crew = Crew {}) -> (Release, Stripped) {
  (pour, forms) = (Pour { ..plain, protect: true }, panels())
  wrap = Blanket { ..quilt(), name: "wrap", r_value }
  treatment = Treatment { ..untreated(), blanket: quilt(), heater: burner(), wrap }
  (site, setup) = (Site { forecast: steady(air_f), crew }, Setup { pour, forms, treatment })
  release = cure.release(site, setup, january_at(4, 8))
  (release, bare(site, setup, release))
}

test "under a wrap, both faces have only its R-value, in the wind and with no heater" {
  (release, bared) =
    wrapped(20.0, Pour { ..wall(), thickness_in: 18, shape: each(job.Shape.all) }, 2.0)
  face = Exposure(20.0, 10.0, 2.0)
  var expected = copy release.section
  for _ in release.hour..bared.hour { expected.advance_hour(standard_mix(), face, face) }

  expect bared.hour > release.hour + 24
  expect bared.section == expected
}

test "a wrap that isn't needed still stays until the crew's next hour" {
  (crew, hours) = each((Crew {}, 1), (Crew { strips_from: 7, strips_until: 7 }, 24))
  (release, bared) = wrapped(70.0, Pour { ..wall(), thickness_in: 4 }, 2.0, crew)
  expect bared.hour == release.hour + hours
}

test "too thin a wrap lets a pour freeze, or pass its gap" {
  fresh = Pour { ..wall(), thickness_in: 2, required_psi: 50.0 }
  expect wrapped(0.0, fresh, 0.5) fails Refusal.freezes
  expect wrapped(0.0, Pour { ..wall(), thickness_in: 36 }, 0.5) fails Refusal.passes_gap
}

test "a wrap that can't come off with a week to spare is ruled out, and names its release" {
  on_leave = Crew { holidays: january(6).through(january(31)) }
  (r_value, crew) = each((100.0, Crew {}), (2.0, on_leave))
  (release, _) = wrapped(20.0, wall(), 2.0)
  expect wrapped(20.0, wall(), r_value, crew) fails Refusal.no_safe_week(release.hour)
}

// The cold front of the 10th would open the gap under the wrap.
test "a forecast with no week left rules a wrap out before later harm can" {
  (pour, forms) = (Pour { ..wall(), max_gap_f: 15.0, protect: true }, panels())
  treatment = Treatment { ..untreated(), wrap: Blanket { ..quilt(), r_value: 0.5 } }
  (setup, days) = (Setup { pour, forms, treatment }, each(9, 20))
  forecast = Forecast(List.filled_by(days, day => {
    air_f = if day < 6 { 65.0 } else { -60.0 }
    DailyWeather { date: january(4 + day), low_f: air_f, high_f: air_f, wind_mph: 10.0 }
  }))

  site = Site { forecast, crew: Crew {} }
  release = cure.release(site, setup, january_at(4, 8))
  refusal: Refusal = if days == 9 { :no_safe_week(release.hour) } else { :passes_gap }
  expect bare(site, setup, release) fails refusal
}

// The rest is a plain model of the rules for a protected pour. Of the code, it uses only the step
// of one hour.
fn harm_to(section: Section, setup: Setup) -> Refusal? {
  for layer, age in section.lab_hours {
    psi = setup.treatment.properties().psi_at(age)
    if section.temperatures[layer] < 32.0 and psi < 500.0 { return :freezes }
  }

  for temperatures in section.between_hours[..] + [section.temperatures] {
    ordered = temperatures.sorted()
    if ordered[12] - ordered[0] > setup.pour.max_gap_f { return :passes_gap }
  }

  none
}

fn weather_an_hour(edit section: Section, setup: Setup, air: weather.Air, r_value: F64) {
  face = Exposure(air.temperature_f, air.wind_mph, r_value)
  section.advance_hour(setup.treatment.properties(), face, face)
}

fn survives_a_bare_week(section: Section, setup: Setup, forecast: Forecast, hour: Hour) -> Bool {
  var later = copy section
  for start in hour..hour + 168 {
    weather_an_hour(edit later, setup, forecast.air_at(start), 0.0)
    if harm_to(later, setup) is not none { return false }
  }

  true
}

type Verdict = works(released: Hour, bare: Hour, Section) | ruled_out(Refusal)

fn verdict_by_the_rules(site: Site, setup: Setup, placed: Hour) -> Verdict {
  (forecast, wrap) = (site.forecast, setup.treatment.wrap)
  var section = setup.fresh_section(), released: Hour? = none
  for hour in placed + 1..=forecast.last_hour() {
    if released is not none and wrap is some(blanket) {
      weather_an_hour(edit section, setup, forecast.air_at(hour - 1), blanket.r_value)
    } else {
      _ = setup.advance(edit section, forecast, hour - 1)
    }

    if harm_to(section, setup) is some(harm) { return :ruled_out(harm) }
    psi = setup.treatment.properties().psi_at(section.least_lab_hours())
    if psi < setup.pour.required_psi or not site.crew.can_strip_at(hour) { continue }
    if wrap is not none and released is none {
      released = hour
    } else if forecast.last_hour() - hour < 168 {
      return :ruled_out(:no_safe_week(released else hour))
    } else if survives_a_bare_week(section, setup, forecast, hour) {
      return :works(released else hour, hour, section)
    }
  }

  :ruled_out(if released is some(hour) { :no_safe_week(hour) } else { :still_in_forms })
}

type Chill = Int where 0 <= it <= 60
type WholeInches = Int where 2 <= it <= 36
type Gap = Int where 10 <= it <= 50
type Days = Int where 2 <= it <= 28

table Cover | r_value: job.RValue {
  thin      | 0.5
  medium    | 2.0
  thick     | 8.0
}

fn Cover.blanket(self) -> Blanket { Blanket { ..quilt(), name: @name, r_value: @r_value } }

test "a protected pour is released, bared or ruled out just as the rules say" (
  chills: [Chill; 7],
  days: Days?,
  shape: job.Shape,
  inches: WholeInches,
  tens_of_psi: u8,
  gap: Gap,
  strips_from: HourOfDay,
  has_weekends: Bool,
  blanket: Cover?,
  has_heater: Bool,
) {
  set_time_limit(120s)
  forecast = Forecast(List.filled_by(days else 28, day => {
    low_f = F64(60 - chills[day / 4])
    DailyWeather { date: january(4 + day), low_f, high_f: low_f + 15.0, wind_mph: F64(day % 5 * 4) }
  }))

  crew = Crew { days: samples.workweek(has_weekends), strips_from }
  (site, forms, placed) = (Site { forecast, crew }, panels(), january_at(4, 8))
  pour = Pour {
    ..wall(),
    shape,
    thickness_in: job.Inches(inches),
    required_psi: 1.0 + F64(tens_of_psi) * 10.0,
    max_gap_f: F64(gap),
    protect: true,
  }

  for wrap in [none] + Cover.all.map(cover => some(cover.blanket())) {
    treatment = Treatment {
      ..untreated(),
      blanket: blanket.map(cover => cover.blanket()),
      heater: if has_heater { burner() } else { none },
      wrap,
    }

    setup = Setup { pour, forms, treatment }
    verdict = {
      release = cure.release(site, setup, placed)
      bared = bare(site, setup, release)
      Verdict.works(release.hour, bared.hour, bared.section)
    } catch refusal {
      Verdict.ruled_out(refusal)
    }

    expect verdict == verdict_by_the_rules(site, setup, placed)
  }
}
