import format { Flat }
import ./job { PricedMix }
import ./samples {
  burner, day_shift, january_at, monday_to_friday, panels, quilt, standard_mix, steady, untreated,
  wall,
}

// Places the pour on Monday the 4th at 08:00.
fn cured(air_f: F64, pour: Pour, treatment: Treatment, crew: Crew = Crew {}) -> Release {
  forms = panels()
  release(
    Site { forecast: steady(air_f), crew },
    Setup { pour, forms, treatment },
    january_at(4, 8),
  )
}

fn Release.age(self) -> Int { @hour - january_at(4, 8) }

fn with_blanket() -> Treatment { Treatment { ..untreated(), blanket: quilt() } }
fn with_heater() -> Treatment { Treatment { ..untreated(), heater: burner() } }

// With no heat of its own and air at 73 F, this cures just as the lab's cylinders did.
fn cured_as_in_lab(required_psi: F64, crew: Crew = Crew {}) -> Release {
  inert = Mix { ..standard_mix(), cement_lb_per_yard: 0.0 }
  treatment = Treatment { ..untreated(), mix: PricedMix { name: "inert", properties: Flat(inert) } }
  cured(73.0, Pour { ..wall(), placed_f: 73.0, required_psi }, treatment, crew)
}

test "at the lab's temperature, forms come off in the first hour that the lab's curve allows" {
  expect cured_as_in_lab(1599.0).age() == 48
  expect cured_as_in_lab(1601.0).age() == 49
  expect cured_as_in_lab(2999.0).age() == 168
}

test "concrete that's ready on Saturday waits for the crew" {
  crew = day_shift(monday_to_friday)
  expect cured_as_in_lab(2599.0).hour == january_at(9, 8)
  expect cured_as_in_lab(2599.0, crew).hour == january_at(11, 7)
}

test "cold and an open face slow a pour, and blankets and heaters speed it" {
  plain = cured(40.0, wall(), untreated()).age()
  expect cured(35.0, wall(), untreated()).age() > plain
  expect cured(40.0, Pour { ..wall(), shape: :deck }, untreated()).age() > plain
  expect cured(40.0, wall(), with_blanket()).age() < plain
  expect cured(40.0, wall(), with_heater()).age() < plain
}

test "a deck waits for its cold top, long after its core is strong" {
  deck = Pour { ..wall(), shape: :deck, thickness_in: 24, max_gap_f: 200.0 }
  strengths =
    cured(40.0, deck, untreated()).section.lab_hours.map(age => standard_mix().psi_at(age))
  expect 2000.0 <= strengths[0] < 2020.0
  expect strengths[6] > 2500.0
}

test "a thick pour stays in its forms until its core has cooled" {
  thick = Pour { ..wall(), thickness_in: 72 }
  strong = cured(40.0, Pour { ..thick, max_gap_f: 200.0 }, untreated())
  cooled = cured(40.0, thick, untreated())
  expect strong.section.temperatures[6] - strong.section.temperatures[0] > 40.0
  expect 34.5 < cooled.section.temperatures[6] - cooled.section.temperatures[0] <= 35.0
  expect cooled.age() > strong.age() + 24
}

test "a surface that's warmer than the core makes a gap too" {
  pour = Pour { ..wall(), thickness_in: 48, placed_f: 40.0, max_gap_f: 10.0 }
  (forms, treatment) = (panels(), untreated())
  setup = Setup { pour, forms, treatment }
  var section = setup.fresh_section()
  for hour in 0..4 {
    _ = setup.advance(edit section, steady(120.0), january_at(4, hour))
  }

  expect not meets_gap_limit_at_moment(section.temperatures, pour)
}

test "frost ruins fresh concrete, and only stalls concrete that has 500 psi" {
  deck = Pour { ..wall(), shape: :deck, thickness_in: 6 }
  expect cured(15.0, deck, untreated()) fails Refusal.freezes
  expect cured(15.0, deck, with_blanket()).age() < 100
  expect cured(
    15.0,
    Pour { ..deck, required_psi: 4000.0 },
    with_blanket(),
  ) fails Refusal.still_in_forms
}

// A section that has had an hour at this temperature, after curing at the lab's for `hours`.
fn chilled(air_f: F64, hours: Int, properties: Mix) -> Section {
  var section = Section(1.0, 73.0)
  for hour in 0..=hours {
    air = Exposure { air_f: if hour < hours { 73.0 } else { air_f }, conductance: 1e6 }
    section.advance_hour(properties, air, air)
  }

  section
}

test "frost does damage below 32 F and below 500 psi, and at neither limit" {
  (air_f, psi, is_damaged) = each(
    (31.9, 499.9, true),
    (31.9, 500.0, false),
    (32.1, 499.9, false),
    (32.1, 1.0, false),
    (-40.0, 500.0, false),
  )

  // This mix has all of its strength after half a day.
  level = Mix { cement_lb_per_yard: 0.0, strength: [mix.LabResult { days: 0.5, psi }] }
  expect is_frost_damaged(chilled(air_f, 13, level), level) == is_damaged
  expect not is_frost_damaged(Section(12.0, 32.0), level)
}

// The deck cures as in the lab, gaining 50 psi an hour from its set, until the cold arrives.
test "a cold night ruins a deck that's just short of 500 psi, and not one that's 2 hours older" {
  (age_at_dusk, refusal) = each((15, Refusal.freezes), (17, Refusal.still_in_forms))
  inert = Mix { cement_lb_per_yard: 0.0, strength: [mix.LabResult { days: 2.25, psi: 2400.0 }] }
  treatment = Treatment { ..untreated(), mix: PricedMix { name: "inert", properties: Flat(inert) } }
  pour = Pour { ..wall(), shape: :deck, thickness_in: 1, placed_f: 73.0 }
  forecast = Forecast(List.filled_by(4, day => {
    air_f = if day < 2 { 73.0 } else { -130.0 }
    weather.DailyWeather {
      date: samples.january(4 + day),
      low_f: air_f,
      high_f: air_f,
      wind_mph: 40.0,
    }
  }))

  forms = panels()
  expect release(
    Site { forecast, crew: Crew {} },
    Setup { pour, forms, treatment },
    january_at(5, 18) - age_at_dusk,
  ) fails refusal
}

test "a heater burns fuel by how much it has to warm the air, up to full fire" {
  (air_f, sixtieths) = each((80.0, 0), (69.0, 1), (40.0, 30), (10.0, 60), (-5.0, 60))
  heated = cured(air_f, wall(), with_heater())
  expect heated.fuel_hours == (heated.age() * sixtieths).ceil_div(60)
}

// Forty-four hours at 40.7 F once added up to a little over 44, and were billed as 45.
test "a heater at full fire burns exactly the hours that it's lit" {
  max_rise_f = each(40.7, 27.9, 33.3, 45.1, 50.4, 59.9)
  heater = Heater { ..burner(), max_rise_f }
  heated = cured(10.0, wall(), Treatment { ..untreated(), heater })
  expect heated.fuel_hours == heated.age()
}

test fuel_hours {
  burner(), 0.0    => 0
  burner(), 0.01   => 1
  burner(), 120.0  => 2
  burner(), 120.01 => 3
  none, 120.0      => 0
}

test "a heater at full fire can't keep up with deeper cold" {
  expect cured(10.0, wall(), with_heater()).age() == cured(40.0, wall(), with_heater()).age()
  expect cured(-10.0, wall(), with_heater()).age() > cured(10.0, wall(), with_heater()).age()
}

fn after_one_hour(shape: job.Shape, treatment: Treatment, forecast: Forecast) -> Section {
  (pour, forms) = (Pour { ..wall(), shape }, panels())
  setup = Setup { pour, forms, treatment }
  var section = setup.fresh_section()
  _ = setup.advance(edit section, forecast, january_at(4, 8))
  section
}

test "wind chills each face of a pour, unless it's in a heater's enclosure" {
  (shape, face) = (each(job.Shape.all), each(0, 12))
  treatment = each(untreated(), with_blanket(), with_heater())
  surfaces = [0.0, 30.0].map(wind_mph => {
    after_one_hour(shape, treatment, steady(40.0, wind_mph)).temperatures[face]
  })

  expect if treatment.heater is none {
    surfaces[1] < surfaces[0] - 0.005
  } else {
    surfaces[1] == surfaces[0]
  }
}

// The forms are R-1 and the blanket is R-5. The film of air is R-1/6 in this wind, and R-2/3 in an
// enclosure, which the heater keeps at 70 F.
test "each face loses heat through its own forms, blanket and film of air" {
  both = Treatment { ..with_blanket(), heater: burner() }
  (shape, treatment, air_f, top_r, bottom_r) = each(
    (job.Shape.wall, untreated(), 40.0, 1.167, 1.167),
    (job.Shape.wall, with_blanket(), 40.0, 6.167, 6.167),
    (job.Shape.wall, with_heater(), 70.0, 1.667, 1.667),
    (job.Shape.wall, both, 70.0, 6.667, 6.667),
    (job.Shape.deck, untreated(), 40.0, 0.1667, 1.167),
    (job.Shape.deck, with_blanket(), 40.0, 5.167, 6.167),
    (job.Shape.deck, with_heater(), 70.0, 0.6667, 1.667),
    (job.Shape.deck, both, 70.0, 5.667, 6.667),
  )

  var expected = Section(12.0, 60.0)
  expected.advance_hour(
    standard_mix(),
    Exposure { air_f, conductance: 1.0 / top_r },
    Exposure { air_f, conductance: 1.0 / bottom_r },
  )

  for layer, temperature in after_one_hour(shape, treatment, steady(40.0, 15.0)).temperatures {
    expect samples.is_near(temperature, expected.temperatures[layer], 0.002)
  }
}

test "a heater can't cool a pour on a hot day" {
  heated = after_one_hour(:deck, with_heater(), steady(95.0, 0.0))
  expect heated == after_one_hour(:deck, untreated(), steady(95.0, 0.0))
}

test "no strength or weather is made up" {
  expect cured_as_in_lab(4201.0) fails Refusal.weak_mix
  expect cured_as_in_lab(4200.0) fails Refusal.still_in_forms

  (pour, forms, treatment) = (wall(), panels(), untreated())
  site = Site { forecast: steady(73.0), crew: Crew {} }
  expect release(
    site,
    Setup { pour, forms, treatment },
    january_at(1, 4),
  ) fails Refusal.before_forecast
}

test "each hour of a cure has that hour's weather, and later days change nothing" {
  (pour, forms, treatment) = (Pour { ..wall(), required_psi: 1500.0 }, panels(), untreated())
  setup = Setup { pour, forms, treatment }
  sites = [50.0, -50.0].map(later_f => {
    days = List.filled_by(8, day => {
      low_f = if day < 4 { 45.0 + F64(day) } else { later_f }
      weather.DailyWeather {
        date: samples.january(4 + day),
        low_f,
        high_f: low_f + 30.0,
        wind_mph: F64(day * 5),
      }
    })

    Site { forecast: Forecast(days), crew: Crew {} }
  })

  released = release(sites[0], setup, january_at(4, 8))
  expect release(sites[1], setup, january_at(4, 8)) == released

  var expected = Section(12.0, 60.0)
  for hour in january_at(4, 8)..released.hour {
    air = sites[0].forecast.air_at(hour)
    formed = Exposure(air.temperature_f, air.wind_mph, 1.0)
    expected.advance_hour(standard_mix(), formed, formed)
  }

  expect released.section == expected
}

// Places a thin deck, and cures it through these rows of weather.
fn deck_cured(rows: Str, required_psi: F64, placed: Hour) -> Release {
  pour = Pour { ..wall(), shape: :deck, thickness_in: 4, placed_f: 55.0, required_psi }
  (forms, treatment) = (FormSet { ..panels(), r_value: 0.9 }, untreated())
  site = Site { forecast: weather.parse("date,low_f,high_f,wind_mph\n{rows}"), crew: Crew {} }
  release(site, Setup { pour, forms, treatment }, placed)
}

test "a pour isn't passed as safe from frost on a night whose evening wasn't forecast" {
  rows = "2027-01-11,30,55,10\n2027-01-12,45,65,5\n2027-01-13,45,65,5\n2027-01-14,45,65,5\n"
  midnight = january_at(11, 0)
  expect deck_cured("2027-01-10,10,25,10\n{rows}", 1000.0, midnight) fails Refusal.freezes
  expect deck_cured(rows, 1000.0, midnight) fails Refusal.before_forecast
}

test "forms don't come off on an evening whose night wasn't forecast" {
  rows = "2027-01-11,45,65,15\n2027-01-12,45,65,15\n"
  cold_front = "2027-01-13,10,30,15\n"
  morning = january_at(11, 8)
  expect deck_cured(rows + cold_front, 965.0, morning).hour == january_at(12, 22)
  expect deck_cured(rows, 965.0, morning) fails Refusal.still_in_forms
}

// Friday at 15:00 is the crew's last hour of the week.
test "a wall that has just the lab's strength on Friday isn't left on rent until Monday" {
  inert = Mix { ..standard_mix(), cement_lb_per_yard: 0.0 }
  treatment = Treatment { ..untreated(), mix: PricedMix { name: "inert", properties: Flat(inert) } }
  pour = Pour { ..wall(), thickness_in: each(6, 8, 10, 12), placed_f: 73.0, required_psi: 2200.0 }
  forms = panels()
  crew = day_shift(monday_to_friday)
  site = Site { forecast: steady(73.0), crew }
  expect release(site, Setup { pour, forms, treatment }, january_at(5, 15)).hour
    == january_at(8, 15)
}

test "concrete at 32 F in air at 32 F doesn't freeze" {
  pour = Pour { ..wall(), thickness_in: each(6, 8, 10, 12), placed_f: 32.0, required_psi: 500.0 }
  expect cured(32.0, pour, untreated()).section.coldest_f() >= 32.0
}

type LabDegrees = Int where 40 <= it <= 140  // A lab and a fresh pour can both be this warm.
type Count = Int where 1 <= it <= 40
type Chill = Int where 0 <= it <= 60

// One straight piece of a lab curve. An eighth of a day is a whole number of hours.
data Stretch { eighths_of_a_day: Count, psi_per_hour: Count }

// The lab's results, and the strength at each hour of age, worked out in whole numbers.
fn lab_record(set_hours: Int, stretches: [Stretch]) -> (List<mix.LabResult>, List<Int>) {
  var results = List<mix.LabResult>(), hourly = List.filled(set_hours + 1, 0), psi = 0
  for stretch in stretches {
    for _ in 0..stretch.eighths_of_a_day * 3 {
      psi += stretch.psi_per_hour
      hourly.push(psi)
    }

    results.push(mix.LabResult { days: F64(hourly.size - 1) / 24.0, psi: F64(psi) })
  }

  (results, hourly)
}

// The right answer sits exactly on the limit, so the least rounding error makes it an hour late.
test "concrete that's kept at the lab's temperature is released at just the lab's age" (
  stretches: [Stretch; 2],
  pick: u8,
  lab: LabDegrees,
  thickness_in: job.Thickness,
  shape: job.Shape,
  has_blanket: Bool,
  heated_against: Chill?,
) {
  (strength, hourly) = lab_record(6, stretches)
  age = 7 + Int(pick) % (hourly.size - 7)
  lab_f = F64(lab)
  inert = Mix { strength, lab_f, set_hours: 6.0, cement_lb_per_yard: 0.0 }
  heater = Heater { ..burner(), thermostat_f: lab_f, max_rise_f: 200.0 }
  treatment = Treatment {
    mix: PricedMix { name: "inert", properties: Flat(inert) },
    blanket: if has_blanket { quilt() } else { none },
    heater: heated_against.map(_ => heater),
  }

  chill = F64(heated_against else 0)
  forecast = Forecast(List.filled_by(12, day => weather.DailyWeather {
    date: samples.january(4 + day),
    low_f: lab_f - chill * 2.5,
    high_f: lab_f - chill,
    wind_mph: F64(day),
  }))

  pour = Pour { ..wall(), shape, thickness_in, placed_f: lab_f, required_psi: F64(hourly[age]) }
  forms = panels()
  released =
    release(Site { forecast, crew: Crew {} }, Setup { pour, forms, treatment }, january_at(4, 8))
  expect released.age() == age
  expect (released.section.coldest_f(), released.section.warmest_f()) == (lab_f, lab_f)
}

fn protected(pour: Pour) -> Pour { Pour { ..pour, protect: true } }

test "protection changes nothing for a pour that's safe to bare at its release" {
  expect cured(60.0, protected(wall()), untreated()) == cured(60.0, wall(), untreated())
}

test "a protected pour keeps its forms, and its heater burning, until it's safe to bare" {
  thick = Pour { ..wall(), thickness_in: 18 }
  held = cured(40.0, protected(thick), with_heater())
  expect held.age() > cured(40.0, thick, with_heater()).age()
  expect held.fuel_hours == held.age().ceil_div(2)
}

test "a gap that opens in the forms rules out only a protected pour" {
  thick = Pour { ..wall(), thickness_in: 72 }
  expect cured(40.0, thick, untreated()).age() > 0
  expect cured(40.0, protected(thick), untreated()) fails Refusal.passes_gap
}

// Both decks pass their gap in the first hour, but only the colder freezes that soon.
test "the earliest harm is named, and frost if both come in one hour" {
  (placed_f, refusal) = each((33.0, Refusal.freezes), (70.0, Refusal.passes_gap))
  deck = Pour { ..wall(), shape: :deck, thickness_in: 6, placed_f, max_gap_f: 1.0 }
  expect cured(0.0, deck, untreated()) fails Refusal.freezes
  expect cured(0.0, protected(deck), untreated()) fails refusal
}

// The forecast's last hour is 15:00 on the 31st.
fn protected_until_the_24th(strips_from: calendar.HourOfDay) -> Release {
  site = Site { forecast: steady(60.0), crew: Crew { strips_from } }
  (pour, forms, treatment) =
    (protected(Pour { ..wall(), required_psi: 100.0 }), panels(), untreated())
  release(site, Setup { pour, forms, treatment }, january_at(24, 0))
}

test "it's safe to bare with 168 hours of forecast left, and not with 167" {
  expect protected_until_the_24th(15).hour == january_at(24, 15)
  expect protected_until_the_24th(16) fails Refusal.no_safe_week(january_at(24, 16))
}
