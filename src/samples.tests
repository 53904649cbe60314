// Values that the tests of several modules share.
import format { Flat }
import time { Date }
import ./calendar { Crew, Hour, HourOfDay, Workweek }
import ./cure { Site }
import ./job { Blanket, Component, FormSet, Heater, Job, Pour, PricedMix, Rental, Treatment }
import ./mix { LabResult, Mix }
import ./weather { DailyWeather, Fahrenheit, Forecast }

pub const example_job: Str = embed "../examples/job.json"

// A date in January 2027, whose 11th is a Monday.
pub fn january(day: Int) -> Date { Date.of(2027, 1, day) else panic("January has no such day") }

pub fn january_at(day: Int, hour_of_day: HourOfDay) -> Hour {
  calendar.hour_on(january(day).day_number(), hour_of_day)
}

pub const monday_to_friday: Workweek = [:mon, :tue, :wed, :thu, :fri]

// A crew that strips forms from 07:00 through 15:00.
pub fn day_shift(days: Workweek) -> Crew { Crew { days, strips_from: 7, strips_until: 15 } }

pub fn workweek(has_weekends: Bool) -> Workweek {
  if has_weekends { monday_to_friday } else { Crew {}.days }
}

pub fn is_near(actual: F64, expected: F64, tolerance: F64) -> Bool {
  (actual - expected).abs() <= tolerance
}

pub fn standard_mix() -> Mix {
  Mix {
    cement_lb_per_yard: 540.0,
    strength: [
      LabResult { days: 1.0, psi: 1000.0 },
      LabResult { days: 3.0, psi: 2200.0 },
      LabResult { days: 7.0, psi: 3000.0 },
      LabResult { days: 28.0, psi: 4200.0 },
    ],
  }
}

// All of January at one temperature.
pub fn steady(air_f: Fahrenheit, wind_mph: weather.Mph = 10.0) -> Forecast {
  dates = january(1).through(january(31))
  Forecast(dates.map(date => DailyWeather {
    date,
    low_f: air_f,
    high_f: air_f,
    wind_mph,
  })) catch _ {
    panic("the days are in order")
  }
}

// Its crew strips forms only at 07:00, and has Monday the 18th off.
pub fn weekday_site() -> Site {
  crew = Crew { days: monday_to_friday, holidays: [january(18)], strips_from: 7, strips_until: 7 }
  Site { forecast: steady(60.0), crew }
}

pub fn panels() -> FormSet {
  FormSet { name: "panels", rent_per_day: 100.01, r_value: 1.0 }
}

pub fn quilt() -> Blanket {
  rental = Rental { covers_sq_ft: 300, rent_per_day: 2.25, setup: 4 }
  Blanket { name: "quilt", r_value: 5.0, rental: Flat(rental) }
}

pub fn burner() -> Heater {
  rental = Rental { covers_sq_ft: 1000, rent_per_day: 30, setup: 50 }
  Heater {
    name: "burner",
    thermostat_f: 70.0,
    max_rise_f: 60.0,
    fuel_per_hour: 1.11,
    rental: Flat(rental),
  }
}

pub fn untreated() -> Treatment {
  Treatment {
    mix: PricedMix { name: "standard", properties: Flat(standard_mix()) },
    blanket: none,
    heater: none,
  }
}

pub fn mix_blanket_and_heater(treatment: Treatment) -> Text {
  [Component.mix, :blanket, :heater].map(component => treatment.name_of(component)).join(" ")
}

pub fn wall() -> Pour {
  Pour {
    name: "wall",
    forms: "panels",
    earliest: january(4),
    shape: :wall,
    thickness_in: 12,
    area_sq_ft: 1000,
    placed_f: 60.0,
    required_psi: 2000.0,
    mixes: none,
    blankets: none,
    heaters: none,
    wraps: none,
  }
}

pub fn job_of(pours: [Pour], forms: FormSet = panels()) -> Job {
  Job { forms: [forms], mixes: [untreated().mix], blankets: [quilt()], heaters: [burner()], pours }
}
