// Values that the tests of several modules share.
import time { Date }
import ./calendar { Hour, HourOfDay }
import ./mix { LabResult, Mix }

pub const example_job: Str = embed "../examples/job.json"

// A date in January 2027, whose 11th is a Monday.
pub fn january(day: Int) -> Date { Date.of(2027, 1, day) else panic("January has no such day") }

pub fn january_at(day: Int, hour_of_day: HourOfDay) -> Hour {
  calendar.hour_on(january(day).day_number(), hour_of_day)
}

pub fn is_near(actual: F64, expected: F64, tolerance: F64) -> Bool {
  (actual - expected).abs() <= tolerance
}

pub fn standard_mix() -> Mix {
  Mix {
    cement_lb_per_yard: 540.0,
    strength: [
      LabResult { days: 1.0, psi: 1000.0 },
      LabResult { days: 3.0, psi: 2200.0 },
      LabResult { days: 7.0, psi: 3000.0 },
      LabResult { days: 28.0, psi: 4200.0 },
    ],
  }
}
