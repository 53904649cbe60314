// The kinds of small job, and the weather, that tests draw at random. Each job has one set of
// forms.
import format
import ./calendar { Crew }
import ./job { FormSet, Job, Pour, Price, Shape }
import ./mix
import ./samples { burner, day_shift, january, job_of, panels, quilt, untreated, wall, workweek }
import ./weather { DailyWeather, Forecast }

pub table Spell | low_f: F64 {
  mild          | 50.0
  cool          | 33.0
  frosty        | 20.0
  bitter        | -25.0
}

// Each spell lasts three days, starting on January 4.
pub fn forecast_of(spells: [Spell]) -> Forecast { first_days_of(spells, spells.size * 3) }

pub fn first_days_of(spells: [Spell], days: Size) -> Forecast {
  Forecast(List.filled_by(days, day => {
    low_f = spells[day / 3].low_f
    DailyWeather { date: january(4 + day), low_f, high_f: low_f + 15.0, wind_mph: 10.0 }
  }))
}

type Delay = Int where 0 <= it <= 8
data DrawnPour { shape: Shape, is_thick: Bool, delay: Delay, hour: calendar.HourOfDay }

fn DrawnPour.pour(self) -> Pour {
  thickness_in: job.Thickness = if @is_thick { 30 } else { 6 }
  Pour { ..wall(), shape: @shape, thickness_in, earliest: january(4 + @delay), hour: @hour }
}

// Three pours that may use any treatment. Of the prices, only the rent is drawn.
pub data OneMixJob { pours: [DrawnPour; 3], rent: u8, move_hours: Delay, has_weekends: Bool }

pub fn OneMixJob.job(self) -> Job {
  forms = FormSet { ..panels(), rent_per_day: job.Usd(@rent), move_hours: @move_hours }
  crew = Crew { days: workweek(@has_weekends) }
  Job { ..job_of(@pours.map(drawn => drawn.pour()), forms), crew }
}

// Few prices, so that ties are common, and far enough apart that any of them can decide a plan.
table Cost | dollars: Price {
  free     | 0
  token    | 0.01
  cheap    | 3.33
  dear     | 41.07
}

type Allowed = either | only_first | only_second

fn Allowed.among(self, first: Str, second: Str) -> job.Choices? {
  match self {
    :either => none
    :only_first => some([first])
    :only_second => some([second])
  }
}

data PricedPour {
  drawn: DrawnPour,
  is_large: Bool,
  mixes: Allowed,
  blankets: Allowed,
  heaters: Allowed,
}

fn priced_job(pours: [PricedPour], costs: [Cost; 7], move_hours: Int, crew: Crew) -> Job {
  standard = untreated().mix
  strength = standard.properties.value.strength.map(tested => {
    mix.LabResult { ..tested, psi: tested.psi * 2.0 }
  })

  fast = job.PricedMix {
    name: "fast",
    extra_per_yard: costs[0].dollars,
    properties: format.Flat(mix.Mix { strength, cement_lb_per_yard: 650.0 }),
  }

  blankets = job.Rental {
    covers_sq_ft: 300,
    rent_per_day: costs[1].dollars,
    setup: costs[2].dollars,
  }

  heaters = job.Rental {
    covers_sq_ft: 900,
    rent_per_day: costs[3].dollars,
    setup: costs[4].dollars,
  }

  Job {
    crew,
    forms: [FormSet { ..panels(), rent_per_day: costs[5].dollars * 10, move_hours }],
    mixes: [standard, fast],
    blankets: [job.Blanket { ..quilt(), rental: format.Flat(blankets) }],
    heaters: [
      job.Heater { ..burner(), fuel_per_hour: costs[6].dollars, rental: format.Flat(heaters) },
    ],
    pours: pours.map(priced => Pour {
      ..priced.drawn.pour(),
      area_sq_ft: if priced.is_large { 1000 } else { 100 },
      required_psi: 1500.0,
      mixes: priced.mixes.among("standard", "fast"),
      blankets: priced.blankets.among("none", "quilt"),
      heaters: priced.heaters.among("none", "burner"),
    }),
  }
}

// Three pours, with no protection and no trip.
pub data PlainJob {
  pours: [PricedPour; 3],
  costs: [Cost; 7],
  move_hours: Delay,
  has_weekends: Bool,
}

pub fn PlainJob.job(self) -> Job {
  priced_job(@pours, @costs, @move_hours * 4, Crew { days: workweek(@has_weekends) })
}

type PourIndex = Int where 0 <= it <= 1

// Two pours, of which one at least is protected.
pub data ProtectedJob {
  pours: [PricedPour; 2],
  wraps: [Allowed; 2],
  unprotected: PourIndex?,
  costs: [Cost; 7],
  has_weekends: Bool,
}

pub fn ProtectedJob.job(self) -> Job {
  crew = day_shift(workweek(@has_weekends))
  var drawn = priced_job(@pours, @costs, 0, crew)
  for index in 0..2 {
    if @unprotected == index { continue }
    edit pour = drawn.pours[index]
    pour.protect = true
    pour.wraps = @wraps[index].among("none", "quilt")

    // This can cool within the forecast.
    if @pours[index].drawn.is_thick { pour.thickness_in = 16 }
  }

  drawn
}

// Three pours with days between them, on a set whose trip costs so many half days of its rent.
pub data SpacedJob {
  pours: [PricedPour; 3],
  costs: [Cost; 7],
  trip_half_days: Delay,
  move_hours: Delay,
  has_weekends: Bool,
  protected: PourIndex?,
}

pub fn SpacedJob.job(self) -> Job {
  crew = day_shift(workweek(@has_weekends))
  var drawn = priced_job(@pours, @costs, @move_hours * 8, crew)
  drawn.forms[0].round_trip = @costs[5].dollars * 5 * @trip_half_days
  for index, priced in @pours {
    edit pour = drawn.pours[index]
    pour.earliest = january(4 + 5 * index + priced.drawn.delay / 2)
    pour.protect = @protected == index
    if pour.protect { pour.thickness_in = 6 }
  }

  drawn
}
