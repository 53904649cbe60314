import format
import ./calendar { Crew }
import ./job { Shape }
import ./mix
import ./samples { burner, january, panels, quilt, steady, untreated, wall }
import ./weather { DailyWeather, Forecast }

fn job_of(pours: [Pour], forms: FormSet = panels()) -> Job {
  Job { forms: [forms], mixes: [untreated().mix], blankets: [quilt()], heaters: [burner()], pours }
}

fn Solution.total(self) -> Price { @rotation.bookings.sum(booking => booking.bill.total) }

// Tries every sequence of treatments for the pours that aren't booked yet.
fn least_by_trying_all(site: Site, job: Job, booked: Rotation) -> Price? {
  pour = job.pours.get(booked.bookings.size)
    else return booked.bookings.sum(booking => booking.bill.total)
  var totals = List<Price>()
  for treatment in job.treatments_for(pour) {
    var extended = copy booked
    extended.book(site, pour, treatment) catch Refusal(_) { continue }
    if least_by_trying_all(site, job, extended) is some(total) { totals.push(total) }
  }

  totals.min()
}

table Spell | low_f: F64 {
  mild      | 50.0
  cool      | 33.0
  frosty    | 20.0
  bitter    | -25.0
}

// Each spell lasts three days, starting on January 4.
fn forecast_of(spells: [Spell]) -> Forecast {
  Forecast(List.filled_by(spells.size * 3, day => {
    low_f = spells[day / 3].low_f
    DailyWeather { date: january(4 + day), low_f, high_f: low_f + 15.0, wind_mph: 10.0 }
  }))
}

type Delay = Int where 0 <= it <= 8
data DrawnPour { shape: Shape, is_thick: Bool, delay: Delay, hour: calendar.HourOfDay }

fn DrawnPour.pour(self) -> Pour {
  thickness_in: job.Thickness = if @is_thick { 30 } else { 6 }
  Pour { ..wall(), shape: @shape, thickness_in, earliest: january(4 + @delay), hour: @hour }
}

test "the search finds the least cost that trying everything does" (
  pours: [DrawnPour; 3],
  spells: [Spell; 6],
  rent: u8,
  move_hours: Delay,
  has_weekends: Bool,
) {
  set_time_limit(120s)
  crew = if has_weekends { Crew { days: [:mon, :tue, :wed, :thu, :fri] } } else { Crew {} }
  site = Site { forecast: forecast_of(spells), crew }
  forms = FormSet { ..panels(), rent_per_day: job.Usd(rent), move_hours }
  drawn = job_of(pours.map(each_pour => each_pour.pour()), forms)
  found: Price? = some(cheapest(site, drawn, forms).total()) catch NoPlan(_) { none }
  expect found == least_by_trying_all(site, drawn, Rotation(site, forms))
}

test "a pour pays for speed if that gets the next one in ahead of a cold snap" {
  site = Site { forecast: forecast_of([:cool, :mild, :bitter, :bitter]), crew: Crew {} }
  forms = FormSet { ..panels(), rent_per_day: 10 }
  thin = Pour { ..wall(), thickness_in: 6 }
  first = cheapest(site, job_of([thin, thin], forms), forms).rotation.bookings[0]
  alone = cheapest(site, job_of([thin], forms), forms).rotation.bookings[0]
  expect alone.treatment.names() == ["standard", "none", "none"]
  expect first.treatment.names() == ["standard", "quilt", "none"]
}

test "a tie goes to the earlier release, and then to the first listed" {
  site = Site { forecast: steady(60.0), crew: Crew {} }
  forms = FormSet { ..panels(), rent_per_day: 0 }
  slow = untreated().mix
  hot = job.PricedMix {
    name: "hot",
    properties: format.Flat(mix.Mix { ..slow.properties.value, cement_lb_per_yard: 800.0 }),
  }

  tied = Job {
    ..job_of([wall()], forms),
    mixes: [slow, hot, job.PricedMix { ..hot, name: "twin" }],
  }

  expect cheapest(site, tied, forms).rotation.bookings[0].treatment.mix.name == "hot"
}

test "the pour that can't be done is named, with each treatment's reason" {
  site = Site { forecast: steady(60.0), crew: Crew {} }
  late = Pour { ..wall(), name: "late", earliest: january(31) }
  failure: NoPlan? = {
    _ = cheapest(site, job_of([wall(), late, wall()]), panels())
    none
  } catch NoPlan(e) {
    e
  }

  expect failure?.pour == "late"
  expect failure?.refusals.map(refused => refused.1) == List.filled(4, Refusal.still_in_forms)
}
