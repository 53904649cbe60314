import format
import ./calendar { Crew }
import ./drawn_jobs { PlainJob, ProtectedJob, SpacedJob, Spell, first_days_of, forecast_of }
import ./mix
import ./plan
import ./report
import ./samples { burner, january, job_of, panels, steady, untreated, wall }

// The job's plan for each length of forecast that has one, shortest first.
fn plans_by_length(job: Job, spells: [Spell]) -> List<plan.Plan> {
  var plans = List<plan.Plan>()
  for days in 1..=spells.size * 3 {
    plans.push(plan.Plan(job, first_days_of(spells, days)) catch NoPlan(_) { continue })
  }

  plans
}

fn warns_of_cost(planned: plan.Plan) -> Bool {
  report.warning_lines(planned).has("panels: a longer forecast may allow a cheaper plan")
}

// For each sequence of treatments that the forecast's end stops, the last day that it's sure to
// hold the forms, and its cost through that day, with no fuel for the pour that's stopped.
fn stopped_choices(site: Site, job: Job, booked: Rotation) -> List<(calendar.Day, Price)> {
  var stops = List<(calendar.Day, Price)>()
  pour = job.pours.get(booked.bookings.size) else return stops
  (forms, freed, last_hour) = (booked.forms, booked.freed(), site.forecast.last_hour())
  for treatment in job.treatments_for(pour) {
    var extended = copy booked
    extended.book(site, pour, treatment) catch Refusal(refusal) {
      until = match refusal {
        :after_forecast | :still_in_forms => last_hour
        :no_safe_week(hour) => hour
        else => continue
      }

      placed = placing_hour(site, forms, pour, freed) catch _ { last_hour }
      usage = rent.usage(forms, freed, placed, until, until, 0)
      cost = booked.sums().total + bill.for_pour(pour, forms, treatment, usage).total
      stops.push((calendar.day_of(until), cost))
      continue
    }

    stops += stopped_choices(site, job, extended)
  }

  stops
}

// With every length of forecast, the set is warned just when the rule says. And unless it is, no
// longer forecast lowers its total.
fn expect_warning_by_its_rule(drawn: Job, spells: [Spell]) {
  (plans, forms) = (plans_by_length(drawn, spells), drawn.forms[0])
  for index, planned in plans {
    (is_warned, total) = (warns_of_cost(planned), planned.sums.total)
    expect is_warned or plans[index..].all(longer => longer.sums.total >= total)

    first_day = calendar.day_of(planned.sets[0].rotation.bookings[0].placed)
    stops = stopped_choices(planned.site, drawn, Rotation(planned.site, forms))
    is_rent_less = stops.any(((day, _)) => forms.rent_per_day * (day - first_day + 1) < total)
    is_cost_less = stops.any(((_, cost)) => cost < total)
    expect is_warned == (is_rent_less or is_cost_less)

    // Without a trip, rent alone decides.
    expect forms.round_trip is not none or is_warned == is_rent_less
  }
}

test "a plain job gets the warning of cost by its rule, and without it no total falls" (
  drawn: PlainJob,
  spells: [Spell; 6],
) {
  set_time_limit(120s)
  expect_warning_by_its_rule(drawn.job(), spells)
}

test "protected pours get the warning of cost by its rule, and without it no total falls" (
  drawn: ProtectedJob,
  spells: [Spell; 9],
) {
  set_time_limit(120s)
  expect_warning_by_its_rule(drawn.job(), spells)
}

test "with trips, a set gets the warning of cost by its rule, and without it no total falls" (
  drawn: SpacedJob,
  spells: [Spell; 8],
) {
  set_time_limit(120s)
  expect_warning_by_its_rule(drawn.job(), spells)
}

// Generated prices seldom let a longer forecast lower the total after a trip. Here the shortest
// always needs the heater, which costs more than the days that it saves.
test "after a trip, every total that a longer forecast lowers has the warning" {
  set_time_limit(120s)
  (round_trip, protect, later_pours) = (each(0, 150), each(false, true), each(1, 2))
  forms = FormSet { ..panels(), round_trip: job.Usd(round_trip) }
  first = Pour { ..wall(), thickness_in: 6 }
  later = List.filled(later_pours, Pour { ..first, earliest: january(18), protect })
  rental = job.Rental { covers_sq_ft: 1000, rent_per_day: 0, setup: 400 }
  heater = job.Heater { ..burner(), fuel_per_hour: 0, rental: format.Flat(rental) }
  spaced = Job { ..job_of([first] + later, forms), blankets: [], heaters: [heater] }
  plans = plans_by_length(spaced, List.filled(9, Spell.mild))
  least = plans[plans.size - 1].sums.total
  expect plans[0].sums.total > least
  expect plans.all(planned => planned.sums.total == least or warns_of_cost(planned))
}

test "a choice that passes its gap brings no warning of cost" {
  pour = Pour { ..wall(), shape: :deck, max_gap_f: 15.0, protect: true }
  dear = job.PricedMix { ..untreated().mix, extra_per_yard: 1 }
  free_rent = job_of([pour], FormSet { ..panels(), rent_per_day: 0 })
  planned = plan.Plan(Job { ..free_rent, mixes: [dear] }, steady(55.0))
  expect planned.sets[0].comparisons[0].options[0].1 == :refused(:passes_gap)
  expect planned.sums.total > 0 and not warns_of_cost(planned)
}

test "a choice that's stopped by frost, or by too weak a mix, brings no warning of cost" {
  standard = untreated().mix
  strength: mix.Curve = [mix.LabResult { days: 1.0, psi: 1000.0 }]
  weak = job.PricedMix {
    name: "weak",
    properties: format.Flat(mix.Mix { ..standard.properties.value, strength }),
  }

  free_rent = job_of([Pour { ..wall(), thickness_in: 6 }], FormSet { ..panels(), rent_per_day: 0 })
  planned = plan.Plan(Job { ..free_rent, mixes: [standard, weak] }, steady(0.0))
  outcomes = planned.sets[0].comparisons[0].options.map(option => option.1)
  expect outcomes.has(:refused(:freezes)) and outcomes.has(:refused(:weak_mix))
  expect planned.sums.total > 0 and not warns_of_cost(planned)
}

// The heated wall is bared on the 6th. The untreated one is ready on the 7th, which leaves no week
// in a forecast that ends on the 13th. So the warning turns on what a fourth day of rent costs.
// But a heated wall in a wrap is ruled out on the 7th too, and has freed its forms the day before.
test "a choice with no safe week pays rent only until it's ruled out, or released into a wrap" {
  may_wrap = each(false, true)
  wraps: job.Choices? = if may_wrap { none } else { some(["none"]) }
  pour = Pour { ..wall(), thickness_in: 6, protect: true, blankets: some(["none"]), wraps }
  rental = job.Rental { covers_sq_ft: 1000, rent_per_day: 0, setup: 100 }
  heater = job.Heater { ..burner(), fuel_per_hour: 0, rental: format.Flat(rental) }
  rent_per_day: Price = each(99.99, 100)
  priced = Job {
    ..job_of([pour], FormSet { ..panels(), rent_per_day }),
    heaters: [heater],
    crew: Crew { strips_from: 7, strips_until: 7 },
  }

  planned = plan.Plan(priced, first_days_of([:mild, :mild, :mild, :mild], 10))
  outcomes = planned.sets[0].comparisons[0].options.map(option => option.1)
  expect outcomes[0] is :refused(:no_safe_week(hour)) and calendar.date_of(hour) == january(7)
  expect planned.sums.total == rent_per_day * 3 + 100
  expect warns_of_cost(planned) == (may_wrap or rent_per_day < 100)
}

// There's time to leave either wall untreated, but not both.
test "a choice that the report doesn't show can bring the warning of cost" {
  thin = Pour { ..wall(), thickness_in: 6 }
  dear = job.PricedMix { ..untreated().mix, extra_per_yard: 100 }
  two_walls = Job { ..job_of([thin, thin]), mixes: [dear] }
  planned = plan.Plan(two_walls, forecast_of([:cool, :cool, :cool, :cool]))
  expect planned.sets[0].comparisons.all(comparison => comparison.options.all(option => {
    option.1 is :works(quote) and quote.with_later_pours is not none
  }))

  expect warns_of_cost(planned)
}

// The slow mix is so dear that two pours of it can't be added up. Only that choice is stopped,
// since it alone leaves the third wall too little time.
test "a stopped choice whose cost is too large to count still brings the warning by its rent" {
  slow = job.PricedMix { ..untreated().mix, extra_per_yard: 70_000_000_000_000_000 }
  strength: mix.Curve = [mix.LabResult { days: 1.0, psi: 9000.0 }]
  properties = format.Flat(mix.Mix { ..slow.properties.value, strength })
  fast = job.PricedMix { name: "fast", extra_per_yard: 1, properties }
  early = Pour { ..wall(), thickness_in: 240, area_sq_ft: 1, max_gap_f: 200.0 }
  last = Pour { ..early, mixes: some(["fast"]) }
  forms = FormSet { ..panels(), rent_per_day: 0 }
  walls = Job { forms: [forms], mixes: [slow, fast], pours: [early, early, last] }
  (days, is_warned) = each((5, true), (6, false))
  expect warns_of_cost(plan.Plan(walls, first_days_of([:mild, :mild], days))) == is_warned
}
