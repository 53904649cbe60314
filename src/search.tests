import format
import ./calendar { Crew }
import ./drawn_jobs { OneMixJob, PlainJob, ProtectedJob, SpacedJob, Spell, forecast_of }
import ./mix
import ./plan
import ./report
import ./samples { january, job_of, mix_blanket_and_heater, panels, steady, untreated, wall }

fn Solution.total(self) -> Price { @rotation.bookings.sum(booking => booking.bill.total) }

// Tries every sequence of treatments for the pours that aren't booked yet.
fn least_by_trying_all(site: Site, job: Job, booked: Rotation) -> Price? {
  pour = job.pours.get(booked.bookings.size)
    else return booked.bookings.sum(booking => booking.bill.total)
  var totals = List<Price>()
  for treatment in job.treatments_for(pour) {
    var extended = copy booked
    extended.book(site, pour, treatment) catch Refusal(_) { continue }
    if least_by_trying_all(site, job, extended) is some(total) { totals.push(total) }
  }

  totals.min()
}

test "the search finds the least cost that trying everything does" (
  drawn: OneMixJob,
  spells: [Spell; 6],
) {
  set_time_limit(120s)
  one_mix = drawn.job()
  (site, forms) = (Site { forecast: forecast_of(spells), crew: one_mix.crew }, one_mix.forms[0])
  found: Price? = some(cheapest(site, one_mix, forms).total()) catch NoPlan(_) { none }
  expect found == least_by_trying_all(site, one_mix, Rotation(site, forms))
}

// The "Job" column of each table of options in a report, as "* fast none none +0.00". A treatment
// that's ruled out has just an "x".
fn job_columns(printed: Str) -> List<List<Text>> {
  tables = printed.split_text("\n\n").filter(text => text.starts_with("OPTIONS"))
  tables.map(text => text.lines()[2..].map(line => {
    if line.starts_with("x") { return Text("x") }
    cells = line[1..].words().list()
    "{line[..1]} {cells[..3].join(" ")} {cells[cells.size - 1].replace(",", "")}"
  }))
}

// What that column should say for the next pour, and the rotation once its best option is booked.
fn column_by_trying_all(site: Site, job: Job, booked: Rotation) -> (List<Text>, Rotation)? {
  pour = job.pours[booked.bookings.size]
  var options = List<(Rotation, Price?)>(), ruled_out = List<Text>()
  for treatment in job.treatments_for(pour) {
    var extended = copy booked
    extended.book(site, pour, treatment) catch Refusal(_) {
      ruled_out.push("x")
      continue
    }

    total = least_by_trying_all(site, job, extended)
    options.push((extended, total))
  }

  least = try options.filter_map(option => option.1).min()
  released =
    try options.filter(option => option.1 == least).filter_map(option => option.0.freed()).min()
  best = try options.find_where(option => option.1 == least and option.0.freed() == released)
  var rows = List<Text>()
  for index, (extended, total) in options {
    names = mix_blanket_and_heater(extended.bookings[booked.bookings.size].treatment)
    added = total.map(cost => "+{cost - least}") else "stuck"
    rows.push("{if index == best { "*" } else { " " }} {names} {added}")
  }

  (rows + ruled_out, options[best].0)
}

fn expect_report_as_by_trying_all(drawn: Job, spells: [Spell]) {
  site = Site { forecast: forecast_of(spells), crew: drawn.crew }
  var booked = Rotation(site, drawn.forms[0]), columns = List<List<Text>>()
  for _ in drawn.pours {
    (column, extended) = column_by_trying_all(site, drawn, booked) else {
      expect plan.Plan(drawn, site.forecast) fails NoPlan { .. }
      return
    }

    columns.push(column)
    booked = extended
  }

  planned = plan.Plan(drawn, site.forecast)
  expect job_columns(report.text(planned)) == columns
  expect planned.sets[0].rotation.bookings == booked.bookings
  expect planned.sums == booked.sums()
}

test "at any prices, the report's choices and its Job column are what trying everything finds" (
  drawn: PlainJob,
  spells: [Spell; 6],
) {
  set_time_limit(120s)
  expect_report_as_by_trying_all(drawn.job(), spells)
}

test "with protected pours too, the report's choices are what trying everything finds" (
  drawn: ProtectedJob,
  spells: [Spell; 9],
) {
  set_time_limit(120s)
  expect_report_as_by_trying_all(drawn.job(), spells)
}

test "with trips too, the report's choices are what trying everything finds" (
  drawn: SpacedJob,
  spells: [Spell; 8],
) {
  set_time_limit(120s)
  expect_report_as_by_trying_all(drawn.job(), spells)
}

fn total_for(job: Job, spells: [Spell]) -> Price? {
  some(plan.Plan(job, forecast_of(spells)).sums.total) catch NoPlan(_) { none }
}

test "a round trip never raises the total, or decides whether there's a plan" (
  drawn: SpacedJob,
  spells: [Spell; 8],
) {
  set_time_limit(120s)
  var kept = drawn.job()
  kept.forms[0].round_trip = none
  (with_trip, without) = (total_for(drawn.job(), spells), total_for(kept, spells))
  expect (with_trip is none) == (without is none)
  if with_trip is some(sent) and without is some(held) { expect sent <= held }
}

test "a pour pays for speed if that gets the next one in ahead of a cold snap" {
  site = Site { forecast: forecast_of([:cool, :mild, :bitter, :bitter]), crew: Crew {} }
  forms = FormSet { ..panels(), rent_per_day: 10 }
  thin = Pour { ..wall(), thickness_in: 6 }
  first = cheapest(site, job_of([thin, thin], forms), forms).rotation.bookings[0]
  alone = cheapest(site, job_of([thin], forms), forms).rotation.bookings[0]
  expect mix_blanket_and_heater(alone.treatment) == "standard none none"
  expect mix_blanket_and_heater(first.treatment) == "standard quilt none"
}

test "a tie goes to the earlier release, and then to the first listed" {
  site = Site { forecast: steady(60.0), crew: Crew {} }
  forms = FormSet { ..panels(), rent_per_day: 0 }
  slow = untreated().mix
  hot = job.PricedMix {
    name: "hot",
    properties: format.Flat(mix.Mix { ..slow.properties.value, cement_lb_per_yard: 800.0 }),
  }

  tied = Job {
    ..job_of([wall()], forms),
    mixes: [slow, hot, job.PricedMix { ..hot, name: "twin" }],
  }

  expect cheapest(site, tied, forms).rotation.bookings[0].treatment.mix.name == "hot"
}

test "a tie between wraps goes to the earlier release, then to none, then to the first listed" {
  (inches, expected) = each((6, "none"), (24, "thick"))
  free = format.Flat(job.Rental { covers_sq_ft: 1, rent_per_day: 0 })
  blankets = [
    job.Blanket { name: "thick", r_value: 5.0, rental: free },
    job.Blanket { name: "thin", r_value: 2.0, rental: free },
  ]

  forms = FormSet { ..panels(), rent_per_day: 0 }
  pour = Pour {
    ..wall(),
    thickness_in: job.Inches(inches),
    protect: true,
    blankets: some(["none"]),
    wraps: some(["thin", "thick", "none"]),
  }

  planned = plan.Plan(Job { ..job_of([pour], forms), blankets }, steady(40.0))
  expect planned.sets[0].rotation.bookings[0].treatment.name_of(:wrap) == expected
}

test "the pour that can't be done is named, with each treatment's reason" {
  site = Site { forecast: steady(60.0), crew: Crew {} }
  late = Pour { ..wall(), name: "late", earliest: january(31) }
  failure: NoPlan? = {
    _ = cheapest(site, job_of([wall(), late, wall()]), panels())
    none
  } catch NoPlan(e) {
    e
  }

  expect failure?.pour == "late"
  expect failure?.refusals.map(refused => refused.1) == List.filled(4, Refusal.still_in_forms)
}

// The first pour frees the forms on the 30th with a blanket or a heater, and later without.
test "the reasons given are those for the earliest that the forms could be free" {
  site = Site { forecast: steady(40.0), crew: Crew {} }
  first = Pour { ..wall(), earliest: january(28), hour: 0 }
  second = Pour { ..wall(), name: "second", hour: 0, required_psi: 4000.0 }
  stages = explore(site, job_of([first]), panels())
  releases = stages[0].release_hours()
  expect releases[0] < samples.january_at(31, 0) < releases[releases.size - 1]
  expect cheapest(site, job_of([first, second]), panels()) fails NoPlan {
    pour: "second",
    refusals: [(_, :still_in_forms), ..],
  }
}
