// These tests run the real main on a simulated machine.
import server/scenarios { CommandResult, read_file, run_command, write_file }
import ./samples { example_job, january }

// This job's mixes give off no heat, and its weather is the lab's 73 F. So its release dates can be
// read off the lab curves, and its costs worked out by hand.
const lab_job: Str = embed "../test/lab.json"
const lab_report: Str = embed "../test/lab.out"

const example_weather: Str = embed "../examples/weather.csv"

// Each case has a job in NAME.json, its weather in NAME.csv, and what's printed in NAME.out.
const golden = embed "../test/golden/"

fn lab_weather(first_day: Int, last_day: Int) -> Text {
  rows = january(first_day).through(january(last_day)).map(date => "{date},73,73,0\n")
  "date,low_f,high_f,wind_mph\n{rows.join("")}"
}

// The scene finds the two texts in files named "job" and "weather".
fn with_inputs(job_text: Str, weather_text: Str, scene: fn()) {
  files: [(Str, [u8])] = [("job", job_text), ("weather", weather_text)]
  scenarios.run(main, autostart: false, files: files, scene)
}

fn with_lab(scene: fn()) { with_inputs(lab_job, lab_weather(4, 20), scene) }

fn with_golden(scene: fn()) { scenarios.run(main, autostart: false, files: golden, scene) }

fn golden_text(name: Str) -> Text { read_file(name) else panic("there's no such golden file") }

fn expect_golden_report(name: Str) {
  with_golden(() => {
    stdout = golden_text("{name}.out")
    expect run_command("{name}.json {name}.csv") == CommandResult { stdout }
  })
}

fn expect_golden_sheet(name: Str, sheet: Str, stderr: Str = "") {
  with_golden(() => {
    stdout = golden_text("{name}.out")
    expect run_command("{name}.json {name}.csv --csv {sheet}") == CommandResult { stdout, stderr }
  })
}

fn expect_no_golden_plan(name: Str, stderr: Str) {
  with_golden(() => {
    expect run_command("{name}.json {name}.csv") == CommandResult { exit_code: 1, stderr }
  })
}

fn refusal(message: Str) -> CommandResult {
  CommandResult { exit_code: 2, stderr: "formwork: {message}\n" }
}

// The report and the sheets

test "a job's whole report" with scenarios {
  with_lab(() => {
    expect run_command("job weather") == CommandResult { stdout: lab_report }
  })
}

test "options that fail, or leave no time for a later pour, say so" with scenarios {
  with_lab(() => {
    write_file("weather", lab_weather(4, 9))
    lines = run_command("job weather").stdout.lines().map(line => Text(line))
    expect lines[2].ends_with("2,000.05  stuck")
    expect lines[7].starts_with("*  fast")
    expect lines[8]
      == "x  mix slow, blanket none, heater none: is still in its forms when the forecast ends"
  })
}

test "a mix that's 1 psi too weak is ruled out, and another uses its own figures" with scenarios {
  expect_golden_report("weak_mix")
}

test "sets are printed in the order listed, each with its pours in that order" with scenarios {
  expect_golden_report("sets_in_order")
}

test "a tie goes by the order of the job's lists, and not of the pour's" with scenarios {
  expect_golden_sheet("all_free", "costs")
}

test "--csv costs has a row for each pour, and no name can run as a formula" with scenarios {
  stdout = """
    pour,forms,mix,blanket,heater,placed,released,rent_days,form_rent,heating,blankets,mix_extra,total
    A,panels,fast,none,none,2027-01-04 08:00,2027-01-06 08:00,3,1200.03,0.00,0.00,74.07,1274.10
    "B, east",panels,slow,none,none,2027-01-07 08:00,2027-01-10 10:00,4,1600.04,0.00,0.00,0.00,1600.04
    "'=Roof","tables","slow","none","none","2027-01-05 06:00","2027-01-07 09:00","3","150.00","0.00","0.00","0.00","150.00"

    """

  with_lab(() => {
    write_file("job", lab_job.replace(`"B"`, `"B, east"`).replace("Roof", "=Roof"))
    expect run_command("job weather --csv costs") == CommandResult { stdout }
  })
}

test "--csv hours has each hour from placing through release" with scenarios {
  with_lab(() => {
    sheet = run_command("job weather --csv hours").stdout
    lines = sheet.lines()
    expect lines.size == 1 + 49 + 75 + 52
    expect lines[0] == "pour,time,outside_f,coldest_f,warmest_f,gap_f,weakest_psi"
    expect lines[1] == "A,2027-01-04 08:00,73.0,73.0,73.0,0.0,0"
    expect lines[48] == "A,2027-01-06 07:00,73.0,73.0,73.0,0.0,1953"
    expect lines[49] == "A,2027-01-06 08:00,73.0,73.0,73.0,0.0,2001"
  })
}

test "--csv hours runs through the bare hour" with scenarios {
  with_golden(() => {
    sheet = run_command("wraps.json wraps.csv --csv hours").stdout
    lines = sheet.lines()
    expect lines.size == 1 + 168 + 24
    expect lines[168].starts_with("Pier,2027-01-18 07:00,")
  })
}

test "--csv hours follows a deck out of its heater and into its wrap" with scenarios {
  expect_golden_sheet("wrapped_deck", "hours")
}

// Bad input

test "bad input is refused, with the file and the place" with scenarios {
  with_lab(() => {
    expect run_command("job nowhere") == refusal(`"nowhere": no such file or folder`)
    expect run_command("job").exit_code == 2

    write_file("bad", lab_job.replace("400.01", "$400.01"))
    expect run_command("bad weather")
      == refusal("bad: must be JSON, but has a syntax error at line 3, column 40")

    write_file("bad", lab_job.replace("400.01", "90000000000000000"))
    expect run_command("bad weather") == refusal("a cost is too large to count in cents")

    write_file("bad", lab_weather(4, 20).replace("01-06", "01-07"))
    expect run_command("job bad")
      == refusal("bad: 2027-01-07 follows 2027-01-05, but each day must be listed once, in order")
  })
}

test "wraps on an unprotected pour are bad input" with scenarios {
  with_golden(() => {
    write_file("bad", golden_text("wraps.json").replace(`"protect": true`, `"wraps": ["R-5"]`))
    expect run_command("bad wraps.csv")
      == refusal(`bad: "pours[0]": wraps can only be listed if protect is true`)
  })
}

// Jobs with no plan

test "a pour outside the forecast gets reasons, and no plan" with scenarios {
  (first_day, last_day, pour, reason) = each(
    (5, 20, "A", "would be placed before the forecast begins, at 05:00 on its first day"),
    (4, 6, "B", "can't be placed before the forecast ends"),
    (4, 7, "B", "is still in its forms when the forecast ends"),
  )

  stderr = """
    formwork: no treatment works for pour {pour}
      mix slow, blanket none, heater none: {reason}
      mix fast, blanket none, heater none: {reason}

    """

  with_lab(() => {
    write_file("weather", lab_weather(first_day, last_day))
    expect run_command("job weather") == CommandResult { exit_code: 1, stderr }
  })
}

test "a pour at 04:00 on the forecast's first day is too early" with scenarios {
  reason = "would be placed before the forecast begins, at 05:00 on its first day"
  stderr = """
    formwork: no treatment works for pour Wall
      mix standard, blanket none, heater none: {reason}

    """

  expect_no_golden_plan("before_dawn", stderr)
}

test "if no treatment has a safe bare week, there's no plan" with scenarios {
  stderr = """
    formwork: no treatment works for pour Wall
      mix standard, blanket none, heater none, wrap none: has no safe bare week in the forecast
      mix fast, blanket none, heater none, wrap none: has no safe bare week in the forecast

    """

  with_golden(() => {
    write_file("no_week.csv", golden_text("no_week.csv").replace("2027-01-19,50,62,3\n", ""))
    expect run_command("no_week.json no_week.csv") == CommandResult { exit_code: 1, stderr }
  })
}

test "an unprotected pour's reasons name its wrap if any other pour is protected" with scenarios {
  with_lab(() => {
    write_file("job", lab_job.replace(`"Roof"`, `"Roof", "protect": true`))
    write_file("weather", lab_weather(4, 7))
    expect run_command("job weather").stderr
      .ends_with("heater none, wrap none: is still in its forms when the forecast ends\n")
  })
}

test "a pour with no working day left stops the job, though another set has a plan" with scenarios {
  stderr = """
    formwork: no treatment works for pour Wall
      mix standard, blanket none, heater none, wrap none: can't be placed before the forecast ends

    """

  expect_no_golden_plan("too_late", stderr)
}

test "frost is named ahead of a gap in the hour that led up to it" with scenarios {
  stderr = """
    formwork: no treatment works for pour Wall
      mix fast, blanket none, heater none, wrap none: freezes before it has 500 psi

    """

  expect_no_golden_plan("steel_frozen", stderr)
}

// Protection and wraps

test "protecting the example's abutment prices its wrap, and ends its warning" with scenarios {
  stdout = """
    pour,forms,mix,blanket,heater,wrap,placed,released,bare,rent_days,form_rent,heating,blankets,mix_extra,total
    North wall,wall panels,fast,none,none,none,2027-01-11 08:00,2027-01-12 07:00,2027-01-12 07:00,2,770.00,0.00,0.00,833.33,1603.33
    East wall,wall panels,fast,none,none,none,2027-01-13 08:00,2027-01-14 14:00,2027-01-14 14:00,2,770.00,0.00,0.00,509.26,1279.26
    Abutment,wall panels,standard,none,none,R-5,2027-01-15 08:00,2027-01-19 07:00,2027-01-25 07:00,5,1925.00,0.00,310.00,0.00,2235.00
    Roof deck,deck tables,fast,R-5,none,none,2027-01-25 08:00,2027-01-26 10:00,2027-01-26 10:00,2,1225.00,0.00,560.00,1041.67,2826.67

    """

  protected = example_job.replace(`["standard"]`, `["standard"], "protect": true`)
  with_inputs(protected, example_weather, () => {
    expect run_command("job weather --csv costs") == CommandResult { stdout }
  })
}

test "a job whose pours say that they aren't protected prints no wraps" with scenarios {
  with_lab(() => {
    write_file("job", lab_job.replace(`"Roof"`, `"Roof", "protect": false`))
    expect run_command("job weather") == CommandResult { stdout: lab_report }
  })
}

test "each blanket is priced with each wrap, and a wrap frees the forms" with scenarios {
  expect_golden_report("wraps")
}

test "a heater is paid for while a pour waits in its forms, and not in a wrap" with scenarios {
  expect_golden_sheet("heated", "costs")
}

test "a protected pour stays covered until it would have 500 psi before it froze" with scenarios {
  expect_golden_sheet("slow_curb", "hours")
}

test "a thick block passes its gap unless well covered, and is warned of heat" with scenarios {
  expect_golden_report("block")
}

test "a thin wall stays wrapped if, bare, it would pass its gap between hours" with scenarios {
  expect_golden_report("thin_protected")
}

test "a gap between hours in its forms rules out a protected pour's treatment" with scenarios {
  expect_golden_report("steel_protected")
}

// Trips and FORM RENT

test "a set goes back if its trip is a cent under the idle rent, and not if equal" with scenarios {
  expect_golden_sheet("equal_trip", "costs")
}

test "a trip counts when the plan is chosen" with scenarios {
  expect_golden_sheet("sent_or_kept", "costs")
}

test "days spent moving the forms are idle too, and a trip delays nothing" with scenarios {
  expect_golden_sheet("moving_trip", "costs")
}

test "a trip doesn't wait for a wrap, and a set with no round_trip shows 0.00" with scenarios {
  expect_golden_report("wrapped_trip")
}

test "FORM RENT has a row for each stretch on rent, with the trip before it" with scenarios {
  expect_golden_report(each("two_walls", "free_trip"))
}

test "FORM RENT shows trips even if none is taken" with scenarios {
  expect_golden_report("dear_trip")
}

test "FORM RENT shows trips even if only a set with no pours has a round_trip" with scenarios {
  with_lab(() => {
    write_file("job", lab_job.replace(`"spare"`, `"spare", "round_trip": 0`))
    printed = run_command("job weather").stdout
    expect printed.contains("Per day  Trip      Rent\n") and not printed.contains("spare")
  })
}

// A pour's warnings

test "warnings end the report, or go to standard error beside a spreadsheet" with scenarios {
  warning = "Abutment: if left bare, the gap reaches 50.8 F on Wed 2027-01-20 05:30\n"
  with_inputs(example_job, example_weather, () => {
    expect run_command("job weather").stdout.ends_with("\nWARNINGS\n{warning}")
    expect run_command("job weather --csv costs").stderr == "formwork: warning: {warning}"
  })
}

test "a pour with all five warnings gets them in order" with scenarios {
  expect_golden_report("every_warning")
}

test "a cold front two days after release brings a warning of the gap, or of frost" with scenarios {
  expect_golden_report(each("pier", "curb"))
}

test "a forecast that ends 168 hours after release is enough, and 167 isn't" with scenarios {
  expect_golden_report("week")
}

test "a gap between hours brings a warning, whether bare or in the forms" with scenarios {
  expect_golden_report(each("thin_bare", "steel"))
}

test "a wall that only passes 160 F once it's bare is warned of that" with scenarios {
  expect_golden_report("hot_wall")
}

test "a protected wall is warned of 160 F once it's bare, and isn't ruled out" with scenarios {
  warning = "Wall: the concrete passes 160 F, reaching 167.3 F on Mon 2027-01-11 18:00\n"
  expect_golden_sheet("hot_protected", "costs", stderr: "formwork: warning: {warning}")
}

test "one warning gives the highest heat, covered or bare, that's in the forecast" with scenarios {
  expect_golden_report("hot_thick")
}

// The warning about a longer forecast

test "a sheet whose cost a short forecast has raised comes with a warning" with scenarios {
  unwatched =
    "formwork: warning: Wall: the forecast ends too soon to check the week after release\n"
  costly = "formwork: warning: panels: a longer forecast may allow a cheaper plan\n"
  with_golden(() => {
    expect run_command("wall.json wall.csv --csv costs")
      == CommandResult { stdout: golden_text("wall.out"), stderr: unwatched + costly }
    expect run_command("wall.json wall.csv --csv hours").stderr == unwatched + costly

    more_days = january(16).through(january(18)).map(date => "{date},35,50,10\n")
    write_file("wall.csv", golden_text("wall.csv") + more_days.join(""))
    longer = run_command("wall.json wall.csv --csv costs")
    expect longer.stdout.ends_with(",300.00\n") and longer.stderr == unwatched
  })
}

test "a set isn't warned if every choice finishes within the forecast" with scenarios {
  expect_golden_report("one_mix")
}

test "a set is warned if rent to the end is under its total, but not if it's equal" with scenarios {
  expect_golden_report("equal_rent")
}

test "a set is warned if a choice leaves no time to place a later pour" with scenarios {
  expect_golden_report("stuck")
}

test "a choice with no safe bare week is ruled out, and brings the warning of cost" with scenarios {
  expect_golden_report("no_week")
}

// Rent for all 31 days would be 11,935.00. But the slow mix, which needs one more day of forecast,
// has cost only 1,540.00 + 900.00 + 3 x 385.00 when that ends.
test "a set is warned if a trip leaves a stopped choice room to be cheaper" with scenarios {
  with_golden(() => {
    write_file("short", golden_text("two_walls.csv").cut_text("2027-04-01").0)
    short = run_command("two_walls.json short").stdout
    expect short.contains("  4,043.33\n")
    expect short.ends_with("panels: a longer forecast may allow a cheaper plan\n")

    write_file("longer", golden_text("two_walls.csv").cut_text("2027-04-02").0)
    longer = run_command("two_walls.json longer").stdout
    expect longer.contains("  3,980.00\n") and not longer.contains("cheaper")
  })
}

// At this price, the second wall's fast mix costs just the 385.00 that the slow one's third day
// does.
test "a set with a trip isn't warned if a stopped choice has already cost as much" with scenarios {
  (extra, is_warned) = each(("3.85", false), ("3.86", true))
  with_golden(() => {
    write_file("job", golden_text("two_walls.json").replace("18.75", extra).replace("1200", "2700"))
    write_file("short", golden_text("two_walls.csv").cut_text("2027-04-01").0)
    expect run_command("job short").stdout.contains("cheaper") == is_warned
  })
}

// A's stopped choice has cost less than its total, though rent to the end is more. B's has cost
// more, though that rent is less. Neither is less for C.
test "rent alone can bring the warning, and so can a stopped choice's cost alone" with scenarios {
  expect_golden_report("three_sets")
}

test "rent to the forecast's end that's too large to count doesn't refuse the job" with scenarios {
  with_golden(() => {
    dear = golden_text("wall.json").replace(`day": 50`, `day": 40000000000000000`)
    write_file("wall.json", dear)
    ran = run_command("wall.json wall.csv --csv costs")
    expect ran.exit_code == 0 and ran.stdout.ends_with(",80000000000000555.56\n")
    expect not ran.stderr.contains("cheaper")
  })
}
