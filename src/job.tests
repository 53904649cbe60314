import ./samples { example_job, mix_blanket_and_heater }

fn treatments_with(choices: Str) -> List<Text> {
  job = parse(example_job.replace(`"mixes": ["standard"]`, choices))
  job.treatments_for(job.pours[2]).map(treatment => mix_blanket_and_heater(treatment))
}

test "a pour is offered every combination that it allows" {
  expect treatments_with(`"hour": 8`).size == 8
  expect treatments_with(`"mixes": ["fast"]`)
    == ["fast none none", "fast none propane", "fast R-5 none", "fast R-5 propane"]
  expect treatments_with(`"blankets": ["R-5"], "heaters": ["none"]`)
    == ["standard R-5 none", "fast R-5 none"]
}

fn heaters_and_wraps_with(choices: Str) -> List<Text> {
  job = parse(example_job.replace(`["standard"]`, `["standard"], "blankets": ["none"], ` + choices))
  offered = job.treatments_for(job.pours[2])
  offered.map(treatment => "{treatment.name_of(:heater)} {treatment.name_of(:wrap)}")
}

test "a protected pour is offered each wrap that it allows, after the heaters" {
  expect heaters_and_wraps_with(`"protect": false`) == ["none none", "propane none"]
  expect heaters_and_wraps_with(`"protect": true`)
    == ["none none", "none R-5", "propane none", "propane R-5"]
  expect heaters_and_wraps_with(`"protect": true, "wraps": ["R-5", "none"]`)
    == heaters_and_wraps_with(`"protect": true`)
  expect heaters_and_wraps_with(`"protect": true, "wraps": ["R-5"]`) == ["none R-5", "propane R-5"]
}

const needs_protect = `"pours[2]": wraps can only be listed if protect is true`

test "a mistake in the job is named" {
  (right, wrong, message) = each(
    (`"East wall"`, `"North wall"`, `pours: the name "North wall" is already taken`),
    (`"East wall"`, `" "`, "pours: a name is blank"),
    (`"propane"`, `"none"`, "heaters: the name none is already taken"),
    (`["standard"]`, `["slow"]`, "pour Abutment: slow isn't among the mixes"),
    (`"mixes": ["standard"]`, `"blankets": ["x"]`, "pour Abutment: x isn't among the blankets"),
    (`"mixes": ["standard"]`, `"heaters": ["x"]`, "pour Abutment: x isn't among the heaters"),
    (
      `"mixes": ["standard"]`,
      `"protect": true, "wraps": ["x"]`,
      "pour Abutment: x isn't among the blankets",
    ),
    (`"mixes": ["standard"]`, `"wraps": ["x"]`, needs_protect),
    (`"mixes": ["standard"]`, `"protect": false, "wraps": ["none"]`, needs_protect),
    (`"forms": "deck tables"`, `"forms": "x"`, `pour "Roof deck": x isn't among the forms`),
    (`["standard"]`, "[]", `"pours[2].mixes": must have at least one name`),
    ("385.00", "-385.00", `"forms[0].rent_per_day": can't be negative`),
    ("385.00", `385.00, "round_trip": -1`, `"forms[0].round_trip": can't be negative`),
    ("4.25", "4.255", `"blankets[0].rent_per_day": must have at most 2 digits after the point`),
    (
      `"setup": 9`,
      `"set_up": 9`,
      `"blankets[0]": line 28: set_up isn't allowed here. Did you mean setup?`,
    ),
    ("7.5", "0", `"pours[3].thickness_in": must be from 1 to 240 inches`),
  )

  outcome = {
    _ = parse(example_job.replace(right, wrong))
    "accepted"
  } catch e {
    "{e}"
  }

  expect outcome == message
}

expect parse(`{"forms": [], "mixes": [], "pours": []}`) fails JobError.nothing_listed("pours")

test "a field that's left out has the default that README.md gives" {
  job = parse("""
    \{
      "forms": [\{"name": "f", "rent_per_day": 1, "r_value": 1}],
      "mixes": [\{"name": "m", "cement_lb_per_yard": 1, "strength": [\{"days": 1, "psi": 1}]}],
      "blankets": [\{"name": "b", "r_value": 1, "covers_sq_ft": 1, "rent_per_day": 1}],
      "pours": [\{
        "name": "p", "forms": "f", "earliest": "2027-01-04", "shape": "wall",
        "thickness_in": 1, "area_sq_ft": 1, "placed_f": 60, "required_psi": 1
      }]
    }
    """)

  mix = job.mixes[0].properties.value
  expect (job.pours[0].hour, job.pours[0].max_gap_f) == (8, 35.0)
  expect not job.pours[0].protect
  expect job.forms[0].move_hours == 0 and job.forms[0].round_trip is none
  expect job.mixes[0].extra_per_yard == 0 and job.blankets[0].rental.value.setup == 0
  expect [mix.lab_f, mix.set_hours, mix.heat_btu_per_lb, mix.half_heat_hours, mix.activation_k]
    == [73.0, 6.0, 170.0, 20.0, 5000.0]
  expect (job.crew.days.size, job.crew.strips_from, job.crew.strips_until) == (7, 0, 23)
}

test "a crew needs one working day, and no more" {
  weekdays = `["mon", "tue", "wed", "thu", "fri"]`
  expect parse(example_job.replace(weekdays, `["sun"]`)).crew.days == [:sun]
  expect parse(example_job.replace(weekdays, "[]")) fails json.Error { .. }
}
