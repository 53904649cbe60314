import ./samples { example_job }

fn treatments_with(choices: Str) -> List<Text> {
  job = parse(example_job.replace(`"mixes": ["standard"]`, choices))
  job.treatments_for(job.pours[2]).map(treatment => treatment.names().join(" "))
}

test "a pour is offered every combination that it allows" {
  expect treatments_with(`"hour": 8`).size == 8
  expect treatments_with(`"mixes": ["fast"]`)
    == ["fast none none", "fast none propane", "fast R-5 none", "fast R-5 propane"]
  expect treatments_with(`"blankets": ["R-5"], "heaters": ["none"]`)
    == ["standard R-5 none", "fast R-5 none"]
}

test "a mistake in the job is named" {
  (right, wrong, message) = each(
    (`"East wall"`, `"North wall"`, `pours: the name "North wall" is already taken`),
    (`"East wall"`, `" "`, "pours: a name is blank"),
    (`"propane"`, `"none"`, "heaters: the name none is already taken"),
    (`["standard"]`, `["slow"]`, "pour Abutment: slow isn't among the mixes"),
    (`"mixes": ["standard"]`, `"blankets": ["x"]`, "pour Abutment: x isn't among the blankets"),
    (`"mixes": ["standard"]`, `"heaters": ["x"]`, "pour Abutment: x isn't among the heaters"),
    (`"forms": "deck tables"`, `"forms": "x"`, `pour "Roof deck": x isn't among the forms`),
    (`["standard"]`, "[]", `"pours[2].mixes": must have at least one name`),
    ("385.00", "-385.00", `"forms[0].rent_per_day": can't be negative`),
    ("4.25", "4.255", `"blankets[0].rent_per_day": must have at most 2 digits after the point`),
    (
      `"setup": 9`,
      `"set_up": 9`,
      `"blankets[0]": line 28: set_up isn't allowed here. Did you mean setup?`,
    ),
    ("7.5", "0", `"pours[3].thickness_in": must be from 1 to 240 inches`),
  )

  outcome = {
    _ = parse(example_job.replace(right, wrong))
    "accepted"
  } catch e {
    "{e}"
  }

  expect outcome == message
}

expect parse(`{"forms": [], "mixes": [], "pours": []}`) fails JobError.nothing_listed("pours")
