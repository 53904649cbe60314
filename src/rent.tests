import ./samples { january_at, panels }

test "any part of a calendar day is a whole day" {
  expect usage(panels(), none, january_at(4, 0), january_at(4, 23), january_at(4, 23), 0).rent_days
    == 1
  expect usage(panels(), none, january_at(4, 23), january_at(5, 0), january_at(5, 0), 0).rent_days
    == 2
  expect usage(
    panels(),
    january_at(4, 1),
    january_at(4, 2),
    january_at(4, 23),
    january_at(4, 23),
    0,
  ) == Usage { rent_days: 0, curing_days: 1, fuel_hours: 0 }
  expect usage(panels(), none, january_at(4, 0), january_at(4, 23), january_at(6, 0), 0)
    == Usage { rent_days: 1, curing_days: 1, fuel_hours: 0, days_after_release: 2 }
}

// The days and the trip of a pour that's released on the day that it's placed.
fn days_and_trip(forms: FormSet, freed: Hour?, placed: Hour) -> (Int, Price?) {
  used = usage(forms, freed, placed, placed, placed, 0)
  (used.rent_days, used.trip)
}

test "a set goes back only if the rent for the whole days between two pours is over the trip" {
  (freed, placed) = (january_at(4, each(0, 23)), january_at(7, each(0, 23)))
  forms = FormSet { ..panels(), move_hours: each(0, 48) }
  expect days_and_trip(forms, freed, placed) == (3, none)
  expect days_and_trip(FormSet { ..forms, round_trip: 200.02 }, freed, placed) == (3, none)
  expect days_and_trip(FormSet { ..forms, round_trip: 200.01 }, freed, placed) == (1, 200.01)
}

test "even a free trip needs an idle day that costs something" {
  forms = FormSet { ..panels(), round_trip: 0 }
  freed = january_at(4, 1)
  expect days_and_trip(forms, none, january_at(20, 8)) == (1, none)
  expect days_and_trip(forms, freed, january_at(4, 8)) == (0, none)
  expect days_and_trip(forms, freed, january_at(5, 23)) == (1, none)
  expect days_and_trip(forms, freed, january_at(6, 0)) == (1, 0)
  expect days_and_trip(FormSet { ..forms, rent_per_day: 0 }, freed, january_at(6, 0)) == (2, none)
}

test "idle rent that's too large to count sends the set back" {
  forms = FormSet { ..panels(), rent_per_day: job.Usd.units(Int.max_value()), round_trip: 900 }
  expect days_and_trip(forms, january_at(4, 8), january_at(20, 8)) == (1, 900)
}
