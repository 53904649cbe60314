import ./samples { january, january_at }

expect describe(january_at(11, 8)) == "Mon 2027-01-11 08:00"
expect describe(-1) == "Wed 1969-12-31 23:00"
expect describe(-1, 45) == "Wed 1969-12-31 23:45"

test "a crew strips forms only in its hours, on its working days" {
  crew = Crew { days: [:mon, :tue], holidays: [january(18)], strips_from: 7, strips_until: 9 }
  var hours = List<Text>()
  for hour in january_at(13, 0)..january_at(25, 8) {
    if crew.can_strip_at(hour) { hours.push(describe(hour)) }
  }

  expect hours == [
    "Tue 2027-01-19 07:00",
    "Tue 2027-01-19 08:00",
    "Tue 2027-01-19 09:00",
    "Mon 2027-01-25 07:00",
  ]
}

test "by default, a crew is always there" (hour: Hour) { expect Crew {}.can_strip_at(hour) }
