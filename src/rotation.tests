import ./cure { Refusal }
import ./samples { january, january_at, panels, untreated, wall, weekday_site }

test "a day that two pours share is charged once, and idle days go to the pour that follows" {
  var rotation = Rotation(weekday_site(), panels())
  for day in [4, 4, 19] {
    rotation.book(
      weekday_site(),
      Pour { ..wall(), earliest: january(day), required_psi: 1500.0 },
      untreated(),
    )
  }

  expect rotation.bookings.map(
    booking => (booking.placed, booking.release.hour, "{booking.bill.total}")
  )
    == [
      (january_at(4, 8), january_at(6, 7), "300.03"),
      (january_at(6, 8), january_at(8, 7), "200.02"),
      (january_at(19, 8), january_at(21, 7), "1300.13"),
    ]
}

test "the forms move on while their last pour is still wrapped" {
  pour = Pour { ..wall(), required_psi: 1500.0, protect: true }
  var rotation = Rotation(weekday_site(), panels())
  rotation.book(weekday_site(), pour, Treatment { ..untreated(), wrap: samples.quilt() })
  rotation.book(weekday_site(), pour, untreated())
  (first, second) = (rotation.bookings[0], rotation.bookings[1])
  expect [first.release.hour, second.placed, first.bare.hour]
    == [january_at(6, 7), january_at(6, 8), january_at(7, 7)]
  expect first.bill.form_rent == 300.03 and first.bill.blankets == 68
}

test "a pour that's refused isn't booked" {
  var rotation = Rotation(weekday_site(), panels())
  expect rotation.book(
    weekday_site(),
    Pour { ..wall(), required_psi: 9000.0 },
    untreated(),
  ) fails Refusal.weak_mix
  expect rotation.freed() is none
}
