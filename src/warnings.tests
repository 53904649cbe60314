import ./job { Treatment }
import ./rotation { Rotation }
import ./samples { burner, january, panels, quilt, steady, untreated, wall }

fn warnings_at(air_f: F64, pour: Pour, treatment: Treatment = untreated()) -> List<Warning> {
  site = cure.Site { forecast: steady(air_f), crew: calendar.Crew {} }
  var rotation = Rotation(site, panels())
  rotation.book(site, pour, treatment)
  for_booking(site.forecast, panels(), rotation.bookings[0])
}

test "an ordinary wall in mild weather has no warnings" { expect warnings_at(60.0, wall()) == [] }

test "a thick, warm pour runs too hot and too uneven before it's released" {
  warnings = warnings_at(70.0, Pour { ..wall(), thickness_in: 72, placed_f: 90.0 })
  expect warnings is [:overheats(peak, _), :gap_in_forms(gap, _), :gap_when_bare(_, _)]
    and peak > 160.0
    and gap > 35.0
}

test "blankets can hide a gap that opens once they're off" {
  blanketed = Treatment { ..untreated(), blanket: quilt() }
  expect warnings_at(20.0, wall(), blanketed) is [:gap_when_bare(gap, _)] and gap > 35.0
}

test "a pour that's released with under 500 psi may still freeze" {
  thin = Pour { ..wall(), thickness_in: 4, required_psi: 100.0 }
  expect warnings_at(10.0, thin, Treatment { ..untreated(), heater: burner() })
    is [:frost_when_bare(_)]
}

test "a release on the forecast's last day can't be followed up" {
  expect warnings_at(60.0, Pour { ..wall(), earliest: january(30), hour: 0 }) == [:forecast_ends]
}
