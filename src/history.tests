import ./calendar { Crew, HourOfDay }
import ./job { Pour, Shape, Thickness, Treatment }
import ./rotation { Rotation }
import ./samples { burner, january, panels, quilt, standard_mix, untreated, wall }
import ./weather { DailyWeather }
import ./cure

type Low = Int where 15 <= it <= 70
type Limit = Int where 1 <= it <= 40

test "forms come off at the first working hour that the rules allow, and nothing froze before" (
  lows: [Low; 4],
  shape: Shape,
  thickness_in: Thickness,
  hundreds_of_psi: Limit,
  gap: Limit,
  strips_from: HourOfDay,
  has_blanket: Bool,
  has_heater: Bool,
) {
  forecast = Forecast(List.filled_by(28, day => {
    low_f = F64(lows[day % 4])
    DailyWeather { date: january(4 + day), low_f, high_f: low_f + 20.0, wind_mph: 8.0 }
  }))

  (required_psi, max_gap_f) = (F64(hundreds_of_psi * 100), F64(gap))
  treatment = Treatment {
    ..untreated(),
    blanket: if has_blanket { quilt() } else { none },
    heater: if has_heater { burner() } else { none },
  }

  site = cure.Site { forecast, crew: Crew { strips_from } }
  var rotation = Rotation(site, panels())
  rotation.book(
    site,
    Pour { ..wall(), shape, thickness_in, required_psi, max_gap_f },
    treatment,
  ) catch cure.Refusal(_) {
    return
  }

  booking = rotation.bookings[0]
  snapshots = in_forms(forecast, panels(), booking)
  expect snapshots.last()?.section == booking.release.section
  for snapshot in snapshots {
    temperatures = snapshot.section.temperatures
    strengths = snapshot.section.lab_hours.map(age => standard_mix().psi_at(age))
    ordered = temperatures.sorted()
    is_ready = strengths.sorted()[0] >= required_psi and ordered[12] - ordered[0] <= max_gap_f
    expect (is_ready and snapshot.hour % 24 >= strips_from)
      == (snapshot.hour == booking.release.hour)
    for layer, psi in strengths { expect psi >= 500.0 or temperatures[layer] >= 32.0 }
  }
}

test "a wrapped pour is replayed at each hour from placing through its bare hour" {
  site = cure.Site { forecast: samples.steady(20.0), crew: Crew {} }
  treatment = Treatment { ..untreated(), heater: burner(), wrap: quilt() }
  var rotation = Rotation(site, panels())
  rotation.book(site, Pour { ..wall(), protect: true }, treatment)
  booking = rotation.bookings[0]
  snapshots = covered(site.forecast, panels(), booking)
  for index, snapshot in snapshots { expect snapshot.hour == booking.placed + index }

  expect snapshots.last()?.hour == booking.bare.hour and booking.bare.hour > booking.release.hour
  expect snapshots.last()?.section == booking.bare.section
}
