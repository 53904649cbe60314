import ./calendar { Crew }
import ./job { Blanket, Pour, Treatment }
import ./samples {
  burner, january, january_at, panels, quilt, standard_mix, steady, untreated, wall,
}
import ./section { Exposure }

// Cures the pour under a blanket and a heater from Monday the 4th at 08:00, and then wraps it.
fn wrapped(air_f: F64, plain: Pour, r_value: F64, crew: Crew = Crew {}) -> (Release, Stripped) {
  (pour, forms) = (Pour { ..plain, protect: true }, panels())
  wrap = Blanket { ..quilt(), name: "wrap", r_value }
  treatment = Treatment { ..untreated(), blanket: quilt(), heater: burner(), wrap }
  (site, setup) = (Site { forecast: steady(air_f), crew }, Setup { pour, forms, treatment })
  release = cure.release(site, setup, january_at(4, 8))
  (release, bare(site, setup, release))
}

test "under a wrap, both faces have only its R-value, in the wind and with no heater" {
  (release, bared) =
    wrapped(20.0, Pour { ..wall(), thickness_in: 18, shape: each(job.Shape.all) }, 2.0)
  face = Exposure(20.0, 10.0, 2.0)
  var expected = copy release.section
  for _ in release.hour..bared.hour { expected.advance_hour(standard_mix(), face, face) }

  expect bared.hour > release.hour + 24
  expect bared.section == expected
}

test "a wrap that isn't needed still stays until the crew's next hour" {
  (crew, hours) = each((Crew {}, 1), (Crew { strips_from: 7, strips_until: 7 }, 24))
  (release, bared) = wrapped(70.0, Pour { ..wall(), thickness_in: 4 }, 2.0, crew)
  expect bared.hour == release.hour + hours
}

test "too thin a wrap lets a pour freeze, or pass its gap" {
  fresh = Pour { ..wall(), thickness_in: 2, required_psi: 50.0 }
  expect wrapped(0.0, fresh, 0.5) fails Refusal.freezes
  expect wrapped(0.0, Pour { ..wall(), thickness_in: 36 }, 0.5) fails Refusal.passes_gap
}

test "a wrap that can't come off with a week to spare is ruled out, and names its release" {
  on_leave = Crew { holidays: january(6).through(january(31)) }
  (r_value, crew) = each((100.0, Crew {}), (2.0, on_leave))
  (release, _) = wrapped(20.0, wall(), 2.0)
  expect wrapped(20.0, wall(), r_value, crew) fails Refusal.no_safe_week(release.hour)
}
