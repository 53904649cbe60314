import ./job { Job, Pour, PricedMix }
import ./samples { burner, january, panels, quilt, standard_mix, untreated, wall }
import ./section { Section }
import ./weather { DailyWeather, Forecast }

// A thick deck in changing weather, so that no two columns are alike and no two layers are either.
fn cold_plan() -> Plan {
  forecast = Forecast(january(4)
    .through(january(20))
    .map(date => DailyWeather { date, low_f: -10.0, high_f: 20.0, wind_mph: 10.0 }))

  deck = Pour {
    ..wall(),
    name: "deck",
    shape: :deck,
    thickness_in: 30,
    blankets: some(["quilt"]),
    heaters: some(["burner"]),
  }

  mixes = [PricedMix { ..untreated().mix, extra_per_yard: 10 }]
  Plan(
    Job { forms: [panels()], mixes, blankets: [quilt()], heaters: [burner()], pours: [deck] },
    forecast,
  )
}

// The coldest and warmest layers, their gap and the least strength, as they should be printed.
fn readings(section: Section) -> List<Text> {
  ordered = section.temperatures.sorted()
  strengths = section.lab_hours.map(age => standard_mix().psi_at(age)).sorted()
  degrees = [ordered[0], ordered[12], ordered[12] - ordered[0]].map(value => value.to_fixed(1))
  degrees + [strengths[0].floor().to_fixed(0)]
}

test "each hour's row has the air, the coldest and warmest layers, and the weakest" {
  planned = cold_plan()
  (forecast, booking) = (planned.site.forecast, planned.sets[0].rotation.bookings[0])
  expected = history.in_forms(forecast, panels(), booking).map(snapshot => {
    outside = forecast.air_at(snapshot.hour).temperature_f.to_fixed(1)
    "deck,{calendar.timestamp(snapshot.hour)},{outside},{readings(snapshot.section).join(",")}\n"
  })

  // The writer quotes a row that has a negative number, which leaves its cells the same.
  expect hours(planned).replace(`"`, "")
    == "pour,time,outside_f,coldest_f,warmest_f,gap_f,weakest_psi\n{expected.join("")}"
}

test "the report and the sheet of costs show the booking, with each amount in its own column" {
  planned = cold_plan()
  booking = planned.sets[0].rotation.bookings[0]
  (placed, released, bill) = (booking.placed, booking.release.hour, booking.bill)
  amounts = "{bill.form_rent} {bill.heating} {bill.blankets} {bill.mix_extra} {bill.total}"
  expect Set.of(amounts.words().map(word => Text(word))).size == 5

  times = "{calendar.timestamp(placed)},{calendar.timestamp(released)}"
  expect costs(planned).lines()[1]
    == "deck,panels,standard,quilt,burner,{times},{booking.rent_days},{amounts.replace(" ", ",")}"

  lines = report.text(planned).replace(",", "").lines().map(line => line.words().list().join(" "))
  state = readings(booking.release.section)
  dates = "{calendar.describe(placed)} {calendar.describe(released)}"
  expect lines.has("* standard quilt burner {calendar.describe(released)} {amounts} +0.00")
  expect lines.has("deck panels {dates} {state[3]} {state[2]}")
  expect lines.has("deck standard quilt burner {booking.rent_days} {amounts}")
  expect lines.has("Total {amounts}")
}
