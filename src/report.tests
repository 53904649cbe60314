import ./drawn_jobs { SpacedJob, Spell, forecast_of }
import ./job { FormSet, Price }

// The rows of FORM RENT, worked out from the dates alone.
fn rent_rows_by_dates(forms: FormSet, bookings: [Booking]) -> List<Text> {
  var rows = List<Text>(), first = calendar.date_of(bookings[0].placed), trip: Price = 0
  for index, booking in bookings {
    last = calendar.date_of(booking.release.hour)
    days = first.through(last).size
    rent = forms.rent_per_day * days + trip
    row = "{forms.name} {first} {last} {days} {forms.rent_per_day} {trip} {rent}"
    next = bookings.get(index + 1) else return rows + [row]
    placed = calendar.date_of(next.placed)
    idle = last.through(placed).count(date => date != last and date != placed)
    if forms.round_trip is some(price) and forms.rent_per_day * idle > price {
      rows.push(row)
      first = placed
      trip = price
    }
  }

  rows
}

test "FORM RENT has the rows that the dates give, and they add up to the job's rent" (
  drawn: SpacedJob,
  spells: [Spell; 8],
) {
  set_time_limit(120s)
  planned = Plan(drawn.job(), forecast_of(spells)) catch NoPlan(_) { return }
  tables = text(planned).replace(",", "")
  printed = tables.split_text("\n\n").first_where(block => block.starts_with("FORM RENT")) else ""
  rows = printed.lines()[2..].map(line => line.words().list().join(" "))
  expect rows == rent_rows_by_dates(drawn.job().forms[0], planned.sets[0].rotation.bookings)
  expect rows.sum(row => row.cut_last(' ').1?.replace(".", "").to_int() else panic("no rent"))
    == planned.sums.form_rent.units
}
