// Gathers a set's bookings into the rows of FORM RENT.
import ./bill { WholeDays }
import ./calendar { Day, day_of }
import ./job { FormSet, Price }
import ./rotation { Rotation }

// A run of days that a set is on rent. Its `rent` includes the `trip` that came before it, if any.
pub data Stretch { first_day: Day, last_day: Day, days: WholeDays, trip: Price, rent: Price }

spec fn Stretch.adds_up(self, forms: FormSet) -> Bool {
  @days == @last_day - @first_day + 1
    and @rent.units == forms.rent_per_day.units * @days + @trip.units
}

// Earliest first. Each trip to the yard ends one stretch and starts another.
pub fn of(set: Rotation) -> List<Stretch> {
  claim if succeeds {
    every stretch in result { stretch.adds_up(set.forms) }
  }

  claim if succeeds { result.sum(stretch => stretch.rent.units) == set.rent_due() }

  proof rotation.bills_come_to_rent_due(set)
  var stretches = List<Stretch>()
  for index, booking in set.bookings {
    invariant stretches.is_empty() == (index == 0)
    invariant index == 0
      or (stretches.last() is some(last)
        and last.last_day == set.bookings[index - 1].release.hour.floor_div(24))
    invariant every stretch in stretches { stretch.adds_up(set.forms) }
    invariant stretches.sum(stretch => stretch.rent.units)
      == set.bookings[..index].sum(done => done.bill.form_rent.units)

    var stretch = Stretch {
      first_day: day_of(booking.placed),
      last_day: day_of(booking.release.hour),
      days: booking.rent_days,
      trip: booking.trip else 0,
      rent: booking.bill.form_rent,
    }

    if booking.trip is none and stretches.pop() is some(so_far) {
      prove so_far.adds_up(set.forms)
      stretch = Stretch {
        ..so_far,
        last_day: stretch.last_day,
        days: so_far.days + stretch.days,
        rent: bill.add(so_far.rent, stretch.rent),
      }
    }

    prove stretch.adds_up(set.forms)
    stretches.push(stretch)
  }

  stretches
}
