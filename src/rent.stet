// Decides which days of rent a pour pays for, and whether its forms come back from the yard.
import ./bill { Usage }
import ./booking { Booking, freed_by }
import ./calendar { Hour, day_of }
import ./job { FormSet, Price, WholeHours }

pub spec fn idle_days(freed: Hour?, placed: Hour) -> Int {
  released = freed else return 0
  max(placed.floor_div(24) - released.floor_div(24) - 1, 0)
}

pub spec fn trip_due(forms: FormSet, days_idle: Int) -> Price? {
  price = try forms.round_trip
  if forms.rent_per_day.units * days_idle > price.units { price } else { none }
}

// From the first placing through the last release.
pub spec fn days_spanned(bookings: [Booking]) -> Int {
  if bookings.size == 0 { return 0 }
  bookings[bookings.size - 1].release.hour.floor_div(24) - bookings[0].placed.floor_div(24) + 1
}

spec fn days_at_yard(bookings: [Booking]) -> Int {
  last = bookings.last() else return 0
  earlier = bookings[..bookings.size - 1]
  days_at_yard(earlier)
    + if last.trip is none { 0 } else { idle_days(freed_by(earlier), last.placed) }
}

pub spec fn days_held(bookings: [Booking]) -> Int {
  days_spanned(bookings) - days_at_yard(bookings)
}

// The price of sending the set back between two pours, if that's less than its idle days' rent.
fn trip_between(forms: FormSet, freed: Hour?, placed: Hour) -> Price? {
  claim result == trip_due(forms, idle_days(freed, placed))

  price = try forms.round_trip
  days_between = day_of(placed) - day_of(try freed) - 1

  // This may be too large for a Price, which mustn't refuse a job that will never pay it.
  idle_cents = i128(forms.rent_per_day.units) * days_between
  if idle_cents > price.units { price } else { none }
}

// The previous pour paid through the day that it freed the forms, so this one pays from the next,
// including any days that the set stood waiting. After a trip, it pays from its own placing.
pub fn usage(
  forms: FormSet,
  freed: Hour?,
  placed: Hour,
  released: Hour,
  bare: Hour,
  fuel_hours: WholeHours,
) -> Usage {
  require (freed else placed) <= placed <= released <= bare

  trip = trip_between(forms, freed, placed)
  first_day: Int = if trip is none and freed is some(hour) {
    day_of(hour) + 1
  } else {
    day_of(placed)
  }

  Usage {
    rent_days: day_of(released) - first_day + 1,
    curing_days: day_of(released) - day_of(placed) + 1,
    fuel_hours,
    days_after_release: day_of(bare) - day_of(released),
    trip,
  }
}
