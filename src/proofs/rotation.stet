// The lemmas behind a rotation's claims.
part of rotation

// Each part of a protected pour's course was checked as it was stepped.
proof fn protection_holds(booking: Booking, site: Site, forms: FormSet) {
  require booking.pour.protect, booking.records_its_cure(site, forms)
  require booking.setup(forms).escapes_frost(site.forecast, booking.placed, booking.release.hour)
  require booking.setup(forms)
    .is_within_gap_all_stay(site.forecast, booking.placed, booking.release.hour)
  require booking.setup(forms).may_release(site, booking.placed, booking.release.hour)
  require wrapping.is_bared_at(site, booking.setup(forms), booking.release, booking.bare)
  require wrapping.escapes_harm(
    site.forecast,
    booking.setup(forms),
    booking.release,
    booking.bare.hour,
  )

  claim booking.is_never_harmed(site.forecast, forms)

  prove booking.setup(forms).has_safe_week(site.forecast, booking.bare)
}

// A trip costs less than the rent for the days that it takes off.
proof fn adds_no_more_than_its_days(earlier: [Booking], booking: Booking, forms: FormSet) {
  require booking.trip == trip_due(forms, idle_days(freed_by(earlier), booking.placed))
  require booking.rent_days == days_held(earlier + [booking]) - days_held(earlier)

  claim forms.rent_per_day.units * (days_spanned(earlier) + booking.rent_days)
      + (booking.trip else 0).units
    <= forms.rent_per_day.units * days_spanned(earlier + [booking])
}

// Each bill has the daily rate times its own days, but `rent_due` has the rate times all the days.
// The prover doesn't take a factor out of a sum unless it's told to.
pub proof fn bills_come_to_rent_due(set: Rotation) {
  claim set.bookings.sum(booking => booking.bill.form_rent.units) == set.rent_due()

  sum_scaled(
    set.bookings,
    set.forms.rent_per_day.units,
    booking => booking.rent_days,
    booking => booking.bill.form_rent.units - (booking.trip else 0).units,
  )
}
